// The rules that hold for any text, and the model's pages for it.
import random
import server/scenarios
import /src/main { with_server }
import /src/model { Stages }
import ./caller { send }
import ./random_texts { Few, pick, random_prose, random_stages, random_text }

type Block = heading(words: Few) | paragraph(words: Few) | indented(words: Few) | blank | form_feed

table Mark | text: Str {
  hash     | "#"
  section  | "§"
  word     | "PART "
}

// Headings are in capitals and the rest isn't, so that a piece of either can be told on the page.
fn document(blocks: [Block], mark: Mark) -> Text {
  var text = ""
  for at, block in blocks {
    text.add(match block {
      :heading(words) => "{mark.text} H{" HEADＨ".repeat(words)}\n"
      :paragraph(words) => "p{at}x{List.filled_by(words, i => " w{i}{"z".repeat(i)}").join("")}\n"
      :indented(words) => "\ti{at}x{"\t日e\u{301}".repeat(words)}\n"
      :blank => "\n"
      :form_feed => "\u{c}"
    })
  }

  text + "last\n"
}

fn is_heading(cell: Str) -> Bool { cell.char_list().any(c => c is '#' | '§' | 'Ｈ' | 'A'..='Z') }

fn without_spaces(text: Str) -> Text { text.replace("\u{c}", "").words().list().join("") }

// What's printed in a column of a row, with the gap after it.
fn cell_of(row: Str, column: Int, stages: Stages) -> Text {
  pitch = stages.column_width() + stages.gap
  var cell = "", position = 0
  for character in row.chars {
    if position / pitch == column { cell.push_char(character) }
    position += model.width("{character}")
  }

  cell
}

// Reads the pages as a person would, and knows nothing of how their breaks were chosen.
test "any text keeps the rules under any stages" (
  blocks: List<Block>,
  extra_width: Few,
  extra_rows: Few,
  extra_columns: Few,
  extra_gap: Few,
  mark: Mark,
  wraps: Bool,
  numbers: Bool,
  has_header: Bool,
) with scenarios {
  stages = Stages {
    width: 24 + extra_width,
    rows: 1 + extra_rows,
    columns: 1 + extra_columns % 3,
    gap: 1 + extra_gap % 3,
    tab_stop: 4,
    mark: mark.text,
    wraps,
    numbers,
    title: if has_header { "T" } else { none },
  }

  (top, rows, margin) = (stages.top(), stages.rows, stages.margin())
  text = document(blocks, mark)
  sketch = model.sketch_of(text, stages).replace("f", "")
  printed_at = List.filled_by(sketch.size, at => at).filter(at => sketch[at] != '.')

  with_server(() => {
    expect send("a", stages.command()) == "ok width={stages.room()} rows={rows}\n"
    reply = send("a", "text END\n{text}END\n")
    lines = reply.lines().map(line => copy line)
    pages = lines[..lines.size - 1].chunks(1 + top + rows).list()
    expect lines.last() == "done pages={pages.size}"

    var body = "", earlier = 0
    for at, page in pages {
      expect page[0] == "page {at + 1}" and page.size == 1 + top + rows
      expect page.all(line => model.width(line) <= stages.width)
      if has_header { expect page[1].ends_with("Page {at + 1}") and page[2] == "" }

      var count = 0
      for column in 0..stages.columns {
        cells = page[1 + top..].map(row => cell_of(row, column, stages))
        filled = cells.filter(cell => not cell.is_blank())
        for cell in filled {
          count += 1
          if numbers { expect cell[..margin].trim() == "{count}" }
          body.add(cell[margin..])
        }

        // No line of a stranded heading's paragraph would have fitted in its column.
        if filled.last() is some(last) and is_heading(last) {
          expect filled.all(cell => is_heading(cell))
          expect not sketch[printed_at[earlier]..].first_bytes(rows).has('b')
        }

        earlier += filled.size
      }
    }

    expect without_spaces(body) == without_spaces(text)
    expect reply == model.reply_to(text, stages)
  })
}

// Runs the server on some texts in turn, and compares each reply with the model's. `draw` returns
// the stages and the text for a round.
fn compare_with_model(
  seed: u64,
  rounds: Int,
  draw: fn(edit random.Rng, Int) -> (Stages, List<u8>),
) {
  var rng = random.new(seed)
  with_server(
    () => for round in 0..rounds {
      (stages, text) = draw(edit rng, round)
      expect send("a", stages.command()) == "ok width={stages.room()} rows={stages.rows}\n"
      expect send("a", concat(["text END\n", text, "END\n"])) == model.reply_to(text, stages)
    }
  )
}

test "every byte of the pages is as the model has it, spaces and blank lines included" (seed: u64)
    with scenarios {
  set_time_limit(120s)
  compare_with_model(seed, 20, (rng, _) => {
    stages = random_stages(edit rng)
    (stages, random_text(edit rng, stages.mark))
  })
}

test "every byte of refilled pages is as the model has it" (seed: u64) with scenarios {
  set_time_limit(120s)
  compare_with_model(seed, 10, (rng, round) => {
    stages = Stages { ..random_stages(edit rng), wraps: true, refill: 1 + rng.below(16) }
    if round == 0 { return (stages, random_text(edit rng, stages.mark)) }
    (stages, random_prose(edit rng, stages.mark))
  })
}

test "every byte of the pages is as the model has it with newpage" (seed: u64) with scenarios {
  set_time_limit(120s)
  compare_with_model(seed, 10, (rng, round) => {
    var stages = random_stages(edit rng)
    if stages.mark.is_empty() { stages.mark = "#" }
    stages.new_page = pick(edit rng, ["", copy stages.mark, "{stages.mark}to", "{stages.mark} "])
    if round >= 3 { return (stages, random_text(edit rng, stages.mark)) }
    stages = Stages { ..stages, wraps: true, refill: 1 + rng.below(16) }
    (stages, random_prose(edit rng, stages.mark))
  })
}
