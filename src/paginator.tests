import ./model
import ./sketches { every_sketch, sketch_of }

// The pages of a whole text. A form feed needs a line to itself.
pub fn all_pages(text: Str, agreed: Layout) -> List<Page> {
  var paginator = Paginator(agreed), found = List<Page>()
  for line in text.lines() {
    if line == "\u{c}" { paginator.end(:page) } else { paginator.add(line) }
    while paginator.next_page() is some(page) { found.push(page) }
  }

  paginator.end(:text)
  while paginator.next_page() is some(page) { found.push(page) }
  found
}

// The columns on each page of a sketch.
fn pages_of(sketch: Str, agreed: Layout) -> List<List<Text>> {
  var text = ""
  for at, mark in sketch.bytes {
    text.add(match mark {
      'f' => "\u{c}\n"
      'p' => ""
      '.' => "\n"
      'H' if sketch.get(at - 1) == 'p' => "Hp\n"
      else => "{Char(mark)}\n"
    })
  }

  all_pages(text, agreed).map(page => page.columns.map(column => sketch_of(column)))
}

// Blank lines at the foot of a column look the same as empty rows.
fn shown(pages: [List<Text>]) -> Text {
  pages.map(page => page.map(column => copy column.trim_chars(".")).join("|")).join(" / ")
}

fn layout_of(rows: Int, columns: Int, new_page: Text? = none) -> Layout {
  layout.agree(layout.Request { width: 20, height: rows, columns, given_mark: "H", new_page })
}

test "headings above a form feed move, apart from columns that they've filled" {
  agreed = layout_of(3, 3)
  expect shown(pages_of("bH.....fb", agreed)) == "b / Hb"
  expect shown(pages_of("bHHHHfb", agreed)) == "b / HHH|Hb"
  expect shown(pages_of("bHHHHHfb", agreed)) == "b|HHH / HHb"
}

test "blank lines just above a form feed make no difference" {
  (rows, columns) = (each(1..=5), each(1, 2))
  agreed = layout_of(rows, columns)
  (padding, below) = (".".repeat(each(1, 2, 7)), each("bb", ".Hb", "fb"))
  for above in every_sketch([".", "b", "H"], 5) {
    // If the last headings overflow a column, any line may finish it before the form feed comes.
    headings = above[(above.find_last('b') else -1) + 1..].trim_chars(".")
    if headings.size > rows { continue }
    expect shown(pages_of("{above}{padding}f{below}", agreed))
      == shown(pages_of("{above}f{below}", agreed))
  }
}

test "every short text with form feeds gets the model's pages" {
  set_time_limit(120s)
  (rows, columns) = each((1, 1), (1, 3), (2, 2), (3, 1), (3, 2), (4, 2))
  agreed = layout_of(rows, columns)
  for text in every_sketch([".", "b", "H", "f"], 8) {
    expect shown(pages_of(text, agreed)) == shown(model.pages_of(text, rows, columns))
  }
}

// Reads the pages as a person would, and knows nothing of the model.
fn keeps_statements_apart(sketch: Str, pages: [List<Text>]) -> Bool {
  var rest = sketch.replace(".", "").replace("f", "").replace("pH", "P").bytes.reversed()
  for page in pages {
    if not page[0].starts_with("b") and not page[0].starts_with("H") { return false }
    var has_body = false
    for position, column in page {
      for kind in column.replace(".", "").bytes {
        if rest.pop() == 'P' and (has_body or position > 0) { return false }
        if kind == 'b' { has_body = true }
      }
    }
  }

  rest.is_empty()
}

test "every short text with picked headings gets the model's pages, and keeps statements apart" {
  set_time_limit(120s)
  (rows, columns) = each((1, 1), (1, 3), (2, 2), (3, 1), (3, 2), (4, 2))
  agreed = layout_of(rows, columns, "Hp")
  heading = if rows < 3 { "T" } else { "H" }
  for text in every_sketch([".", "b", "H", "f", "pH"], 7) {
    pages = pages_of(text, agreed)
    expect keeps_statements_apart(text, pages)
    expect shown(pages)
      == shown(model.pages_of(text.replace("H", heading), rows, columns)).replace("T", "H")
  }
}
