import ./paginator { all_pages }
import ./request
import ./sketches { every_sketch }

// Runs `text` through the stages, and returns each page with a bar after each of its lines.
fn pages(arguments: Str, text: Str) -> List<Text> {
  agreed = layout.agree(request.parse(arguments))
  all_pages(text, agreed).map(source => {
    page(source, agreed).map(line => "{glyphs.encode(line)}|").join("")
  })
}

test "a long line is folded unless wrapping was asked for" {
  expect pages("6x3", "net amount") == ["net am|ount||"]
  expect pages("6x3 wrap", "net amount") == ["net|amount||"]
}

test "the caller chooses what a heading is" {
  text = "a\nb\nPart 2\nc\nd"
  expect pages("9x3 headings=Part", text) == ["a|b||", "Part 2|c|d|"]
  expect pages(each("9x3", "9x3 headings="), text) == ["a|b|Part 2|", "c|d||"]
}

test "a wrapped heading moves as a whole" {
  expect pages("6x4 wrap", "a\nb\n# Late fees\nc\nd") == ["a|b|||", "# Late|fees|c|d|"]
}

test "a heading goes with its paragraph if the one above it is too tall to" {
  expect pages("9x4 wrap", "# Terms of payment\n## Fees\nb\nc")
    == ["# Terms|of|payment||", "## Fees|b|c||"]
}

test "a heading that would fit with two more lines ends a column only if any break would end on one" {
  rows = each(1..=6)
  heights = [each(1..=7), each(0..=7), each(0..=7)]

  // Each heading is folded into lines that say how tall it is.
  headings = heights.filter(height => height > 0).map(height => "#{height}".repeat(height) + "\n")
  for column in pages("2x{rows} headings=#", each("", "b\n") + headings.join("") + "b\nb") {
    would_fit = column.split('|').list()[..rows].map(line => {
      line.strip_prefix("#")?.to_int() is some(height) and height + 2 <= rows
    })

    if would_fit[rows - 1] { expect not would_fit.has(false) }
  }
}

test "tabs are expanded before lines are cut" {
  expect pages("8x3 tabs=4 wrap", "a\tb\n\tlong line") == ["a   b|   long|   line|"]
}

test "text runs down each column, and then onto the next page" {
  expect pages("7x2 columns=2 gap=1", "a\n日\nc\nddd\ne\nf") == ["a   c|日  ddd|", "e|f|"]
}

test "a heading moves to the next column" {
  expect pages("8x3 columns=2", "a\nb\n# H\nc\nd") == ["a    # H|b    c|     d|"]
}

test "numbers skip blank lines, run on through the columns, and start again on each page" {
  expect pages("11x3 number columns=2 gap=1", "a\n\nb\n\nccc\nd\n\ne")
    == ["1  a  3  cc|      4  c|2  b  5  d|", "1  e|||"]
}

test "numbers line up at the right" {
  expect pages("6x10 number", "x\n".repeat(10))[0].ends_with("| 8  x| 9  x|10  x|")
}

test "the header names the section that each page begins in" {
  expect pages("18x5 header=Tax", "a\n# One\nb\n\nc\nd\n# Two\ne\nf") == [
    "Tax         Page 1||a|# One|b|",
    "Tax: One    Page 2||c|d||",
    "Tax: Two    Page 3||# Two|e|f|",
  ]
}

test "a banner row is numbered, and moves as any heading does" {
  expect pages("9x4 number", "a\nb\nc\n####\nd") == ["1  a|2  b|3  c||", "1  ####|2  d|||"]
}

test "a line of spaces doesn't begin a section, even if the mark is an indent" {
  expect pages(`18x4 header headings=" "`, " One\na\n  \nb")[1] == "One         Page 2||b||"
}

// Each title and line of body text ends with the number of its section, so a page shows what its
// header should say.
test "a header names the section of its page's first words, wherever the banners are" {
  set_time_limit(120s)
  (rows, columns) = each((1, 1), (1, 3), (2, 2), (3, 1), (4, 1))
  banner = each("#=", "#= -*#~~#─ ==# #=")  // The longer one is cut in two.
  for sketch in every_sketch(["H", "b", "=", "."], 6) {
    var text = "", section = 0
    for kind in sketch.bytes {
      if kind == 'H' { section += 1 }
      text.add(match kind {
        'H' => "#=s{section}\n"
        'b' => "b{section}\n"
        '=' => "{banner}\n"
        else => "\n"
      })
    }

    var in_force = '0'
    for page in pages("16x{rows + 2} header headings=#= columns={columns} gap=1", text) {
      (top, body) = page.cut('|')

      // Sections only go up, so the least number on a page is its first.
      shown = (body else "").char_list().filter(character => character.is_digit())
      expected = shown.min() else in_force
      expect top.cut_text("Page").0.trim() == if expected == '0' { "" } else { "s{expected}" }
      in_force = shown.max() else in_force
    }
  }
}

// Each heading and line of body text has the number of its statement, so a page shows whose it is.
test "a statement's body text is never under another statement's header" {
  set_time_limit(120s)
  (rows, columns) = each((1, 2), (2, 2), (3, 1), (3, 2), (5, 1))
  tail = each("", " of two lines")
  for sketch in every_sketch(["p", "f", "H", "b", "=", "."], 5) {
    var text = "# s0\n", statement = 0
    for kind in sketch.bytes {
      if kind is 'p' | 'f' { statement += 1 }
      text.add(match kind {
        'p' => "# s{statement}{tail}\n"
        'f' => "\u{c}\n##s{statement}\n"
        'H' => "##s{statement} part{tail}\n"
        'b' => "b{statement}\n"
        '=' => "##\n"
        else => "\n"
      })
    }

    arguments = "16x{rows + 2} header newpage=\"# \" columns={columns} gap=1"
    for page in pages(arguments, "{text}b{statement}") {
      for after_b in page.split('b').list()[1..] { expect page.starts_with("s{after_b[..1]}") }
    }
  }
}
