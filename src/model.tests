// A slow, plain model of NOTES.md, which sees a whole text at once and shares no code with the
// server. A sketch has a character for each line: H for a heading, b for body text and . for a
// blank. An f is a form feed.

// The columns of a sketch that has no form feeds.
pub fn columns_of(sketch: Str, rows: Int) -> List<Text> {
  text = sketch.trim_chars(".")
  if text.is_empty() { return [] }
  if text.size <= rows { return [text] }
  size = best_break(text, rows)
  [copy text[..size]] + columns_of(text[size..], rows)
}

fn best_break(text: Str, rows: Int) -> Int {
  List.filled_by(rows, i => rows - i).min_by(n => badness(text[..n], text[n..])) else rows
}

fn badness(above: Str, below: Str) -> Int {
  if above.ends_with("H") { return 3 }
  if above.trim_chars(".").ends_with("H") { return 2 }
  if not above.ends_with("b") or not below.starts_with("b") { return 0 }
  if above.ends_with("bb") and below.starts_with("bb") { 0 } else { 1 }
}

// The columns on each page of a sketch.
pub fn pages_of(sketch: Str, rows: Int, columns_on_a_page: Int) -> List<List<Text>> {
  var pages = List<List<Text>>(), moved = ""
  parts = sketch.split('f').list()
  for at, part in parts {
    text = moved + part
    end = if at + 1 == parts.size { text.size } else { (text.find_last('b') else -1) + 1 }
    var columns = columns_of(text[..end], rows)

    // Headings above a form feed move on, apart from any columns that they've already filled.
    moved = without_top_blanks(text[end..])
    while moved.trim_chars(".").size > rows and moved.size >= rows + 2 {
      size = best_break(moved, rows)
      columns.push(moved[..size])
      moved = without_top_blanks(moved[size..])
    }

    for page in columns.chunks(columns_on_a_page) { pages.push(page) }
  }

  pages
}

fn without_top_blanks(sketch: Str) -> Text { sketch[sketch.skip(0, ".")..] }
