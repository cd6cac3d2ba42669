// A sketch has a character for each line: H for a heading, b for body text and . for a blank.
fn line_for(mark: Char) -> Line {
  Line { text: if mark == '.' { [] } else { [mark] }, is_heading: mark == 'H' }
}

fn sketch_of(column: [Line]) -> Text {
  glyphs.encode(column.map(line => line.text.first() else '.'))
}

fn columns(sketch: Str, rows: PageSize) -> Text {
  var flow = Flow(2, rows), found = List<Text>()
  for mark in sketch.chars {
    if flow.add(line_for(mark)) is some(column) { found.push(sketch_of(column)) }
  }

  while flow.drain(:text) is some(column) { found.push(sketch_of(column)) }
  found.join("|")
}

test "lines that are moved start the next column" {
  expect columns("bbb.Hbbbbb.bb", 5) == "bbb.|Hbbb|bb.bb"
}

test "blank lines are dropped only at the top of a column and the end of the text" {
  expect columns("..b..bb...b....", 5) == "b..bb|b"
  expect columns(each("", "........"), 3) == ""
}

test "a heading that ends the text stays where it is" { expect columns("bb.H.", 4) == "bb.H" }

test "a column is finished two lines after its last row" {
  var flow = Flow(2, 3)
  for _ in 0..4 { expect flow.add(line_for('b')) is none }
  expect flow.add(line_for('b')) is some(column) and column.size == 3
}
