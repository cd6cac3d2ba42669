import ./model
import ./sketches { every_sketch, line_for, sketch_of }

fn columns(sketch: Str, rows: PageSize) -> Text {
  var flow = Flow(2, rows), found = List<Text>()
  for mark in sketch.chars {
    while mark != '.' and flow.blanks > 0 {
      if flow.release_blank(proof_only([line_for(mark)])) is some(column) {
        found.push(sketch_of(column))
      }
    }

    if flow.add(line_for(mark)) is some(column) { found.push(sketch_of(column)) }
  }

  while flow.drain(:text) is some(column) { found.push(sketch_of(column)) }
  found.join("|")
}

test "lines that are moved start the next column" {
  expect columns("bbb.Hbbbbb.bb", 5) == "bbb.|Hbbb|bb.bb"
}

test "blank lines are dropped only at the top of a column and the end of the text" {
  expect columns("..b..bb...b....", 5) == "b..bb|b"
  expect columns(each("", "........"), 3) == ""
}

test "a heading that ends the text stays where it is" {
  expect columns("bb.H" + ".".repeat(each(0..12)), 4) == "bb.H"
}

test "blank lines below a heading are kept once more text follows" {
  expect columns("bbbbH...b", 5) == "bbbb|H...b"
  expect columns("bbbbH" + ".".repeat(1000) + "b", 5) == "bbbb|H....|b"
}

test "a column is finished two lines after its last row" {
  var flow = Flow(2, 3)
  for _ in 0..4 { expect flow.add(line_for('b')) is none }
  expect flow.add(line_for('b')) is some(column) and column.size == 3
}

test "blank lines finish a column too, unless a heading ends it" {
  var flow = Flow(2, 3)
  for mark in each("bbb.", "b...", "Hb..", "bbbH", "bbHH").chars {
    expect flow.add(line_for(mark)) is none
  }

  expect flow.add(line_for('.')) is not none
}

// The columns that are due when a statement ends, and then what waits for the next page.
fn at_statement_end(sketch: Str) -> Text {
  var flow = Flow(2, 4), found = List<Text>()
  for mark in sketch.chars { expect flow.add(line_for(mark)) is none }
  while flow.drain(:statement) is some(column) { found.push(sketch_of(column)) }
  "{found.join("|")} / {sketch_of(flow.held)}"
}

test "a statement's last headings wait for the next page, unless the last is too tall" {
  expect at_statement_end("Hb..") == "Hb / "
  expect at_statement_end("bbbbb") == "bbb|bb / "
  expect at_statement_end("b.HH.") == "b / HH."
  expect at_statement_end("bTTT.") == "bTTT / "
  expect at_statement_end("bTTTH") == "b / TTTH"
}

fn modeled(sketch: Str, rows: Int) -> Text { model.columns_of(sketch, rows).join("|") }

test "holding one column gives the same breaks as seeing the whole text" {
  rows = each(1, 2, 3, 4, 5)
  for sketch in every_sketch([".", "b", "H"], 8) {
    expect columns(sketch + "b", rows) == modeled(sketch + "b", rows)

    // Blank lines below the last of the text look the same as empty rows.
    expect columns(sketch, rows).trim_chars(".") == modeled(sketch, rows)
  }
}
