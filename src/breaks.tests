import ./sketches { line_for }

// Returns the sketch with a bar where a column of `rows` rows ends.
fn broken(sketch: Str, rows: Int) -> Text {
  size = choose(sketch.char_list().map(line_for), rows)
  "{sketch[..size]}|{sketch[size..]}"
}

test "a column is filled when nothing is stranded" {
  expect broken("bbbbbbb", 5) == "bbbbb|bb"
  expect broken("bbHbbbb", 5) == "bbHbb|bb"
  expect broken("bbbHb.b", 5) == "bbbHb|.b"
}

test "a heading goes with its paragraph" {
  expect broken("bbb.Hbb", 5) == "bbb.|Hbb"
  expect broken("bb.H.bb", 5) == "bb.|H.bb"
  expect broken("bH.HHbb", 5) == "b|H.HHbb"
  expect broken("bb.Hbbb", 5) == "bb.|Hbbb"
}

test "neither end of a paragraph is left alone" {
  expect broken("bbb.bbb", 5) == "bbb.|bbb"
  expect broken("bbbbbb.", 5) == "bbbb|bb."
  expect broken("bbbbbb", 5) == "bbbb|bb"
  expect broken("bb.bbb.", 5) == "bb.|bbb."
}

test "when every break is flawed, headings come first" {
  expect broken("Hbbb.", 3) == "Hbb|b."
  expect broken("Hbbb", 2) == "Hb|bb"
  expect broken("bHb", 1) == "b|Hb"
  expect broken("H.Hbb", 3) == "H.|Hbb"
  expect broken("HHHHb", 3) == "HHH|Hb"
  expect broken("TTHbb", 3) == "TT|Hbb"
  expect broken("HTTbb", 3) == "HTT|bb"
}
