// The pieces that each line releases, and then those that the passage's end does.
fn released(lines: [Str], room: PageSize, min_width: PageSize) -> List<Text> {
  var passage = Passage(room), found = List<Text>()
  for bytes in lines {
    decoded = glyphs.decode(bytes)
    line = prose.of(bytes, decoded) else panic("{bytes} isn't prose")
    if passage.is_open() and not passage.takes(line) { found.push("end: {shown(passage.end())}") }
    found.push(shown(passage.add(line, min_width)))
  }

  found + ["end: {if passage.is_open() { shown(passage.end()) } else { "" }}"]
}

fn shown(take pieces: Pieces) -> Text {
  var found = List<Text>()
  while pieces.next() is some(piece) { found.push(glyphs.encode(piece)) }
  found.join("/")
}

test "only the last printed line is held, once the indent is known" {
  expect released(["aa bb cc dd", " ee ff", " gg"], 8, 2)
    == ["", "aa bb cc/ dd ee", "", "end:  ff gg"]
  expect released(["- aa bb cc dd", "ee"], 8, 2) == ["- aa bb", "  cc dd", "end:   ee"]
}

test "a short line ends its passage at once, and its indent doesn't count" {
  expect released(["aa bb", "   cc d", "ee"], 20, 5) == ["", "aa bb cc d", "ee", "end: "]
}

test "a list item or a new indent starts another passage" {
  expect released(["aa", "- bb", "cc"], 20, 1) == ["", "end: aa", "", "", "end: - bb cc"]
  expect released(["aa", " bb", "cc"], 20, 1) == ["", "", "end: aa bb", "", "end: cc"]
}

test "a deep indent is cut only if the passage doesn't fit on one line" {
  expect released(["      aa", "b"], 10, 1) == ["", "", "end:       aa b"]
  expect released(["      aa", "b", "c", "dd"], 10, 1) == ["", "", "", "    aa b c", "end: dd"]
}
