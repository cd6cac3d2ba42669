fn folded(line: Str, room: Size) -> List<Text> {
  fold(glyphs.decode(line), room).map(piece => glyphs.encode(piece))
}

test "folding cuts at the edge, and keeps spaces that line things up" {
  expect folded("Total   12.50", 6) == ["Total", "  12.5", "0"]
  expect folded("exactly   ", 7) == ["exactly"]
  expect folded(each("", "          "), 4) == [""]
}

test "folding splits neither a wide character nor a letter from its accent" {
  expect folded("a日本", 2) == ["a", "日", "本"]
  expect folded("abe\u{301}c", 3) == ["abe\u{301}", "c"]
}
