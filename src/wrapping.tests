fn all_of(take pieces: Pieces) -> List<Text> {
  var found = List<Text>()
  while pieces.next() is some(piece) { found.push(glyphs.encode(piece)) }
  found
}

fn folded(line: Str, room: Size) -> List<Text> { all_of(fold(glyphs.decode(line), room)) }

test "folding cuts at the edge, and keeps spaces that line things up" {
  expect folded("Total   12.50", 6) == ["Total", "  12.5", "0"]
  expect folded("exactly   ", 7) == ["exactly"]
  expect folded(each("", "          "), 4) == [""]
}

test "folding splits neither a wide character nor a letter from its accent" {
  expect folded("a日本", 2) == ["a", "日", "本"]
  expect folded("abe\u{301}c", 3) == ["abe\u{301}", "c"]
}

fn wrapped(line: Str, room: Size) -> List<Text> { all_of(wrap(glyphs.decode(line), room)) }

test "wrapping fills each line with whole words" {
  expect wrapped("pay the sum  due   by May", 7) == ["pay the", "sum", "due", "by May"]
  expect wrapped("   a   b ", 8) == ["   a   b"]
  expect wrapped(each("", "          "), 4) == [""]
}

test "only a word that's too wide by itself is cut" {
  expect wrapped("an overpayment of", 6) == ["an", "overpa", "yment", "of"]
  expect wrapped("日本語 ok", 5) == ["日本", "語 ok"]
}

test "a wrapped line keeps its indent, up to under half the width" {
  expect wrapped("  net of all tax", 9) == ["  net of", "  all tax"]
  expect wrapped("            Total due", 9) == ["    Total", "    due"]
  expect wrapped("  日本", 2) == ["日", "本"]
}

fn hanging(line: Str, hang: Size, room: Size) -> Pieces {
  wrap_hanging(glyphs.decode(line), hang, room)
}

test "later pieces may have an indent of their own, which is cut in the same way" {
  expect all_of(hanging("  net of all tax due", 0, 9)) == ["  net of", "all tax", "due"]
  expect all_of(hanging("- net of all tax", 2, 9)) == ["- net of", "  all tax"]
  expect all_of(hanging("(100) net of all", 6, 9)) == ["(100) net", "    of", "    all"]
  expect all_of(hanging("      net", 0, 9)) == ["      net"]
}

test "taking the last piece away leaves the others as they were" {
  line = each("net", "      nets", "- net of all tax", "an overpayments  of", "  日本語 日本語")
  var pieces = hanging(line, each(0, 2, 9), each(2..=12))
  expected = all_of(pieces)
  last = glyphs.encode(pieces.take_last())
  expect all_of(pieces) + [last] == expected
}
