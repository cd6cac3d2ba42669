fn shown(bytes: [u8]) -> Text { encode(decode(bytes)) }

test "printable text is kept as it is" (characters: List<Glyph>) {
  text = encode(characters.flat_map(glyph => [glyph, ' ']))
  expect shown(text) == text
}

test "what can't be printed is spelled out" {
  expect shown(['c', 'a', 'f', 0xe9]) == "caf<E9>"
  expect shown([0xe6, 0x97]) == "<E6><97>"
  expect shown("a\u{1b}[2J\r\u{2028}\u{202e}") == "a<U+001B>[2J<U+000D><U+2028><U+202E>"
}

test "a pile of marks takes up room after the eighth" {
  eight = "\u{301}".repeat(8)
  expect shown("e{eight}e{eight}") == "e{eight}e{eight}"
  expect shown("e{eight}\u{301}") == "e{eight}<U+0301>"
}

test "widths count print positions" {
  expect measure(decode("cafe\u{301}")) == 4
  expect measure(decode("日本語")) == 6
  expect fitting_size(decode("日本語"), 5) == 2
  expect fitting_size(decode("e\u{301}e"), 1) == 2
}

test "no text is wider on a terminal than it measures" (bytes: List<u8>, text: Text) {
  glyphs = decode(concat([bytes, text, each("", "\u{2764}\u{fe0f}", "👩\u{200d}🔧", "🇳🇴", "👍🏽")]))
  expect unicode.display_width(encode(glyphs)) <= measure(glyphs)
}

test "a tab goes to the next stop, counted in print positions" {
  expect encode(decode("\ta\tabcd\t\tb", 4)) == "    a   abcd        b"
  expect encode(decode("日\te\u{301}\tb", 4)) == "日  e\u{301}   b"
  expect shown("a\t\tb") == "a  b"
}
