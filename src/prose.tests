fn kind(line: [u8], tab_stop: Int = 1) -> Text {
  decoded = glyphs.decode(line, tab_stop)
  prose = of(line, decoded) else return "apart"
  if prose.item_text is some(position) { "item {position}" } else { "prose {prose.indent}" }
}

test "a list item has a label, then spaces, then text" {
  label = each("-", "*", "•", "1.", "12)", "(123)", "007.", "a.", "Z)", "(b)")
  expect kind("{label} pay") == "item {label.char_count() + 1}"
  expect kind("  {label}    pay it  ") == "item {label.char_count() + 6}"
  expect kind("\t{label}\tpay", 8) == "item 16"
}

test "other first words aren't labels" {
  word =
    each("1234.", "ab.", "é.", "１.", "1a)", "(1.", "(1", "()", "((1)", "1", ".", ")", "--", "+")
  expect kind("{word} pay") == "prose 0"
  expect kind(each("-pay", "1.5 each", "(a)pay", "7.", "7. \t")) == "prose 0"
}

test "a table row has a tab, a bar, three spaces, or no letter or digit" {
  row = each("a\tb", "a \tb", "a | b", "|a", "a   b", "-----", "* * *", "-", "🙂")
  expect kind(each("", "  ", "\t", "- ", " (1)\t") + row, each(1, 8)) == "apart"
}

test "spaces and tabs at either end of a line don't make it a table row" {
  expect kind("\t a  b   \t", 4) == "prose 5"
  expect kind(each("", "   ", "\t")) == "apart"
}

test "letters and digits may be of any script, or spelled out" {
  expect kind(each("日本", "é", "١٢", "12", "\u{1b}")) == "prose 0"
}
