import ./glyphs { decode }

fn name(heading: Str, mark: Str) -> Text {
  glyphs.encode(section_name(decode(heading), decode(mark), 20))
}

test "a section is named without its mark, unless that's a word" {
  expect name("##  Late   fees ", "#") == "Late fees"
  expect name("###", "#") == ""
  expect name("===Fees", "==") == "Fees"
  expect name("Part 2", "Part ") == "Part 2"
}

test "a banner row has no letter or digit, in any script, as it's printed" {
  expect is_banner(decode(each("#", "####", "#  # ", "#\t#", "=-=-=- --", "## -- ##", "# ───")))
  expect not is_banner(decode(each("# Sales", "Part", "1.", "日", "# ２０２７", "# \u{1b}")))
  expect not is_banner(decode(['#', 0xe9]))
}

test "a section's name may begin with a character of the mark" {
  expect name("-- -10% changes", "-- ") == "-10% changes"
  expect name("# #1 priority", "# ") == "#1 priority"
  expect name("(*)(a) Fees", "(*)") == "(a) Fees"
}

test "a section is named by all of the words after the mark" {
  signs = ["#", "-", "(", "§"]
  mark = each(signs) + each("", each(signs))
  words = each("", each(signs)) + each("", each(signs)) + each("", " ") + "1 fee"

  // The space between them may or may not be part of the mark.
  expect name("{mark} {words}", mark + each("", " ")) == words.trim()
}
