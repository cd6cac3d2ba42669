fn drawn(title: Str, section: Str, page_number: Size) -> Text {
  glyphs.encode(draw(title, decode(section), page_number, 24))
}

test "the section's name gives way to the title and the page number" {
  expect drawn("Ledger", "", 7) == "Ledger            Page 7"
  expect drawn("", "Fees", 7) == "Fees              Page 7"
  expect drawn("Ledger", "Late fee", 7) == "Ledger: Late fee  Page 7"
  expect drawn("Ledger", "Late fee", 10) == "Ledger: Late...  Page 10"
  expect drawn("Ledger two", "Late fee", 9_999_999) == "Ledger two  Page 9999999"
  expect drawn("Ledger two", "Late fee", 10_000_000) == "Ledger...  Page 10000000"
}
