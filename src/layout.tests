fn reply(arguments: Request) -> Text {
  agreed = agree(arguments) catch conflict { return conflict.reason }
  "{agreed.text_width} by {agreed.rows}"
}

const page = Request { width: 72, height: 60 }

test "columns share what the gaps leave" {
  expect reply(page) == "72 by 60"
  expect reply(Request { ..page, columns: 2 }) == "35 by 60"
  expect reply(Request { ..page, columns: 3, gap: 4 }) == "21 by 60"
}

test "a conflict says what takes up the width" {
  expect reply(Request { ..page, columns: 20 })
    == "the width is 72, but 78 is needed: 40 for text, 38 for gaps"
}

test "line numbers take room from each column, by the most lines that a page can have" {
  numbered = Request { ..page, numbers_lines: true }
  expect reply(numbered) == "68 by 60"
  expect reply(Request { ..numbered, columns: 2, height: 49 }) == "31 by 49"
  expect reply(Request { ..numbered, columns: 2, height: 50 }) == "30 by 50"
  expect reply(Request { ..numbered, columns: 9 })
    == "the width is 72, but 79 is needed: 18 for text, 45 for line numbers, 16 for gaps"
}

test "a header takes two rows, and its title has to fit beside the page number" {
  titled = Request { ..page, header: "Ledger" }
  expect reply(titled) == "72 by 58"
  expect reply(Request { ..titled, width: 20, height: 3 }) == "20 by 1"
  expect reply(Request { ..titled, height: 2 })
    == "the height is 2, but 3 is needed: 1 for text, 2 for the header"
  expect reply(Request { ..titled, width: 19 })
    == "the width is 19, but 20 is needed: 6 for the title, 14 for the page number"
}
