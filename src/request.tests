fn refusal(arguments: Str) -> Text {
  _ = parse(arguments) catch conflict { return conflict.reason }
  "none"
}

test "a page size has two numbers in range" {
  expect parse("72x60") == Request { width: 72, height: 60 }
  size = each("", "72", "72x", "x60", "0x60", "72x501", "-1x9", "7x6x5", "wrap")
  expect refusal(size) == "a layout begins with WIDTHxHEIGHT, each from 1 to 500"
}

test "stages come in any order, and a value may be quoted" {
  arguments = each(`9x9 wrap headings="Part "`, ` 9x9  headings="Part "  wrap `)
  expect parse(arguments) == Request { width: 9, height: 9, wraps: true, given_mark: "Part " }
}

test "a bad stage is explained" {
  expect refusal("9x9 staple").starts_with("staple isn't a stage: choose from ")
  expect refusal("9x9 wrap wrap") == "wrap is asked for twice"
  expect refusal("9x9 wrap=40") == "wrap takes no value"
  expect refusal(each("9x9 tabs", "9x9 tabs=0", "9x9 tabs=17"))
    == "tabs needs a number from 1 to 16"
  expect refusal("9x9 gap=3") == "gap needs columns"
  expect refusal("9x9 headings") == "headings needs a mark"
  expect refusal(`9x9 headings="Part`) == "a quote isn't closed"
}

test "refill takes a number or none, and needs wrap" {
  expect parse("9x9 refill wrap").refill == 40
  number = each(1, 500)
  expect parse("9x9 wrap refill={number}").refill == number
  expect refusal(each("9x9 refill", "9x9 refill=9")) == "refill needs wrap"
  expect refusal("9x9 wrap refill={each("", "0", "501", "x")}")
    == "refill needs a number from 1 to 500"
  expect refusal("9x9 wrap refill refill=9") == "refill is asked for twice"
}

test "newpage takes a text or none, which has to begin with the heading mark" {
  expect parse("9x9 {each("newpage", "newpage=", `newpage=""`)}").new_page == ""
  expect parse(`9x9 newpage="# "`).new_page == "# "
  expect refusal(`9x9 headings="" ` + each("newpage", "newpage=#"))
    == "newpage needs a heading mark"
  expect refusal(each(`9x9 newpage=" #"`, "9x9 newpage=# headings=##"))
    == "newpage must begin with the heading mark"
}
