// Reads the arguments of the `layout` command.
import ./layout { Conflict, PageSize, Request, max_page_size }

pub fn parse(arguments: Str) -> Request fails Conflict {
  parse_page_size(arguments.trim()) else fail Conflict {
    reason: "a layout begins with WIDTHxHEIGHT, each from 1 to {max_page_size}",
  }
}

fn parse_page_size(word: Str) -> Request? {
  (width, height) = word.cut('x')
  Request {
    width: try PageSize.of(try width.parse_digits(10)),
    height: try PageSize.of(try (try height).parse_digits(10)),
  }
}

expect parse("72x60") == Request { width: 72, height: 60 }

test "a page size has two numbers in range" {
  expect parse(each("", "72", "72x", "x60", "0x60", "72x501", "-1x9", "7x6x5")) fails Conflict {
    ..,
  }
}
