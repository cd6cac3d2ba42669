// Reads the arguments of the `layout` command: a page size, and then stages in any order.
import ./headings
import ./layout { Conflict, PageSize, Request, max_page_size, max_tab_stop }

type Stage = tabs | wrap | number | columns | gap | header | headings | refill | newpage

const default_refill = 40

pub fn parse(arguments: Str) -> Request fails Conflict {
  words = split_words(arguments)
  var request = parse_page_size(words.first() else "") else fail Conflict {
    reason: "a layout begins with WIDTHxHEIGHT, each from 1 to {max_page_size}",
  }

  var seen = List<Stage>()
  for word in words[1..] {
    (name, value) = word.cut('=')
    stage = Stage.from_name(name) else fail Conflict {
      reason: "{name} isn't a stage: choose from {Stage.all.map(each => copy each.name).join(", ")}",
    }

    if seen.has(stage) { fail Conflict { reason: "{name} is asked for twice" } }
    seen.push(stage)
    add_stage(edit request, stage, value)
  }

  if seen.has(:gap) and not seen.has(:columns) { fail Conflict { reason: "gap needs columns" } }
  if seen.has(:refill) and not seen.has(:wrap) { fail Conflict { reason: "refill needs wrap" } }
  if request.new_page is some(start) {
    mark = headings.mark_of(request)
    if mark.is_empty() { fail Conflict { reason: "newpage needs a heading mark" } }
    if not start.is_empty() and not start.starts_with(mark) {
      fail Conflict { reason: "newpage must begin with the heading mark" }
    }
  }

  request
}

fn parse_page_size(word: Str) -> Request? {
  (width, height) = word.cut('x')
  Request {
    width: try PageSize.of(try width.parse_digits(10)),
    height: try PageSize.of(try (try height).parse_digits(10)),
  }
}

fn add_stage(edit request: Request, stage: Stage, value: Str?) {
  match stage {
    :tabs => request.tab_stop = parse_number(stage, value, max_tab_stop)
    :wrap => request.wraps = parse_flag(stage, value)
    :number => request.numbers_lines = parse_flag(stage, value)
    :columns => request.columns = parse_number(stage, value, max_page_size)
    :gap => request.gap = parse_number(stage, value, max_page_size)
    :header => request.header = value else ""
    :headings => request.given_mark = value else fail Conflict { reason: "headings needs a mark" }
    :refill if value is none => request.refill = default_refill
    :refill => request.refill = parse_number(stage, value, max_page_size)
    :newpage => request.new_page = value else ""
  }
}

fn parse_number(stage: Stage, value: Str?, most: Int) -> Int {
  claim if succeeds { 1 <= result <= most }

  if value?.parse_digits(10) is some(number) and 1 <= number <= most { return number }
  fail Conflict { reason: "{stage.name} needs a number from 1 to {most}" }
}

fn parse_flag(stage: Stage, value: Str?) -> Bool {
  if value is not none { fail Conflict { reason: "{stage.name} takes no value" } }
  true
}

// Splits at the spaces that are outside double quotes, and removes the quotes.
fn split_words(arguments: Str) -> List<Text> {
  var words = List<Text>(), word = "", is_quoted = false
  for character in arguments.chars {
    if character == '"' {
      is_quoted = not is_quoted
    } else if character != ' ' or is_quoted {
      word.push_char(character)
    } else {
      words.push(replace(edit word, ""))
    }
  }

  if is_quoted { fail Conflict { reason: "a quote isn't closed" } }
  words.push(word)
  words.retain(each => not each.is_empty())
  words
}
