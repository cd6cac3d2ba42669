// A slow, plain model of README.md and NOTES.md, which sees a whole text at once and shares no code
// with the server. sketches.tests says what a sketch is.
import unicode

pub data Stages {
  width: Int,
  rows: Int,
  columns: Int,
  gap: Int,
  tab_stop: Int,
  mark: Text,
  is_mark_given: Bool = true,  // If it isn't, it has to be #.
  wraps: Bool,
  refill: Int? = none,
  new_page: Text? = none,
  numbers: Bool,
  title: Text?,
}

pub fn Stages.top(self) -> Int {
  if @title is none { 0 } else { 2 }
}

pub fn Stages.margin(self) -> Int {
  if @numbers { "{@rows * @columns}".size + 2 } else { 0 }
}

pub fn Stages.column_width(self) -> Int { (@width + @gap) / @columns - @gap }

pub fn Stages.room(self) -> Int { @column_width() - @margin() }

pub fn Stages.command(self) -> Text {
  var line = "layout {@width}x{@top() + @rows} columns={@columns} gap={@gap} tabs={@tab_stop}"
  if @wraps { line.add(" wrap") }
  if @refill is some(least) { line.add(" refill={least}") }
  if @new_page is some(start) { line.add(" newpage=\"{start}\"") }
  if @numbers { line.add(" number") }
  if @title is some(title) { line.add(" header=\"{title}\"") }
  if @is_mark_given { line.add(" headings=\"{@mark}\"") }
  "{line}\n"
}

// A line as it's printed, or a page break. `kind` is its character in a sketch.
data Printed { kind: Text, text: Text = "", section: Text = "", is_banner: Bool = false }

// All that the server sends for a text.
pub fn reply_to(text: [u8], stages: Stages) -> Text {
  lines = printed_lines(text, stages)
  var unset = lines.filter(line => not line.text.is_empty()).reversed(), reply = ""
  Paging { pages, moved_lines } = paging_of(sketch_of(text, stages), stages.rows, stages.columns)
  line_count = unset.size
  for at, page in pages {
    reply.add("page {at + 1}\n")
    if stages.title is some(title) {
      on_page = unset.last_items(page.join("").replace(".", "").size).reversed()
      named = List.filled_by(on_page.size, i => i).filter(i => not on_page[i].is_banner)
      unmoved = named.filter(i => not moved_lines.has(line_count - unset.size + i))
      section = on_page[unmoved.first() else named.first() else 0].section
      reply.add("{header(title, section, at + 1, stages.width)}\n\n")
    }

    var rows: List<Text> = List.filled(stages.rows, ""), count = 0
    for position, column in page {
      for row, kind in column.bytes {
        if kind == '.' { continue }
        count += 1
        number = if stages.numbers { "{count}  ".pad_start(stages.margin()) } else { "" }
        line = unset.pop() else panic("the sketch has too many lines")
        start = position * (stages.column_width() + stages.gap)
        rows[row] = padded(rows[row], start) + number + line.text
      }
    }

    for row in rows { reply.add("{row}\n") }
  }

  "{reply}done pages={pages.size}\n"
}

pub fn sketch_of(text: [u8], stages: Stages) -> Text {
  printed_lines(text, stages).map(line => copy line.kind).join("")
}

fn printed_lines(text: [u8], stages: Stages) -> List<Printed> {
  var printed = List<Printed>(), section = ""
  for passage in passages_of(text, stages) {
    first = passage.first() else {
      printed.push(Printed { kind: "f" })
      continue
    }

    line = expanded(first, stages)
    is_heading = is_heading_line(first, stages)
    is_banner = is_heading and not has_letter_or_digit(line)
    if is_heading and not is_banner { section = section_name(line, stages.mark) }
    pieces = if is_refilled(first, stages) {
      refilled(passage.map(each => copy expanded(each, stages).trim_end()), stages.room())
    } else {
      pieces_of(line.trim_end(), stages)
    }

    if is_heading and stages.new_page is some(start) and line.starts_with(start) {
      printed.push(Printed { kind: "p" })
    }

    heading = if pieces.size > stages.rows - 2 { "T" } else { "H" }
    for piece in pieces {
      kind = if piece.is_empty() { "." } else if is_heading { heading } else { "b" }
      printed.push(Printed { kind, text: piece, section, is_banner })
    }
  }

  printed
}

// The lines of each passage. A line that isn't in one is by itself, and a form feed has no lines.
fn passages_of(text: [u8], stages: Stages) -> List<List<Text>> {
  var passages = List<List<Text>>()
  for whole in text.utf8_lossy().lines() {
    parts =
      whole.replace("\r\u{c}", "\u{c}").split(0x0c).map(part => copy part.trim_prefix("\u{feff}"))
    for at, part in parts {
      if at > 0 { passages.push([]) }
      if part.is_empty() and parts.size > 1 { continue }
      line = spelled_out(part)
      if not joins(line, passages.last() else [], stages) { passages.push([]) }
      passages[passages.size - 1].push(line)
    }
  }

  passages
}

fn joins(line: Str, passage: [Text], stages: Stages) -> Bool {
  least = stages.refill else return false
  above = passage.last() else return false
  is_refilled(line, stages)
    and is_refilled(above, stages)
    and width(expanded(above, stages).trim()) >= least
    and item_text(line) is none
    and (passage.size == 1
      or indent_of(expanded(line, stages)) == indent_of(expanded(passage[1], stages)))
}

fn is_heading_line(line: Str, stages: Stages) -> Bool {
  not stages.mark.is_empty()
    and expanded(line, stages).starts_with(stages.mark)
    and not line.is_blank()
    and (stages.is_mark_given or line.get(1)?.is_digit() != true)
}

fn is_refilled(line: Str, stages: Stages) -> Bool {
  text = item_text(line) else line.trim()
  is_table_row =
    ["\t", "|", "   "].any(sign => text.contains(sign)) or not has_letter_or_digit(text)
  stages.refill is not none and not is_heading_line(line, stages) and not is_table_row
}

// What follows a list item's label.
fn item_text(line: Str) -> Str? {
  words = line.words().list()
  if words.size < 2 { return none }
  label = words[0]
  name = label.trim_prefix("(").trim_suffix(".").trim_suffix(")")
  is_name = (name.size == 1 and name[0].is_letter())
    or (name.size <= 3 and name.parse_digits(10) is not none)
  is_label = label is "-" | "*" | "•"
    or (is_name and (label == "{name}." or label == "{name})" or label == "({name})"))
  if is_label { line.trim()[label.size..].trim() } else { none }
}

fn indent_of(line: Str) -> Int { line.skip(0, " ") }

fn refilled(lines: [Text], room: Int) -> List<Text> {
  first = lines[0]
  whole = ([copy first] + lines[1..].map(line => copy line.trim())).join(" ")
  if width(whole) <= room { return [whole] }
  later = if item_text(first) is some(text) {
    width(first) - width(text)
  } else {
    indent_of(lines[min(1, lines.size - 1)])
  }

  first_indent = " ".repeat(min(indent_of(first), (room - 1) / 2))
  later_indent = " ".repeat(min(later, (room - 1) / 2))
  top = wrapped(whole.trim(), room - first_indent.size)[0]
  rest = whole.trim()[top.size..].trim()
  below = if rest.is_empty() { [] } else { wrapped(rest, room - later_indent.size) }
  [first_indent + top] + below.map(piece => later_indent + piece)
}

fn expanded(line: Str, stages: Stages) -> Text { with_tabs_expanded(line, stages.tab_stop) }

// These are all that the tests send of what can't be printed. The only stray byte is E9.
fn spelled_out(text: Str) -> Text {
  text.replace("\u{fffd}", "<E9>").replace("\u{1b}", "<U+001B>").replace("\r", "<U+000D>")
}

fn with_tabs_expanded(text: Str, stop: Int) -> Text {
  var line = ""
  for character in text.chars {
    if character == '\t' {
      line = padded(line, (width(line) / stop + 1) * stop)
    } else {
      line.push_char(character)
    }
  }

  line
}

fn pieces_of(line: Str, stages: Stages) -> List<Text> {
  room = stages.room()
  if width(line) <= room { return [line] }
  if not stages.wraps {
    first = start_within(line, room)
    return [copy first.trim_end()] + pieces_of(line[first.size..], stages)
  }

  indent = " ".repeat(min(line.skip(0, " "), (room - 1) / 2))
  wrapped(line.trim(), room - indent.size).map(piece => indent + piece)
}

// Each piece ends at the last space that it can.
fn wrapped(text: Str, room: Int) -> List<Text> {
  if width(text) <= room { return [text] }
  ends = List.filled_by(text.size, at => at).filter(at => text[at] == ' ')
  end = ends.last_where(at => width(text[..at]) <= room) else start_within(text, room).size
  [copy text[..end].trim()] + wrapped(text[end..].trim(), room)
}

fn has_letter_or_digit(text: Str) -> Bool {
  text.char_list().any(each => unicode.is_letter(each) or unicode.is_digit(each))
}

fn section_name(heading: Str, mark: Str) -> Text {
  var name = heading.char_list()
  if not mark.char_list().any(each => unicode.is_letter(each) or each.is_digit()) {
    name = heading.trim_prefix(mark).char_list()
    while name.first() is some(first) and mark.ends_with("{first}") { name.remove(0) }
  }

  name.map(character => "{character}").join("").words().list().join(" ")
}

fn header(title: Str, section: Str, number: Int, page_width: Int) -> Text {
  label = "Page {number}"
  lead = if title.is_empty() { "" } else { "{title}: " }
  room = page_width - label.size - 2 - width(lead)
  left = if not section.is_empty() and width(section) <= room {
    lead + section
  } else if not section.is_empty() and room > 3 {
    "{lead}{start_within(section, room - 3)}..."
  } else {
    copy title
  }

  padded(left, page_width - label.size) + label
}

pub fn width(text: Str) -> Int {
  text.char_list().sum(character => unicode.char_width(character))
}

fn padded(text: Str, to_width: Int) -> Text { text + " ".repeat(to_width - width(text)) }

fn start_within(text: Str, room: Int) -> Text {
  var start = ""
  for character in text.chars {
    if width("{start}{character}") > room { break }
    start.push_char(character)
  }

  start
}

// The columns of a sketch that has no form feeds.
pub fn columns_of(sketch: Str, rows: Int) -> List<Text> {
  text = sketch.trim_chars(".")
  if text.is_empty() { return [] }
  if text.size <= rows { return [text] }
  size = best_break(text, rows)
  [copy text[..size]] + columns_of(text[size..], rows)
}

fn best_break(text: Str, rows: Int) -> Int {
  List.filled_by(rows, i => rows - i).min_by(n => badness(text[..n], text[n..])) else rows
}

fn badness(above: Str, below: Str) -> Int {
  if above.ends_with("H") { return 4 }
  if above.ends_with("T") { return 3 }
  if not above.trim_chars(".").ends_with("b") { return 2 }
  if not above.ends_with("b") or not below.starts_with("b") { return 0 }
  if above.ends_with("bb") and below.starts_with("bb") { 0 } else { 1 }
}

// The columns on each page of a sketch.
pub fn pages_of(sketch: Str, rows: Int, columns_on_a_page: Int) -> List<List<Text>> {
  paging_of(sketch, rows, columns_on_a_page).pages
}

// `moved_lines` are the headings that moved past a form feed or along with a picked heading, by
// their places among the lines that aren't blank.
data Paging { pages: List<List<Text>>, moved_lines: Set<Int> }

fn paging_of(sketch: Str, rows: Int, columns_on_a_page: Int) -> Paging {
  var pages = List<List<Text>>(), moved = "", moved_lines = Set<Int>()
  var printed = 0, above_picked = 0  // counts of lines that aren't blank
  separated = sketch.replace("p", "pf")
  parts = separated.split('f').list()
  for at, part in parts {
    text = moved + part.trim_suffix("p")
    is_picked = part.ends_with("p")
    keeps_all = at + 1 == parts.size or (is_picked and text.trim_chars(".").ends_with("T"))
    end = if keeps_all { text.size } else { (text.find_last('b') else -1) + 1 }
    var columns = columns_of(text[..end], rows)

    // Headings above a page break move on, apart from any columns that they've already filled.
    moved = without_top_blanks(text[end..])
    while moved.trim_chars(".").size > rows and moved.size >= rows + 2 {
      size = best_break(moved, rows)
      columns.push(moved[..size])
      moved = without_top_blanks(moved[size..])
    }

    // A column that's wholly above a picked heading can't share its page.
    while columns.first() is some(first) and printed + text_size(first) <= above_picked {
      printed += text_size(first)
      pages.push([columns.remove(0)])
    }

    for page in columns.chunks(columns_on_a_page) { pages.push(page) }
    printed += text_size(columns.join(""))
    for line in printed..printed + text_size(moved) { moved_lines.add(line) }
    if is_picked {
      above_picked = printed + text_size(moved)
    } else {
      moved = copy moved.trim_chars(".")
    }
  }

  Paging { pages, moved_lines }
}

fn text_size(sketch: Str) -> Int { sketch.size - sketch.count(".") }

fn without_top_blanks(sketch: Str) -> Text { sketch[sketch.skip(0, ".")..] }
