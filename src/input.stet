// What a caller's text is made of, and the terms in which claims say how each of its lines is read.
import ./flow { Ending }
import ./glyphs { Glyph, decoded, ink }
import ./layout { TabStop }

pub const form_feed: u8 = 0x0c
pub const byte_order_mark = "\u{feff}"

pub spec type Input = line(List<u8>) | end(Ending)

// The end of a statement isn't a part of the text, since it's only the layout that puts it there.
pub spec fn of_ending(ending: Ending) -> [Input] {
  if ending is :statement { [] } else { [:end(ending)] }
}

// A form feed ends the page. It makes no blank line, even if it has a line to itself. What follows
// it is read as any other line is.
pub spec fn inputs_of(line: [u8]) -> [Input] {
  if line.has(form_feed) { between_form_feeds(parts_of(line)) } else { [:line(without_mark(line))] }
}

// What's between a line's form feeds. One CR just before a form feed is a line ending.
pub spec fn parts_of(line: [u8]) -> [List<u8>] {
  parts = line.parts(form_feed)
  range_list(0, parts.size).map(at => {
    part = parts[at]
    if at + 1 < parts.size and part.last() == '\r' { part[..part.size - 1] } else { part }
  })
}

pub spec fn between_form_feeds(parts: [List<u8>]) -> [Input] {
  last = parts.last() else return []
  earlier = parts[..parts.size - 1]
  page_break: [Input] = if earlier.is_empty() { [] } else { [:end(:page)] }
  bytes = without_mark(last)
  text: [Input] = if bytes.is_empty() { [] } else { [:line(bytes)] }
  between_form_feeds(earlier) + page_break + text
}

pub spec fn without_mark(line: [u8]) -> [u8] {
  if byte_order_mark.bytes.is_prefix_of(line) { line[byte_order_mark.size..] } else { line }
}

pub spec fn ink_of_inputs(inputs: [Input], tab_stop: TabStop) -> [Glyph] {
  inputs.flat_map(input => if input is :line(bytes) { ink(decoded(bytes, tab_stop)) } else { [] })
}

spec fn bytes_of(inputs: [Input]) -> [u8] {
  inputs.flat_map(input => if input is :line(bytes) { bytes } else { [form_feed] })
}

spec fn without_marks(parts: [List<u8>]) -> [u8] {
  parts.map(part => without_mark(part)).join([form_feed])
}

// Reading a line loses and moves none of its bytes, apart from byte order marks and line endings.
pub proof fn loses_nothing(line: [u8]) {
  claim bytes_of(inputs_of(line)) == without_marks(parts_of(line))

  joins(parts_of(line))
}

proof fn joins(parts: [List<u8>]) {
  claim bytes_of(between_form_feeds(parts)) == without_marks(parts)
}
