// What a caller's text is made of, and the terms in which claims say how each of its lines is read.
import ./flow { Ending }
import ./glyphs { Glyph, decoded, ink }
import ./layout { TabStop }

pub const form_feed: u8 = 0x0c
pub const byte_order_mark = "\u{feff}"

pub spec type Input = line(List<u8>) | end(Ending)

// A form feed ends the page. It makes no blank line, even if it has a line to itself.
pub spec fn inputs_of(line: [u8]) -> [Input] {
  text = without_mark(line)
  if text.has(form_feed) { between_form_feeds(text.parts(form_feed)) } else { [:line(text)] }
}

pub spec fn between_form_feeds(parts: [List<u8>]) -> [Input] {
  last = parts.last() else return []
  earlier = parts[..parts.size - 1]
  page_break: [Input] = if earlier.is_empty() { [] } else { [:end(:page)] }
  text: [Input] = if last.is_empty() { [] } else { [:line(last)] }
  between_form_feeds(earlier) + page_break + text
}

pub spec fn without_mark(line: [u8]) -> [u8] {
  if byte_order_mark.bytes.is_prefix_of(line) { line[byte_order_mark.size..] } else { line }
}

pub spec fn ink_of_inputs(inputs: [Input], tab_stop: TabStop) -> [Glyph] {
  inputs.flat_map(input => if input is :line(bytes) { ink(decoded(bytes, tab_stop)) } else { [] })
}

spec fn bytes_of(inputs: [Input]) -> [u8] {
  inputs.flat_map(input => if input is :line(bytes) { bytes } else { [form_feed] })
}

// Reading a line loses and moves none of its bytes, apart from a byte order mark.
pub proof fn loses_nothing(line: [u8]) {
  claim bytes_of(inputs_of(line)) == without_mark(line)

  joins(without_mark(line).parts(form_feed))
}

proof fn joins(parts: [List<u8>]) {
  claim bytes_of(between_form_feeds(parts)) == parts.join([form_feed])
}
