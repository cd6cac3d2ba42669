// The terms in which claims say how a caller's text is read, and what the paginator is given.
import ./flow { Ending }
import ./glyphs { Glyph, decoded, ink }
import ./layout { TabStop }
import ./reading { Terminator, TextLine, byte_order_mark, form_feed }

pub spec type Input = line(List<u8>) | end(Ending)

// `sent` is just this line and its terminator. One CR just before an LF or a form feed is part of
// that.
pub spec fn is_sent_as(line: [u8], terminator: Terminator, sent: [u8]) -> Bool {
  last: u8 = if terminator is :form_feed { form_feed } else { '\n' }
  has_no_ending(line) and match terminator {
    :close => sent == line
    :line_feed | :form_feed =>
      sent == line + ['\r', last] or (sent == line + [last] and line.last() != '\r')
  }
}

pub spec fn has_no_ending(bytes: [u8]) -> Bool {
  every byte in bytes { byte != '\n' and byte != form_feed }
}

pub spec fn inputs_of(lines: [TextLine]) -> [Input] {
  last = lines.last() else return []
  earlier = lines[..lines.size - 1]
  inputs_of(earlier) + inputs_of_line(last, ends_with_form_feed(earlier))
}

pub spec fn ends_with_form_feed(lines: [TextLine]) -> Bool {
  lines.last() is some(last) and last.terminator is :form_feed
}

// A form feed ends the page. It makes no blank line, on either side of it.
pub spec fn inputs_of_line(line: TextLine, follows_form_feed: Bool) -> [Input] {
  bytes = without_byte_order_mark(line.bytes)
  page_break: [Input] = if line.terminator is :form_feed { [:end(:page)] } else { [] }
  is_beside_form_feed = follows_form_feed or line.terminator is :form_feed
  text: [Input] = if bytes.is_empty() and is_beside_form_feed { [] } else { [:line(bytes)] }
  text + page_break
}

pub spec fn without_byte_order_mark(line: [u8]) -> [u8] {
  if byte_order_mark.bytes.is_prefix_of(line) { line[byte_order_mark.size..] } else { line }
}

pub spec fn ink_of_inputs(inputs: [Input], tab_stop: TabStop) -> [Glyph] {
  inputs.flat_map(input => if input is :line(bytes) { ink(decoded(bytes, tab_stop)) } else { [] })
}

spec fn bytes_of(inputs: [Input]) -> [u8] {
  inputs.flat_map(input => if input is :line(bytes) { bytes } else { [form_feed] })
}

// Reading a line loses and moves none of its bytes, apart from a byte order mark and an LF or a CR
// that ends it.
pub proof fn loses_nothing(line: TextLine, follows_form_feed: Bool) {
  claim bytes_of(inputs_of_line(line, follows_form_feed))
    == without_byte_order_mark(line.bytes)
      + if line.terminator is :form_feed { [form_feed] } else { [] }
}
