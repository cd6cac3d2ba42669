// What a caller's text is made of, and the terms in which claims say how each of its lines is read.
import ./flow { Ending }
import ./glyphs { Glyph, decoded, ink }
import ./layout { TabStop }

pub const form_feed: u8 = 0x0c
pub const byte_order_mark = "\u{feff}"

// One of the caller's lines. It ends with an LF or a form feed, or else where the caller closed.
pub data TextLine { bytes: List<u8>, ending: u8? }

pub spec type Input = line(List<u8>) | end(Ending)

// `sent` is just this line and its ending. One CR just before an LF or a form feed is part of that.
pub spec fn is_sent_as(line: TextLine, sent: [u8]) -> Bool {
  has_no_ending(line.bytes) and match line.ending {
    none => sent == line.bytes
    some(ending) => (ending == '\n' or ending == form_feed)
      and (sent == line.bytes + ['\r', ending]
        or (sent == line.bytes + [ending] and line.bytes.last() != '\r'))
  }
}

pub spec fn has_no_ending(bytes: [u8]) -> Bool {
  every byte in bytes { byte != '\n' and byte != form_feed }
}

pub spec fn inputs_of(lines: [TextLine]) -> [Input] {
  last = lines.last() else return []
  earlier = lines[..lines.size - 1]
  inputs_of(earlier) + inputs_of_line(last, ends_with_form_feed(earlier))
}

pub spec fn ends_with_form_feed(lines: [TextLine]) -> Bool {
  lines.last() is some(last) and last.ending == form_feed
}

// A form feed ends the page. It makes no blank line, on either side of it.
pub spec fn inputs_of_line(line: TextLine, follows_form_feed: Bool) -> [Input] {
  bytes = without_mark(line.bytes)
  page_break: [Input] = if line.ending == form_feed { [:end(:page)] } else { [] }
  is_beside_form_feed = follows_form_feed or line.ending == form_feed
  text: [Input] = if bytes.is_empty() and is_beside_form_feed { [] } else { [:line(bytes)] }
  text + page_break
}

pub spec fn without_mark(line: [u8]) -> [u8] {
  if byte_order_mark.bytes.is_prefix_of(line) { line[byte_order_mark.size..] } else { line }
}

pub spec fn ink_of_inputs(inputs: [Input], tab_stop: TabStop) -> [Glyph] {
  inputs.flat_map(input => if input is :line(bytes) { ink(decoded(bytes, tab_stop)) } else { [] })
}

spec fn bytes_of(inputs: [Input]) -> [u8] {
  inputs.flat_map(input => if input is :line(bytes) { bytes } else { [form_feed] })
}

// Reading a line loses and moves none of its bytes, apart from a byte order mark and an LF or a CR
// that ends it.
pub proof fn loses_nothing(line: TextLine, follows_form_feed: Bool) {
  claim bytes_of(inputs_of_line(line, follows_form_feed))
    == without_mark(line.bytes) + if line.ending == form_feed { [form_feed] } else { [] }
}
