// The terms in which claims say how a line of the caller's text is printed, spaces and all.
import ./glyphs { Glyph, blank_run, ink, width }
import ./layout { min_text_width }

// A line that fits loses only the spaces at its end. A blank one gives one empty piece.
pub spec fn pieces_of(line: [Glyph], room: Int, wraps: Bool) -> List<List<Glyph>> {
  require room >= min_text_width
  claim every piece in result { piece.size <= line.size }

  text = trim_end(line)
  if wraps { hung(text, text.size - trim_start(text).size, room) } else { folded(text, room) }
}

// The first piece has the text's own indent, and the others have `hang`. If the text doesn't fit,
// both are cut to under half of the room.
pub spec fn hung(text: [Glyph], hang: Int, room: Int) -> List<List<Glyph>> {
  require room >= min_text_width, hang >= 0

  if width(text) <= room { return [text] }
  most = (room - 1) / 2
  wrapped(trim_start(text), min(text.size - trim_start(text).size, most), min(hang, most), room)
}

// Only the spaces that would end a piece are dropped, so what follows a cut stays lined up.
pub spec fn folded(text: [Glyph], room: Int) -> List<List<Glyph>> {
  require room >= min_text_width
  claim every piece in result { piece.size <= text.size }
  claim if text.last() is some(last) and last != ' ' {
    any piece in result { not piece.is_empty() }
  }

  decreases text.size

  cut = edge(text, room)
  [trim_end(text[..cut])] + if cut == text.size { [] } else { folded(text[cut..], room) }
}

// Only the spaces at a cut are dropped. The first piece is indented by `indent`, and the others by
// `hang`.
pub spec fn wrapped(text: [Glyph], indent: Int, hang: Int, room: Int) -> List<List<Glyph>> {
  require 0 <= indent <= room - min_text_width, 0 <= hang <= room - min_text_width
  claim every piece in result { piece.size <= max(indent, hang) + text.size }
  claim if text.last() is some(last) and last != ' ' {
    any piece in result { not piece.is_empty() }
  }

  decreases text.size

  cut = word_edge(text, room - indent)
  rest = trim_start(text[cut..])
  [blank_run(indent) + trim_end(text[..cut])]
    + if rest.is_empty() { [] } else { wrapped(rest, hang, hang, room) }
}

pub spec fn ink_of_pieces(pieces: [List<Glyph>]) -> [Glyph] { pieces.flat_map(piece => ink(piece)) }

// The size of the longest start of `text` that fits.
pub spec fn edge(text: [Glyph], room: Int) -> Int {
  require room >= min_text_width
  claim min(text.size, 1) <= result <= text.size and width(text[..result]) <= room
  claim result == text.size or width(text[..result + 1]) > room
  decreases text.size

  if width(text) <= room { text.size } else { edge(text[..text.size - 1], room) }
}

// The same, without splitting a word unless it's the first.
pub spec fn word_edge(text: [Glyph], room: Int) -> Int {
  require room >= min_text_width
  claim min(text.size, 1) <= result <= text.size

  cut = edge(text, room)
  if cut == text.size or text[cut] == ' ' { return cut }
  if text[..cut].find_last_where(glyph => glyph == ' ') is some(space) { space + 1 } else { cut }
}

pub spec fn trim_start(text: [Glyph]) -> [Glyph] {
  text[text.find_where(glyph => glyph != ' ') else text.size..]
}

pub spec fn trim_end(text: [Glyph]) -> [Glyph] {
  if text.find_last_where(glyph => glyph != ' ') is some(last) { text[..last + 1] } else { [] }
}

// No two words run together, and no figures shift: past its indent, each piece is a stretch of the
// line with all of its spaces.
pub proof fn pieces_are_unchanged(line: [Glyph], room: Int, wraps: Bool) {
  require room >= min_text_width
  claim every piece in pieces_of(line, room, wraps) { is_part(trim_start(piece), line) }

  text = trim_end(line)
  start = text.size - trim_start(text).size
  indent = min(start, (room - 1) / 2)
  folded_parts(line, 0, text.size, room)
  wrapped_parts(line, start, text.size, indent, indent, room)
}

spec fn is_part(part: [Glyph], text: [Glyph]) -> Bool {
  any at in 0..text.size + 1 { is_part_at(part, text, at) }
}

spec fn is_part_at(part: [Glyph], text: [Glyph], at: Int) -> Bool {
  0 <= at <= text.size - part.size and text[at..at + part.size] == part
}

proof fn folded_parts(line: [Glyph], from: Int, to: Int, room: Int) {
  require 0 <= from <= to <= line.size, room >= min_text_width
  claim every piece in folded(line[from..to], room) { is_part(trim_start(piece), line) }
  decreases to - from

  cut = from + edge(line[from..to], room)
  trimmed_part(line, from, cut, 0)
  if cut < to { folded_parts(line, cut, to, room) }
}

proof fn wrapped_parts(line: [Glyph], from: Int, to: Int, indent: Int, hang: Int, room: Int) {
  require 0 <= from <= to <= line.size
  require 0 <= indent <= room - min_text_width, 0 <= hang <= room - min_text_width
  claim every piece in wrapped(line[from..to], indent, hang, room) {
    is_part(trim_start(piece), line)
  }

  decreases to - from

  cut = from + word_edge(line[from..to], room - indent)
  next = to - trim_start(line[cut..to]).size
  trimmed_part(line, from, cut, indent)
  if next < to { wrapped_parts(line, next, to, hang, hang, room) }
}

proof fn trimmed_part(line: [Glyph], from: Int, to: Int, indent: Int) {
  require 0 <= from <= to <= line.size
  claim is_part(trim_start(blank_run(indent) + trim_end(line[from..to])), line)

  piece = trim_end(line[from..to])
  prove is_part_at(trim_start(piece), line, from + piece.size - trim_start(piece).size)
}
