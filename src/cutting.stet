// The terms in which claims say how a line of the caller's text is printed, spaces and all.
import ./glyphs { Glyph, blank_run, ink, width }
import ./layout { min_text_width }

// A line that fits loses only the spaces at its end. A blank one gives one empty piece.
pub spec fn pieces_of(line: [Glyph], room: Int, wraps: Bool) -> List<List<Glyph>> {
  require room >= min_text_width
  claim every piece in result { piece.size <= line.size }
  claim ink_of_pieces(result) == ink(line)

  text = trim_end(line)
  if wraps { hung(text, text.size - trim_start(text).size, room) } else { folded(text, room) }
}

// The first piece has the text's own indent, and the others have `hang`. If the text doesn't fit,
// neither is deeper than `deepest_indent`.
pub spec fn hung(text: [Glyph], hang: Int, room: Int) -> List<List<Glyph>> {
  require room >= min_text_width, hang >= 0
  claim result.size > 0 and ink_of_pieces(result) == ink(text)

  if width(text) <= room { return [text] }
  most = deepest_indent(room)
  wrapped(trim_start(text), min(text.size - trim_start(text).size, most), min(hang, most), room)
}

// An indent is cut to under half of the room, so that it can't crowd out the words.
spec fn deepest_indent(room: Int) -> Int { (room - 1) / 2 }

// Only the spaces that would end a piece are dropped, so what follows a cut stays lined up.
pub spec fn folded(text: [Glyph], room: Int) -> List<List<Glyph>> {
  require room >= min_text_width
  claim every piece in result { piece.size <= text.size }
  claim ink_of_pieces(result) == ink(text)
  claim if text.last() is some(last) and last != ' ' {
    any piece in result { not piece.is_empty() }
  }

  decreases text.size

  cut = edge(text, room)
  [trim_end(text[..cut])] + if cut == text.size { [] } else { folded(text[cut..], room) }
}

// Only the spaces at a cut are dropped. The first piece is indented by `indent`, and the others by
// `hang`.
pub spec fn wrapped(text: [Glyph], indent: Int, hang: Int, room: Int) -> List<List<Glyph>> {
  require 0 <= indent <= room - min_text_width, 0 <= hang <= room - min_text_width
  claim every piece in result { piece.size <= max(indent, hang) + text.size }
  claim result.size > 0 and ink_of_pieces(result) == ink(text)
  claim if is_trimmed(text) {
    every piece in result { ends_in_word(piece) and width(piece) <= room }
  }

  decreases text.size

  cut = word_edge(text, room - indent)
  rest = trim_start(text[cut..])
  proof cut_keeps_ink(text, cut, indent)
  proof if is_trimmed(text) { cut_fits(text, indent, room) }
  [blank_run(indent) + trim_end(text[..cut])]
    + if rest.is_empty() { [] } else { wrapped(rest, hang, hang, room) }
}

pub spec fn ink_of_pieces(pieces: [List<Glyph>]) -> [Glyph] { pieces.flat_map(piece => ink(piece)) }

// The size of the longest start of `text` that fits.
pub spec fn edge(text: [Glyph], room: Int) -> Int {
  require room >= min_text_width
  claim min(text.size, 1) <= result <= text.size and width(text[..result]) <= room
  claim result == text.size or width(text[..result + 1]) > room
  decreases text.size

  if width(text) <= room { text.size } else { edge(text[..text.size - 1], room) }
}

// The same, without splitting a word unless it's the first.
pub spec fn word_edge(text: [Glyph], room: Int) -> Int {
  require room >= min_text_width
  claim min(text.size, 1) <= result <= text.size

  cut = edge(text, room)
  if cut == text.size or text[cut] == ' ' { return cut }
  if text[..cut].find_last_where(glyph => glyph == ' ') is some(space) { space + 1 } else { cut }
}

pub spec fn trim_start(text: [Glyph]) -> [Glyph] {
  text[text.find_where(glyph => glyph != ' ') else text.size..]
}

pub spec fn trim_end(text: [Glyph]) -> [Glyph] {
  if text.find_last_where(glyph => glyph != ' ') is some(last) { text[..last + 1] } else { [] }
}

pub spec fn ends_in_word(text: [Glyph]) -> Bool { text.size > 0 and text[text.size - 1] != ' ' }

pub spec fn is_trimmed(text: [Glyph]) -> Bool { ends_in_word(text) and text[0] != ' ' }

proof fn cut_keeps_ink(text: [Glyph], cut: Int, indent: Int) {
  require 0 <= cut <= text.size
  claim ink(blank_run(indent) + trim_end(text[..cut])) + ink(trim_start(text[cut..])) == ink(text)

  prove ink(trim_end(text[..cut])) == ink(text[..cut])
  prove ink(trim_start(text[cut..])) == ink(text[cut..])
  prove ink(text) == ink(text[..cut]) + ink(text[cut..])
}

proof fn cut_fits(text: [Glyph], indent: Int, room: Int) {
  require is_trimmed(text), 0 <= indent <= room - min_text_width

  spec cut = word_edge(text, room - indent)
  spec piece = blank_run(indent) + trim_end(text[..cut])
  claim ends_in_word(piece) and width(piece) <= room
  claim if cut < text.size { is_trimmed(trim_start(text[cut..])) }
}

// Wrapping never cuts before a word that would have fitted, and only cuts inside a piece's first.
pub proof fn pieces_are_full(text: [Glyph], room: Int) {
  require room >= min_text_width

  spec cut = word_edge(text, room)
  claim every end in cut + 1..text.size + 1 {
    if end == text.size or text[end] == ' ' { width(text[..end]) > room }
  }

  claim cut == text.size or text[cut] == ' ' or text[cut - 1] == ' ' or not text[..cut].has(' ')
}

// More words can only change the last piece, which is why a passage can be wrapped as it grows.
pub proof fn only_last_grows(text: [Glyph], more: [Glyph], hang: Int, room: Int) {
  require room >= min_text_width, hang >= 0, ends_in_word(text), ends_in_word(more)
  claim grows(hung(text, hang, room), hung(text + more, hang, room), more, hang, room)

  if width(text) > room {
    indent = min(text.size - trim_start(text).size, deepest_indent(room))
    prove trim_start(text + more) == trim_start(text) + more
    prove every glyph in trim_start(text) { not glyph.is_unsafe_to_print() }
    wrapped_grows(trim_start(text), more, indent, hang, room)
  }
}

pub spec fn grows(
  before: [List<Glyph>],
  after: [List<Glyph>],
  more: [Glyph],
  hang: Int,
  room: Int,
) -> Bool {
  require room >= min_text_width, hang >= 0, before.size > 0

  after == before[..before.size - 1] + hung(before[before.size - 1] + more, hang, room)
}

proof fn wrapped_grows(text: [Glyph], more: [Glyph], indent: Int, hang: Int, room: Int) {
  require room >= min_text_width, hang >= 0, 0 <= indent <= deepest_indent(room)
  require is_trimmed(text), ends_in_word(more)

  spec later = min(hang, deepest_indent(room))
  claim grows(
    wrapped(text, indent, later, room),
    wrapped(text + more, indent, later, room),
    more,
    hang,
    room,
  )

  decreases text.size

  if width(text) <= room - indent {
    prove wrapped(text, indent, later, room) == [blank_run(indent) + text]
    prove trim_start(blank_run(indent) + text + more) == text + more
    prove width(blank_run(indent) + text + more) == indent + width(text + more)
    prove if width(text + more) <= room - indent {
      wrapped(text + more, indent, later, room) == [blank_run(indent) + text + more]
    }

    prove hung(blank_run(indent) + text + more, hang, room)
      == wrapped(text + more, indent, later, room)
  } else {
    edge_stays(text, more, room - indent)
    cut = word_edge(text, room - indent)
    prove word_edge(text + more, room - indent) == cut
    rest = trim_start(text[cut..])
    prove trim_start((text + more)[cut..]) == rest + more
    wrapped_grows(rest, more, later, hang, room)
  }
}

proof fn edge_stays(text: [Glyph], more: [Glyph], room: Int) {
  require room >= min_text_width, width(text) > room
  claim edge(text + more, room) == edge(text, room)
  decreases more.size

  if not more.is_empty() { edge_stays(text, more[..more.size - 1], room) }
}

// A piece is the last just if all that's left fits.
pub proof fn is_last_piece(text: [Glyph], indent: Int, hang: Int, room: Int) {
  require 0 <= indent <= room - min_text_width, 0 <= hang <= room - min_text_width, is_trimmed(text)
  claim (wrapped(text, indent, hang, room).size == 1) == (width(text) <= room - indent)

  cut_fits(text, indent, room)
}

// No two words run together, and no figures shift: past its indent, each piece is a stretch of the
// line with all of its spaces.
pub proof fn pieces_are_unchanged(line: [Glyph], room: Int, wraps: Bool) {
  require room >= min_text_width
  claim every piece in pieces_of(line, room, wraps) { is_part(trim_start(piece), line) }

  text = trim_end(line)
  start = text.size - trim_start(text).size
  indent = min(start, deepest_indent(room))
  folded_parts(line, 0, text.size, room)
  wrapped_parts(line, start, text.size, indent, indent, room)
}

// The same goes for a passage.
pub proof fn hung_pieces_are_unchanged(text: [Glyph], hang: Int, room: Int) {
  require room >= min_text_width, hang >= 0
  claim every piece in hung(text, hang, room) { is_part(trim_start(piece), text) }

  start = text.size - trim_start(text).size
  most = deepest_indent(room)
  wrapped_parts(text, start, text.size, min(start, most), min(hang, most), room)
}

spec fn is_part(part: [Glyph], text: [Glyph]) -> Bool {
  any at in 0..text.size + 1 { is_part_at(part, text, at) }
}

spec fn is_part_at(part: [Glyph], text: [Glyph], at: Int) -> Bool {
  0 <= at <= text.size - part.size and text[at..at + part.size] == part
}

proof fn folded_parts(line: [Glyph], from: Int, to: Int, room: Int) {
  require 0 <= from <= to <= line.size, room >= min_text_width
  claim every piece in folded(line[from..to], room) { is_part(trim_start(piece), line) }
  decreases to - from

  cut = from + edge(line[from..to], room)
  trimmed_part(line, from, cut, 0)
  if cut < to { folded_parts(line, cut, to, room) }
}

proof fn wrapped_parts(line: [Glyph], from: Int, to: Int, indent: Int, hang: Int, room: Int) {
  require 0 <= from <= to <= line.size
  require 0 <= indent <= room - min_text_width, 0 <= hang <= room - min_text_width
  claim every piece in wrapped(line[from..to], indent, hang, room) {
    is_part(trim_start(piece), line)
  }

  decreases to - from

  cut = from + word_edge(line[from..to], room - indent)
  next = to - trim_start(line[cut..to]).size
  trimmed_part(line, from, cut, indent)
  if next < to { wrapped_parts(line, next, to, hang, hang, room) }
}

proof fn trimmed_part(line: [Glyph], from: Int, to: Int, indent: Int) {
  require 0 <= from <= to <= line.size
  claim is_part(trim_start(blank_run(indent) + trim_end(line[from..to])), line)

  piece = trim_end(line[from..to])
  prove is_part_at(trim_start(piece), line, from + piece.size - trim_start(piece).size)
}
