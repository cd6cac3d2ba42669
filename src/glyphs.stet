// The characters that can go on a page, how wide they are, and how a caller's bytes become them.
import unicode
import ./layout { TabStop }

// A glyph can't end a line or move the print head, so a line of glyphs is as wide as its parts.
pub type Glyph = Char where not it.is_unsafe_to_print()

// Marks take no width, so without this limit a page could hold any amount of them.
const max_marks_in_a_row = 8

// The number of print positions that a glyph takes.
pub fn width_of(glyph: Glyph) -> Int {
  claim 0 <= result <= 2
  claim if glyph is ' '..='~' { result == 1 }

  // U+FE0F turns the narrow character before it into a wide emoji.
  if glyph is ' '..='~' | '\u{fe0f}' { 1 } else { unicode.char_width(glyph) }
}

pub spec fn width(text: [Glyph]) -> Int { text.sum(glyph => width_of(glyph)) }

// What a reader sees of some text, which is everything but its spaces.
pub spec fn ink(text: [Glyph]) -> [Glyph] { text.filter(glyph => glyph != ' ') }

pub spec fn blank_run(count: Int) -> [Glyph] { range_list(0, count).map(_ => ' ') }

pub spec fn numeral(number: Int) -> [Glyph] {
  require number >= 0

  decimal(number).map(digit => Char(digit))
}

pub fn measure(text: [Glyph]) -> Int {
  claim result == width(text)

  text.sum(glyph => width_of(glyph))
}

pub fn spaces(count: Size) -> List<Glyph> {
  claim result.size == count and width(result) == count and ink(result).is_empty()
  claim result == blank_run(count)

  List.filled(count, ' ')
}

// In any script.
pub fn has_letter_or_digit(text: [Glyph]) -> Bool {
  text.any(glyph => unicode.is_letter(glyph) or unicode.is_digit(glyph))
}

// The size of the longest start of `text` that is no wider than `room`.
pub fn fitting_size(text: [Glyph], room: Size) -> Size {
  claim result <= text.size and width(text[..result]) <= room
  claim result == text.size or width(text[..result + 1]) > room

  var used = 0
  for at, glyph in text {
    used += width_of(glyph)
    if used > room { return at }
  }

  text.size
}

// Cuts text that's wider than `room`, and ends it with dots. If only those would fit, it's left
// out.
pub fn shortened(text: [Glyph], room: Size) -> List<Glyph> {
  claim width(result) <= room
  claim if width(text) <= room { result == text }

  if fitting_size(text, room) == text.size { return copy text }
  dots: List<Glyph> = ['.', '.', '.']
  if room <= dots.size { return [] }
  text[..fitting_size(text, room - dots.size)] + dots
}

// Reads UTF-8, and replaces each tab with spaces up to the next multiple of `tab_stop`.
pub fn decode(bytes: [u8], tab_stop: TabStop = 1) -> List<Glyph> {
  var text = List<Glyph>(), is_first = true, last_stop = 0
  for field in bytes.split('\t') {
    if not is_first {
      text.append(spaces(tab_stop - measure(text[last_stop..]) % tab_stop))
      last_stop = text.size
    }

    is_first = false
    decode_field(edit text, field)
  }

  text
}

// What `decode` returns, for claims. They say nothing of how it does that.
pub spec fn decoded(bytes: [u8], tab_stop: TabStop) -> [Glyph] {
  claim result.size <= Size.max_items()

  if bytes.size <= Size.max_items() { decode_if_it_returns(bytes, tab_stop) else [] } else { [] }
}

// To a proof, this is none if `decode` runs out of memory.
fn decode_if_it_returns(bytes: [u8], tab_stop: TabStop) -> List<Glyph>? { decode(bytes, tab_stop) }

// What can't be printed is spelled out, as <E9> for a stray byte or <U+001B> for a character, so
// that nothing is lost.
fn decode_field(edit text: List<Glyph>, bytes: [u8]) {
  var at = 0, marks_in_a_row = 0
  while at < bytes.size {
    (character, size) = bytes.decode_char(at) else {
      spell_out(edit text, bytes[at].hex(2))
      at += 1
      continue
    }

    at += size
    glyph = Glyph.of(character)
    marks_in_a_row = if glyph is some(g) and width_of(g) == 0 { marks_in_a_row + 1 } else { 0 }
    if glyph is some(printable) and marks_in_a_row <= max_marks_in_a_row {
      text.push(printable)
    } else {
      spell_out(edit text, "U+{Int(character).hex(4)}")
    }
  }
}

fn spell_out(edit text: List<Glyph>, code: Str) {
  for character in "<{code.upper_ascii()}>".chars { text.push(character) }
}

// A number's digits, each of which is one position wide.
pub fn digits(number: Int) -> List<Glyph> {
  require number >= 0
  claim width(result) == result.size and result == numeral(number)

  "{number}".bytes.map(digit => Char(digit))
}

pub spec fn utf8_of(text: [Glyph]) -> [u8] { text.flat_map(glyph => "{glyph}".bytes) }

pub fn encode(text: [Glyph]) -> Text {
  claim result.bytes == utf8_of(text)
  claim not result.bytes.has('\n')

  var encoded = ""
  for glyph in text { encoded.push_char(glyph) }
  encoded
}
