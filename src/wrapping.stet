// Cuts a line of the caller's text into pieces that fit a column.
import ./glyphs { Glyph, fitting_size, ink, spaces, width }
import ./layout { min_text_width }

pub spec fn ink_of_pieces(pieces: [List<Glyph>]) -> [Glyph] { pieces.flat_map(piece => ink(piece)) }

// Cuts at the column's edge, even inside a word. A blank line gives one empty piece.
pub fn fold(line: [Glyph], room: Size) -> List<List<Glyph>> {
  require room >= min_text_width
  claim every piece in result { width(piece) <= room }
  claim ink_of_pieces(result) == ink(line)
  claim terminates

  text = without_trailing_spaces(line)
  var pieces = List<List<Glyph>>(), at = 0
  loop {
    invariant 0 <= at <= text.size and ink_of_pieces(pieces) == ink(text[..at])
    decreases text.size - at

    rest = text[at..]
    size = fitting_size(rest, room)
    pieces.push(without_trailing_spaces(rest[..size]))
    at += size
    if at == text.size { return pieces }
  }
}

// Cuts between words, and gives each piece the line's indent. It cuts inside a word only if that
// is too wide by itself. A blank line gives one empty piece.
pub fn wrap(line: [Glyph], room: Size) -> List<List<Glyph>> {
  require room >= min_text_width
  claim every piece in result { width(piece) <= room }
  claim ink_of_pieces(result) == ink(line)
  claim terminates

  text = without_trailing_spaces(line)
  if fitting_size(text, room) == text.size { return [copy text] }

  var pieces = List<List<Glyph>>(), at = leading_spaces(text)
  indent = min(at, (room - 1) / 2)  // A deep indent mustn't crowd out the words.
  while at < text.size {
    invariant 0 <= at <= text.size and ink_of_pieces(pieces) == ink(text[..at])
    decreases text.size - at

    rest = text[at..]
    size = size_in_whole_words(rest, room - indent)
    piece = spaces(indent) + without_trailing_spaces(rest[..size])
    gap = leading_spaces(rest[size..])
    prove ink(piece) == ink(rest[..size])
    prove text[..at + size + gap] == text[..at] + rest[..size] + rest[size..][..gap]
    prove ink(text[..at + size + gap]) == ink(text[..at]) + ink(piece)
    pieces.push(piece)
    at += size + gap
  }

  pieces
}

fn size_in_whole_words(text: [Glyph], room: Size) -> Size {
  require room >= min_text_width and not text.is_empty()
  claim 1 <= result <= text.size and width(text[..result]) <= room

  size = fitting_size(text, room)
  if size == text.size or text[size] == ' ' { return size }
  space = text[..size].find_last_where(glyph => glyph == ' ') else return size
  space + 1
}

fn leading_spaces(text: [Glyph]) -> Size {
  claim result <= text.size and ink(text[..result]).is_empty()

  text.find_where(glyph => glyph != ' ') else text.size
}

fn without_trailing_spaces(text: [Glyph]) -> [Glyph] {
  claim ink(result) == ink(text) and width(result) <= width(text)

  last = text.find_last_where(glyph => glyph != ' ') else return text[..0]
  text[..last + 1]
}
