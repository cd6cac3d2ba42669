// Cuts a line of the caller's text into pieces that fit a column.
import ./glyphs { Glyph, fitting_size, ink, width }
import ./layout { min_text_width }

pub spec fn ink_of_pieces(pieces: [List<Glyph>]) -> [Glyph] { pieces.flat_map(piece => ink(piece)) }

// Cuts at the column's edge, even inside a word. A blank line gives one empty piece.
pub fn fold(line: [Glyph], room: Size) -> List<List<Glyph>> {
  require room >= min_text_width
  claim every piece in result { width(piece) <= room }
  claim ink_of_pieces(result) == ink(line)
  claim terminates

  text = without_trailing_spaces(line)
  var pieces = List<List<Glyph>>(), at = 0
  loop {
    invariant 0 <= at <= text.size and ink_of_pieces(pieces) == ink(text[..at])
    decreases text.size - at

    rest = text[at..]
    size = fitting_size(rest, room)
    pieces.push(without_trailing_spaces(rest[..size]))
    at += size
    if at == text.size { return pieces }
  }
}

fn without_trailing_spaces(text: [Glyph]) -> [Glyph] {
  claim ink(result) == ink(text) and width(result) <= width(text)

  last = text.find_last_where(glyph => glyph != ' ') else return text[..0]
  text[..last + 1]
}
