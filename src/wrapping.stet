// Cuts a line of the caller's text into pieces that fit a column. They're made one at a time, since
// a long line may fill thousands of pages.
import ./cutting { pieces_of }
import ./glyphs { Glyph, fitting_size, ink, spaces, width }
import ./layout { min_text_width }

pub type Pieces {
  pub readonly room: Size,
  text: List<Glyph>,
  at: Size = 0,
  keeps_words: Bool = false,
  indent: Size = 0,          // of the next piece
  hang: Size = 0,            // the indent of those after it
  lacks_last: Bool = false,  // The last piece has been taken away.
  pub readonly is_done: Bool = false,
} where at <= text.size <= Size.max_items() - room and room - max(indent, hang) >= min_text_width
  claim if @is_done and not @lacks_last { @at == @text.size }
  claim if @lacks_last and not @is_done { @keeps_words and width(@text[@at..]) > @room - @indent }
  claim if @keeps_words {
    @is_done or cutting.is_trimmed(@text[@at..])
  } else {
    @indent == 0 and @hang == 0
  }
  claim @text.last() != ' '

// What hasn't been handed out yet.
pub spec fn Pieces.pending(self) -> [Glyph] { cutting.ink_of_pieces(@remaining()) }

// The same, as the pieces that it will be handed out in.
pub spec fn Pieces.remaining(self) -> List<List<Glyph>> {
  claim every piece in result { piece.size <= Size.max_items() }

  if @is_done { return [] }
  rest = @text[@at..]
  if not @keeps_words { return cutting.folded(rest, @room) }
  all = cutting.wrapped(rest, @indent, @hang, @room)
  if @lacks_last { all[..all.size - 1] } else { all }
}

pub spec fn Pieces.most_left(self) -> Int {
  if @is_done { 0 } else { @text.size - @at + 1 }
}

pub fn empty(room: Size) -> Pieces {
  require room >= min_text_width

  Pieces { room, text: [], is_done: true }
}

// Cuts at the column's edge, even inside a word. A blank line gives one empty piece.
pub fn fold(line: [Glyph], room: Size) -> Pieces {
  require room >= min_text_width
  claim result.room == room and result.pending() == ink(line)
  claim result.remaining() == pieces_of(line, room, wraps: false)

  Pieces { room, text: without_trailing_spaces(line) }
}

// Cuts between words, and gives each piece the line's indent. It cuts inside a word only if that
// is too wide by itself. A blank line gives one empty piece.
pub fn wrap(line: [Glyph], room: Size) -> Pieces {
  require room >= min_text_width
  claim result.room == room and result.pending() == ink(line)
  claim result.remaining() == pieces_of(line, room, wraps: true)

  text = without_trailing_spaces(line)
  wrap_hanging(text, leading_spaces(text), room)
}

// The same, but each piece after the first is indented by `hang`.
pub fn wrap_hanging(text: [Glyph], hang: Size, room: Size) -> Pieces {
  require room >= min_text_width
  proved require text.last() != ' '
  claim result.room == room and result.pending() == ink(text)
  claim result.remaining() == cutting.hung(text, hang, room) and result.is_wrapping()

  if fits(text, room) { return Pieces { room, text } }

  at = leading_spaces(text)
  most = (room - 1) / 2  // A deep indent mustn't crowd out the words.
  Pieces { room, text, at, keeps_words: true, indent: min(at, most), hang: min(hang, most) }
}

// Whether a piece that isn't blank is still to come.
pub fn Pieces.has_text(self) -> Bool {
  claim result == any piece in @remaining() { not piece.is_empty() }

  not @is_done and @at < @text.size
}

// How many pieces are still to come.
pub fn Pieces.count(self) -> Size {
  claim result == @remaining().size

  var rest = copy self, count = 0
  while rest.next() is not none {
    invariant count >= 0 and count + rest.remaining().size == @remaining().size

    count += 1
  }

  count
}

// Takes the last piece away, so that more words can be added to it.
pub fn Pieces.take_last(edit self) -> List<Glyph> {
  proved require @is_wrapping()
  claim @room == old @room and @remaining() + [result] == (old self).remaining()

  var rest = copy self, last = List<Glyph>()
  spec var earlier: List<List<Glyph>> = []
  while rest.next() is some(piece) {
    invariant earlier + rest.remaining() == @remaining()
    invariant earlier.is_empty() or earlier.last() == last

    spec earlier += [piece]
    last = piece
  }

  @is_done = fits(@text[@at..], @room - @indent)
  @lacks_last = true
  last
}

// It's as `wrap_hanging` leaves it.
pub spec fn Pieces.is_wrapping(self) -> Bool {
  not @is_done and not @lacks_last and (@keeps_words or width(@text[@at..]) <= @room)
}

pub fn Pieces.next(edit self) -> List<Glyph>? {
  claim @room == old @room and (result is none) == old @is_done
  claim if result is some(piece) {
    width(piece) <= @room and @most_left() < (old self).most_left()
  }

  claim if result is none { self == old self }
  claim if result is some(piece) and not (old self).has_text() { piece.is_empty() }
  claim ink(result else []) + @pending() == (old self).pending()
  claim if result is some(piece) { [piece] + @remaining() == (old self).remaining() }

  if @is_done { return none }
  rest = @text[@at..]
  room = @room - @indent
  size = if @keeps_words { size_in_whole_words(rest, room) } else { fitting_size(rest, room) }
  gap = if @keeps_words { leading_spaces(rest[size..]) } else { 0 }
  piece = spaces(@indent) + without_trailing_spaces(rest[..size])
  prove if not @keeps_words { size == cutting.edge(rest, room) }
  spec all = @remaining()
  spec after = @text[@at + size + gap..]
  prove if @keeps_words and not after.is_empty() {
    cutting.is_trimmed(after)
      and cutting.wrapped(rest, @indent, @hang, @room)
        == [piece] + cutting.wrapped(after, @hang, @hang, @room)
  }

  proof if @lacks_last { cutting.is_last_piece(rest, @indent, @hang, @room) }
  @at += size + gap
  @indent = @hang
  @is_done = if @lacks_last { fits(@text[@at..], @room - @indent) } else { @at == @text.size }
  prove [piece] + @remaining() == all
  prove cutting.ink_of_pieces([piece] + @remaining()) == ink(piece) + @pending()
  piece
}

fn fits(text: [Glyph], room: Size) -> Bool {
  claim result == (width(text) <= room)

  fitting_size(text, room) == text.size
}

fn size_in_whole_words(text: [Glyph], room: Size) -> Size {
  require room >= min_text_width
  claim min(text.size, 1) <= result <= text.size and width(text[..result]) <= room
  claim result == cutting.word_edge(text, room)

  size = fitting_size(text, room)
  if size == text.size or text[size] == ' ' { return size }
  space = text[..size].find_last_where(glyph => glyph == ' ') else return size
  space + 1
}

pub fn leading_spaces(text: [Glyph]) -> Size {
  claim result <= text.size and ink(text[..result]).is_empty()
  claim text[result..] == cutting.trim_start(text)

  text.find_where(glyph => glyph != ' ') else text.size
}

pub fn without_trailing_spaces(text: [Glyph]) -> [Glyph] {
  claim ink(result) == ink(text) and width(result) <= width(text)
  claim result == cutting.trim_end(text)

  last = text.find_last_where(glyph => glyph != ' ') else return text[..0]
  text[..last + 1]
}
