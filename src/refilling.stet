// Joins lines of prose into a passage. That may be endless, so it's wrapped as it grows.
import ./glyphs { Glyph, measure }
import ./layout { PageSize, min_text_width }
import ./prose { Prose }
import ./wrapping { Pieces, wrap_hanging }

// The latest passage of a text.
pub type Passage {
  pub readonly room: PageSize,
  held: List<Glyph> = [],       // its end, with an indent, for as long as a line may join it
  pub readonly hang: Size = 0,  // the indent of its later printed lines, before that's cut
  pub readonly is_item: Bool = false,
  pub readonly second_indent: Size? = none,
} where room >= min_text_width
  claim @held.last() != ' '

pub fn Passage.new(room: PageSize) -> Passage {
  require room >= min_text_width

  Passage { room }
}

pub fn Passage.is_open(self) -> Bool { not @held.is_empty() }

// Whether `line` joins this passage.
pub fn Passage.takes(self, line: Prose) -> Bool {
  @is_open() and line.item_text is none and (@second_indent else line.indent) == line.indent
}

// Joins `line` to the passage, or if that has ended, starts another. Returns the pieces that no
// later line can change. A line that's narrower than `min_width` ends its passage.
pub fn Passage.add(edit self, line: Prose, min_width: PageSize) -> Pieces {
  proved require @takes(line) or not @is_open()

  if @is_open() { @join(line) } else { @start(line) }
  if measure(line.words()) < min_width { return @end() }

  // It's the second line that says how the first is wrapped.
  if not @is_item and @second_indent is none { return wrapping.empty(@room) }

  var pieces = wrap_hanging(@held, @hang, @room)
  @held = pieces.take_last()
  pieces
}

fn Passage.start(edit self, line: Prose) {
  self = Passage {
    room: @room,
    held: line.text,
    hang: line.item_text else line.indent,
    is_item: line.item_text is not none,
  }
}

fn Passage.join(edit self, line: Prose) {
  @held.push(' ')
  @held.extend(line.words())
  @second_indent = line.indent
  if not @is_item { @hang = line.indent }
}

// Returns the pieces that were held.
pub fn Passage.end(edit self) -> Pieces {
  if not @is_open() { return wrapping.empty(@room) }
  wrap_hanging(replace(edit @held, []), @hang, @room)
}
