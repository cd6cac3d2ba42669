// Joins lines of prose into a passage. That may be endless, so it's wrapped as it grows.
import ./cutting { ends_in_word, hung }
import ./glyphs { Glyph, ink, measure, width }
import ./layout { PageSize, min_text_width }
import ./prose { Prose }
import ./wrapping { Pieces, wrap_hanging }

// The latest passage of a text.
pub type Passage {
  pub readonly room: PageSize,
  held: List<Glyph> = [],       // its end, with an indent, for as long as a line may join it
  pub readonly hang: Size = 0,  // the indent of its later printed lines, before that's cut
  pub readonly is_item: Bool = false,
  pub readonly second_indent: Size? = none,
  pub readonly whole: ProofOnly<List<Glyph>> = proof_only([]),        // all of its lines, joined
  pub readonly given: ProofOnly<List<List<Glyph>>> = proof_only([]),  // the pieces handed out
} where room >= min_text_width
  claim if @is_open() { ends_in_word(@held) and ends_in_word(@whole) }
  claim if not @is_item and @second_indent is some(indent) { @hang == indent }
  // However long it is, it holds only its first line or else one printed line.
  claim if @is_open() {
    if @is_item or @second_indent is not none {
      @given + [@held] == @pieces() and width(@held) <= @room
    } else {
      @given.is_empty() and @held == @whole
    }
  }

// How the passage would be wrapped if it had all come at once.
pub spec fn Passage.pieces(self) -> List<List<Glyph>> { hung(@whole, @hang, @room) }

pub spec fn Passage.pending(self) -> [Glyph] { ink(@held) }

pub fn Passage.new(room: PageSize) -> Passage {
  require room >= min_text_width

  Passage { room }
}

pub fn Passage.is_open(self) -> Bool { not @held.is_empty() }

// Whether `line` joins this passage.
pub fn Passage.takes(self, line: Prose) -> Bool {
  @is_open() and line.item_text is none and (@second_indent else line.indent) == line.indent
}

// Joins `line` to the passage, or if that has ended, starts another. Returns the pieces that no
// later line can change. A line that's narrower than `min_width` ends its passage.
pub fn Passage.add(edit self, line: Prose, min_width: PageSize) -> Pieces {
  proved require @takes(line) or not @is_open()
  claim @room == old @room and result.room == @room
  claim result.pending() + @pending() == (old self).pending() + ink(line.text)
  claim @is_open() == (width(line.words()) >= min_width)
  claim if (old self).is_open() {
    joins(old self, self, line, result.remaining())
  } else {
    starts(self, line, result.remaining())
  }

  claim if not @is_open() { @given == @pieces() }

  proof if @is_open() {
    prove every glyph in @whole { not glyph.is_unsafe_to_print() }
    cutting.only_last_grows(@whole, [' '] + line.words(), @hang, @room)
  }

  if @is_open() {
    @held.push(' ')
    @held.extend(line.words())
    @whole = proof_only(@whole + [' '] + line.words())
    @second_indent = line.indent
    if not @is_item { @hang = line.indent }
  } else {
    @held = line.text
    @whole = proof_only(line.text)
    @given = proof_only([])
    @hang = line.item_text else line.indent
    @is_item = line.item_text is not none
    @second_indent = none
  }

  prove ink(line.words()) == ink(line.text)
  prove ink(@held) == (old self).pending() + ink(line.text)
  is_last = measure(line.words()) < min_width

  // Unless it's a list item, it's the second line that says how the first is wrapped.
  if not is_last and not @is_item and @second_indent is none { return wrapping.empty(@room) }

  var pieces = wrap_hanging(@held, @hang, @room)
  spec all = pieces.remaining()
  @held = if is_last { [] } else { pieces.take_last() }
  prove cutting.ink_of_pieces(all) == pieces.pending() + ink(@held)
  @given = proof_only(@given + pieces.remaining())
  pieces
}

// `line` goes on the end of the passage, after one space.
pub spec fn joins(before: Passage, after: Passage, line: Prose, pieces: [List<Glyph>]) -> Bool {
  after.whole == before.whole + [' '] + line.words()
    and after.given == before.given + pieces
    and after.hang == (if before.is_item { before.hang } else { line.indent })
    and after.is_item == before.is_item
    and after.second_indent == line.indent
}

pub spec fn starts(after: Passage, line: Prose, pieces: [List<Glyph>]) -> Bool {
  after.whole == line.text
    and after.given == pieces
    and after.hang == (line.item_text else line.indent)
    and after.is_item == (line.item_text is not none)
    and after.second_indent is none
}

// Returns the pieces that were held.
pub fn Passage.end(edit self) -> Pieces {
  proved require @is_open()
  claim @room == old @room and result.room == @room and not @is_open()
  claim result.pending() == (old self).pending()
  claim ends(old self, result.remaining())

  wrap_hanging(replace(edit @held, []), @hang, @room)
}

// `pieces` are all that the passage had still to hand out.
pub spec fn ends(passage: Passage, pieces: [List<Glyph>]) -> Bool {
  if passage.is_open() { passage.given + pieces == passage.pieces() } else { pieces.is_empty() }
}

// `line` joins the passage, or else that ends with the pieces `ended` and the line starts another.
pub spec fn refills(
  before: Passage,
  after: Passage,
  line: Prose,
  min_width: Int,
  ended: [List<Glyph>],
  pieces: [List<Glyph>],
) -> Bool {
  has_line = if before.takes(line) {
    ended.is_empty() and joins(before, after, line, pieces)
  } else {
    ends(before, ended) and starts(after, line, pieces)
  }

  has_line
    and after.is_open() == (width(line.words()) >= min_width)
    and (after.is_open() or after.given == after.pieces())
}
