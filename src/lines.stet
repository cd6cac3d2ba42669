// A line of the body, once it has been cut to fit a column.
import ./glyphs { Glyph, ink, width }

pub type Kind = blank | heading | body

// What one of the caller's lines is. A short heading fits in a column with two more lines.
pub type Role = body | short_heading | tall_heading

// Where one of the caller's lines stands among the text's sections.
pub data Outline {
  section: Frozen<List<Glyph>>? = none,  // the name of the one that's in force
  is_banner: Bool = false,               // A banner row is a heading that doesn't start one.
}

pub data Line {
  text: List<Glyph>,
  role: Role = :body,
  has_moved: Bool = false,  // It's a heading that moved past a form feed or with a picked heading.
  outline: Outline = Outline {},
}

pub fn blank_line() -> Line { Line { text: [] } }

// All blank lines are alike, so that a count can stand for them.
pub fn line_of(take text: List<Glyph>, role: Role, outline: Outline) -> Line {
  if text.is_empty() { blank_line() } else { Line { text, role, outline } }
}

pub fn Line.kind(self) -> Kind {
  if @text.is_empty() { :blank } else if @role is :body { :body } else { :heading }
}

pub fn count_nonblank(lines: [Line]) -> Size {
  claim result == spec_nonblank_count(lines)

  lines.count(line => line.kind() is not :blank)
}

// What `count_nonblank` has to return, for claims.
pub spec fn spec_nonblank_count(lines: [Line]) -> Int {
  lines.count(line => not line.text.is_empty())
}

pub spec fn ink_of_lines(lines: [Line]) -> [Glyph] { lines.flat_map(line => ink(line.text)) }

pub spec fn all_fit(lines: [Line], room: Int) -> Bool {
  every line in lines { width(line.text) <= room }
}

// The pieces of one of the caller's lines. If that's a heading, so is each piece.
pub spec fn lines_of(pieces: [List<Glyph>], role: Role, outline: Outline) -> [Line] {
  require every piece in pieces { piece.size <= Size.max_items() }
  claim result.size == pieces.size and every at, piece in pieces { result[at].text == piece }

  pieces.map(text => if text.is_empty() { blank_line() } else { Line { text, role, outline } })
}

// The same lines, once they've moved to a later page.
pub spec fn as_moved(lines: [Line]) -> [Line] {
  lines.map(line => if line.text.is_empty() { line } else { Line { ..line, has_moved: true } })
}
