// Printed lines that are waiting to go into a column.
import ./filling { from_top, is_next_column }
import ./flow { Column, Flow }
import ./glyphs { Glyph }
import ./layout { PageSize }
import ./lines { Line, Outline, Role, all_fit, ink_of_lines, line_of, lines_of }
import ./wrapping { Pieces }

// What's left of one of the caller's lines, or of a passage.
pub data Run { pieces: Pieces, role: Role = :body, outline: Outline = Outline {} }

pub spec fn Run.lines(self) -> [Line] { lines_of(@pieces.remaining(), @role, @outline) }

// Goes on to body text, which is in the same section.
pub fn Run.start_body(edit self, take pieces: Pieces) {
  claim @pieces == old pieces and @role is :body
  claim @outline.section == old @outline.section and not @outline.is_banner

  @pieces = pieces
  @role = :body
  @outline.is_banner = false
}

// Goes on to a heading, for a column of `rows` rows. If it starts no section, it's a banner row.
pub fn Run.start_heading(
  edit self,
  take pieces: Pieces,
  take section: List<Glyph>?,
  rows: PageSize,
) {
  claim @pieces == old pieces and @role is not :body
  claim (@role is :short_heading) == (@pieces.remaining().size + 2 <= rows)
  claim @outline.is_banner == (old section is none)
  claim if @outline.is_banner { @outline.section == old @outline.section }

  @role = if pieces.count() + 2 <= rows { :short_heading } else { :tall_heading }
  @pieces = pieces
  @outline.is_banner = section is none
  if take section is some(name) { @outline.section = Frozen.of(name) }
}

// Moves one line into the flow, and returns the column that it completes, if any. `below` are the
// lines that follow this run.
pub fn Run.next_column(edit self, edit flow: Flow, below: ProofOnly<List<Line>>) -> Column? {
  proved require not @pieces.is_done and @pieces.room == flow.room
  spec lines = from_top((old flow).waiting() + (old self).lines() + below)
  claim flow.room == old flow.room and flow.rows == old flow.rows
  claim @pieces.room == old @pieces.room and @role == old @role and @outline == old @outline
  claim if result is some(column) {
    is_next_column(column, lines, flow.rows, none) and all_fit(column, flow.room)
  }

  claim from_top(flow.waiting() + @lines() + below) == from_top(lines[(result else []).size..])
  claim ink_of_lines(result else []) + ink_of_lines(flow.held) + @pieces.pending()
    == ink_of_lines(old flow.held) + (old @pieces).pending()
  claim @pieces.most_left() < (old @pieces).most_left()
    or (@pieces == old @pieces and flow.blanks < old flow.blanks)

  spec uncut = @lines() + below
  if flow.blanks > 0 and @pieces.has_text() { return flow.release_blank(proof_only(uncut)) }

  spec waiting = flow.waiting()
  line = line_of(try @pieces.next(), @role, @outline)
  spec later = @lines() + below
  spec seen = waiting + [line]
  prove waiting + uncut == seen + later
  column = flow.add(line)
  proof filling.after_column(seen, later, (column else []).size)
  proof if column is some(finished) { filling.stays_next(finished, seen, flow.rows, later, none) }
  column
}
