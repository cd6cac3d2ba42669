// Holds lines until it's clear where their column ends.
import ./breaks { keeps_headings, keeps_paragraphs, lookahead }
import ./filling { from_top, has_text, is_next_column, is_nothing_due, to_foot }
import ./glyphs { ink, width }
import ./layout { PageSize }
import ./lines { Line, all_fit, as_moved, blank_line, ink_of_lines }

pub type Column = List<Line>

// What is ending: just the page, as at a form feed, the statement above a heading that `newpage`
// picks, or the whole text.
pub type Ending = page | statement | text

pub type Flow {
  pub readonly room: PageSize,  // the width of a column
  pub readonly rows: PageSize,
  pub readonly held: List<Line>,
  pub readonly blanks: Size = 0,  // blank lines after `held`, which only count if more text follows
}
  // However long the text is, little more than a column of it waits here.
  claim @held.size < @rows + lookahead
  claim all_fit(@held, @room)
  claim if @held.first() is some(top) { top.kind() is not :blank } else { @blanks == 0 }

// The lines that have been added, but aren't yet in a column.
pub spec fn Flow.waiting(self) -> [Line] { @held + range_list(0, @blanks).map(_ => blank_line()) }

pub fn Flow.new(room: PageSize, rows: PageSize) -> Flow { Flow { room, rows, held: [] } }

// Adds a line, and returns the column that it completes, if any.
pub fn Flow.add(edit self, take line: Line) -> Column? {
  proved require width(line.text) <= @room
  proved require if line.kind() is :blank { line == blank_line() } else { @blanks == 0 }
  spec lines = (old self).waiting() + [old line]
  claim if result is some(column) {
    is_next_column(column, lines, @rows, none) and all_fit(column, @room)
  }

  claim @waiting() == from_top(lines[(result else []).size..])
  claim ink_of_lines(result else []) + ink_of_lines(@held)
    == ink_of_lines(old @held) + ink(old line.text)

  if line.kind() is :blank {
    if @held.is_empty() { return none }
    if @blanks > 0 or is_undecided(@held, @rows) {
      @blanks += 1
      return none
    }
  }

  @held.push(line)
  if @held.size < @rows + lookahead { return none }
  take_column(edit @held, edit @blanks, @held.size, @rows)
}

// Before adding a line that isn't blank, call this until `blanks` is 0. It lets in one of those,
// and returns the column that it completes, if any.
pub fn Flow.release_blank(edit self, later: ProofOnly<List<Line>>) -> Column? {
  proved require @blanks > 0 and has_text(later)
  spec lines = (old self).waiting()
  claim if result is some(column) {
    is_next_column(column, lines + later, @rows, none)
      and column.size <= lines.size
      and all_fit(column, @room)
  }

  claim @waiting() == from_top(lines[(result else []).size..])
  claim ink_of_lines(result else []) + ink_of_lines(@held) == ink_of_lines(old @held)
  claim @blanks < old @blanks

  @blanks -= 1
  @held.push(blank_line())
  spec after = range_list(0, @blanks).map(_ => blank_line())
  if @held.size < @rows + lookahead { return none }
  spec seen = @held
  column = take_column(edit @held, edit @blanks, @held.size, @rows)

  // The break is still right once the other blank lines and the text below them are seen.
  proof breaks.ignores_later(seen, after + later, @rows, column.size)
  column
}

// The text so far fits in the column and ends with a heading, and one more line would force a
// break. The heading has to move if more text follows, but not if there are only blank lines.
fn is_undecided(held: [Line], rows: Int) -> Bool {
  if held.size + 1 < rows + lookahead { return false }
  count = size_to_foot(held)
  1 <= count <= rows and held[count - 1].kind() is :heading
}

// Returns the next column before `ending`, or none once there are no more.
pub fn Flow.drain(edit self, ending: Ending) -> Column? {
  spec lines = (old self).waiting()
  claim if result is some(column) {
    is_next_column(column, lines, @rows, ending) and all_fit(column, @room)
  } else {
    is_nothing_due(lines, ending)
  }

  claim @waiting() == from_top(lines[(result else []).size..])
  claim ink_of_lines(result else []) + ink_of_lines(@held) == ink_of_lines(old @held)
  claim if result is not none { @held.size < (old @held).size }
  claim if result is none and ending is :text { ink_of_lines(@held).is_empty() }

  count = due_count(@held, ending)
  if count == 0 { return none }
  spec before = @waiting()
  prove before[..count] == @held[..count] and before[..count] + before[count..] == before
  column = take_column(edit @held, edit @blanks, count, @rows)
  proof if count > @rows {
    breaks.ignores_later(before[..count], before[count..], @rows, column.size)
  }

  column
}

// Drops the blank lines below the last of the text, so that they don't move to the next page with
// it.
pub fn Flow.drop_padding(edit self) {
  claim @waiting() == to_foot((old self).waiting())
  claim ink_of_lines(@held) == ink_of_lines(old @held)

  @held.truncate(size_to_foot(@held))
  @blanks = 0
}

// Notes that the lines which are still held after an ending have moved past it.
pub fn Flow.mark_moved(edit self) {
  claim @waiting() == as_moved((old self).waiting())
  claim ink_of_lines(@held) == ink_of_lines(old @held)

  for edit line in @held {
    if line.kind() is not :blank { line.has_moved = true }
  }
}

// How many lines go before `ending`. Headings just above a page break wait for the next page. But a
// statement may end on a heading that's too tall to be kept with its next two lines.
fn due_count(held: [Line], ending: Ending) -> Size {
  claim result <= held.size
  claim if ending is :page and result > 0 { held[result - 1].kind() is :body }

  size = size_to_foot(held)
  if size == 0 or ending is :text { return size }
  if ending is :statement and held[size - 1].role is :tall_heading { return size }

  if held.find_last_where(line => line.kind() is :body) is some(at) { at + 1 } else { 0 }
}

// How many lines there are, down to the last that isn't blank.
fn size_to_foot(held: [Line]) -> Size {
  if held.find_last_where(line => line.kind() is not :blank) is some(foot) { foot + 1 } else { 0 }
}

// Removes a column from the first `count` lines, and the blank lines that would top the next one.
fn take_column(edit held: List<Line>, edit blanks: Size, count: Size, rows: PageSize) -> Column {
  require 1 <= count <= held.size
  spec due = (old held)[..count]
  claim 1 <= result.size <= rows and result.is_prefix_of(due)
  claim if count <= rows {
    result.size == count
  } else {
    keeps_headings(due, rows, result.size) and keeps_paragraphs(due, rows, result.size)
  }

  claim held == from_top((old held)[result.size..])
  claim blanks == if held.is_empty() { 0 } else { old blanks }
  claim ink_of_lines(result) + ink_of_lines(held) == ink_of_lines(old held)

  size = if count <= rows { count } else { breaks.choose(held[..count], rows) }
  rest = held.split_off(size)
  column = replace(edit held, copy without_leading_blanks(rest))
  if held.is_empty() { blanks = 0 }
  column
}

fn without_leading_blanks(lines: [Line]) -> [Line] {
  claim result == from_top(lines) and ink_of_lines(result) == ink_of_lines(lines)

  first = lines.find_where(line => line.kind() is not :blank) else lines.size
  lines[first..]
}
