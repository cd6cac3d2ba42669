// Holds lines until it's clear where their column ends.
import ./breaks { keeps_headings, keeps_paragraphs, lookahead }
import ./glyphs { ink, width }
import ./layout { PageSize }
import ./lines { Line, all_fit, ink_of_lines }

pub type Column = List<Line>

// What is ending: just the page, as at a form feed, or the whole text.
pub type Ending = page | text

pub type Flow {
  pub readonly room: PageSize,  // the width of a column
  pub readonly rows: PageSize,
  pub readonly held: List<Line>,
  pub readonly blanks: Size = 0,  // blank lines after `held`, which only count if more text follows
}
  // However long the text is, little more than a column of it waits here.
  claim @held.size < @rows + lookahead
  claim all_fit(@held, @room)

pub fn Flow.new(room: PageSize, rows: PageSize) -> Flow { Flow { room, rows, held: [] } }

// Adds a line, and returns the column that it completes, if any.
pub fn Flow.add(edit self, take line: Line) -> Column? {
  proved require width(line.text) <= @room
  proved require @blanks == 0 or line.kind() is :blank
  spec waiting = old @held + [old line]
  claim if result is some(column) {
    is_next_column(column, waiting, @rows) and all_fit(column, @room)
  }

  claim ink_of_lines(result else []) + ink_of_lines(@held)
    == ink_of_lines(old @held) + ink(old line.text)

  if line.kind() is :blank {
    if @held.is_empty() { return none }
    if @blanks > 0 or is_undecided(@held, @rows) {
      @blanks += 1
      return none
    }
  }

  @hold(line)
}

// Before adding a line that isn't blank, call this until `blanks` is 0. It lets in one of those,
// and returns the column that it completes, if any.
pub fn Flow.release_blank(edit self) -> Column? {
  proved require @blanks > 0
  claim if result is some(column) {
    is_next_column(column, old @held + [Line { text: [] }], @rows) and all_fit(column, @room)
  }

  claim ink_of_lines(result else []) + ink_of_lines(@held) == ink_of_lines(old @held)
  claim @blanks < old @blanks

  @blanks -= 1
  @hold(Line { text: [] })
}

fn Flow.hold(edit self, take line: Line) -> Column? {
  proved require width(line.text) <= @room

  @held.push(line)
  if @held.size < @rows + lookahead { return none }
  column = take_column(edit @held, @held.size, @rows)
  if @held.is_empty() { @blanks = 0 }
  column
}

// The text so far fits in the column and ends with a heading, and one more line would force a
// break. The heading has to move if more text follows, but not if there are only blank lines.
fn is_undecided(held: [Line], rows: Int) -> Bool {
  if held.size + 1 < rows + lookahead { return false }
  count = due_count(held, :text)
  1 <= count <= rows and held[count - 1].kind() is :heading
}

// Returns the next column before `ending`, or none once there are no more.
pub fn Flow.drain(edit self, ending: Ending) -> Column? {
  spec due = (old @held)[..due_count(old @held, ending)]
  claim if result is some(column) {
    is_next_column(column, due, @rows) and all_fit(column, @room)
  }

  claim ink_of_lines(result else []) + ink_of_lines(@held) == ink_of_lines(old @held)
  claim if result is not none { @held.size < (old @held).size }
  claim if result is none and ending is :text { ink_of_lines(@held).is_empty() }

  count = due_count(@held, ending)
  if count == 0 { return none }
  column = take_column(edit @held, count, @rows)
  if @held.is_empty() { @blanks = 0 }
  column
}

// How many lines go before `ending`. Headings just above a page break wait for the next page.
fn due_count(held: [Line], ending: Ending) -> Size {
  claim result <= held.size
  claim if ending is :page and result > 0 { held[result - 1].kind() is :body }

  last = match ending {
    :page => held.find_last_where(line => line.kind() is :body)
    :text => held.find_last_where(line => line.kind() is not :blank)
  }

  if last is some(at) { at + 1 } else { 0 }
}

// The column is the start of `waiting`. It's all of it, or else its break keeps the rules.
spec fn is_next_column(column: [Line], waiting: [Line], rows: Int) -> Bool {
  1 <= column.size <= rows
    and column.is_prefix_of(waiting)
    and if waiting.size <= rows {
      column.size == waiting.size
    } else {
      keeps_headings(waiting, rows, column.size) and keeps_paragraphs(waiting, rows, column.size)
    }
}

// Removes a column from the first `count` lines, and the blank lines that would top the next one.
fn take_column(edit held: List<Line>, count: Size, rows: PageSize) -> Column {
  require 1 <= count <= held.size
  claim is_next_column(result, (old held)[..count], rows)
  claim held.size <= (old held).size - result.size
  claim held == (old held)[(old held).size - held.size..]
  claim ink_of_lines(result) + ink_of_lines(held) == ink_of_lines(old held)

  size = if count <= rows { count } else { breaks.choose(held[..count], rows) }
  rest = held.split_off(size)
  replace(edit held, copy without_leading_blanks(rest))
}

fn without_leading_blanks(lines: [Line]) -> [Line] {
  claim ink_of_lines(result) == ink_of_lines(lines)

  first = lines.find_where(line => line.kind() is not :blank) else lines.size
  lines[first..]
}
