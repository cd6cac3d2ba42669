// The terms in which claims say how lines fill columns, blank lines and all. They look at all of
// the lines, however far past a column those go.
import ./breaks { keeps_headings, keeps_paragraphs }
import ./flow { Column, Ending }
import ./lines { Line }

// Each column takes up `lines` where the one before it left off.
pub spec fn are_next_columns(columns: [Column], lines: [Line], rows: Int, ending: Ending?) -> Bool {
  last = columns.last() else return true
  earlier = columns[..columns.size - 1]
  are_next_columns(earlier, lines, rows, ending)
    and is_next_column(last, left_after(earlier, lines), rows, ending)
}

// The lines that are left for later columns.
pub spec fn left_after(columns: [Column], lines: [Line]) -> [Line] {
  last = columns.last() else return from_top(lines)
  left = left_after(columns[..columns.size - 1], lines)
  from_top(left[min(last.size, left.size)..])
}

// `column` is the top of `lines`, and ends in the right place. If `ending` is none, more lines may
// follow, and if it isn't, it comes just after these.
pub spec fn is_next_column(column: [Line], lines: [Line], rows: Int, ending: Ending?) -> Bool {
  1 <= column.size <= rows
    and column.is_prefix_of(lines)
    and (is_last(column, lines, ending) or is_good_break(lines, rows, column.size, ending))
}

// The column takes all that's due. Before a form feed, it mustn't end with a heading, and at the
// end of a statement, only with a tall one that's the last of the lines.
spec fn is_last(column: [Line], lines: [Line], ending: Ending?) -> Bool {
  require 1 <= column.size <= lines.size

  last = column[column.size - 1]
  rest = lines[column.size..]
  is_nothing_due(rest, ending)
    and (ending == :text
      or last.kind() is :body
      or (ending == :statement and last.role is :tall_heading and not has_text(rest)))
}

// None of `lines` has to be printed before `ending`.
pub spec fn is_nothing_due(lines: [Line], ending: Ending?) -> Bool {
  match ending {
    some(:text) => every line in lines { line.kind() is :blank }
    some(:page) => every line in lines { line.kind() is not :body }
    some(:statement) => (every line in lines { line.kind() is not :body })
      and to_foot(lines).last()?.role != :tall_heading
    none => false
  }
}

spec fn is_good_break(lines: [Line], rows: Int, size: Int, ending: Ending?) -> Bool {
  require 1 <= size <= rows

  // The rule for paragraphs takes the last of `lines` to be the last of its paragraph.
  lines.size > (if ending is none { rows + 1 } else { rows })
    and keeps_headings(lines, rows, size)
    and keeps_paragraphs(lines, rows, size)
    // Nothing is moved to the next column just because of blank lines.
    and (size == rows or has_text(lines[rows..]))
}

pub spec fn has_text(lines: [Line]) -> Bool {
  any line in lines { line.kind() is not :blank }
}

// Blank lines are dropped at the top of a column.
pub spec fn from_top(lines: [Line]) -> [Line] {
  lines[lines.find_where(line => line.kind() is not :blank) else lines.size..]
}

// They're also dropped at the end of the text, and just above a form feed.
pub spec fn to_foot(lines: [Line]) -> [Line] {
  last = lines.find_last_where(line => line.kind() is not :blank) else return []
  lines[..last + 1]
}

// A column that's right for the lines so far is right for the whole text, whatever comes next.
pub proof fn stays_next(column: [Line], lines: [Line], rows: Int, later: [Line], ending: Ending?) {
  require is_next_column(column, lines, rows, none)
  claim is_next_column(column, lines + later, rows, ending)

  // This is why the flow only has to see two lines past a column.
  breaks.ignores_later(lines, later, rows, column.size)
}

pub proof fn from_top_joins(lines: [Line], later: [Line]) {
  claim from_top(from_top(lines) + later) == from_top(lines + later)
}

pub proof fn columns_stay_next(
  columns: [Column],
  lines: [Line],
  rows: Int,
  later: [Line],
  ending: Ending?,
) {
  require are_next_columns(columns, lines, rows, none)
  claim are_next_columns(columns, lines + later, rows, ending)
  claim left_after(columns, lines + later) == from_top(left_after(columns, lines) + later)

  if columns.last() is some(last) {
    earlier = columns[..columns.size - 1]
    left = left_after(earlier, lines)
    columns_stay_next(earlier, lines, rows, later, ending)
    stays_next(last, left, rows, later, ending)
    starts_with_text(earlier, lines)
  }
}

pub proof fn starts_with_text(columns: [Column], lines: [Line]) {
  claim if left_after(columns, lines).first() is some(top) { top.kind() is not :blank }
  claim from_top(left_after(columns, lines)) == left_after(columns, lines)
}

// It's all the same whether later lines are added before or after a column is taken.
pub proof fn after_column(lines: [Line], later: [Line], size: Int) {
  require size == 0 or (0 < size <= lines.size and lines[0].kind() is not :blank)
  claim if size > 0 { from_top(lines + later) == lines + later }
  claim size <= from_top(lines + later).size
  claim from_top(from_top(lines[size..]) + later) == from_top(from_top(lines + later)[size..])
}
