// The terms in which claims say how lines fill columns, blank lines and all. They look at all of
// the lines, however far past a column those go.
import ./breaks { keeps_headings, keeps_paragraphs }
import ./flow { Ending }
import ./lines { Line }

// `column` is the top of `lines`, and ends in the right place. If `ending` is none, more lines may
// follow, and if it isn't, it comes just after these.
pub spec fn is_next_column(column: [Line], lines: [Line], rows: Int, ending: Ending?) -> Bool {
  1 <= column.size <= rows
    and column.is_prefix_of(lines)
    and (is_last(column, lines, ending) or is_good_break(lines, rows, column.size, ending))
}

// The column takes all that's due. Before a form feed, it mustn't end with a heading.
spec fn is_last(column: [Line], lines: [Line], ending: Ending?) -> Bool {
  require 1 <= column.size <= lines.size

  is_nothing_due(lines[column.size..], ending)
    and (ending == :text or column[column.size - 1].kind() is :body)
}

// None of `lines` has to be printed before `ending`.
pub spec fn is_nothing_due(lines: [Line], ending: Ending?) -> Bool {
  match ending {
    some(:text) => every line in lines { line.kind() is :blank }
    some(:page) => every line in lines { line.kind() is not :body }
    none => false
  }
}

spec fn is_good_break(lines: [Line], rows: Int, size: Int, ending: Ending?) -> Bool {
  require 1 <= size <= rows

  // The rule for paragraphs takes the last of `lines` to be the last of its paragraph.
  lines.size > (if ending is none { rows + 1 } else { rows })
    and keeps_headings(lines, rows, size)
    and keeps_paragraphs(lines, rows, size)
    // Nothing is moved to the next column just because of blank lines.
    and (size == rows or has_text(lines[rows..]))
}

pub spec fn has_text(lines: [Line]) -> Bool {
  any line in lines { line.kind() is not :blank }
}

// Blank lines are dropped at the top of a column.
pub spec fn from_top(lines: [Line]) -> [Line] {
  lines[lines.find_where(line => line.kind() is not :blank) else lines.size..]
}

// A column that's right for the lines so far is right for the whole text, whatever comes next.
pub proof fn stays_next(column: [Line], lines: [Line], rows: Int, later: [Line], ending: Ending?) {
  require is_next_column(column, lines, rows, none)
  claim is_next_column(column, lines + later, rows, ending)

  breaks.ignores_later(lines, later, rows, column.size)
}

pub proof fn from_top_joins(lines: [Line], later: [Line]) {
  claim from_top(from_top(lines) + later) == from_top(lines + later)
}
