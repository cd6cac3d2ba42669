// Numbers a page's lines from 1, down each column in turn. Blank lines aren't counted.
import ./flow { Column }
import ./glyphs { Glyph, blank_run, digits, numeral, spaces, width }
import ./layout { Layout, number_gap }
import ./lines { Line, all_fit, count_nonblank, spec_nonblank_count }
import ./placement { shows }
import ./sheet { Page, page_fits }

// All that's printed in one row of one of a page's columns. A line's number is one more than the
// count of the lines that come before it on the page and aren't blank.
pub spec fn cell(page: Page, at: Int, row: Int, layout: Layout) -> [Glyph] {
  column = page.columns.get(at) else return []
  line = column.get(row) else return []
  if not layout.request.numbers_lines { return line.text }
  earlier =
    page.columns[..at].sum(each => spec_nonblank_count(each)) + spec_nonblank_count(column[..row])
  with_number(line, earlier + 1, layout.margin)
}

spec fn with_number(line: Line, number: Int, margin: Int) -> [Glyph] {
  require number >= 0

  if line.kind() is :blank { return [] }
  shown = numeral(number) + blank_run(number_gap)
  blank_run(margin - shown.size) + shown + line.text
}

// Returns the page's columns, with each line's number in front of it if those were asked for.
pub fn columns_of(page: Page, layout: Layout) -> List<Column> {
  proved require page_fits(page, layout)
  claim result.size == page.columns.size
  claim every column in result { all_fit(column, layout.column_width()) }
  claim every at, column in page.columns { keeps_text(result[at], column, layout.margin) }
  claim every at, column in result {
    every row, line in column { line.text == cell(page, at, row, layout) }
  }

  if not layout.request.numbers_lines { return page.columns }

  var numbered = List<Column>(), count = 0
  for at, column in page.columns {
    invariant numbered.size == at and 0 <= count <= at * layout.rows
    invariant count == page.columns[..at].sum(each => spec_nonblank_count(each))

    numbered.push(number_column(column, count, layout))
    count += count_nonblank(column)
  }

  numbered
}

// Each line is still in its row, just after the margin.
pub spec fn keeps_text(numbered: [Line], column: [Line], margin: Int) -> Bool {
  numbered.size == column.size
    and every row, line in column { shows(numbered[row].text, line.text, margin) }
}

fn number_column(column: [Line], earlier: Size, layout: Layout) -> Column {
  proved require layout.request.numbers_lines and all_fit(column, layout.text_width)
  proved require earlier + column.size <= layout.request.columns * layout.rows
  claim all_fit(result, layout.column_width()) and keeps_text(result, column, layout.margin)

  claim every row, line in column {
    result[row].text
      == with_number(line, earlier + spec_nonblank_count(column[..row]) + 1, layout.margin)
  }

  var numbered = Column(), number = earlier
  for at, line in column {
    invariant numbered.size == at and number == earlier + spec_nonblank_count(column[..at])
    invariant every row in 0..at {
      numbered[row].text
        == with_number(column[row], earlier + spec_nonblank_count(column[..row]) + 1, layout.margin)
    }

    if line.kind() is :blank {
      numbered.push(line)
    } else {
      number += 1
      prefix = label(number, layout)
      proof placement.shows_at_end(prefix, line.text)
      numbered.push(Line { ..line, text: prefix + line.text })
    }
  }

  numbered
}

fn label(number: Size, layout: Layout) -> List<Glyph> {
  proved require layout.request.numbers_lines and number <= layout.request.columns * layout.rows
  claim width(result) == layout.margin
  claim result
    == blank_run(layout.margin - number_gap - numeral(number).size)
      + numeral(number)
      + blank_run(number_gap)

  // The margin was sized for the page's last row, so there's room for any number before it.
  shown = digits(number)
  spaces(layout.margin - number_gap - shown.size) + shown + spaces(number_gap)
}
