// Numbers a page's lines from 1, down each column in turn. Blank lines aren't counted.
import ./flow { Column }
import ./glyphs { Glyph, digits, spaces, width }
import ./layout { Layout, number_gap }
import ./lines { Line, all_fit }
import ./paginator { Page, page_fits }
import ./placement { shows }

// Returns the page's columns, with each line's number in front of it if those were asked for.
pub fn columns_of(page: Page, layout: Layout) -> List<Column> {
  proved require page_fits(page, layout)
  claim result.size == page.columns.size
  claim every column in result { all_fit(column, layout.column_width()) }
  claim every at, column in page.columns { keeps_text(result[at], column, layout.margin) }

  if not layout.request.numbers_lines { return page.columns }

  var numbered = List<Column>(), count = 0
  for at, column in page.columns {
    invariant numbered.size == at and 0 <= count <= at * layout.rows

    numbered.push(number_column(column, count, layout))
    count += column.count(line => line.kind() is not :blank)
  }

  numbered
}

// Each line is still in its row, just after the margin.
pub spec fn keeps_text(numbered: [Line], column: [Line], margin: Int) -> Bool {
  numbered.size == column.size
    and every row, line in column { shows(numbered[row].text, line.text, margin) }
}

fn number_column(column: [Line], earlier: Size, layout: Layout) -> Column {
  proved require layout.request.numbers_lines and all_fit(column, layout.text_width)
  proved require earlier + column.size <= layout.request.columns * layout.rows
  claim all_fit(result, layout.column_width()) and keeps_text(result, column, layout.margin)

  var numbered = Column(), number = earlier
  for line in column {
    if line.kind() is :blank {
      numbered.push(line)
    } else {
      number += 1
      prefix = label(number, layout)
      proof placement.shows_at_end(prefix, line.text)
      numbered.push(Line { ..line, text: prefix + line.text })
    }
  }

  numbered
}

fn label(number: Size, layout: Layout) -> List<Glyph> {
  proved require layout.request.numbers_lines and number <= layout.request.columns * layout.rows
  claim width(result) == layout.margin

  // The margin was sized for the page's last row, so there's room for any number before it.
  shown = digits(number)
  spaces(layout.margin - number_gap - shown.size) + shown + spaces(number_gap)
}
