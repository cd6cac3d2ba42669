// Numbers a page's lines from 1, down each column in turn. Blank lines aren't counted.
import ./flow { Column }
import ./glyphs { Glyph, digits, spaces, width }
import ./layout { Layout, number_gap }
import ./lines { Line, all_fit }
import ./paginator { Page, page_fits }

// Returns the page's columns, with each line's number in front of it if those were asked for.
pub fn columns_of(page: Page, layout: Layout) -> List<Column> {
  proved require page_fits(page, layout)
  claim result.size == page.columns.size
  claim every column in result { all_fit(column, layout.column_width()) }

  if not layout.request.numbers_lines { return page.columns }
  var numbered = List<Column>(), count = 0
  for at, column in page.columns {
    invariant numbered.size == at and 0 <= count <= at * layout.rows
    invariant every done in numbered { all_fit(done, layout.column_width()) }

    numbered.push(number_column(column, count, layout))
    count += column.count(line => line.kind() is not :blank)
  }

  numbered
}

fn number_column(column: [Line], earlier: Size, layout: Layout) -> Column {
  proved require layout.request.numbers_lines and all_fit(column, layout.text_width)
  proved require earlier + column.size <= layout.request.columns * layout.rows
  claim all_fit(result, layout.column_width())

  var numbered = Column(), number = earlier
  for at, line in column {
    invariant 0 <= number <= earlier + at and all_fit(numbered, layout.column_width())

    if line.kind() is :blank {
      numbered.push(line)
    } else {
      number += 1
      numbered.push(Line { ..line, text: label(number, layout) + line.text })
    }
  }

  numbered
}

fn label(number: Size, layout: Layout) -> List<Glyph> {
  proved require layout.request.numbers_lines and number <= layout.request.columns * layout.rows
  claim width(result) == layout.margin

  proof smaller_is_no_longer(number, layout.request.columns * layout.rows)
  shown = digits(number)
  spaces(layout.margin - number_gap - shown.size) + shown + spaces(number_gap)
}

proof fn smaller_is_no_longer(small: Int, large: Int) {
  require 0 <= small <= large
  claim decimal(small).size <= decimal(large).size

  if small >= 10 { smaller_is_no_longer(small / 10, large / 10) }
}
