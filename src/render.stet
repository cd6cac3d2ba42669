// Draws a page as the lines that the caller gets.
import ./flow { Column }
import ./glyphs { Glyph, measure, spaces, width }
import ./header
import ./layout { Layout }
import ./lines { all_fit }
import ./numbering
import ./paginator { Page, page_fits }

pub fn page(source: Page, layout: Layout) -> List<List<Glyph>> {
  proved require page_fits(source, layout)
  claim result.size == layout.request.height
  claim every line in result { width(line) <= layout.request.width }

  columns = numbering.columns_of(source, layout)
  draw_header(source, layout) + List.filled_by(layout.rows, row => draw_row(columns, row, layout))
}

// The header names the section that the page begins in.
fn draw_header(source: Page, layout: Layout) -> List<List<Glyph>> {
  title = layout.request.header else return []
  section = source.columns.first()?.first()?.section?.value else []
  [header.draw(title, section, source.number, layout.request.width), []]
}

// Sets one row of each column side by side.
fn draw_row(columns: [Column], row: Size, layout: Layout) -> List<Glyph> {
  proved require columns.size <= layout.request.columns
  proved require every column in columns { all_fit(column, layout.column_width()) }
  claim width(result) <= layout.request.width

  var drawn = List<Glyph>(), used = 0
  for at, column in columns {
    invariant used == width(drawn) and used <= layout.column_start(at)
    invariant used <= layout.request.width

    line = column.get(row) else continue
    if line.text.is_empty() { continue }
    start = layout.column_start(at)
    drawn.append(spaces(start - used))
    drawn.extend(line.text)
    used = start + measure(line.text)
  }

  drawn
}
