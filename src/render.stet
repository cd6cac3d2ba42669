// Draws a page as the lines that the caller gets.
import ./flow { Column }
import ./glyphs { Glyph, ink, measure, spaces, utf8_of, width }
import ./header
import ./layout { Layout }
import ./lines { Line, all_fit }
import ./numbering { cell }
import ./placement { shows }
import ./sheet { Page, page_fits }

// All that's sent for a page.
pub fn reply(source: Page, layout: Layout) -> Text {
  proved require page_fits(source, layout)
  claim if page(source, layout) returns drawn {
    result.bytes == "page {source.number}\n".bytes + drawn.flat_map(line => utf8_of(line) + ['\n'])
  }

  // So a caller that counts lines never loses its place.
  claim result.bytes.count_of('\n') == 1 + layout.request.height

  var text = "page {source.number}\n"
  drawn = page(source, layout)
  for at, line in drawn {
    invariant text.bytes
      == "page {source.number}\n".bytes + drawn[..at].flat_map(each => utf8_of(each) + ['\n'])
    invariant text.bytes.count_of('\n') == 1 + at

    text.add("{glyphs.encode(line)}\n")
  }

  text
}

pub fn page(source: Page, layout: Layout) -> List<List<Glyph>> {
  proved require page_fits(source, layout)
  claim result.size == layout.request.height
  claim every line in result { width(line) <= layout.request.width }

  // Each line of the body is printed whole, in its own row and column.
  spec top = layout.request.height - layout.rows
  claim every at, column in source.columns {
    every row, line in column {
      shows(result[top + row], line.text, layout.column_start(at) + layout.margin)
    }
  }

  // So is its number, and a row has nothing else.
  claim every at, column in source.columns {
    every row in 0..column.size {
      shows(result[top + row], cell(source, at, row, layout), layout.column_start(at))
    }
  }

  claim every row in 0..layout.rows {
    ink(result[top + row])
      == range_list(0, source.columns.size).flat_map(at => ink(cell(source, at, row, layout)))
  }

  claim if layout.request.header is not none {
    header.shows_number(result[0], source.number, layout.request.width) and result[1].is_empty()
  }

  columns = numbering.columns_of(source, layout)
  body = List.filled_by(layout.rows, row => draw_row(columns, row, layout))
  prove every at, column in source.columns {
    every row, line in column {
      shows(body[row], line.text, layout.column_start(at) + layout.margin)
    }
  } by {
    placement.shows_inner(
      body[row],
      columns[at][row].text,
      layout.column_start(at),
      line.text,
      layout.margin,
    )
  }

  prove every row in 0..layout.rows {
    ink(body[row])
      == range_list(0, source.columns.size).flat_map(at => ink(cell(source, at, row, layout)))
  } by {
    flat_map_same(
      columns,
      column => ink(text_in(column, row)),
      range_list(0, source.columns.size),
      at => ink(cell(source, at, row, layout)),
    )
  }

  draw_header(source, layout) + body
}

fn draw_header(source: Page, layout: Layout) -> List<List<Glyph>> {
  title = layout.request.header else return []
  section = header.section_of(source.columns)
  [header.draw(title, section, source.number, layout.request.width), []]
}

// Sets one row of each column side by side.
fn draw_row(columns: [Column], row: Size, layout: Layout) -> List<Glyph> {
  proved require columns.size <= layout.request.columns
  proved require every column in columns { all_fit(column, layout.column_width()) }
  claim width(result) <= layout.request.width
  claim every at, column in columns { shows(result, text_in(column, row), layout.column_start(at)) }

  // It has nothing else, so no text is repeated.
  claim ink(result) == columns.flat_map(column => ink(text_in(column, row)))

  var drawn = List<Glyph>(), used = 0
  for at, column in columns {
    invariant used == width(drawn) and used <= layout.column_start(at)
    invariant used <= layout.request.width
    invariant every i in 0..at {
      shows(drawn, text_in(columns[i], row), layout.column_start(i))
    }

    invariant ink(drawn) == columns[..at].flat_map(each => ink(text_in(each, row)))

    text = text_in(column, row)
    if text.is_empty() { continue }
    start = layout.column_start(at)
    padding = spaces(start - used)
    proof placement.shows_at_end(drawn + padding, text)
    prove every i in 0..at {
      shows(drawn + padding + text, text_in(columns[i], row), layout.column_start(i))
    } by {
      placement.still_shows(drawn, text_in(columns[i], row), layout.column_start(i), padding + text)
    }

    drawn.append(padding)
    drawn.extend(text)
    used = start + measure(text)
  }

  drawn
}

fn text_in(column: [Line], row: Size) -> [Glyph] {
  if row < column.size { column[row].text } else { [] }
}
