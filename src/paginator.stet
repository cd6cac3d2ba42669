// Runs one text through the agreed stages, a line at a time.
import ./flow { Column, Flow }
import ./glyphs { Glyph, ink }
import ./layout { Layout }
import ./lines { Line, all_fit, ink_of_lines }
import ./wrapping { ink_of_pieces }

pub data Page { number: Int, columns: List<Column> }

pub spec fn page_fits(page: Page, layout: Layout) -> Bool {
  page.columns.size <= layout.request.columns and columns_fit(page.columns, layout)
}

spec fn columns_fit(columns: [Column], layout: Layout) -> Bool {
  every column in columns {
    column.size <= layout.rows and all_fit(column, layout.text_width)
  }
}

spec fn ink_of_columns(columns: [Column]) -> [Glyph] {
  columns.flat_map(column => ink_of_lines(column))
}

// All that the pages hold, in the order that it's read.
spec fn ink_of_pages(pages: [Page]) -> [Glyph] {
  pages.flat_map(page => ink_of_columns(page.columns))
}

pub type Paginator {
  pub readonly layout: Layout,
  heading_mark: List<Glyph>,
  flow: Flow,
  columns: List<Column> = [],  // the finished columns of the current page
  pub readonly page_count: Int = 0,
}
  claim @flow.room == @layout.text_width and @flow.rows == @layout.rows
  // A page is handed over as soon as its last column is finished.
  claim @columns.size < @layout.request.columns and columns_fit(@columns, @layout)

// The text that has been added, but isn't yet on a finished page.
spec fn Paginator.pending(self) -> [Glyph] { ink_of_columns(@columns) + ink_of_lines(@flow.held) }

pub fn Paginator.new(layout: Layout) -> Paginator {
  claim result.layout == layout and result.pending().is_empty()

  Paginator {
    layout,
    heading_mark: glyphs.decode(layout.request.heading_mark),
    flow: Flow(layout.text_width, layout.rows),
  }
}

// Adds a line of the caller's text, and returns the pages that it completes.
pub fn Paginator.add(edit self, bytes: [u8]) -> List<Page> {
  claim @layout == old @layout and every page in result { page_fits(page, @layout) }
  claim ink_of_pages(result) + @pending()
    == (old self).pending() + ink(glyphs.decode(bytes, @layout.request.tab_stop))

  line = glyphs.decode(bytes, @layout.request.tab_stop)
  is_heading = not @heading_mark.is_empty() and line.starts_with(@heading_mark)
  room = @layout.text_width
  pieces = if @layout.request.wraps { wrapping.wrap(line, room) } else { wrapping.fold(line, room) }
  var pages = List<Page>()
  for at, text in pieces {
    invariant @layout == old @layout and every page in pages { page_fits(page, @layout) }
    invariant ink_of_pages(pages) + @pending() == (old self).pending() + ink_of_pieces(pieces[..at])

    if @flow.add(Line { text, is_heading }) is some(column) { pages.append(@place(column)) }
  }

  pages
}

// Returns the pages that remain at the end of the text.
pub fn Paginator.finish(edit self) -> List<Page> {
  claim @layout == old @layout and every page in result { page_fits(page, @layout) }
  claim ink_of_pages(result) == (old self).pending() and @pending().is_empty()

  var pages = List<Page>()
  while not @flow.held.is_empty() {
    invariant @layout == old @layout and every page in pages { page_fits(page, @layout) }
    invariant ink_of_pages(pages) + @pending() == (old self).pending()

    if @flow.drain() is some(column) { pages.append(@place(column)) }
  }

  if not @columns.is_empty() { pages.push(@page_of(replace(edit @columns, []))) }
  pages
}

// Puts a column on the current page, and returns that page if it's now full.
fn Paginator.place(edit self, take column: Column) -> List<Page> {
  proved require column.size <= @layout.rows and all_fit(column, @layout.text_width)
  claim @layout == old @layout and @flow == old @flow
  claim every page in result { page_fits(page, @layout) }
  claim ink_of_pages(result) + ink_of_columns(@columns)
    == ink_of_columns(old @columns) + ink_of_lines(old column)

  @columns.push(column)
  if @columns.size < @layout.request.columns { return [] }
  [@page_of(replace(edit @columns, []))]
}

fn Paginator.page_of(edit self, take columns: List<Column>) -> Page {
  @page_count += 1
  Page { number: @page_count, columns }
}
