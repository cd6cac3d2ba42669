// Runs one text through the agreed stages, a line at a time.
import ./flow { Column, Ending, Flow }
import ./glyphs { Glyph, ink }
import ./header
import ./layout { Layout }
import ./lines { Line, all_fit, ink_of_lines, line_of, lines_of }
import ./wrapping { Pieces }

pub data Page { number: Size, columns: List<Column> }

pub spec fn page_fits(page: Page, layout: Layout) -> Bool {
  page.columns.size <= layout.request.columns and columns_fit(page.columns, layout)
}

spec fn columns_fit(columns: [Column], layout: Layout) -> Bool {
  every column in columns {
    column.size <= layout.rows and all_fit(column, layout.text_width)
  }
}

spec fn ink_of_columns(columns: [Column]) -> [Glyph] {
  columns.flat_map(column => ink_of_lines(column))
}

// All that a page holds, in the order that it's read.
spec fn ink_of_page(page: Page?) -> [Glyph] { ink_of_columns(page?.columns else []) }

// After each call of `add` or `end`, call `next_page` until it returns none.
pub type Paginator {
  pub readonly layout: Layout,
  heading_mark: List<Glyph>,
  pieces: Pieces,  // what's left of the latest line
  is_in_heading: Bool = false,
  section: Frozen<List<Glyph>>? = none,
  flow: Flow,
  columns: List<Column> = [],  // the finished columns of the current page
  pub readonly ending: Ending? = none,
  pub readonly page_count: Size = 0,
}
  claim @pieces.room == @layout.text_width
  claim @flow.room == @layout.text_width and @flow.rows == @layout.rows
  claim if @ending is not none { @pieces.is_done }
  // A page is handed over as soon as its last column is finished.
  claim @columns.size < @layout.request.columns and columns_fit(@columns, @layout)

// The text that has been added, but isn't yet on a finished page.
pub spec fn Paginator.pending(self) -> [Glyph] {
  ink_of_columns(@columns) + ink_of_lines(@flow.held) + @pieces.pending()
}

// The lines that are still to come from the caller's latest line.
spec fn Paginator.uncut(self) -> [Line] { lines_of(@pieces.remaining(), @is_in_heading, @section) }

pub spec fn Paginator.needs_text(self) -> Bool { @pieces.is_done and @ending is none }

pub fn Paginator.new(layout: Layout) -> Paginator {
  claim result.layout == layout and result.needs_text() and result.pending().is_empty()

  Paginator {
    layout,
    heading_mark: glyphs.decode(layout.request.heading_mark),
    pieces: wrapping.empty(layout.text_width),
    flow: Flow(layout.text_width, layout.rows),
  }
}

// Adds a line of the caller's text.
pub fn Paginator.add(edit self, bytes: [u8]) {
  proved require @needs_text()
  claim @layout == old @layout
  claim @pending() == (old self).pending() + ink(glyphs.decode(bytes, @layout.request.tab_stop))

  line = glyphs.decode(bytes, @layout.request.tab_stop)
  @is_in_heading = is_heading(line, @heading_mark)
  if @is_in_heading {
    @section = Frozen.of(header.section_name(line, @heading_mark, @layout.request.width))
  }

  room = @layout.text_width
  @pieces = if @layout.request.wraps {
    wrapping.wrap(line, room)
  } else {
    wrapping.fold(line, room)
  }
}

// A blank line is never a heading, even if the mark is an indent.
fn is_heading(line: [Glyph], mark: [Glyph]) -> Bool {
  not mark.is_empty() and line.starts_with(mark) and line.any(glyph => glyph != ' ')
}

// Ends the page or the text, so that what's held becomes pages.
pub fn Paginator.end(edit self, ending: Ending) {
  proved require @needs_text()
  claim @layout == old @layout and @pending() == (old self).pending() and @ending == ending

  @ending = ending
}

// Returns the next finished page, or none if that takes more text.
pub fn Paginator.next_page(edit self) -> Page? {
  claim @layout == old @layout
  claim if result is some(page) { page_fits(page, @layout) } else { @needs_text() }
  claim ink_of_page(result) + @pending() == (old self).pending()
  claim if result is not none { @ending == old @ending }
  claim if result is none and old @ending == :text { @pending().is_empty() }
  claim terminates

  if @ending is some(ending) { @drain_page(ending) } else { @fill_page() }
}

fn Paginator.fill_page(edit self) -> Page? {
  proved require @ending is none
  claim @layout == old @layout
  claim if result is some(page) { page_fits(page, @layout) } else { @needs_text() }
  claim ink_of_page(result) + @pending() == (old self).pending()

  loop {
    invariant @layout == old @layout and @ending is none and @pending() == (old self).pending()
    decreases (@pieces.most_left(), @flow.blanks)

    finished = if @flow.blanks > 0 and @pieces.has_text() {
      @flow.release_blank(proof_only(@uncut()))
    } else {
      text = @pieces.next() else return none
      @flow.add(line_of(text, @is_in_heading, @section))
    }

    if finished is some(column) and @place(column) is some(page) { return page }
  }
}

fn Paginator.drain_page(edit self, ending: Ending) -> Page? {
  proved require @ending == ending
  claim @layout == old @layout
  claim if result is some(page) {
    page_fits(page, @layout) and @ending == ending
  } else {
    @needs_text()
  }

  claim if result is none and ending is :text { @pending().is_empty() }
  claim ink_of_page(result) + @pending() == (old self).pending()

  loop {
    invariant @layout == old @layout and @ending == ending and @pending() == (old self).pending()
    decreases @flow.held.size

    column = @flow.drain(ending) else break
    if @place(column) is some(page) { return page }
  }

  if not @columns.is_empty() { return @page_of(replace(edit @columns, [])) }
  @ending = none
  none
}

// Puts a column on the current page, and returns that page if it's now full.
fn Paginator.place(edit self, take column: Column) -> Page? {
  proved require column.size <= @layout.rows and all_fit(column, @layout.text_width)
  claim if result is some(page) { page_fits(page, @layout) }
  claim ink_of_page(result) + ink_of_columns(@columns)
    == ink_of_columns(old @columns) + ink_of_lines(old column)

  @columns.push(column)
  if @columns.size < @layout.request.columns { return none }
  @page_of(replace(edit @columns, []))
}

fn Paginator.page_of(edit self, take columns: List<Column>) -> Page {
  @page_count += 1
  Page { number: @page_count, columns }
}
