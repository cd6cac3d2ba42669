// Gathers finished columns into pages.
import ./filling { are_next_columns, from_top, is_next_column, left_after }
import ./flow { Column, Ending }
import ./glyphs { Glyph }
import ./layout { Layout }
import ./lines { Line, all_fit, count_nonblank, ink_of_lines, spec_nonblank_count }

pub data Page { number: Size, columns: List<Column> }

pub spec fn page_fits(page: Page, layout: Layout) -> Bool {
  page.columns.size <= layout.request.columns and columns_fit(page.columns, layout)
}

pub spec fn columns_fit(columns: [Column], layout: Layout) -> Bool {
  every column in columns {
    column.size <= layout.rows and all_fit(column, layout.text_width)
  }
}

pub spec fn ink_of_columns(columns: [Column]) -> [Glyph] {
  columns.flat_map(column => ink_of_lines(column))
}

// All that a page holds, in the order that it's read.
pub spec fn ink_of_page(page: Page?) -> [Glyph] { ink_of_columns(page?.columns else []) }

// The page that's being filled.
pub data Sheet {
  earlier_pages: Size = 0,
  earlier_ink: ProofOnly<List<Glyph>> = proof_only([]),
  columns: List<Column> = [],                     // those that are finished
  lines: ProofOnly<List<Line>> = proof_only([]),  // all that have been added, from its top on
  // How many lines of text are still to be placed, up to and including the first of the latest
  // heading that `newpage` picked. Those above it are headings that moved with it.
  to_heading: Size = 0,
}

pub spec fn Sheet.left(self) -> [Line] { left_after(@columns, @lines) }

// How many lines are left to a picked heading after the first of a page's columns.
pub spec fn count_down(to_heading: Int, columns: [Column]) -> Int {
  max(to_heading - spec_nonblank_count(columns.first() else []), 0)
}

// Notes that a picked heading comes next, just below the headings that have `moved` with it.
pub fn Sheet.await_heading(edit self, moved: [Line]) { @to_heading = count_nonblank(moved) + 1 }

// Adds a column, and returns the page if it's now full, or if a picked heading is still to come,
// since that has to be in a first column.
pub fn Sheet.place(
  edit self,
  take column: Column,
  layout: Layout,
  ending: ProofOnly<Ending?>,
) -> Page? {
  proved require @columns.size < layout.request.columns and columns_fit(@columns, layout)
  proved require all_fit(column, layout.text_width)
  proved require are_next_columns(@columns, @lines, layout.rows, ending)
    and is_next_column(column, @left(), layout.rows, ending)
  proved require @to_heading == 0 or @columns.is_empty()
  claim (result?.columns else @columns) == old @columns + [old column]
  claim @to_heading == count_down(old @to_heading, result?.columns else @columns)
  claim @to_heading == 0 or @columns.is_empty()
  claim @earlier_ink == old @earlier_ink + ink_of_page(result)
  claim @left() == from_top((old self).left()[(old column).size..])
  claim @columns.size < layout.request.columns and columns_fit(@columns, layout)
  claim are_next_columns(@columns, @lines, layout.rows, ending)
  claim if result is some(page) {
    page_fits(page, layout)
      and page.columns.size == (if @to_heading > 0 { 1 } else { layout.request.columns })
      and are_next_columns(page.columns, old @lines, layout.rows, ending)
      and @lines == left_after(page.columns, old @lines)
      and page.number == @earlier_pages == old @earlier_pages + 1
  } else {
    @lines == old @lines and @earlier_pages == old @earlier_pages
  }

  claim ink_of_page(result) + ink_of_columns(@columns)
    == ink_of_columns(old @columns) + ink_of_lines(old column)

  if @to_heading > 0 { @to_heading -= min(count_nonblank(column), @to_heading) }
  @columns.push(column)
  if @columns.size < layout.request.columns and @to_heading == 0 { return none }
  @turn()
}

// Returns this page, and begins the next.
pub fn Sheet.turn(edit self) -> Page {
  claim @left() == (old self).left()

  proof filling.starts_with_text(@columns, @lines)
  @earlier_pages += 1
  @earlier_ink = proof_only(@earlier_ink + ink_of_columns(@columns))
  @lines = proof_only(@left())
  Page { number: @earlier_pages, columns: replace(edit @columns, []) }
}
