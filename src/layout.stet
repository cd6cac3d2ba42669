// What a caller asks for, and the layout that the server agrees to.
import ./glyphs

pub const max_page_size = 500
pub const max_tab_stop = 16

// The widest character takes two positions, and it has to fit on a line.
pub const min_text_width = 2

// The spaces between a line's number and its text.
pub const number_gap = 2

// A header is a line of its own and a blank one. It keeps room for "  Page 9999999".
pub const header_rows = 2
pub const page_label_width = 14

pub type PageSize = Int where 1 <= it <= max_page_size
pub type TabStop = Int where 1 <= it <= max_tab_stop

pub data Request {
  width: PageSize,
  height: PageSize,
  tab_stop: TabStop = 1,  // So by default, a tab is one space.
  wraps: Bool = false,
  refill: PageSize? = none,  // how wide a line has to be for the next to join it
  numbers_lines: Bool = false,
  columns: PageSize = 1,
  gap: PageSize = 2,         // the spaces between columns
  given_mark: Text? = none,  // what headings begin with. If it's empty, no line is one.
  header: Text? = none,      // its title, which may be empty
  new_page: Text? = none,    // A heading that begins with this starts a page.
}

// Why a request was refused, in words for the caller.
pub data Conflict { reason: Text }

// A request that leaves room for text.
pub type Layout {
  pub readonly request: Request,
  pub readonly margin: Size,          // the room for a line's number, at the left of each column
  pub readonly text_width: PageSize,  // the usable width of a column
  pub readonly rows: PageSize,        // the lines of text in a column
}
  claim @text_width >= min_text_width
  claim page_width_for(@request, @text_width) <= @request.width
  claim @margin == margin_for(@request)
  claim @rows == rows_for(@request)

pub fn agree(request: Request) -> Layout fails Conflict {
  claim if succeeds { result.request == request }

  // The usable width is the most that fits, and a request is refused only if too little does.
  claim if succeeds {
    page_width_for(request, result.text_width + 1) > request.width
  }

  claim fails
    == (rows_for(request) < 1
      or header_width_for(request) > request.width
      or page_width_for(request, min_text_width) > request.width)

  if rows_for(request) < 1 {
    fail too_small("height", request.height, [("text", 1), ("the header", header_rows)])
  }

  if header_width_for(request) > request.width {
    title = header_width_for(request) - page_label_width
    fail too_small("width", request.width, [
      ("the title", title),
      ("the page number", page_label_width),
    ])
  }

  margin = margin_for(request)
  text = request.columns * min_text_width
  margins = request.columns * margin
  gaps = (request.columns - 1) * request.gap
  if text + margins + gaps > request.width {
    fail too_small("width", request.width, [
      ("text", text),
      ("line numbers", margins),
      ("gaps", gaps),
    ])
  }

  text_width = (request.width - margins - gaps) / request.columns
  Layout { request, margin, text_width, rows: rows_for(request) }
}

fn too_small(dimension: Str, given: Int, needs: [(Str, Int)]) -> Conflict {
  total = needs.sum(((_, size)) => size)
  parts = needs.filter(((_, size)) => size > 0).map(((purpose, size)) => "{size} for {purpose}")
  Conflict { reason: "the {dimension} is {given}, but {total} is needed: {parts.join(", ")}" }
}

fn rows_for(request: Request) -> Int {
  if request.header is none { request.height } else { request.height - header_rows }
}

fn header_width_for(request: Request) -> Int {
  title = request.header else return 0
  glyphs.measure(glyphs.decode(title)) + page_label_width
}

// Numbers start again on each page, so the largest is the count of the page's rows.
fn margin_for(request: Request) -> Size {
  if not request.numbers_lines { return 0 }
  "{request.columns * rows_for(request)}".size + number_gap
}

spec fn page_width_for(request: Request, text_width: Int) -> Int {
  request.columns * (margin_for(request) + text_width) + (request.columns - 1) * request.gap
}

pub fn Layout.column_width(self) -> Int { @margin + @text_width }

// The print position where a column begins, counting both from 0.
pub fn Layout.column_start(self, column: Int) -> Int { column * (@column_width() + @request.gap) }

// Lines that are side by side never run together, since the agreed gap is between their columns.
pub proof fn columns_are_apart(layout: Layout, column: PageSize) {
  claim layout.column_start(0) == 0
  claim layout.column_start(column)
    == layout.column_start(column - 1) + layout.margin + layout.text_width + layout.request.gap
}
