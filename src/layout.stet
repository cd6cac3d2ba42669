// What a caller asks for, and the layout that the server agrees to.

pub const max_page_size = 500
pub const max_tab_stop = 16

// The widest character takes two positions, and it has to fit on a line.
pub const min_text_width = 2

pub type PageSize = Int where 1 <= it <= max_page_size
pub type TabStop = Int where 1 <= it <= max_tab_stop

pub data Request {
  width: PageSize,
  height: PageSize,
  tab_stop: TabStop = 1,  // So by default, a tab is one space.
  wraps: Bool = false,
  columns: PageSize = 1,
  gap: PageSize = 2,         // the spaces between columns
  heading_mark: Text = "#",  // If it's empty, no line is a heading.
}

// Why a request was refused, in words for the caller.
pub data Conflict { reason: Text }

// A request that leaves room for text.
pub type Layout {
  pub readonly request: Request,
  pub readonly text_width: PageSize,  // the usable width of a column
  pub readonly rows: PageSize,        // the lines of text in a column
}
  claim @text_width >= min_text_width
  claim @request.columns * (@text_width + @request.gap) - @request.gap <= @request.width
  claim @rows == @request.height

pub fn agree(request: Request) -> Layout fails Conflict {
  claim if succeeds { result.request == request }

  // The usable width is the most that fits, and a request is refused only if too little does.
  claim if succeeds {
    page_width_for(request, result.text_width + 1) > request.width
  }

  claim fails == (page_width_for(request, min_text_width) > request.width)

  gaps = (request.columns - 1) * request.gap
  needed = gaps + request.columns * min_text_width
  if needed > request.width {
    text = "{request.columns * min_text_width} for text"
    parts = if gaps > 0 { "{text}, {gaps} for gaps" } else { text }
    fail Conflict { reason: "the width is {request.width}, but {needed} is needed: {parts}" }
  }

  Layout { request, text_width: (request.width - gaps) / request.columns, rows: request.height }
}

spec fn page_width_for(request: Request, text_width: Int) -> Int {
  request.columns * text_width + (request.columns - 1) * request.gap
}

// The print position where a column begins, counting both from 0.
pub fn Layout.column_start(self, column: Int) -> Int { column * (@text_width + @request.gap) }
