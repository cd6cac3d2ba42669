// What a caller asks for, and the layout that the server agrees to.

pub const max_page_size = 500
pub const max_tab_stop = 16

// The widest character takes two positions, and it has to fit on a line.
pub const min_text_width = 2

pub type PageSize = Int where 1 <= it <= max_page_size
pub type TabStop = Int where 1 <= it <= max_tab_stop

pub data Request {
  width: PageSize,
  height: PageSize,
  tab_stop: TabStop = 1,  // So by default, a tab is one space.
  wraps: Bool = false,
  heading_mark: Text = "#",  // If it's empty, no line is a heading.
}

// Why a request was refused, in words for the caller.
pub data Conflict { reason: Text }

// A request that leaves room for text.
pub type Layout {
  pub readonly request: Request,
  pub readonly text_width: PageSize,  // the usable width of a column
  pub readonly rows: PageSize,        // the lines of text in a column
}
  claim min_text_width <= @text_width <= @request.width
  claim @rows == @request.height

pub fn agree(request: Request) -> Layout fails Conflict {
  if request.width < min_text_width {
    fail Conflict {
      reason: "text needs a width of {min_text_width}, but the page has {request.width}",
    }
  }

  Layout { request, text_width: request.width, rows: request.height }
}
