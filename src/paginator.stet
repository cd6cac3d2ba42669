// Runs one text through the agreed stages, a line at a time.
import ./flow { Column, Flow }
import ./glyphs { Glyph }
import ./layout { Layout }
import ./lines { Line }
import ./wrapping

pub data Page { number: Int, lines: Column }

pub type Paginator {
  pub readonly layout: Layout,
  heading_mark: List<Glyph>,
  flow: Flow,
  pub readonly page_count: Int = 0,
}
  claim @flow.room == @layout.text_width and @flow.rows == @layout.rows

pub fn Paginator.new(layout: Layout) -> Paginator {
  Paginator {
    layout,
    heading_mark: glyphs.decode(layout.request.heading_mark),
    flow: Flow(layout.text_width, layout.rows),
  }
}

// Adds a line of the caller's text, and returns the pages that it completes.
pub fn Paginator.add(edit self, bytes: [u8]) -> List<Page> {
  line = glyphs.decode(bytes, @layout.request.tab_stop)
  is_heading = not @heading_mark.is_empty() and line.starts_with(@heading_mark)
  room = @layout.text_width
  pieces = if @layout.request.wraps { wrapping.wrap(line, room) } else { wrapping.fold(line, room) }
  var pages = List<Page>()
  for text in take pieces {
    if @flow.add(Line { text, is_heading }) is some(column) { pages.push(@page_of(column)) }
  }

  pages
}

// Returns the pages that remain at the end of the text.
pub fn Paginator.finish(edit self) -> List<Page> {
  var pages = List<Page>()
  while @flow.drain() is some(column) { pages.push(@page_of(column)) }
  pages
}

fn Paginator.page_of(edit self, take lines: Column) -> Page {
  @page_count += 1
  Page { number: @page_count, lines }
}
