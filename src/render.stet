// Draws a page as the lines that the caller gets.
import ./glyphs { Glyph }
import ./layout { Layout }
import ./paginator { Page }

pub fn page(source: Page, layout: Layout) -> List<List<Glyph>> {
  claim result.size == layout.request.height

  List.filled_by(layout.rows, row => copy source.lines.get(row)?.text else [])
}
