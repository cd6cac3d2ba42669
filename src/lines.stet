// A line of the body, once it has been cut to fit a column.
import ./glyphs { Glyph, ink, width }

pub type Kind = blank | heading | body

pub data Line {
  text: List<Glyph>,
  is_heading: Bool = false,
  section: Frozen<List<Glyph>>? = none,  // the name of the heading that this line is in or under
}

pub fn Line.kind(self) -> Kind {
  if @text.is_empty() { :blank } else if @is_heading { :heading } else { :body }
}

pub spec fn ink_of_lines(lines: [Line]) -> [Glyph] { lines.flat_map(line => ink(line.text)) }

pub spec fn all_fit(lines: [Line], room: Int) -> Bool {
  every line in lines { width(line.text) <= room }
}
