// The running header: the title and the current section at the left, and the page number at the
// right.
import ./glyphs { Glyph, decode, digits, measure, numeral, shortened, spaces, width }
import ./layout { PageSize }

// The least room between the text at the left and the page number.
const label_gap = 2

pub fn draw(title: Str, section: [Glyph], page_number: Size, room: PageSize) -> List<Glyph> {
  claim width(result) <= room and shows_number(result, page_number, room)

  word: List<Glyph> = ['P', 'a', 'g', 'e', ' ']
  label = shortened(word + digits(page_number), room)
  left = left_side(title, section, max(room - measure(label) - label_gap, 0))
  left + spaces(room - measure(left) - measure(label)) + label
}

// The line ends with the page's number, at the right edge, unless the page is too narrow for it.
pub spec fn shows_number(line: [Glyph], page_number: Size, room: Int) -> Bool {
  label: [Glyph] = ['P', 'a', 'g', 'e', ' '] + numeral(page_number)
  label.size > room
    or (width(line) == room and line.size >= label.size and line[line.size - label.size..] == label)
}

// The section's name only gets the room that the title leaves.
fn left_side(title: Str, section: [Glyph], room: Size) -> List<Glyph> {
  claim width(result) <= room

  lead = if title.is_empty() { [] } else { decode("{title}: ") }
  name = shortened(section, max(room - measure(lead), 0))
  if name.is_empty() { shortened(decode(title), room) } else { shortened(lead + name, room) }
}
