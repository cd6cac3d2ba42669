// The running header: the title and the current section at the left, and the page number at the
// right.
import ./flow { Column }
import ./glyphs { Glyph, decode, digits, measure, numeral, shortened, spaces, width }
import ./layout { PageSize }
import ./lines { Line }

// The least room between the text at the left and the page number.
const label_gap = 2

// The name of the section that's shown above a page's columns.
pub fn section_of(columns: [Column]) -> [Glyph] {
  naming_line(columns)?.outline.section?.value else []
}

// Headings that moved may be another statement's, so they only count if there's nothing else. If a
// page has nothing but banner rows, they're all in the section that was already in force.
fn naming_line(columns: [Column]) -> read Line? {
  first_line_where(columns, line => can_name_page(line) and not line.has_moved)
    else first_line_where(columns, can_name_page)
    else columns.first()?.first()
}

fn can_name_page(line: Line) -> Bool { line.kind() is not :blank and not line.outline.is_banner }

// Looks down each column in turn.
fn first_line_where(columns: [Column], is_wanted: fn(Line) -> Bool) -> read Line? {
  for column in columns {
    if column.first_where(is_wanted) is some(line) { return line }
  }

  none
}

pub fn draw(title: Str, section: [Glyph], page_number: Size, room: PageSize) -> List<Glyph> {
  claim width(result) <= room and shows_number(result, page_number, room)

  word: List<Glyph> = ['P', 'a', 'g', 'e', ' ']
  label = shortened(word + digits(page_number), room)
  left = left_side(title, section, max(room - measure(label) - label_gap, 0))
  left + spaces(room - measure(left) - measure(label)) + label
}

// The line ends with the page's number, at the right edge, unless the page is too narrow for it.
pub spec fn shows_number(line: [Glyph], page_number: Size, room: Int) -> Bool {
  label: [Glyph] = ['P', 'a', 'g', 'e', ' '] + numeral(page_number)
  label.size > room
    or (width(line) == room and line.size >= label.size and line[line.size - label.size..] == label)
}

// The section's name only gets the room that the title leaves.
fn left_side(title: Str, section: [Glyph], room: Size) -> List<Glyph> {
  claim width(result) <= room

  lead = if title.is_empty() { [] } else { decode("{title}: ") }
  name = shortened(section, max(room - measure(lead), 0))
  if name.is_empty() { shortened(decode(title), room) } else { shortened(lead + name, room) }
}
