// The running header: the title and the current section at the left, and the page number at the
// right.
import unicode
import ./glyphs { Glyph, decode, digits, fitting_size, measure, numeral, spaces, width }
import ./layout { PageSize }

// The least room between the text at the left and the page number.
const label_gap = 2

// What the header calls the section that `heading` begins. A mark such as # is left out, even if
// it's drawn out to ###, but one such as "Chapter" is part of the name.
pub fn section_name(heading: [Glyph], mark: [Glyph], room: PageSize) -> List<Glyph> {
  proved require not mark.is_empty() and mark.is_prefix_of(heading)

  var start = 0
  if not is_word(mark) {
    start = mark.size
    while heading.get(start) == mark.last() { start += 1 }
  }

  words = heading[start..].split_where(glyph => glyph == ' ').filter(word => not word.is_empty())
  shortened(words.join([' ']), room)
}

// Whether a heading is only a row of signs, such as #### or #-----# above or below a title.
pub fn is_banner(heading: [Glyph]) -> Bool {
  claim result == is_banner_row(heading)

  not glyphs.has_letter_or_digit(heading)
}

pub spec fn is_banner_row(heading: [Glyph]) -> Bool {
  every glyph in heading { not unicode.is_letter(glyph) and not unicode.is_digit(glyph) }
}

fn is_word(mark: [Glyph]) -> Bool {
  mark.any(glyph => unicode.is_letter(glyph) or glyph.is_digit())
}

pub fn draw(title: Str, section: [Glyph], page_number: Size, room: PageSize) -> List<Glyph> {
  claim width(result) <= room and shows_number(result, page_number, room)

  word: List<Glyph> = ['P', 'a', 'g', 'e', ' ']
  label = shortened(word + digits(page_number), room)
  left = left_side(title, section, max(room - measure(label) - label_gap, 0))
  left + spaces(room - measure(left) - measure(label)) + label
}

// The line ends with the page's number, at the right edge, unless the page is too narrow for it.
pub spec fn shows_number(line: [Glyph], page_number: Size, room: Int) -> Bool {
  label: [Glyph] = ['P', 'a', 'g', 'e', ' '] + numeral(page_number)
  label.size > room
    or (width(line) == room and line.size >= label.size and line[line.size - label.size..] == label)
}

// The section's name only gets the room that the title leaves.
fn left_side(title: Str, section: [Glyph], room: Size) -> List<Glyph> {
  claim width(result) <= room

  lead = if title.is_empty() { [] } else { decode("{title}: ") }
  name = shortened(section, max(room - measure(lead), 0))
  if name.is_empty() { shortened(decode(title), room) } else { shortened(lead + name, room) }
}

// Cuts text that's wider than `room`, and ends it with dots. If only those would fit, it's left
// out.
fn shortened(text: [Glyph], room: Size) -> List<Glyph> {
  claim width(result) <= room
  claim if width(text) <= room { result == text }

  if fitting_size(text, room) == text.size { return copy text }
  dots: List<Glyph> = ['.', '.', '.']
  if room <= dots.size { return [] }
  text[..fitting_size(text, room - dots.size)] + dots
}
