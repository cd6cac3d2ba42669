// What a heading is: which lines are headings, which of those `newpage` picks, and what the section
// that each starts is called.
import unicode
import ./glyphs { Glyph, decoded, ink }
import ./layout { PageSize, Request }

pub data Heading {
  is_picked: Bool,        // `newpage` starts a page at it.
  section: List<Glyph>?,  // the name of the one that it starts. A banner row starts none.
}

// What a request's headings begin with.
pub fn mark_of(request: Request) -> Str { request.given_mark else "#" }

// A request's marks, decoded once so that each line of a text can be compared with them. It
// keeps no copy of the request, since with one, each line had to grow the task's stack.
pub type Marks {
  heading: List<Glyph>,
  is_given: Bool,          // The caller chose the heading mark.
  new_page: List<Glyph>?,  // what the headings that `newpage` picks begin with
  longest_name: PageSize,
  pub readonly request: ProofOnly<Request>,
}
  claim @heading == decoded(mark_of(@request), 1) and @is_given == (@request.given_mark is not none)
  claim (@new_page is none) == (@request.new_page is none)
  claim if @new_page is some(start) { start == decoded(@request.new_page else "", 1) }

pub fn Marks.new(request: Request) -> Marks {
  claim result.request == request

  Marks {
    heading: glyphs.decode(mark_of(request)),
    is_given: request.given_mark is not none,
    new_page: if request.new_page is some(start) { glyphs.decode(start) } else { none },
    longest_name: request.width,
    request: proof_only(request),
  }
}

// Returns none if `line` is body text or blank.
pub fn Marks.judge(self, line: [Glyph]) -> Heading? {
  claim (result is not none) == is_heading_line(line, @request)
  claim if result is some(heading) {
    heading.is_picked == is_picked(line, @request)
      and (heading.section is none) == is_banner_row(line)
  }

  if not @is_heading(line) { return none }
  Heading {
    is_picked: @new_page is some(start) and line.starts_with(start),
    section: if is_banner(line) { none } else { section_name(line, @heading, @longest_name) },
  }
}

// A blank line is never a heading, even if the mark is an indent. Nor is a numbered item such as
// "#1041 Toner", unless the caller chose the mark.
fn Marks.is_heading(self, line: [Glyph]) -> Bool {
  claim result == is_heading_line(line, @request)

  if not @is_given and line is ['#', '0'..='9', ..] { return false }
  not @heading.is_empty() and line.starts_with(@heading) and line.any(glyph => glyph != ' ')
}

// Whether a heading is only a row of signs, such as #### or #-----# above or below a title.
fn is_banner(heading: [Glyph]) -> Bool {
  claim result == is_banner_row(heading)

  not glyphs.has_letter_or_digit(heading)
}

// What the header calls the section that `heading` begins. A mark such as # is left out, even if
// it's drawn out to ###, but one such as "Chapter" is part of the name.
fn section_name(heading: [Glyph], mark: [Glyph], room: PageSize) -> List<Glyph> {
  proved require not mark.is_empty() and mark.is_prefix_of(heading)

  var start = 0
  if not is_part_of_name(mark) {
    start = mark.size
    while heading.get(start) == mark.last() { start += 1 }
  }

  words = heading[start..].split_where(glyph => glyph == ' ').filter(word => not word.is_empty())
  glyphs.shortened(words.join([' ']), room)
}

// This isn't `has_letter_or_digit`, which takes the digits of any script. The rule for marks counts
// only 0 to 9, so the mark 2027 stays in a name, and the same year in wide digits doesn't.
fn is_part_of_name(mark: [Glyph]) -> Bool {
  mark.any(glyph => unicode.is_letter(glyph) or glyph.is_digit())
}

// The rest are the terms in which claims say what a heading is.

pub spec fn is_heading_line(line: [Glyph], request: Request) -> Bool {
  mark = decoded(mark_of(request), 1)
  is_item = line.size >= 2 and line[0] == '#' and line[1].is_digit()
  mark.size > 0
    and mark.is_prefix_of(line)
    and ink(line).size > 0
    and (request.given_mark is not none or not is_item)
}

pub spec fn is_picked(line: [Glyph], request: Request) -> Bool {
  request.new_page is some(start)
    and is_heading_line(line, request)
    and decoded(start, 1).is_prefix_of(line)
}

pub spec fn is_banner_row(heading: [Glyph]) -> Bool {
  every glyph in heading { not unicode.is_letter(glyph) and not unicode.is_digit(glyph) }
}
