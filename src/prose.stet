// Tells the lines that `refill` may join from blank lines and table rows, and finds list items.
import ./cutting { trim_end, trim_start }
import ./glyphs { Glyph, measure }
import ./wrapping { leading_spaces, without_trailing_spaces }

const max_label_digits = 3
const spacing = ascii_set(" \t")

// A line that's part of a passage.
pub type Prose {
  pub readonly text: [Glyph],  // with its indent, and without the spaces at its end
  pub readonly indent: Size,
  pub readonly item_text: Size?,  // If it's a list item, this is the position of its text.
}
  claim @indent < @text.size and @text[@indent..] == trim_start(@text) and @text.last() != ' '

pub fn Prose.words(self) -> [Glyph] { @text[@indent..] }

// Returns none for a blank line or a table row. `line` is `bytes` as they were decoded.
pub fn of(bytes: [u8], line: [Glyph]) -> Prose? {
  claim if result is some(prose) { prose.text == trim_end(line) }

  text = without_trailing_spaces(line)
  indent = leading_spaces(text)
  if indent == text.size { return none }
  start = after_label(text, indent)
  if has_inner_tab(bytes, start is not none) or is_tabular(text[start else indent..]) {
    return none
  }

  Prose { text, indent, item_text: start.map(at => measure(text[..at])) }
}

// Where the text after a label and its spaces begins, if this is a list item.
fn after_label(text: [Glyph], indent: Size) -> Size? {
  end = indent + try text[indent..].find(' ')
  if is_label(text[indent..end]) { end + leading_spaces(text[end..]) } else { none }
}

fn is_label(word: [Glyph]) -> Bool {
  if word is ['-' | '*' | '•'] { return true }
  if word.size < 2 { return false }
  body = word[..word.size - 1]
  match word[word.size - 1] {
    '.' => is_ordinal(body)
    ')' => is_ordinal(if body[0] == '(' { body[1..] } else { body })
    else => false
  }
}

fn is_ordinal(name: [Glyph]) -> Bool {
  name is ['a'..='z' | 'A'..='Z']
    or (1 <= name.size <= max_label_digits and name.all(glyph => glyph.is_digit()))
}

// Whether there's a tab inside a line's text. Only the bytes show, since tabs are decoded as
// spaces.
fn has_inner_tab(bytes: [u8], has_label: Bool) -> Bool {
  words = bytes.trim_chars(spacing)
  start = if has_label and words.find_in(spacing) is some(end) {
    words.skip(end, spacing)
  } else {
    0
  }

  words[start..].has('\t')
}

fn is_tabular(text: [Glyph]) -> Bool {
  var spaces = 0
  for glyph in text {
    spaces = if glyph == ' ' { spaces + 1 } else { 0 }
    if spaces == 3 or glyph == '|' { return true }
  }

  not glyphs.has_letter_or_digit(text)
}
