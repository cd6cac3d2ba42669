// The term in which claims say where text is printed, and the facts about it that proofs use.
import ./glyphs { Glyph, width }

// `text` is in `line`, whole, and starts at the print position `position`.
pub spec fn shows(line: [Glyph], text: [Glyph], position: Int) -> Bool {
  text.is_empty() or any at in 0..line.size { shows_from(line, text, position, at) }
}

spec fn shows_from(line: [Glyph], text: [Glyph], position: Int, at: Int) -> Bool {
  0 <= at <= line.size - text.size
    and width(line[..at]) == position
    and line[at..at + text.size] == text
}

pub proof fn shows_at_end(before: [Glyph], text: [Glyph]) {
  claim shows(before + text, text, width(before))
}

pub proof fn still_shows(line: [Glyph], text: [Glyph], position: Int, after: [Glyph]) {
  claim if shows(line, text, position) { shows(line + after, text, position) }
}

pub proof fn shows_inner(
  line: [Glyph],
  outer: [Glyph],
  position: Int,
  inner: [Glyph],
  offset: Int,
) {
  claim if shows(line, outer, position) and shows(outer, inner, offset) {
    shows(line, inner, position + offset)
  }

  prove every i in 0..line.size {
    every j in 0..outer.size {
      if shows_from(line, outer, position, i) and shows_from(outer, inner, offset, j) {
        shows_from(line, inner, position + offset, i + j)
      }
    }
  }
}
