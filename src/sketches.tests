// A sketch has a character for each line: H for a heading, b for body text and . for a blank. A T
// is a line of a heading that's too tall to fit with two more. Where there are pages, an f is a
// form feed, and a p comes before each heading that `newpage` picks.
import ./glyphs
import ./lines { Line }

// The line is printed as its character in the sketch.
pub fn line_for(mark: Char) -> Line {
  Line {
    text: if mark == '.' { [] } else { [mark] },
    role: if mark == 'H' { :short_heading } else if mark == 'T' { :tall_heading } else { :body },
  }
}

pub fn sketch_of(column: [Line]) -> Text {
  glyphs.encode(column.map(line => line.text.first() else '.'))
}

// Every way of putting `count` of `parts` in a row, with repeats.
pub fn every_sketch(parts: [Str], count: Int) -> List<Text> {
  if count == 0 { return [""] }
  every_sketch(parts, count - 1).flat_map(start => parts.map(part => "{start}{part}"))
}

expect every_sketch([".", "pH"], 2) == ["..", ".pH", "pH.", "pHpH"]
