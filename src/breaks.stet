// Decides where a column ends.
import ./lines { Line }

// How many lines past a column's last row `choose` needs to see, unless the text ends sooner.
pub const lookahead = 2

// What can be wrong with a break, from harmless to worst.
type Flaw = harmless | lone_line | heading_above_blanks | tall_heading_last | short_heading_last

// Returns how many of `lines` go in a column. It's the most that have the least flaw.
pub fn choose(lines: [Line], rows: Int) -> Size {
  require 1 <= rows < lines.size
  claim 1 <= result <= rows
  claim keeps_headings(lines, rows, result)
  claim keeps_paragraphs(lines, rows, result)

  var best = rows
  for size in reverse 1..rows {
    invariant every other in size..rows + 1 { Int(flaw(lines, best)) <= Int(flaw(lines, other)) }
    invariant every other in best + 1..rows + 1 { flaw(lines, other) is not :harmless }

    if flaw(lines, best) is :harmless { break }
    if Int(flaw(lines, size)) < Int(flaw(lines, best)) { best = size }
  }

  best
}

// The flaw of a break after the first `size` lines.
fn flaw(lines: [Line], size: Int) -> Flaw {
  require 1 <= size < lines.size

  last = lines[..size].find_last_where(line => line.kind() is not :blank) else return :harmless
  if lines[last].kind() is :heading {
    if last < size - 1 { return :heading_above_blanks }
    return if lines[last].role is :tall_heading { :tall_heading_last } else { :short_heading_last }
  }

  splits_paragraph = is_body(lines, size - 1) and is_body(lines, size)
  has_two_on_each_side = is_body(lines, size - 2) and is_body(lines, size + 1)
  if splits_paragraph and not has_two_on_each_side { :lone_line } else { :harmless }
}

fn is_body(lines: [Line], at: Int) -> Bool { lines.get(at) is some(line) and line.kind() is :body }

// The rule for headings, where a column that has `rows` rows takes the first `size` of `lines`.
pub spec fn keeps_headings(lines: [Line], rows: Int, size: Int) -> Bool {
  require 1 <= size <= rows < lines.size

  // A heading is the last line only if headings fill a fresh column by themselves. It's the last
  // that can be seen only if a fresh column would hold no line of its paragraph. A short one is the
  // last line only if every break would end on a short one.
  (lines[size - 1].kind() is not :heading or every i in 0..rows { lines[i].kind() is :heading })
    and (not strands_heading(lines, size) or every i in 0..rows { lines[i].kind() is not :body })
    and (not is_short_heading(lines[size - 1]) or every i in 0..rows { is_short_heading(lines[i]) })
}

spec fn is_short_heading(line: Line) -> Bool {
  line.kind() is :heading and line.role is :short_heading
}

// The rule for paragraphs. A break that isn't clean, or that leaves rows empty, had no clean one to
// take its place.
pub spec fn keeps_paragraphs(lines: [Line], rows: Int, size: Int) -> Bool {
  require 1 <= size <= rows < lines.size

  first_rival = if is_clean(lines, size) { size + 1 } else { 1 }
  every other in first_rival..rows + 1 { not is_clean(lines, other) }
}

spec fn is_clean(lines: [Line], size: Int) -> Bool {
  require 1 <= size < lines.size

  not strands_heading(lines, size) and not strands_line(lines, size)
}

spec fn strands_heading(lines: [Line], size: Int) -> Bool {
  require 0 <= size <= lines.size

  any at in 0..size {
    lines[at].kind() is :heading and every i in at + 1..size { lines[i].kind() is :blank }
  }
}

spec fn strands_line(lines: [Line], size: Int) -> Bool {
  require 1 <= size < lines.size

  is_first = size == 1 or lines[size - 2].kind() is not :body
  is_last = size + 1 == lines.size or lines[size + 1].kind() is not :body
  lines[size - 1].kind() is :body and lines[size].kind() is :body and (is_first or is_last)
}

// The rules can't see later lines, except whether a paragraph goes on two lines past the column.
pub proof fn ignores_later(lines: [Line], later: [Line], rows: Int, size: Int) {
  require 1 <= size <= rows < lines.size
  require rows + lookahead <= lines.size or every line in later { line.kind() is not :body }
  claim keeps_headings(lines + later, rows, size) == keeps_headings(lines, rows, size)
  claim keeps_paragraphs(lines + later, rows, size) == keeps_paragraphs(lines, rows, size)
}
