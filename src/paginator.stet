// Runs one text through the agreed stages, a line at a time.
import ./cutting { pieces_of }
import ./filling { are_next_columns, from_top, is_nothing_due, left_after, to_foot }
import ./flow { Ending, Flow }
import ./glyphs { Glyph, decoded, ink }
import ./headings { Marks, is_banner_row, is_heading_line, is_picked }
import ./input { Input, ink_of_inputs }
import ./layout { Layout }
import ./lines { Line, as_moved, ink_of_lines, lines_of, spec_nonblank_count }
import ./prose
import ./refilling { Passage, ends, refills }
import ./runs { Run }
import ./sheet { Page, Sheet, columns_fit, count_down, ink_of_columns, ink_of_page, page_fits }
import ./wrapping { Pieces }

// After each call of `add` or `end`, call `next_page` until it returns none.
pub type Paginator {
  pub readonly layout: Layout,
  marks: Marks,
  pub readonly passage: Passage,
  ended: Run,  // a passage that has just ended, which goes before `latest`
  // This is the caller's latest line. Its outline has the section that's in force.
  pub readonly latest: Run,
  flow: Flow,
  sheet: Sheet = Sheet {},
  // This comes after `ended`. At the end of a statement, `latest` is the heading that begins the
  // next, and waits until the pages above it have been handed over.
  pub readonly ending: Ending? = none,
  pub readonly inputs: ProofOnly<List<Input>> = proof_only([]),  // all that it has been given
}
  claim @marks.request == @layout.request
  claim @latest.pieces.room == @ended.pieces.room == @passage.room == @layout.text_width
  claim @flow.room == @layout.text_width and @flow.rows == @layout.rows
  claim if @ending is some(:page | :text) { @latest.pieces.is_done }
  claim if @ending == :statement { @layout.request.new_page is not none }
  claim if @ending is not none or @layout.request.refill is none { not @passage.is_open() }
  // A page is handed over as soon as its last column is finished.
  claim @sheet.columns.size < @layout.request.columns and columns_fit(@sheet.columns, @layout)
  claim are_next_columns(@sheet.columns, @sheet.lines, @layout.rows, @ending)
  claim @sheet.left() == from_top(@flow.waiting() + @uncut())
  claim if @sheet.to_heading > 0 {
    @layout.request.new_page is not none and @sheet.columns.is_empty()
  }
  // None of the text is lost, repeated or reordered, however many pages it takes.
  claim @printed() + @pending() == ink_of_inputs(@inputs, @layout.request.tab_stop)

// The text on all of the pages that have been handed over.
pub spec fn Paginator.printed(self) -> [Glyph] { @sheet.earlier_ink }

// The text that has been added, but isn't yet on a finished page.
pub spec fn Paginator.pending(self) -> [Glyph] {
  ink_of_columns(@sheet.columns)
    + ink_of_lines(@flow.held)
    + @ended.pieces.pending()
    + @latest.pieces.pending()
    + @passage.pending()
}

// That text as whole lines, which have their spaces and include the blank ones. What an open
// passage holds isn't yet among them, and nor is a heading that waits for a statement to end.
pub spec fn Paginator.pending_lines(self) -> [Line] { @sheet.lines }

// The lines that are still to come from the caller's latest line, and any passage that it ended.
spec fn Paginator.uncut(self) -> [Line] { @ended.lines() + @let_in() }

// The lines of `latest`, unless they have to wait.
pub spec fn Paginator.let_in(self) -> [Line] {
  if @ending is none { @latest.lines() } else { [] }
}

// No line is left for the flow, above any ending.
fn Paginator.is_all_cut(self) -> Bool {
  @ended.pieces.is_done and (@latest.pieces.is_done or @ending is not none)
}

pub spec fn Paginator.needs_text(self) -> Bool { @is_all_cut() and @ending is none }

// All of the body text so far is on pages that have been handed over, and so is every finished
// column.
pub spec fn Paginator.is_on_fresh_page(self) -> Bool {
  @sheet.columns.is_empty()
    and not @passage.is_open()
    and every line in @pending_lines() { line.kind() is not :body }
}

pub spec fn Paginator.to_heading(self) -> Int { @sheet.to_heading }

pub fn Paginator.page_count(self) -> Size { @sheet.earlier_pages }

pub fn Paginator.new(layout: Layout) -> Paginator {
  claim result.layout == layout and result.needs_text() and result.pending().is_empty()
  claim result.pending_lines().is_empty() and result.page_count() == 0
  claim result.inputs.is_empty() and result.printed().is_empty()

  Paginator {
    layout,
    marks: Marks(layout.request),
    passage: Passage(layout.text_width),
    ended: Run { pieces: wrapping.empty(layout.text_width) },
    latest: Run { pieces: wrapping.empty(layout.text_width) },
    flow: Flow(layout.text_width, layout.rows),
  }
}

// Adds a line of the caller's text. If it's a heading that `newpage` picks, this ends the statement
// above it.
pub fn Paginator.add(edit self, bytes: [u8]) {
  proved require @needs_text()

  spec request = (old @layout).request
  spec text = decoded(bytes, request.tab_stop)
  spec pieces = pieces_of(text, (old @layout).text_width, request.wraps)
  spec is_heading = is_heading_line(text, request)
  claim @layout == old @layout and @page_count() == (old self).page_count()
  claim @inputs == old @inputs + [:line(bytes)] and @printed() == (old self).printed()
  claim @pending() == (old self).pending() + ink(text)
  claim @pending_lines()
    == (old self).pending_lines()
      + lines_of(@ended.pieces.remaining(), :body, old @latest.outline)
      + @let_in()

  // Only prose is refilled. Any other line ends the passage above, and is cut as it is without
  // refill.
  claim if request.refill is some(min_width)
      and not is_heading
      and prose.of(bytes, text) is some(words) {
    refills(
      old @passage,
      @passage,
      words,
      min_width,
      @ended.pieces.remaining(),
      @latest.pieces.remaining(),
    )
  } else {
    ends(old @passage, @ended.pieces.remaining())
      and not @passage.is_open()
      and @latest.pieces.remaining() == pieces
  }

  claim (@latest.role is not :body) == is_heading
  claim (@latest.role is :short_heading) == (is_heading and pieces.size + 2 <= @layout.rows)
  claim @latest.outline.is_banner == (is_heading and is_banner_row(text))

  // A statement ends at each heading that `newpage` picks, and at no other line.
  claim @ending == if is_picked(text, request) { :statement } else { none }
  claim @to_heading() == (old self).to_heading()

  // Neither body text nor a banner row changes the section.
  claim if not is_heading or @latest.outline.is_banner {
    @latest.outline.section == old @latest.outline.section
  }

  line = glyphs.decode(bytes, @layout.request.tab_stop)
  if take @marks.judge(line) is some(heading) {
    @end_passage()
    @latest.start_heading(cut(line, @layout), heading.section, @layout.rows)
    if heading.is_picked { @ending = :statement }
  } else if @layout.request.refill is some(min_width) and prose.of(bytes, line) is some(words) {
    if not @passage.takes(words) { @end_passage() }
    @latest.start_body(@passage.add(words, min_width))
  } else {
    @end_passage()
    @latest.start_body(cut(line, @layout))
  }

  prove ink_of_columns(@sheet.columns) + ink_of_lines(@flow.held)
    == ink_of_columns(old @sheet.columns) + ink_of_lines(old @flow.held)
  prove @ended.pieces.pending() + @latest.pieces.pending() + @passage.pending()
    == (old @passage).pending() + ink(text)
  spec added: [Line] = if @ending is none { @latest.lines() } else { [] }
  proof filling.columns_stay_next(@sheet.columns, @sheet.lines, @layout.rows, added, @ending)
  proof filling.from_top_joins(@flow.waiting() + @ended.lines(), added)
  @sheet.lines = proof_only(@sheet.lines + added)
  @inputs = proof_only(@inputs + [:line(bytes)])
  prove @pending() == (old self).pending() + ink(text)
  prove ink_of_inputs(@inputs, request.tab_stop)
    == ink_of_inputs(old @inputs, request.tab_stop) + ink(text)
}

// Cuts a line that isn't refilled.
fn cut(line: [Glyph], layout: Layout) -> Pieces {
  claim result.room == layout.text_width and result.pending() == ink(line)
  claim result.remaining() == pieces_of(line, layout.text_width, layout.request.wraps)

  room = layout.text_width
  if layout.request.wraps { wrapping.wrap(line, room) } else { wrapping.fold(line, room) }
}

fn Paginator.end_passage(edit self) {
  proved require @needs_text()
  claim ends(old @passage, @ended.pieces.remaining()) and not @passage.is_open()
  claim @ended.lines() == lines_of(@ended.pieces.remaining(), :body, @latest.outline)
  claim @pending_lines() == (old self).pending_lines() + @ended.lines()
  claim @pending() == (old self).pending() and @printed() == (old self).printed()
  claim @page_count() == (old self).page_count() and @to_heading() == (old self).to_heading()

  if not @passage.is_open() { return }
  prove @uncut().is_empty() and @sheet.left() == from_top(@flow.waiting())
  @ended = Run { pieces: @passage.end(), outline: @latest.outline }
  spec added = @ended.lines()
  proof filling.columns_stay_next(@sheet.columns, @sheet.lines, @layout.rows, added, none)
  @sheet.lines = proof_only(@sheet.lines + added)
  prove @uncut() == added
}

// Ends the page or the text, so that what's held becomes pages.
pub fn Paginator.end(edit self, ending: Ending) {
  proved require @needs_text() and ending is not :statement
  claim @layout == old @layout and @pending() == (old self).pending() and @ending == ending
  claim @page_count() == (old self).page_count() and @to_heading() == (old self).to_heading()
  claim @pending_lines()
    == (old self).pending_lines() + lines_of(@ended.pieces.remaining(), :body, old @latest.outline)
  claim ends(old @passage, @ended.pieces.remaining()) and not @passage.is_open()
  claim @inputs == old @inputs + [:end(ending)] and @printed() == (old self).printed()

  @end_passage()
  proof filling.columns_stay_next(@sheet.columns, @sheet.lines, @layout.rows, [], ending)
  @ending = ending
  @inputs = proof_only(@inputs + [:end(ending)])
}

// Returns the next finished page, or none if that takes more text.
pub fn Paginator.next_page(edit self) -> Page? {
  claim @layout == old @layout
    and @passage == old @passage
    and @latest.outline == old @latest.outline
  claim if result is some(page) { page_fits(page, @layout) } else { @needs_text() }
  claim ink_of_page(result) + @pending() == (old self).pending()
  claim @inputs == old @inputs and @printed() == (old self).printed() + ink_of_page(result)

  // It only goes past an ending once all that was due by then has been handed over.
  claim if @ending == old @ending {
    is_next_page(result, (old self).progress(), self)
  } else {
    @ending is none
      and is_nothing_due(from_top((old self).pending_lines()), old @ending)
      and is_next_page(result, (old self).past_ending(), self)
  }

  claim if result is not none and old @ending != :statement { @ending == old @ending }
  claim if @ending is not none { @latest == old @latest }  // A waiting heading stays as it was cut.
  claim if result is none and old @ending == :text { @pending().is_empty() }

  // So no page has body text from both above and below a heading that `newpage` picks.
  claim if old @ending == :statement and @ending is none { (old self).is_on_fresh_page() }

  // The blank lines that pad a page never get past its form feed.
  claim if result is none and old @ending == :page and @pending_lines().last() is some(last) {
    last.kind() is :heading
  }

  claim terminates

  if @fill_page() is some(page) { return page }
  ending = try @ending
  if @drain_page(ending) is some(page) { return page }
  @pass_ending(ending)
  if ending is :statement { @fill_page() } else { none }
}

// What the next page has to be made from.
pub spec data Progress { page_count: Int, lines: [Line], to_heading: Int, ending: Ending? }

pub spec fn Paginator.progress(self) -> Progress {
  Progress {
    page_count: @page_count(),
    lines: @pending_lines(),
    to_heading: @to_heading(),
    ending: @ending,
  }
}

// The same, on the far side of the ending. Headings that weren't due move past it, and keep the
// blank lines below them only if a picked heading follows.
pub spec fn Paginator.past_ending(self) -> Progress {
  left = from_top(@pending_lines())
  is_statement = @ending == :statement
  Progress {
    page_count: @page_count(),
    lines: if is_statement { as_moved(left) + @latest.lines() } else { as_moved(to_foot(left)) },
    to_heading: if is_statement { spec_nonblank_count(left) + 1 } else { @to_heading() },
    ending: none,
  }
}

// A page has the next number and the next lines, and each of its columns ends in the right place.
// It only has columns to spare at an ending, and all that's due by then is handed over. But if its
// first column stops short of a picked heading, it has no other.
pub spec fn is_next_page(next: Page?, before: Progress, after: Paginator) -> Bool {
  if next is some(page) {
    page.number == before.page_count + 1
      and after.page_count() == page.number
      and not page.columns.is_empty()
      and are_next_columns(page.columns, before.lines, after.layout.rows, before.ending)
      and after.pending_lines() == left_after(page.columns, before.lines)
      and after.to_heading() == count_down(before.to_heading, page.columns)
      and if after.to_heading() > 0 {
        page.columns.size == 1
      } else {
        page.columns.size == after.layout.request.columns
          or is_nothing_due(after.pending_lines(), before.ending)
      }
  } else {
    after.page_count() == before.page_count
      and after.pending_lines() == before.lines
      and after.to_heading() == count_down(before.to_heading, after.sheet.columns)
  }
}

fn Paginator.fill_page(edit self) -> Page? {
  claim @layout == old @layout and @ending == old @ending
  claim if @ending is not none { @latest == old @latest }
  claim ink_of_page(result) + @pending() == (old self).pending()
  claim @inputs == old @inputs and @printed() == (old self).printed() + ink_of_page(result)
  claim if result is some(page) {
    page_fits(page, @layout) and is_next_page(result, (old self).progress(), self)
  } else {
    @is_all_cut()
      and @sheet.columns.size >= (old @sheet.columns).size
      and @pending_lines() == (old self).pending_lines()
      and @page_count() == (old self).page_count()
      and @to_heading() == count_down((old self).to_heading(), @sheet.columns)
  }

  loop {
    invariant @layout == old @layout
      and @ending == old @ending
      and @pending() == (old self).pending()
    invariant @printed() == (old self).printed()
    invariant @sheet.lines == old @sheet.lines and @page_count() == (old self).page_count()
    invariant @to_heading() == count_down((old self).to_heading(), @sheet.columns)
    invariant @sheet.columns.size >= (old @sheet.columns).size
    invariant if @ending is not none { @latest == old @latest }
    decreases (@ended.pieces.most_left() + @latest.pieces.most_left(), @flow.blanks)

    if @is_all_cut() { return none }
    proof filling.starts_with_text(@sheet.columns, @sheet.lines)
    finished = if @ended.pieces.is_done {
      @latest.next_column(edit @flow, proof_only([]))
    } else {
      @ended.next_column(edit @flow, proof_only(@let_in()))
    }

    column = finished else continue
    prove @sheet.columns.size < @layout.request.columns and columns_fit(@sheet.columns, @layout)
    prove ink_of_columns(@sheet.columns)
        + ink_of_lines(column)
        + ink_of_lines(@flow.held)
        + @ended.pieces.pending()
        + @latest.pieces.pending()
        + @passage.pending()
      == (old self).pending()
    proof filling.stays_next(column, @sheet.left(), @layout.rows, [], @ending)
    if @sheet.place(column, @layout, proof_only(@ending)) is some(page) { return page }
  }
}

fn Paginator.drain_page(edit self, ending: Ending) -> Page? {
  proved require @ending == ending and @is_all_cut()
  claim @layout == old @layout and @ending == ending
  claim if result is some(page) {
    page_fits(page, @layout) and (old @sheet.columns).is_prefix_of(page.columns)
  } else {
    (old @sheet.columns).is_empty()
      and @sheet.columns.is_empty()
      and is_nothing_due(from_top(@pending_lines()), ending)
  }

  claim if result is none and ending is :text { @pending().is_empty() }
  claim ink_of_page(result) + @pending() == (old self).pending()
  claim @inputs == old @inputs and @printed() == (old self).printed() + ink_of_page(result)
  claim is_next_page(result, (old self).progress(), self)

  loop {
    invariant @layout == old @layout and @ending == ending and @pending() == (old self).pending()
    invariant @printed() == (old self).printed()
    invariant @sheet.lines == old @sheet.lines and @page_count() == (old self).page_count()
    invariant @to_heading() == count_down((old self).to_heading(), @sheet.columns)
    decreases @flow.held.size

    prove @uncut().is_empty() and @sheet.left() == @flow.waiting()
    column = @flow.drain(ending) else break
    if @sheet.place(column, @layout, proof_only(ending)) is some(page) { return page }
  }

  if @sheet.columns.is_empty() { none } else { @sheet.turn() }
}

// Begins the page after an ending, with the headings that move past it.
fn Paginator.pass_ending(edit self, ending: Ending) {
  proved require @ending == ending and @is_all_cut() and @sheet.columns.is_empty()
  claim @progress() == (old self).past_ending() and @sheet.columns.is_empty()
  claim @pending() == (old self).pending() and @printed() == (old self).printed()

  prove @uncut().is_empty() and from_top(@sheet.lines) == @flow.waiting()
  if ending is :statement { @sheet.await_heading(@flow.held) } else { @flow.drop_padding() }

  @flow.mark_moved()
  @ending = none
  @sheet.lines = proof_only(@flow.waiting() + @latest.lines())
}
