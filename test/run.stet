// Runs the built server, for what a simulation can't show: the system's own sockets, the largest
// sizes under the real memory limit, and many callers at once.
import net
import tasks
import ./built

fn main() {
  built.with_server(port => {
    check_endings(port)
    check_largest(port)
    check_endless(port)
    check_refill(port)
    check_newpage(port)
    check_form_feeds(port)
    check_many_callers(port)
  })
}

fn check_endings(port: net.Port) {
  pages = "ok width=9 rows=2\npage 1\na\nb\n"
  for text in ["text\na\nb\n", "text\na\nb", "text END\na\nb\nEND"] {
    check(exchange(port, "layout 9x2\n{text}") == "{pages}done pages=1\n", "a whole text")
  }

  reply = exchange(port, "layout 9x2\ntext END\na\nb\nhalf a li")
  check(reply == "{pages}error the text stopped before its end mark\n", "a text that's cut short")
}

fn check_largest(port: net.Port) {
  // This is the most bytes that one print position can hold.
  heavy = "\u{1d400}" + "\u{e0100}".repeat(8)
  full_line = heavy.repeat(500) + "\n"
  reply = exchange(port, "layout 500x500\ntext\n", full_line, 1000)
  page = full_line.repeat(500)
  check(reply == "ok width=500 rows=500\npage 1\n{page}page 2\n{page}done pages=2\n", "heavy pages")

  columns = "layout 500x500 columns=167 gap=1 header\ntext\n"
  headings = exchange(port, columns, "#{heavy}\n".repeat(498), 2 * 167)
  check(headings.ends_with("done pages=2\n"), "the most headings")

  long_heading = "#{heavy.repeat(497)}\n"
  named = exchange(port, "layout 500x500 columns=2 gap=1 header\ntext\n", long_heading, 2000)
  check(named.ends_with("done pages=5\n"), "the heaviest section names")

  escapes = exchange(port, "layout 2x1\ntext\n", "\u{1}".repeat(65_536) + "\n")
  check(escapes.ends_with("done pages={65_536 * 4}\n"), "the most pages from one line")

  tabs = exchange(port, "layout 500x500 tabs=16\ntext\n", "#{"\t".repeat(65_534)}x\n", 3)
  check(tabs.count("#") == 3 and tabs.count("x") == 3 and tabs.contains("\ndone "), "the most tabs")

  // Each glyph of these banner rows has to be looked at, and their mark is long too.
  mark = "-".repeat(30_000) + "="
  banner = mark + "=".repeat(35_535) + "\n"
  started = Clock.monotonic()
  banners = exchange(port, "layout 500x500 header headings={mark}\ntext\n", banner, 100)
  check(banners.count("-") == 3_000_000 and banners.contains("\ndone "), "the longest banners")
  check(Clock.monotonic() - started < 20s, "the longest banners, in time")
}

// As glyphs, this text is larger than a session's memory limit.
fn check_endless(port: net.Port) {
  block = "The amount falls due on the last day of the month.\n".repeat(1000)
  reply = exchange(port, "layout 72x52 wrap number columns=2 header=Ledger\ntext\n", block, 600)
  check(reply.count("month.") == 600_000 and reply.ends_with("done pages=12000\n"), "a long text")

  // As lines, these blank ones would be too.
  opening = "layout 9x3\ntext\na\nb\n# H\n"
  blanks = "\n".repeat(5_000_000)
  one_page = "ok width=9 rows=3\npage 1\na\nb\n# H\ndone pages=1\n"
  check(exchange(port, opening + blanks) == one_page, "blank lines at the end")
  moved = "ok width=9 rows=3\npage 1\na\nb\n\npage 2\n# H\n\n\npage 3\nc\n\n\ndone pages=3\n"
  check(exchange(port, opening + blanks + "c\n") == moved, "blank lines below a heading")
}

fn check_refill(port: net.Port) {
  // As glyphs, this passage is larger than a session's memory limit.
  opening = "layout 12x3 wrap refill=5\ntext\n"
  endless = exchange(port, opening, "aaa bbb\n".repeat(10_000), 1000)
  check(endless.ends_with("\naaa bbb\n\ndone pages=2222223\n"), "an endless passage")

  escapes = exchange(port, "layout 2x500 wrap refill\ntext\n", "\u{1}".repeat(65_536) + "\n", 3)
  check(escapes.count("<U\n") == 3 * 65_536, "the longest lines of a passage")

  deep = "{"\t".repeat(65_535)}x\n"
  tabs = exchange(port, "layout 500x1 wrap refill=1 tabs=16\ntext\n", deep, 3)
  check(tabs.ends_with("page 1\n{" ".repeat(249)}x x x\ndone pages=1\n"), "the deepest indents")
}

fn check_newpage(port: net.Port) {
  statement = "# North\nPaper 12.00\n"
  run = exchange(port, "layout 40x3 columns=2 newpage\ntext\n", statement.repeat(1000), 500)
  check(run.ends_with("page 500000\n{statement}\ndone pages=500000\n"), "a long run of statements")

  // Each of these headings moves with the next, but they mustn't pile up.
  headings = exchange(port, "layout 9x500 columns=2 newpage\ntext\n", "#\n".repeat(500), 1000)
  check(headings.ends_with("done pages=1000\n"), "a long run of picked headings")

  start = "#{"x".repeat(65_000)}"
  longest = "{start}{"y".repeat(535)}\na\n"
  picked = exchange(port, "layout 500x500 newpage={start}\ntext\n", longest, 100)
  check(picked.ends_with("done pages=100\n"), "the longest picked headings")

  widest = "#{"\t".repeat(65_534)}x\na\n"
  tabs = exchange(port, "layout 500x500 wrap tabs=16 newpage\ntext\n", widest, 3)
  check(
    tabs.count("\n#\nx\na\n") == 3 and tabs.ends_with("done pages=3\n"),
    "the widest picked headings",
  )
}

fn check_form_feeds(port: net.Port) {
  feed = exchange(port, "layout 20x1\ntext\n", "Total 12.00\r\u{c}".repeat(1000), 500)
  check(feed.ends_with("page 500000\nTotal 12.00\ndone pages=500000\n"), "a long feed with no LF")

  longest = exchange(port, "layout 500x500\ntext\n", "x".repeat(65_536) + "\r\u{c}", 100)
  check(
    longest.count("x") == 6_553_600 and longest.ends_with("done pages=100\n"),
    "the longest lines between form feeds",
  )

  // A whole column of headings moves past each form feed.
  moved =
    exchange(port, "layout 20x500 header\ntext\n", "# Ann\u{c}".repeat(496) + "# Bob\nb\u{c}", 100)
  check(
    moved.count("\nBob ") == 100 and moved.ends_with("done pages=100\n"),
    "the most headings that a header passes over",
  )
}

fn check_many_callers(port: net.Port) {
  replies = tasks.map_index(20, i => exchange(port, "layout 9x500\ntext\n", "{i}\n", 500))
  for i, reply in replies {
    page = "{i}\n".repeat(500)
    check(reply == "ok width=9 rows=500\npage 1\n{page}done pages=1\n", "caller {i}")
  }
}

// Sends `opening` and then `block` some number of times, and returns all of the reply.
fn exchange(port: net.Port, opening: Str, block: Str = "", times: Int = 1) -> Text {
  socket = net.connect("127.0.0.1", port)
  (_, reply) = tasks.all(
    () => {
      socket.add(opening.bytes)
      for _ in 0..times { socket.add(block.bytes) }
      Net.shutdown(socket)
    },
    () => {
      var received = List<u8>()
      while socket.next() is some(chunk) { received.extend(chunk) }
      received
    },
  )
  reply.into_text() else panic("the reply isn't UTF-8")
}

fn check(is_right: Bool, what: Str) {
  if not is_right { panic("wrong reply for {what}") }
}
