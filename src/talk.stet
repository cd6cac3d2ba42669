// Handles one connection: it reads each command, and sends the reply.
import net
import tasks
import server/listener
import ./delivery
import ./input { byte_order_mark, form_feed, ink_of_inputs, inputs_of }
import ./layout { Layout }
import ./paginator { Paginator }
import ./render
import ./request

const max_line_size = 64 << 10

// A feed may be quiet for a long while, and it loses its page numbers if it has to reconnect.
const text_timeout = 1h

// An ordinary page takes well under a megabyte. The largest, full of combining marks, took 62 MB.
const largest_session = 64 << 20

pub const options: listener.Options = listener.Options {
  write_timeout: delivery.patience,
  shutdown_timeout: 4s,
  files_per_connection: 0,
  memory_per_connection: largest_session,
  limits: tasks.Limits { ..tasks.request_limits, memory: 2 * largest_session },
}

type Command = layout(arguments: Text) | text(end_mark: Text?)

fn parse_command(line: [u8]) -> Command? {
  text = try line.utf8()
  if text.char_list().any(c => c.is_unsafe_to_print()) { return none }
  (name, rest) = text.cut(' ')
  arguments = rest else ""
  match name {
    "layout" => :layout(arguments)
    "text" => :text(if arguments.is_blank() { none } else { arguments.trim() })
    else => none
  }
}

pub fn handle_connection(edit connection: listener.Connection) {
  answer_commands(edit connection) catch reason {
    // For the other reasons, the server can't wait for the caller.
    if reason is not :idle | :too_long | :closed { fail reason }
    if goodbye(reason) is some(message) { connection.send("error {message}\n") }
  }

  delivery.hang_up(edit connection)
}

fn answer_commands(edit connection: listener.Connection) {
  var agreed: Layout? = none
  loop {
    connection.mark_idle()
    delivery.wait_for_reader(edit connection)
    line = connection.read_line(max_line_size)

    // A bad line closes the connection, since the client may be speaking some other protocol.
    command = parse_command(line) else return connection.send("error unknown command\n")
    match command {
      :layout(arguments) => agreed = negotiate(edit connection, arguments)
      :text(end_mark) => {
        // This closes the connection too, or the text that follows would be read as commands.
        chosen = agreed else return connection.send("error no layout has been agreed\n")
        paginate(edit connection, chosen, end_mark)
      }
    }
  }
}

// Replies with the usable width, or explains the conflict and returns none.
fn negotiate(edit connection: listener.Connection, arguments: Str) -> Layout? {
  agreed = layout.agree(request.parse(arguments)) catch conflict {
    connection.send("conflict {conflict.reason}\n")
    return none
  }

  connection.send("ok width={agreed.text_width} rows={agreed.rows}\n")
  agreed
}

// Reads one text, and sends each page as soon as it's finished. If the text is cut short, this
// sends the pages for what arrived, and then fails.
fn paginate(edit connection: listener.Connection, agreed: Layout, end_mark: Text?) {
  // Each line that's read is printed once, before the next is read.
  claim before print_line(_, _, line) {
    print_line.calls.size + 1 == read_text_line.calls.size
      and last read_text_line(_, end_mark) returned some(next)
      and line == next
  }

  claim before read_text_line(_, _) { print_line.calls.size == read_text_line.calls.size }

  // The caller is told `done` only if the text wasn't cut short, and every page was sent.
  claim before send_done(_, finished, _) {
    last read_text_line(_, end_mark) returned none
      and print_line never failed
      and send_pages never failed
      and finished.layout == agreed
  }

  claim if succeeds { send_done.calls.size == 1 }

  var paginator = Paginator(agreed), interruption: listener.EndReason? = none
  spec var lines: List<List<u8>> = []
  connection.idle_timeout = text_timeout
  loop {
    invariant paginator.inputs == lines.flat_map(line => inputs_of(line))

    connection.mark_idle()  // A shutdown can't wait for the end of an endless text.
    next = read_text_line(edit connection, end_mark) catch reason {
      if reason is :aborted { fail reason }
      interruption = reason
      break
    }

    line = next else break
    spec lines += [line]
    print_line(edit connection, edit paginator, line)
  }

  paginator.end(:text)
  send_pages(edit connection, edit paginator)
  if interruption is some(reason) {
    if reason is :closed {
      connection.send("error the text stopped before its end mark\n")
    }

    connection.flush()
    connection.mark_idle()  // Otherwise the listener would reset the connection.
    fail reason
  }

  send_done(edit connection, paginator, proof_only(lines))
  connection.idle_timeout = options.idle_timeout
}

// `lines` are all that were read. Their text has to be on the pages, once and in order.
fn send_done(
  edit connection: listener.Connection,
  paginator: Paginator,
  lines: ProofOnly<List<List<u8>>>,
) {
  spec inputs = lines.flat_map(line => inputs_of(line))
  proved require paginator.inputs == inputs + [:end(:text)]
  proved require paginator.printed() == ink_of_inputs(inputs, paginator.layout.request.tab_stop)
  claim before listener.Connection.send(_, bytes) {
    bytes == "done pages={paginator.page_count()}\n".bytes
  }

  connection.send("done pages={paginator.page_count()}\n")
}

// Returns none at the end mark, or if there isn't one, when the caller has stopped sending.
fn read_text_line(edit connection: listener.Connection, end_mark: Text?) -> List<u8>? {
  // It takes nothing from the connection but that line, or the mark.
  claim if succeeds {
    taken = connection.consumed
    before = (old connection).consumed
    match (result, end_mark) {
      (some(line), _) =>
        is_one_line(taken, before + line) and (end_mark is not some(mark) or line != mark.bytes)
      (none, some(mark)) => is_one_line(taken, before + mark.bytes)
      (none, none) => taken == before
    }
  }

  claim if succeeds and result is some(line) { line.size <= max_line_size }
  claim if succeeds and result is none and end_mark is none {
    listener.Connection.read_line failed :closed
  }

  line = connection.read_line(max_line_size) catch :closed {
    if connection.buffered_size() == 0 {
      if end_mark is none { return none }
      fail listener.EndReason.closed
    }

    // The last line needs no line ending. read_line lets in a byte more, in case it's a CR LF's CR.
    if connection.buffered_size() > max_line_size { fail listener.EndReason.too_long }
    connection.read_some(connection.buffered_size())
  }

  if end_mark is some(mark) and line == mark.bytes { none } else { line }
}

// `taken` is `text` and its line ending, if it has one.
spec fn is_one_line(taken: [u8], text: [u8]) -> Bool {
  taken == text or taken == text + "\n".bytes or taken == text + "\r\n".bytes
}

// It's inline, since a call for each line had to grow the task's stack, which slowed every text.
inline fn print_line(edit connection: listener.Connection, edit paginator: Paginator, line: [u8]) {
  proved require paginator.needs_text()
  claim paginator.layout == (old paginator).layout
  claim if succeeds { send_pages never failed }
  claim if succeeds {
    paginator.needs_text() and paginator.inputs == (old paginator).inputs + inputs_of(line)
  }

  // A statement only ends at a heading that `newpage` picks.
  claim before Paginator.end(_, ending) {
    ending is :page or last Paginator.starts_page returned true
  }

  form_feeds = line.count(byte => byte == form_feed)
  spec parts = line.parts(form_feed)
  spec trimmed = input.parts_of(line)
  var done = 0
  for part in line.split(form_feed) {
    invariant 0 <= done <= parts.size and _rest.remaining() == parts[done..]
    invariant paginator.needs_text() and paginator.layout == (old paginator).layout
    invariant paginator.inputs
      == (old paginator).inputs
        + if form_feeds > 0 or done == 0 {
          input.between_form_feeds(trimmed[..done])
        } else {
          [:line(input.without_mark(line))]
        }

    if done > 0 {
      paginator.end(:page)
      send_pages(edit connection, edit paginator)
    }

    bare = if done < form_feeds { part.strip_suffix("\r") else part } else { part }
    prove bare == trimmed[done] and trimmed[..done + 1][..done] == trimmed[..done]
    done += 1
    text = bare.strip_prefix(byte_order_mark) else bare
    if text.is_empty() and form_feeds > 0 { continue }
    if paginator.starts_page(text) {
      paginator.end(:statement)
      send_pages(edit connection, edit paginator)
    }

    paginator.add(text)
    send_pages(edit connection, edit paginator)
  }
}

fn send_pages(edit connection: listener.Connection, edit paginator: Paginator) {
  claim if succeeds { paginator.needs_text() }
  claim paginator.layout == (old paginator).layout and paginator.inputs == (old paginator).inputs

  // Nothing is still held once the end of a text has been sent.
  claim if succeeds and (old paginator).ending == :text { paginator.pending().is_empty() }
  claim if succeeds and (old paginator).ending == :statement { paginator.is_on_fresh_page() }

  // Each page is sent once, before the next is made, and nothing else is sent.
  claim before listener.Connection.send(_, bytes) {
    listener.Connection.send.calls.size + 1 == Paginator.next_page.calls.size
      and last Paginator.next_page returned some(page)
      and last render.reply(source: page, layout: (old paginator).layout) returned reply
      and bytes == reply.bytes
  }

  claim before Paginator.next_page(_) {
    listener.Connection.send.calls.size == Paginator.next_page.calls.size
  }

  claim if succeeds {
    last Paginator.next_page returned none and listener.Connection.send never failed
  }

  while paginator.next_page() is some(page) {
    connection.send(render.reply(page, paginator.layout))
  }
}

// The listener calls this whenever a connection ends, unless handle_connection returned normally.
pub fn send_goodbye(socket: net.Conn, reason: listener.EndReason) {
  if goodbye(reason) is some(message) { _ = Net.write(socket, "error {message}\n") }
}

fn goodbye(reason: listener.EndReason) -> Text? {
  match reason {
    :full => "the server is full"
    :draining => "the server is shutting down"
    :idle => "nothing arrived for too long"
    :too_long => "a line is longer than {max_line_size} bytes"
    :stopped(_) | :closed | :aborted => none
  }
}
