// Handles one connection: it reads each command, and sends the reply.
import net
import tasks
import server/listener
import ./delivery
import ./input { ink_of_inputs, inputs_of }
import ./layout { Layout }
import ./paginator { Paginator }
import ./reading { Reader, TextLine, max_line_size }
import ./render
import ./request

// A feed may be quiet for a long while, and it loses its page numbers if it has to reconnect.
const text_timeout = 1h

// An ordinary page takes well under a megabyte. The largest, full of combining marks, took the
// whole server to 67 MiB.
const largest_session = 64 << 20

pub const options: listener.Options = listener.Options {
  write_timeout: delivery.patience,
  shutdown_timeout: 4s,
  files_per_connection: 0,
  memory_per_connection: largest_session,
  limits: tasks.Limits { ..tasks.request_limits, memory: 2 * largest_session },
}

type Command = layout(arguments: Text) | text(end_mark: Text?)

fn parse_command(line: [u8]) -> Command? {
  text = try line.utf8()
  if text.char_list().any(c => c.is_unsafe_to_print()) { return none }
  (name, rest) = text.cut(' ')
  arguments = rest else ""
  match name {
    "layout" => :layout(arguments)
    "text" => :text(if arguments.is_blank() { none } else { arguments.trim() })
    else => none
  }
}

pub fn handle_connection(edit connection: listener.Connection) {
  answer_commands(edit connection) catch reason {
    // For the other reasons, the server can't wait for the caller.
    if reason is not :idle | :too_long | :closed { fail reason }
    if goodbye(reason) is some(message) { connection.send("error {message}\n") }
  }

  delivery.hang_up(edit connection)
}

fn answer_commands(edit connection: listener.Connection) {
  var agreed: Layout? = none
  loop {
    connection.mark_idle()
    delivery.wait_for_reader(edit connection)
    line = connection.read_line(max_line_size)

    // A bad line closes the connection, since the client may be speaking some other protocol.
    command = parse_command(line) else return connection.send("error unknown command\n")
    match command {
      :layout(arguments) => agreed = negotiate(edit connection, arguments)
      :text(end_mark) => {
        // This closes the connection too, or the text that follows would be read as commands.
        chosen = agreed else return connection.send("error no layout has been agreed\n")
        paginate(edit connection, chosen, end_mark)
      }
    }
  }
}

// Replies with the usable width, or explains the conflict and returns none.
fn negotiate(edit connection: listener.Connection, arguments: Str) -> Layout? {
  agreed = layout.agree(request.parse(arguments)) catch conflict {
    connection.send("conflict {conflict.reason}\n")
    return none
  }

  connection.send("ok width={agreed.text_width} rows={agreed.rows}\n")
  agreed
}

// Reads one text, and sends each page as soon as it's finished. If the text is cut short, this
// sends the pages for the whole lines that arrived, and then fails.
fn paginate(edit connection: listener.Connection, agreed: Layout, end_mark: Text?) {
  // Each line that's read is printed once, before the next is read.
  claim before print_line(_, _, line) {
    print_line.calls.size + 1 == Reader.next_line.calls.size
      and last Reader.next_line returned some(next)
      and line == next
  }

  claim before Reader.next_line(source, _) {
    print_line.calls.size == Reader.next_line.calls.size and source.end_mark == end_mark
  }

  // The caller is told `done` only if the text wasn't cut short, and every page was sent.
  claim before send_done(_, finished, _) {
    last Reader.next_line returned none
      and print_line never failed
      and send_pages never failed
      and finished.layout == agreed
  }

  claim if succeeds { send_done.calls.size == 1 }

  var reader = Reader(end_mark), paginator = Paginator(agreed)
  var interruption: listener.EndReason? = none
  connection.idle_timeout = text_timeout
  loop {
    invariant paginator.inputs == inputs_of(reader.lines) and reader.end_mark == end_mark

    connection.mark_idle()  // A shutdown can't wait for the end of an endless text.
    next = reader.next_line(edit connection) catch reason {
      if reason is :aborted { fail reason }
      interruption = reason
      break
    }

    line = next else break
    print_line(edit connection, edit paginator, line)
  }

  paginator.end(:text)
  send_pages(edit connection, edit paginator)
  if interruption is some(reason) {
    if reason is :closed {
      connection.send("error the text stopped before its end mark\n")
    }

    connection.flush()
    connection.mark_idle()  // Otherwise the listener would reset the connection.
    fail reason
  }

  send_done(edit connection, paginator, proof_only(reader.lines))
  connection.idle_timeout = options.idle_timeout
}

// `lines` are all that were read. Their text has to be on the pages, once and in order.
fn send_done(
  edit connection: listener.Connection,
  paginator: Paginator,
  lines: ProofOnly<List<TextLine>>,
) {
  spec inputs = inputs_of(lines)
  proved require paginator.inputs == inputs + [:end(:text)]
  proved require paginator.printed() == ink_of_inputs(inputs, paginator.layout.request.tab_stop)
  claim before listener.Connection.send(_, bytes) {
    bytes == "done pages={paginator.page_count()}\n".bytes
  }

  connection.send("done pages={paginator.page_count()}\n")
}

// It's inline, since a call for each line had to grow the task's stack, which slowed every text.
inline fn print_line(
  edit connection: listener.Connection,
  edit paginator: Paginator,
  line: TextLine,
) {
  proved require paginator.needs_text()
  claim paginator.layout == (old paginator).layout
  claim if succeeds { send_pages never failed }
  claim if succeeds {
    paginator.needs_text()
      and paginator.inputs
        == (old paginator).inputs + input.inputs_of_line(line, line.follows_form_feed)
  }

  if line.text() is some(text) {
    paginator.add(text)
    send_pages(edit connection, edit paginator)
  }

  if line.terminator is :form_feed {
    paginator.end(:page)
    send_pages(edit connection, edit paginator)
  }
}

fn send_pages(edit connection: listener.Connection, edit paginator: Paginator) {
  claim if succeeds { paginator.needs_text() }
  claim paginator.layout == (old paginator).layout and paginator.inputs == (old paginator).inputs

  // Nothing is still held once the end of a text has been sent.
  claim if succeeds and (old paginator).ending == :text { paginator.pending().is_empty() }

  // Each page is sent once, before the next is made, and nothing else is sent.
  claim before listener.Connection.send(_, bytes) {
    listener.Connection.send.calls.size + 1 == Paginator.next_page.calls.size
      and last Paginator.next_page returned some(page)
      and last render.reply(source: page, layout: (old paginator).layout) returned reply
      and bytes == reply.bytes
  }

  claim before Paginator.next_page(_) {
    listener.Connection.send.calls.size == Paginator.next_page.calls.size
  }

  claim if succeeds {
    last Paginator.next_page returned none and listener.Connection.send never failed
  }

  while paginator.next_page() is some(page) {
    connection.send(render.reply(page, paginator.layout))
  }
}

// The listener calls this whenever a connection ends, unless handle_connection returned normally.
pub fn send_goodbye(socket: net.Conn, reason: listener.EndReason) {
  if goodbye(reason) is some(message) { _ = Net.write(socket, "error {message}\n") }
}

fn goodbye(reason: listener.EndReason) -> Text? {
  match reason {
    :full => "the server is full"
    :draining => "the server is shutting down"
    :idle => "nothing arrived for too long"
    :too_long => "a line is longer than {max_line_size} bytes"
    :stopped(_) | :closed | :aborted => none
  }
}
