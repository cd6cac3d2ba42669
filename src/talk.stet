// Handles one connection: it reads each command, and sends the reply.
import net
import server/listener
import ./glyphs
import ./layout { Layout }
import ./paginator { Page, Paginator }
import ./render
import ./request

const max_line_size = 64 << 10

pub const options: listener.Options = listener.Options {
  shutdown_timeout: 4s,
  files_per_connection: 0,
}

type Command = layout(arguments: Text) | text(end_mark: Text)

fn parse_command(line: [u8]) -> Command? {
  text = try line.utf8()
  if text.char_list().any(c => c.is_unsafe_to_print()) { return none }
  (name, arguments) = text.cut(' ')
  match name {
    "layout" => :layout(arguments else "")
    "text" if arguments is some(mark) and not mark.is_blank() => :text(mark.trim())
    else => none
  }
}

pub fn handle_connection(edit connection: listener.Connection) {
  var agreed: Layout? = none
  loop {
    connection.mark_idle()
    line = connection.read_line(max_line_size)

    // A bad line closes the connection, since the client may be speaking some other protocol.
    command = parse_command(line) else return connection.send("error unknown command\n")
    match command {
      :layout(arguments) => agreed = negotiate(edit connection, arguments)
      :text(end_mark) => {
        // This closes the connection too, or the text that follows would be read as commands.
        chosen = agreed else return connection.send("error no layout has been agreed\n")
        paginate(edit connection, chosen, end_mark)
      }
    }
  }
}

// Replies with the usable width, or explains the conflict and returns none.
fn negotiate(edit connection: listener.Connection, arguments: Str) -> Layout? {
  agreed = layout.agree(request.parse(arguments)) catch conflict {
    connection.send("conflict {conflict.reason}\n")
    return none
  }

  connection.send("ok width={agreed.text_width} rows={agreed.rows}\n")
  agreed
}

// Reads one text, and sends each page as soon as it's finished.
fn paginate(edit connection: listener.Connection, agreed: Layout, end_mark: Str) {
  var paginator = Paginator(agreed)
  loop {
    line = connection.read_line(max_line_size)
    if line == end_mark.bytes { break }
    send_pages(edit connection, paginator.add(glyphs.decode(line)), agreed)
  }

  send_pages(edit connection, paginator.finish(), agreed)
  connection.send("done pages={paginator.page_count}\n")
}

fn send_pages(edit connection: listener.Connection, pages: [Page], agreed: Layout) {
  for page in pages {
    var reply = "page {page.number}\n"
    for line in render.page(page, agreed) { reply.add("{glyphs.encode(line)}\n") }
    connection.send(reply)
  }
}

// The listener calls this whenever a connection ends, unless handle_connection returned normally.
pub fn send_goodbye(socket: net.Conn, reason: listener.EndReason) {
  if goodbye(reason) is some(message) { _ = Net.write(socket, "error {message}\n") }
}

fn goodbye(reason: listener.EndReason) -> Text? {
  match reason {
    :full => "the server is full"
    :draining => "the server is shutting down"
    :idle => "nothing arrived for too long"
    :too_long => "a line is longer than {max_line_size} bytes"
    :stopped(_) | :closed | :aborted => none
  }
}
