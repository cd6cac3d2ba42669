// Handles one connection: it reads each command, and sends the reply.
import net
import server/listener
import ./layout { Layout }
import ./request

const max_line_size = 64 << 10

pub const options: listener.Options = listener.Options {
  shutdown_timeout: 4s,
  files_per_connection: 0,
}

type Command = layout(arguments: Text)

fn parse_command(line: [u8]) -> Command? {
  text = try line.utf8()
  if text.char_list().any(c => c.is_unsafe_to_print()) { return none }
  (name, arguments) = text.cut(' ')
  match name {
    "layout" => :layout(arguments else "")
    else => none
  }
}

pub fn handle_connection(edit connection: listener.Connection) {
  loop {
    connection.mark_idle()
    line = connection.read_line(max_line_size)

    // A bad line closes the connection, since the client may be speaking some other protocol.
    command = parse_command(line) else return connection.send("error unknown command\n")
    match command {
      :layout(arguments) => _ = negotiate(edit connection, arguments)
    }
  }
}

// Replies with the usable width, or explains the conflict and returns none.
fn negotiate(edit connection: listener.Connection, arguments: Str) -> Layout? {
  agreed = layout.agree(request.parse(arguments)) catch conflict {
    connection.send("conflict {conflict.reason}\n")
    return none
  }

  connection.send("ok width={agreed.text_width} rows={agreed.rows}\n")
  agreed
}

// The listener calls this whenever a connection ends, unless handle_connection returned normally.
pub fn send_goodbye(socket: net.Conn, reason: listener.EndReason) {
  if goodbye(reason) is some(message) { _ = Net.write(socket, "error {message}\n") }
}

fn goodbye(reason: listener.EndReason) -> Text? {
  match reason {
    :full => "the server is full"
    :draining => "the server is shutting down"
    :idle => "nothing arrived for too long"
    :too_long => "a line is longer than {max_line_size} bytes"
    :stopped(_) | :closed | :aborted => none
  }
}
