// What the tests in this folder do as a caller, and the replies that they expect.
import net
import tasks
import server/scenarios { write_bytes }
import /src/model

// Sends text on the named connection, which stays open, and returns what arrives within a second.
pub fn send(connection: Str, text: [u8]) -> Text {
  write_bytes(connection, text, 1s).bytes().utf8_lossy()
}

// The reply to a whole text, on a connection that stays open.
pub fn reply_for(layout: Str, lines: [Str]) -> Text {
  expect send("a", "layout {layout}\n").starts_with("ok ")
  send("a", "text END\n{lines.join("\n")}\nEND\n")
}

// Takes up to `step` bytes after each pause, until the connection ends.
pub fn read_to_end(socket: net.Conn, step: Int, pause: Duration) -> Text {
  var reply = List<u8>()
  loop {
    _ = tasks.sleep(pause)
    if Net.read(socket, edit reply, step) is not :ok(_) { return reply.utf8_lossy() }
  }
}

// Sends `job`, closes the sending side, and returns the whole reply.
pub fn send_and_close(job: Str) -> Text {
  socket = net.connect("127.0.0.1", scenarios.port)
  (_, reply) = tasks.all(
    () => {
      socket.add(job)
      Net.shutdown(socket)
    },
    () => read_to_end(socket, 64 << 10, 0s),
  )
  reply
}

pub const long_lines = "x".repeat(200_000) + "\nEND\n"

// These pages as they're sent, numbered from `first` and each filled out to `height` lines. If
// there are `headers`, each page has one that's `width` wide and names that section.
pub fn pages_with(
  height: Int,
  bodies: [List<Str>],
  headers: [Str] = [],
  width: Int = 30,
  first: Int = 1,
) -> Text {
  var sent = ""
  for at, body in bodies {
    var lines = body.map(line => copy line)
    if not headers.is_empty() {
      label = "Page {first + at}"
      gap = " ".repeat(width - model.width(headers[at]) - label.size)
      lines = ["{headers[at]}{gap}{label}", ""] + lines
    }

    sent.add("page {first + at}\n{lines.join("\n")}\n{"\n".repeat(height - lines.size)}")
  }

  sent
}

// The same, as the last pages of a text.
pub fn reply_with(
  height: Int,
  bodies: [List<Str>],
  headers: [Str] = [],
  width: Int = 30,
  first: Int = 1,
) -> Text {
  "{pages_with(height, bodies, headers, width, first)}done pages={first - 1 + bodies.size}\n"
}

test "the pages that tests expect are spelled as the protocol says" {
  expect reply_with(3, [["a", "b"], ["c"]]) == "page 1\na\nb\n\npage 2\nc\n\n\ndone pages=2\n"
  expect pages_with(4, [["a"]], headers: ["日"], width: 14, first: 2)
    == "page 2\n日      Page 2\n\na\n\n"
}
