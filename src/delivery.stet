// Waits for a caller to take its replies. A send only hands them to the system, which holds minutes
// of printing, and drops what's left of that soon after the connection is closed.
import net
import tasks
import server/listener

// How long a caller may go with no sign of reading. A printer may have to wait for paper.
pub const patience = 1h

// What has been sent to a caller, but hasn't reached it yet.
type Backlog { bytes: Int, shrank_at: MonotonicTime }

fn Backlog.new(socket: net.Conn) -> Backlog {
  Backlog { bytes: Net.unacked_bytes(socket), shrank_at: Clock.monotonic() }
}

// Returns how long to wait before the next look, or none if there's nothing left to wait for. Fails
// if the caller has gone, or has stopped reading.
fn Backlog.next_pause(edit self, socket: net.Conn) -> Duration? {
  now = Backlog(socket)
  if now.bytes == 0 or listener.is_draining() { return none }
  if now.bytes < @bytes { self = now }
  stalled = now.shrank_at - @shrank_at
  if stalled >= patience or Net.peek(socket) is :broken { fail listener.EndReason.aborted }

  // Nothing announces progress, so look often at first, for the sake of a fast caller.
  min(1ms + stalled, 1s)
}

// Returns once the caller has its replies, or has sent more. Until then, it isn't silent but busy.
pub fn wait_for_reader(edit connection: listener.Connection) {
  if connection.buffered_size() > 0 { return }
  var backlog = Backlog(connection.socket)
  while backlog.next_pause(connection.socket) is some(pause) {
    if has_input_within(edit connection, pause) { return }
  }
}

// Ends the replies, and returns once the caller has them.
pub fn hang_up(edit connection: listener.Connection) {
  connection.flush()
  Net.shutdown(connection.socket)
  var backlog = Backlog(connection.socket)
  while backlog.next_pause(connection.socket) is some(pause) {
    // Input is thrown away, since the caller may not read until it has sent everything.
    connection.skip(connection.buffered_size())
    connection.mark_idle()
    _ = has_input_within(edit connection, pause) catch :closed {
      if tasks.sleep(pause) is not :woke { return }
    }
  }
}

fn has_input_within(edit connection: listener.Connection, time: Duration) -> Bool {
  connection.wait_for_input_or(tasks.Notify.new(), time, () => false) is :input
}
