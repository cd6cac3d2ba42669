// Runs the built server for callers that are as slow as a printer. A simulation can't show that the
// system drops what's still unsent a few minutes after a close. This takes about ten minutes:
//
//     stet build && PROGRAM=tmp/main PORT=9000 stet run slow/printer.stet
import net
import tasks
import /test/built

fn main() { built.with_server(port => check_slow_callers(port)) }

fn check_slow_callers(port: net.Port) {
  // On Linux, the pages of the shorter report fit in the two systems' buffers.
  var jobs = List<Text>()
  for lines in [5000, 10_000] {
    report = "The amount falls due on the last day of a month.\n".repeat(lines)
    jobs += ["text\n{report}", "text END\n{report}", "text END\n{report}END\nquit\n"]
  }

  _ = tasks.map(jobs, job => {
    (fast, paused, steady) = tasks.all(
      () => exchange(port, job, 0s, 0s),
      () => exchange(port, job, 9m, 0s),
      () => exchange(port, job, 0s, 1s),
    )
    if fast.count("month.") != job.count("month.") { panic("a fast caller lost pages") }
    if paused != fast { panic("a caller that paused lost pages") }
    if steady != fast { panic("a caller that read steadily lost pages") }
  })
}

// Sends `job` and closes the sending side. After `pause`, it takes a kilobyte in each `interval`.
fn exchange(port: net.Port, job: Str, pause: Duration, interval: Duration) -> Text {
  socket = net.connect("127.0.0.1", port)
  (_, reply) = tasks.all(
    () => {
      _ = Net.write_counted(socket, "layout 80x66 wrap number\n{job}", forever)
      Net.shutdown(socket)
    },
    () => {
      var received = List<u8>()
      _ = tasks.sleep(pause)
      while Net.read(socket, edit received, 1000) is :ok(_) { _ = tasks.sleep(interval) }
      received
    },
  )
  reply.utf8_lossy()
}
