// Callers that take their pages late, slowly or never.
import net
import tasks
import server/scenarios { checkpoint, send_sigterm, wait }
import /src/main { with_server }
import ./caller { long_lines, read_to_end }

// The ways in which a caller can follow its text. A quiet one says nothing for the hour that it
// may.
table Sequel  | mark: Str | bytes: Str    | closes: Bool | last_line: Str {
  end_mark    | " END"    | "END\n"       | false        | "error nothing arrived for too long"
  close       | ""        | ""            | true         | "done pages="
  cut_short   | " END"    | ""            | true         | "error the text stopped before"
  bad_command | " END"    | "END\nquit\n" | false        | "error unknown command"
  long_line   | " END"    | long_lines    | false        | "error a line is longer"
  quiet       | " END"    | ""            | false        | "error nothing arrived for too long"
}

// The simulated network holds 32 KB at each end. So the server never has to wait to send the pages
// of this many kilobytes, but the last of them only leave when the caller reads.
const buffered_report = 45

// Sends a report, while `read` takes the reply, or doesn't.
fn call<R: Owned>(kilobytes: Int, sequel: Sequel, read: concurrent fn(net.Conn) -> R) -> R {
  report = "The amount falls due on the last day of a month.\n".repeat(21 * kilobytes)
  job = "layout 80x66 wrap number\ntext{sequel.mark}\n{report}{sequel.bytes}"
  socket = net.connect("127.0.0.1", scenarios.port)
  (_, result) = tasks.all(
    () => {
      _ = Net.write_counted(socket, job, forever)
      if sequel.closes { Net.shutdown(socket) }
    },
    () => read(socket),
  )
  result
}

// Returns the reply up to `done`, or all of it if that never comes.
fn read_until_done(socket: net.Conn) -> Text {
  var reply = List<u8>()
  while not reply.last_items(20).contains("done ") {
    if Net.read(socket, edit reply, 64 << 10) is not :ok(_) { break }
  }

  reply.utf8_lossy()
}

test "a caller that reads nothing for 50 minutes still gets all of its pages" with scenarios {
  with_server(() => {
    at_once = call(1000, :end_mark, socket => read_until_done(socket))
    expect at_once.ends_with("\ndone pages=319\n")
    late = call(1000, :end_mark, socket => {
      wait(50m)
      read_until_done(socket)
    })

    expect late.size == at_once.size and late == at_once
  })
}

test "a slow caller gets the same reply as a fast one, however its text ends" with scenarios {
  set_time_limit(120s)
  (kilobytes, sequel) = (each(20, buffered_report, 200), each(Sequel.all))
  (step, pause) = each((1000, 1s), (10_000, 2m), (kilobytes * 400, 59m))
  with_server(() => {
    fast = call(kilobytes, sequel, socket => read_to_end(socket, 64 << 10, 0s))
    expect fast.count("month.") == 21 * kilobytes
    expect fast.lines().last() is some(line) and line.starts_with(sequel.last_line)
    slow = call(kilobytes, sequel, socket => read_to_end(socket, step, pause))
    expect slow.size == fast.size and slow == fast
  })
}

test "a caller that was slow to take its pages has a minute to send another command"
    with scenarios {
  with_server(() => call(each(buffered_report, 200), :end_mark, socket => {
    wait(50m)
    expect read_until_done(socket).lines().last()?.starts_with("done ") == true
    wait(59s)
    socket.add("layout 9x3\n")
    expect read_to_end(socket, 100, 0s) == "ok width=9 rows=3\nerror nothing arrived for too long\n"
  }))
}

test "after an error, a caller may finish sending before it takes its pages" with scenarios {
  with_server(() => {
    socket = net.connect("127.0.0.1", scenarios.port)
    lines = "line\n".repeat(buffered_report * 200)
    socket.add("layout 9x500\ntext END\n{lines}{long_lines}{long_lines}")
    wait(50m)
    reply = read_to_end(socket, 64 << 10, 0s)
    expect reply.count("line\n") == buffered_report * 200
    expect reply.ends_with("error a line is longer than 65536 bytes\n")
  })
}

// If the server closed any sooner, its system would drop the pages after a few minutes.
test "a caller that never reads is disconnected after an hour" with scenarios {
  set_time_limit(120s)
  (kilobytes, sequel) = (each(buffered_report, 1000), each(Sequel.all))
  with_server(() => call(kilobytes, sequel, socket => {
    // A quiet caller's last page isn't sent until its hour of silence is over.
    if kilobytes == buffered_report and sequel is :quiet { wait(1h) }
    wait(59m)
    expect Net.peek(socket) is :has_input
    wait(2m)
    expect Net.peek(socket) is :broken
  }))
}

test "a shutdown doesn't wait long for a caller that isn't reading" with scenarios {
  set_time_limit(120s)
  with_server(() => call(each(buffered_report, 1000), each(Sequel.all), _ => {
    wait(30m)
    since = checkpoint()
    send_sigterm()
    expect since.exit_codes() == [0]
    elapsed_ms = checkpoint().at - since.at
    expect elapsed_ms <= 4000
  }))
}
