// Silence, shutdowns, and the other things that cut a text short.
import net
import server/scenarios { checkpoint, send_sigterm, wait, write_bytes }
import /src/main { with_server }
import /src/model { Stages }
import ./caller { long_lines, pages_with, read_to_end, reply_with, send, send_and_close }

test "a caller may be silent for only a minute between commands, even after a text" with scenarios {
  with_server(() => {
    expect send("a", "layout 9x3\ntext END\na\nEND\n")
      == "ok width=9 rows=3\n" + reply_with(3, [["a"]])
    wait(58s)
    expect send("a", "") == ""
    reply = write_bytes("a", "", 2s)
    expect reply.bytes() == "error nothing arrived for too long\n"
    expect reply.is_closed()
  })
}

test "a shutdown doesn't wait for an idle caller" with scenarios {
  with_server(() => {
    expect send("a", "layout 72x60\n") == "ok width=72 rows=60\n"
    since = checkpoint()
    send_sigterm()
    expect since.exit_codes() == [0]
    elapsed_ms = checkpoint().at - since.at
    expect elapsed_ms < 1000
  })
}

const held_text = "layout 9x3\ntext END\nheld\n"
const held_page = pages_with(3, [["held"]])

test "a shutdown sends the text that was held, and doesn't say done" with scenarios {
  with_server(() => {
    _ = send("a", held_text + each("", "half a li"))
    send_sigterm()
    wait(4s)
    expect send("a", "") == "{held_page}error the server is shutting down\n"
  })
}

test "a text may be quiet for an hour, and then what was held is sent" with scenarios {
  with_server(() => {
    _ = send("a", held_text)
    wait(59m)
    expect send("a", "") == ""
    wait(2m)
    expect send("a", "") == "{held_page}error nothing arrived for too long\n"
  })
}

test "a text with no end mark isn't done just because it's interrupted" with scenarios {
  with_server(() => {
    _ = send("a", "layout 9x3\ntext\nheld\n")
    is_shutdown = each(true, false)
    if is_shutdown { send_sigterm() }
    wait(if is_shutdown { 4s } else { 61m })
    reason = if is_shutdown {
      "the server is shutting down"
    } else {
      "nothing arrived for too long"
    }

    expect send("a", "") == "{held_page}error {reason}\n"
  })
}

test "a line that's too long ends the text, after the lines before it" with scenarios {
  with_server(() => {
    _ = send("a", held_text)
    long_line = "x".repeat(65_537)
    expect send("a", "{long_line}\nEND\n") == "{held_page}error a line is longer than 65536 bytes\n"
  })
}

test "a line that's cut short before the end mark isn't printed" with scenarios {
  with_server(() => {
    text = "# Ann\nPaper 12.00\nTotal 12"
    ok = "ok width=20 rows=3\n"
    stopped = "error the text stopped before its end mark\n"
    page: List<Str> = ["# Ann", "Paper 12.00", "Total 12"]
    expect send_and_close("layout 20x3\ntext END\n{text}")
      == ok + pages_with(3, [["# Ann", "Paper 12.00"]]) + stopped
    expect send_and_close("layout 20x3\ntext END\n{text}\u{c}")
      == ok + pages_with(3, [page]) + stopped
    whole = each("text\n{text}", "text END\n{text}\nEND", "text END\n{text}\u{c}END")
    expect send_and_close("layout 20x3\n{whole}") == ok + reply_with(3, [page])
  })
}

test "a passage that's cut short is printed before the error" with scenarios {
  with_server(() => {
    opening = "layout 20x3 wrap refill=5\ntext END\none two three\nfour five six\n"
    page = pages_with(3, [["one two three four", "five six"]])
    expect send_and_close(opening)
      == "ok width=20 rows=3\n{page}error the text stopped before its end mark\n"
    expect send_and_close(opening + long_lines)
      == "ok width=20 rows=3\n{page}error a line is longer than 65536 bytes\n"

    _ = send("a", opening)
    wait(61m)
    expect send("a", "") == "{page}error nothing arrived for too long\n"
    _ = send("b", opening)
    send_sigterm()
    wait(4s)
    expect send("b", "") == "{page}error the server is shutting down\n"
  })
}

table Cut  | error: Str {
  close    | "the text stopped before its end mark"
  timeout  | "nothing arrived for too long"
  shutdown | "the server is shutting down"
}

test "wherever and however a text is cut short, just its whole lines are printed" with scenarios {
  set_time_limit(120s)
  stages = Stages {
    width: 20,
    rows: 3,
    columns: 1,
    gap: 1,
    tab_stop: 1,
    mark: "#",
    wraps: false,
    numbers: false,
    title: none,
  }

  text = "# A\r\n1.5\r\u{c}\r\n日\n\n12\u{c}EN".bytes
  (arrived, cut) = (text[..each(0..=text.size)], each(Cut.all))
  whole = arrived[..(arrived.find_last_where(byte => byte is '\n' | 0x0c) else -1) + 1]
  with_server(() => {
    socket = net.connect("127.0.0.1", scenarios.port)
    socket.add(concat(["{stages.command()}text END\n", arrived]))
    wait(59m)
    match cut {
      :close => Net.shutdown(socket)
      :timeout => wait(2m)
      :shutdown => send_sigterm()
    }

    pages = copy model.reply_to(whole, stages).cut_text("done ").0
    expect read_to_end(socket, 64 << 10, 0s) == "ok width=20 rows=3\n{pages}error {cut.error}\n"
  })
}
