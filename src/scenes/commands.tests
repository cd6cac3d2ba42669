// Commands, and the order of their replies.
import tasks
import server/scenarios { write_bytes }
import /src/main { with_server }
import ./caller { pages_with, reply_with, send, send_and_close }

test "a caller can ask again after a conflict" with scenarios {
  with_server(() => {
    expect send("a", "layout 1x60\n") == "conflict the width is 1, but 2 is needed: 2 for text\n"
    expect send("a", "layout 72x60\r\n") == "ok width=72 rows=60\n"
  })
}

test "a line that isn't a command closes the connection" with scenarios {
  with_server(() => {
    line = each("print", "", "layout\t72x60", "layout 72x60\twrap", "layout 72x60 \u{1b}[2J")
    reply = write_bytes("a", "{line}\nlayout 72x60\n", 1s)
    expect reply.bytes() == "error unknown command\n"
    expect reply.is_closed()
  })
}

test "a command needs a line ending, and has the same limit as any line" with scenarios {
  with_server(() => {
    command = "layout 20x3"
    expect send_and_close(command) == ""
    expect send_and_close("{command.pad_end(65_536)}\n") == "ok width=20 rows=3\n"
    expect send_and_close("{command.pad_end(65_537)}\n")
      == "error a line is longer than 65536 bytes\n"
  })
}

test "text is refused unless the latest layout was agreed" with scenarios {
  with_server(() => {
    _ = send("a", each("", "layout 72x60\nlayout 1x60\n"))
    reply = write_bytes("a", "text END\nlayout 72x60\nEND\n", 1s)
    expect reply.bytes() == "error no layout has been agreed\n"
    expect reply.is_closed()
  })
}

test "a layout lasts for later texts, which start at page 1" with scenarios {
  with_server(() => {
    expect send("a", "layout 9x1\ntext .\na\r\n.\r\n").ends_with(reply_with(1, [["a"]]))
    expect send("a", "text END\n.\nEND\n") == reply_with(1, [["."]])
    expect send("a", "text END\nEND\n") == "done pages=0\n"
  })
}

test "pages come back while the text is still arriving" with scenarios {
  with_server(() => {
    expect send("a", "layout 5x3\ntext END\n1\n2\n3\n4\n") == "ok width=5 rows=3\n"
    expect send("a", "too long\n") == pages_with(3, [["1", "2", "3"]])
    expect send("a", "# Two\nEND\n") == reply_with(3, [["4", "too l", "ong"], ["# Two"]], first: 2)
  })
}

test "text that looks like HTTP is still text" with scenarios {
  with_server(() => {
    _ = send("a", "layout 20x2\ntext END\n")
    expect send("a", "POST / HTTP/1.1\r\nHost: a\r\nEND\n")
      == reply_with(2, [["POST / HTTP/1.1", "Host: a"]])
  })
}

test "callers at the same time each get their own pages" with scenarios {
  with_server(() => {
    replies = simulate(only: [], () => tasks.map_index(3, i => {
      send("c{i}", "layout {i + 2}x2\ntext END\n{i}\n") + send("c{i}", "{i}\nEND\n")
    }))

    for i, reply in replies {
      expect reply == "ok width={i + 2} rows=2\n" + reply_with(2, [["{i}", "{i}"]])
    }
  })
}
