// These tests run the real main on a simulated network and clock.
import tasks
import server/scenarios { checkpoint, send_sigterm, wait, write_bytes }

fn with_server(scenario: fn()) {
  scenarios.run(main, settings: ["--listen", "127.0.0.1:8090"], scenario)
}

// Sends text on the named connection, which stays open, and returns what arrives within a second.
fn send(connection: Str, text: Str) -> Text {
  write_bytes(connection, text, 1s).bytes().utf8_lossy()
}

test "a caller can ask again after a conflict" with scenarios {
  with_server(() => {
    expect send("a", "layout 1x60\n") == "conflict the width is 1, but 2 is needed: 2 for text\n"
    expect send("a", "layout 72x60\r\n") == "ok width=72 rows=60\n"
  })
}

test "a line that isn't a command closes the connection" with scenarios {
  with_server(() => {
    line = each("print", "", "layout 72x60 \u{1b}[2J")
    reply = write_bytes("a", "{line}\nlayout 72x60\n", 1s)
    expect reply.bytes() == "error unknown command\n"
    expect reply.is_closed()
  })
}

test "pages come back while the text is still arriving" with scenarios {
  with_server(() => {
    expect send("a", "layout 5x3\ntext END\n1\n2\n3\n4\n") == "ok width=5 rows=3\n"
    expect send("a", "too long\n") == "page 1\n1\n2\n3\n"
    expect send("a", "# Two\nEND\n") == "page 2\n4\ntoo l\nong\npage 3\n# Two\n\n\ndone pages=3\n"
  })
}

test "a layout lasts for later texts, which start at page 1" with scenarios {
  with_server(() => {
    expect send("a", "layout 9x1\ntext .\na\r\n.\r\n").ends_with("page 1\na\ndone pages=1\n")
    expect send("a", "text END\n.\nEND\n") == "page 1\n.\ndone pages=1\n"
    expect send("a", "text END\nEND\n") == "done pages=0\n"
  })
}

test "text is refused unless the latest layout was agreed" with scenarios {
  with_server(() => {
    _ = send("a", each("", "layout 72x60\nlayout 1x60\n"))
    reply = write_bytes("a", "text END\nlayout 72x60\nEND\n", 1s)
    expect reply.bytes() == "error no layout has been agreed\n"
    expect reply.is_closed()
  })
}

test "callers at the same time each get their own pages" with scenarios {
  with_server(() => {
    replies = simulate(only: [], () => tasks.map_index(3, i => {
      send("c{i}", "layout {i + 2}x2\ntext END\n{i}\n") + send("c{i}", "{i}\nEND\n")
    }))

    for i, reply in replies {
      expect reply == "ok width={i + 2} rows=2\npage 1\n{i}\n{i}\ndone pages=1\n"
    }
  })
}

test "a shutdown doesn't wait for an idle caller" with scenarios {
  with_server(() => {
    expect send("a", "layout 72x60\n") == "ok width=72 rows=60\n"
    since = checkpoint()
    send_sigterm()
    expect since.exit_codes() == [0]
    elapsed_ms = checkpoint().at - since.at
    expect elapsed_ms < 1000
  })
}

const held_text = "layout 9x3\ntext END\nheld\n"
const held_page = "page 1\nheld\n\n\n"

test "a shutdown sends the text that was held, and doesn't say done" with scenarios {
  with_server(() => {
    _ = send("a", held_text + each("", "half a li"))
    send_sigterm()
    wait(4s)
    expect send("a", "") == "{held_page}error the server is shutting down\n"
  })
}

test "a text may be quiet for an hour, and then what was held is sent" with scenarios {
  with_server(() => {
    _ = send("a", held_text)
    wait(59m)
    expect send("a", "") == ""
    wait(2m)
    expect send("a", "") == "{held_page}error nothing arrived for too long\n"
  })
}

test "a line that's too long ends the text, after the lines before it" with scenarios {
  with_server(() => {
    _ = send("a", held_text)
    long_line = "x".repeat(65_537)
    expect send("a", "{long_line}\nEND\n") == "{held_page}error a line is longer than 65536 bytes\n"
  })
}

test "text that looks like HTTP is still text" with scenarios {
  with_server(() => {
    _ = send("a", "layout 20x2\ntext END\n")
    expect send("a", "POST / HTTP/1.1\r\nHost: a\r\nEND\n")
      == "page 1\nPOST / HTTP/1.1\nHost: a\ndone pages=1\n"
  })
}

test "a form feed sends the page at once, and never makes an empty one" with scenarios {
  with_server(() => {
    _ = send("a", "layout 8x2 columns=2\ntext END\n\u{c}a\n")
    expect send("a", each("\u{c}\nb\n", "\n\u{c}\u{c}b\n")) == "page 1\na\n\n"
    expect send("a", "c\u{c}d\u{c}\nEND\n") == "page 2\nb\nc\npage 3\nd\n\ndone pages=3\n"
  })
}

test "a heading just above a form feed goes to the next page" with scenarios {
  with_server(() => {
    _ = send("a", "layout 8x3\ntext END\n")
    heading = each("# H", "\u{feff}# H")
    expect send("a", "a\n{heading}\n\u{c}\nb\nEND\n")
      == "page 1\na\n\n\npage 2\n# H\nb\n\ndone pages=2\n"
  })
}
