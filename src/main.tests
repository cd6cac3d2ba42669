// These tests run the real main on a simulated network and clock.
import server/scenarios { checkpoint, send_sigterm, write_bytes }

fn with_server(scenario: fn()) {
  scenarios.run(main, settings: ["--listen", "127.0.0.1:8090"], scenario)
}

// Sends text on the named connection, which stays open, and returns what arrives within a second.
fn send(connection: Str, text: Str) -> Text {
  write_bytes(connection, text, 1s).bytes().utf8_lossy()
}

test "a caller can ask again after a conflict" with scenarios {
  with_server(() => {
    expect send("a", "layout 1x60\n") == "conflict text needs a width of 2, but the page has 1\n"
    expect send("a", "layout 72x60\r\n") == "ok width=72 rows=60\n"
  })
}

test "a line that isn't a command closes the connection" with scenarios {
  with_server(() => {
    line = each("print", "", "layout 72x60 \u{1b}[2J")
    reply = write_bytes("a", "{line}\nlayout 72x60\n", 1s)
    expect reply.bytes() == "error unknown command\n"
    expect reply.is_closed()
  })
}

test "a shutdown doesn't wait for an idle caller" with scenarios {
  with_server(() => {
    expect send("a", "layout 72x60\n") == "ok width=72 rows=60\n"
    since = checkpoint()
    send_sigterm()
    expect since.exit_codes() == [0]
    elapsed_ms = checkpoint().at - since.at
    expect elapsed_ms < 1000
  })
}
