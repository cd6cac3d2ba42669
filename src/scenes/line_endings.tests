// Where a line ends, how long it may be, and which line ends a text.
import server/scenarios { wait }
import /src/main { with_server }
import ./caller { pages_with, reply_with, send, send_and_close }

test "one CR just before a form feed is a line ending" with scenarios {
  with_server(() => {
    _ = send("a", "layout 20x2\n")
    expect send("a", "text END\nTotal 12\r\u{c}Next\r\n\r\u{c}a\rb\nEND\n")
      == reply_with(2, [["Total 12"], ["Next"], ["a<U+000D>b"]])
    expect send("a", "text END\na\r\r\u{c}\rb\r\r\nEND\n")
      == reply_with(2, [["a<U+000D>"], ["<U+000D>b<U+000D>"]])
  })
}

test "a CR just before a close isn't a line ending" with scenarios {
  with_server(() => {
    expect send_and_close("layout 20x3\ntext\na\r")
      == "ok width=20 rows=3\n" + reply_with(3, [["a<U+000D>"]])
    expect send_and_close("layout 20x3\ntext END\na\nEND\r")
      == "ok width=20 rows=3\n{pages_with(3, [["a"]])}error the text stopped before its end mark\n"
  })
}

test "a line ending after a form feed makes no blank line, however late it comes" with scenarios {
  with_server(() => {
    _ = send("a", "layout 9x4\ntext END\n# H\n\u{c}")
    for byte in each("\n", "\r\n", "\u{feff}\r\n").bytes {
      wait(10m)
      expect send("a", [byte]) == ""
    }

    expect send("a", "a\n\nb\nEND\n") == reply_with(4, [["# H", "a", "", "b"]])
  })
}

test "a document that follows a form feed may begin with a byte order mark" with scenarios {
  with_server(() => {
    _ = send("a", "layout 14x4 header\ntext END\n")
    expect send("a", "\u{feff}# One\na\n\u{c}\u{feff}# Two\nb\nEND\n")
      == reply_with(4, [["# One", "a"], ["# Two", "b"]], headers: ["One", "Two"], width: 14)
  })
}

test "an end mark has to be a whole line, with no form feed after it" with scenarios {
  with_server(() => {
    _ = send("a", "layout 20x3\ntext END\n")
    expect send("a", "ENDORSED by Ann\nEND\u{c}ENDS\nEND\n")
      == reply_with(3, [["ENDORSED by Ann", "END"], ["ENDS"]])
  })
}

test "an end mark just after a form feed ends the text" with scenarios {
  with_server(() => {
    _ = send("a", "layout 20x3\ntext END\n")
    expect send("a", "a\n\u{c}END\nlayout 30x3\ntext END\nb\nEND\n")
      == reply_with(3, [["a"]]) + "ok width=30 rows=3\n" + reply_with(3, [["b"]])
  })
}

test "an end mark may have spaces inside it, but those around it are left out" with scenarios {
  with_server(() => {
    _ = send("a", "layout 20x3\n")
    expect send("a", "text  THE END \nEND\nTHE END \nTHE END\n")
      == reply_with(3, [["END", "THE END"]])
  })
}

test "a line is refused just if it's over the limit, however it ends" with scenarios {
  size = each(65_535, 65_536, 65_537, 65_538)
  (last, ending) =
    each(("x", each("", "\n", "\r\n", "\u{c}", "\r\u{c}")), ("\r", each("", "\r\n", "\r\u{c}")))
  mark = each("", " END")
  opening = "layout 500x500\ntext{mark}\n{each("", "\u{c}")}"
  is_whole = mark == "" or ending != ""
  with_server(() => {
    reply = send_and_close("{opening}{"x".repeat(size - 1)}{last}{ending}")
    expect reply.ends_with("error a line is longer than 65536 bytes\n") == (size > 65_536)
    expect reply.contains("page 1\n") == (size <= 65_536 and is_whole)
  })
}

// The longest line of one letter, as it's printed on the widest page.
fn longest_line_of(letter: Str) -> Text { "{letter.repeat(500)}\n".repeat(131) + letter.repeat(36) }

test "a last line with no line ending has the same limit as any other" with scenarios {
  with_server(() => {
    opening = "layout 500x500\ntext\na\n"
    ok = "ok width=500 rows=500\n"
    expect send_and_close(opening + "x".repeat(65_537))
      == "{ok}{pages_with(500, [["a"]])}error a line is longer than 65536 bytes\n"
    expect send_and_close(opening + "x".repeat(65_536))
      == ok + reply_with(500, ["a\n{longest_line_of("x")}".lines()])
  })
}

test "the limit on a line starts afresh after a form feed" with scenarios {
  with_server(() => {
    opening = "layout 500x500\ntext\n{"x".repeat(65_536)}\r\u{c}"
    first = "ok width=500 rows=500\n" + pages_with(500, [longest_line_of("x").lines()])
    expect send_and_close("{opening}{"y".repeat(65_536)}\n")
      == first + reply_with(500, [longest_line_of("y").lines()], first: 2)
    expect send_and_close("{opening}{"y".repeat(65_537)}\n")
      == "{first}error a line is longer than 65536 bytes\n"
  })
}
