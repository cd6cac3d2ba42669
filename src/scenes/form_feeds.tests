// A form feed ends its page.
import random
import server/scenarios { send_sigterm, wait }
import /src/main { with_server }
import /src/model
import ./caller { pages_with, reply_with, send }
import ./random_texts { pick, random_print_file, random_stages }

test "a form feed sends the page at once, and never makes an empty one" with scenarios {
  with_server(() => {
    _ = send("a", "layout 8x2 columns=2\ntext END\n\u{c}a\n")
    expect send("a", each("\u{c}\nb\n", "\n\u{c}\u{c}b\n")) == pages_with(2, [["a"]])
    expect send("a", "c\u{c}d\u{c}\nEND\n") == reply_with(2, [["b", "c"], ["d"]], first: 2)
  })
}

test "a page that ends with a form feed doesn't wait for an LF" with scenarios {
  with_server(() => {
    _ = send("a", "layout 20x3\ntext END\n")
    expect send("a", "# Ann\r\nPaper 12.00\r\nTotal 12.00\r\u{c}")
      == pages_with(3, [["# Ann", "Paper 12.00", "Total 12.00"]])
    if each(false, true) {
      send_sigterm()
      wait(4s)
      expect send("a", "") == "error the server is shutting down\n"
    } else {
      expect send("a", "\r\nb\nEND\n") == reply_with(3, [["b"]], first: 2)
    }
  })
}

test "a heading just above a form feed goes to the next page" with scenarios {
  with_server(() => {
    _ = send("a", "layout 8x3\ntext END\n")
    heading = each("# H", "\u{feff}# H")
    expect send("a", "a\n{heading}\n\u{c}\nb\nEND\n") == reply_with(3, [["a"], ["# H", "b"]])
  })
}

test "blank lines that pad a page don't follow its last heading past the form feed" with scenarios {
  with_server(() => {
    _ = send("a", "layout 8x4\ntext END\n")
    padding = "\n".repeat(each(1, 2, 3, 60))
    expect send("a", "a\n# H\n{padding}\u{c}b\nc\nEND\n")
      == reply_with(4, [["a"], ["# H", "b", "c"]])
  })
}

test "a form feed sends its page at once, and how the bytes are split makes no difference" (
  seed: u64,
) with scenarios {
  set_time_limit(120s)
  var rng = random.new(seed)
  stages = random_stages(edit rng)
  text = random_print_file(edit rng, stages.mark)
  job = concat([text, "END", pick(edit rng, ["\n", "\r\n"]), "layout 9x3\n"])
  with_server(() => {
    _ = send("a", "{stages.command()}text END\n")
    var reply = "", sent = 0
    while sent < job.size {
      part = job[sent..].first_items(1 + rng.below(pick(edit rng, [2, 20])))
      reply.add(send("a", part))
      sent += part.size

      // Unless a heading moves past the form feed, all of the pages so far are due.
      if job[sent - 1] == 0x0c
          and model.sketch_of(job[..sent], stages).replace("f", "").trim_chars(".").ends_with("b") {
        expect reply == model.reply_to(job[..sent], stages).cut_text("done ").0
      }
    }

    expect reply == model.reply_to(text, stages) + "ok width=9 rows=3\n"
  })
}
