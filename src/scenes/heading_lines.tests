// Which lines are headings.
import random
import server/scenarios
import /src/main { with_server }
import /src/model { Stages }
import ./caller { reply_for, reply_with, send }
import ./random_texts { line_ends, line_starts, pick, random_stages }

test "an item's number doesn't make its line a heading, unless the layout gives the mark"
    with scenarios {
  with_server(() => {
    toner = "#1041 Toner 80.00"
    text = ["Invoice 17", "Paper 12.00", toner, "\u{c}", "Invoice 18", "Ink 9.50"]
    expect reply_for("30x6", text)
      == reply_with(6, [["Invoice 17", "Paper 12.00", toner], ["Invoice 18", "Ink 9.50"]])
    expect reply_for("30x6 headings=#", text)
      == reply_with(6, [["Invoice 17", "Paper 12.00"], [toner, "Invoice 18", "Ink 9.50"]])
  })
}

test "newpage doesn't pick a numbered item, and no header names one" with scenarios {
  with_server(() => {
    text = ["# Ann", "#1041 Paper 12.00", "# Bob", "#1042 Ink 9.50"]
    expect reply_for("40x8 header newpage", text) == reply_with(
      8,
      [["# Ann", "#1041 Paper 12.00"], ["# Bob", "#1042 Ink 9.50"]],
      headers: ["Ann", "Bob"],
      width: 40,
    )
  })
}

// A % is never a mark, so its pages show what body text would get. This knows nothing of the model.
test "a numbered item is body text in every way, if the layout gives no mark" (seed: u64)
    with scenarios {
  set_time_limit(120s)
  var rng = random.new(seed)
  with_server(
    () => for _ in 0..5 {
      var stages = Stages { ..random_stages(edit rng), mark: "#", is_mark_given: false }
      if stages.wraps and rng.below(2) == 0 { stages.refill = 1 + rng.below(16) }
      if rng.below(2) == 0 { stages.new_page = pick(edit rng, ["", "# ", "#1"]) }
      var text = ""
      for _ in 0..rng.below(20) {
        text.add(pick(edit rng, line_starts))
        text.add(pick(edit rng, ["%{rng.below(20)}", "%{rng.below(20)} Ink", "# Ann", "to pay"]))
        text.add(pick(edit rng, line_ends))
      }

      _ = send("a", stages.command())
      expect send("a", "text END\n{text.replace("%", "#")}END\n")
        == send("a", "text END\n{text}END\n").replace("%", "#")
    }
  )
}

test "a stray CR or Ctrl-Z before a heading hides it" with scenarios {
  with_server(() => {
    (stray, shown) = each(("\r", "<U+000D>"), ("\u{1a}", "<U+001A>"))
    expect reply_for("30x6 header newpage", ["# Ann", "Paper 12.00", "{stray}# Bob", "Ink 9.50"])
      == reply_with(6, [["# Ann", "Paper 12.00", "{shown}# Bob", "Ink 9.50"]], headers: ["Ann"])
  })
}

test "blank lines at the end of a text don't move its last heading" with scenarios {
  with_server(() => {
    _ = send("a", "layout 9x3\ntext END\n")
    blanks = "\n".repeat(each(0, 1, 2, 9))
    expect send("a", "a\nb\n# H\n{blanks}END\n") == reply_with(3, [["a", "b", "# H"]])
  })
}
