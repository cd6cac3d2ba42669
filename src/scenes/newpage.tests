// The stage `newpage`.
import server/scenarios
import /src/main { with_server }
import ./caller { pages_with, reply_for, reply_with, send }

test "newpage needs a heading mark, and takes no room" with scenarios {
  with_server(() => {
    expect send("a", "layout 20x4 newpage\n") == "ok width=20 rows=4\n"
    expect send("a", "layout 20x4 newpage headings=\"\"\n")
      == "conflict newpage needs a heading mark\n"
    expect send("a", "layout 20x4 newpage=Account\n")
      == "conflict newpage must begin with the heading mark\n"
    expect send("a", "layout 20x4 newpage=Account headings=Acc\n") == "ok width=20 rows=4\n"
    expect send("a", "layout 20x4 newpage newpage\n") == "conflict newpage is asked for twice\n"
  })
}

test "each heading that newpage picks starts a page" with scenarios {
  with_server(() => {
    text = ["# North", "Paper 12.00", "", "# South", "Ink 9.50", "## Late", "Toner 80.00"]
    expect reply_for("20x4 newpage", text) == reply_with(4, [
      ["# North", "Paper 12.00"],
      ["# South", "Ink 9.50"],
      ["## Late", "Toner 80.00"],
    ])
    expect reply_for(`20x6 newpage="# "`, text) == reply_with(6, [
      ["# North", "Paper 12.00"],
      ["# South", "Ink 9.50", "## Late", "Toner 80.00"],
    ])
  })
}

test "newpage leaves spare columns empty" with scenarios {
  with_server(() => {
    expect send("a", "layout 40x5 number columns=2 header headings=\"Account \" newpage\n")
      == "ok width=16 rows=3\n"
    expect send("a", "text END\nAccount 17\nPaper 12.00\nAccount 18\nInk 9.50\nEND\n")
      == reply_with(
        5,
        [["1  Account 17", "2  Paper 12.00"], ["1  Account 18", "2  Ink 9.50"]],
        headers: ["Account 17", "Account 18"],
        width: 40,
      )
  })
}

test "newpage makes no empty page at the start, after a full page or after a form feed"
    with scenarios {
  with_server(() => {
    text = "\n# North\nPaper 12.00\nToner 80.00\n\n\n\n\n# South\nInk 9.50\n\u{c}# West\nPens 4.00"
    expect reply_for("20x3 newpage", [text]) == reply_with(3, [
      ["# North", "Paper 12.00", "Toner 80.00"],
      ["# South", "Ink 9.50"],
      ["# West", "Pens 4.00"],
    ])
  })
}

test "a wrapped heading starts one page, after the passage that it ends" with scenarios {
  with_server(() => {
    text = ["Pay within", "ten days of use", "# Sums that are still open", "Ink 9.50"]
    expect reply_for("16x5 wrap refill=5 newpage", text) == reply_with(5, [
      ["Pay within ten", "days of use"],
      ["# Sums that are", "still open", "Ink 9.50"],
    ])
  })
}

test "the page before a picked heading is sent as soon as that arrives" with scenarios {
  with_server(() => {
    _ = send("a", "layout 20x4 newpage\ntext END\n")
    (early, late) = each(("", "Ink 9.50"), ("Ink", " 9.50"))
    expect send("a", "# North\nPaper 12.00\n# South\n{early}")
      == pages_with(4, [["# North", "Paper 12.00"]])
    expect send("a", "{late}\nEND\n") == reply_with(4, [["# South", "Ink 9.50"]], first: 2)
  })
}

test "newpage compares its text with the line as it's printed" with scenarios {
  with_server(() => {
    expect reply_for(`9x4 newpage="# "`, ["a", " # b", "\u{feff}#\tH", "c"])
      == reply_with(4, [["a", " # b"], ["# H", "c"]])
    expect reply_for(`9x4 headings=" " newpage`, ["a", "  ", "b"])
      == reply_with(4, [["a", "", "b"]])
  })
}

test "newpage doesn't strand the heading just above the one that it picks" with scenarios {
  with_server(() => {
    layout = "20x4 " + each("newpage", `newpage="# "`)
    expect reply_for(layout, ["a", "## Late", "", "# South", "b"])
      == reply_with(4, [["a"], ["## Late", "", "# South", "b"]])
    expect reply_for(layout, ["a", "####", "# South", "####", "b"])
      == reply_with(4, [["a"], ["####", "# South", "####", "b"]])
  })
}

test "a banner row that closes a statement moves to the next page" with scenarios {
  with_server(() => {
    text = ["####", "# Ann", "####", "a", "####", "####", "# Bob", "####", "b", "####"]
    expect reply_for("30x8 header newpage", text)
      == reply_with(
        8,
        [["####", "# Ann", "####", "a"], ["####", "####", "# Bob", "####", "b"], ["####"]],
        headers: ["Ann", "Bob", "Bob"],
      )
  })
}

test "a heading that's too tall for two more lines stays above the new page" with scenarios {
  with_server(() => {
    expect reply_for(`9x3 wrap newpage="# "`, ["a", "## Late fees", "# South", "b"])
      == reply_with(3, [["a", "## Late", "fees"], ["# South", "b"]])
  })
}

test "headings that take a column to themselves don't push a picked one into the second"
    with scenarios {
  with_server(() => {
    layout = `8x3 columns=2 headings=# newpage="# "`
    blanks = "\n".repeat(each(1, 2, 3, 60))
    expect reply_for(layout, ["a", "# N{blanks}", "# S", "b", "c"])
      == reply_with(3, [["a"], ["# N"], ["# S", "b", "c"]])
    expect reply_for(layout, ["#1", "#2", "#3", "#4", "# S", "b", "", "c"])
      == reply_with(3, [["#1", "#2", "#3"], ["#4   c", "# S", "b"]])
  })
}

test "a picked heading that's taller than a column goes on in the next" with scenarios {
  with_server(() => {
    expect reply_for("8x2 columns=2 headings=# newpage", ["a", "#12345678", "b"])
      == reply_with(2, [["a"], ["#12  678", "345  b"]])
  })
}
