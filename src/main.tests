// The tests in scenes/ run the real main on a simulated network and clock, a file for each subject.
import server/scenarios
import ./scenes/caller { pages_with, reply_for, reply_with, send }
import ./scenes/random_texts { Few }

pub fn with_server(scenario: fn()) {
  scenarios.run(main, settings: ["--listen", "127.0.0.1:8090"], scenario)
}

test "refill needs wrap, and takes no room" with scenarios {
  with_server(() => {
    expect send("a", "layout 30x6 refill\n") == "conflict refill needs wrap\n"
    expect send("a", "layout 30x6 wrap refill={each(0, 501)}\n")
      == "conflict refill needs a number from 1 to 500\n"
    expect send("a", "layout 30x6 refill wrap\n") == "ok width=30 rows=6\n"
  })
}

test "a refilled passage keeps its first indent, and its printed lines are numbered"
    with scenarios {
  with_server(() => {
    text = [
      "  Invoices fall due on the",
      "last day of the month.  Pay",
      "by transfer.",
      "Thank you.",
    ]
    expect reply_for("24x6 wrap number refill=20", text) == reply_with(6, [
      [
        "1    Invoices fall due",
        "2  on the last day of",
        "3  the month.  Pay by",
        "4  transfer.",
        "5  Thank you.",
      ],
    ])
  })
}

test "plain refill joins a line to one that's at least 40 wide" with scenarios {
  with_server(() => {
    (name, terms) =
      ("Accounts Payable, Harbour Freight Lines", "Goods remain ours until they're paid for")
    expect reply_for("60x4 wrap refill", [name, terms, "in full.", "12 Dock Road"])
      == reply_with(4, [[name, "{terms} in full.", "12 Dock Road"]])
  })
}

test "a list item's later lines start under its text" with scenarios {
  with_server(() => {
    text = [
      "Send us these papers:",
      "- the signed order and",
      "its delivery note",
      "(b) a copy of the last statement",
      "10. one form",
    ]
    expect reply_for("20x8 wrap refill=15", text) == reply_with(8, [
      [
        "Send us these",
        "papers:",
        "- the signed order",
        "  and its delivery",
        "  note",
        "(b) a copy of the",
        "    last statement",
        "10. one form",
      ],
    ])
  })
}

test "headings and table rows are never joined" with scenarios {
  with_server(() => {
    apart = "# Sums that are due\nThese are still open:\nPaper   12.00\nToner\t80.00\nInk | 9.50\n-----------"
    reply = reply_for("40x9 wrap refill=10", [apart, "Pay them within", "ten days."])
    expect reply == reply_for("40x9 wrap", [apart, "Pay them within ten days."])
    expect reply.lines()[7] == "Pay them within ten days."
  })
}

test "a new indent or a form feed ends a passage" with scenarios {
  with_server(() => {
    above = "The terms say\nthis and that:\n    no refunds after\n    ten days of use"
    form_feed = each("\u{c}", "\n\u{c}", "\n\u{c}\n", "\r\u{c}")
    expect reply_for("30x4 wrap refill=10", ["{above}{form_feed}    or of storage."])
      == reply_with(4, [
        ["The terms say this and that:", "    no refunds after ten days", "    of use"],
        ["    or of storage."],
      ])
  })
}

test "a passage's last printed line isn't left alone" with scenarios {
  with_server(() => {
    (odd, even) = ("aaa bbb aaa", "bbb aaa bbb")
    expect reply_for("12x3 wrap refill=5", List.filled(10, "aaa bbb"))
      == reply_with(3, [[odd, even, odd], [even, odd], [even, "aaa bbb"]])
  })
}

test "pages come back in the middle of a passage" with scenarios {
  with_server(() => {
    reply = send("a", "layout 12x3 wrap refill=5\ntext END\n{"aaa bbb\n".repeat(100)}")
    expect reply.count("page ") == 21
  })
}

test "newpage needs a heading mark, and takes no room" with scenarios {
  with_server(() => {
    expect send("a", "layout 20x4 newpage\n") == "ok width=20 rows=4\n"
    expect send("a", "layout 20x4 newpage headings=\"\"\n")
      == "conflict newpage needs a heading mark\n"
    expect send("a", "layout 20x4 newpage=Account\n")
      == "conflict newpage must begin with the heading mark\n"
    expect send("a", "layout 20x4 newpage=Account headings=Acc\n") == "ok width=20 rows=4\n"
    expect send("a", "layout 20x4 newpage newpage\n") == "conflict newpage is asked for twice\n"
  })
}

test "each heading that newpage picks starts a page" with scenarios {
  with_server(() => {
    text = ["# North", "Paper 12.00", "", "# South", "Ink 9.50", "## Late", "Toner 80.00"]
    expect reply_for("20x4 newpage", text) == reply_with(4, [
      ["# North", "Paper 12.00"],
      ["# South", "Ink 9.50"],
      ["## Late", "Toner 80.00"],
    ])
    expect reply_for(`20x6 newpage="# "`, text) == reply_with(6, [
      ["# North", "Paper 12.00"],
      ["# South", "Ink 9.50", "## Late", "Toner 80.00"],
    ])
  })
}

test "newpage leaves spare columns empty" with scenarios {
  with_server(() => {
    expect send("a", "layout 40x5 number columns=2 header headings=\"Account \" newpage\n")
      == "ok width=16 rows=3\n"
    expect send("a", "text END\nAccount 17\nPaper 12.00\nAccount 18\nInk 9.50\nEND\n")
      == reply_with(
        5,
        [["1  Account 17", "2  Paper 12.00"], ["1  Account 18", "2  Ink 9.50"]],
        headers: ["Account 17", "Account 18"],
        width: 40,
      )
  })
}

test "newpage makes no empty page at the start, after a full page or after a form feed"
    with scenarios {
  with_server(() => {
    text = "\n# North\nPaper 12.00\nToner 80.00\n\n\n\n\n# South\nInk 9.50\n\u{c}# West\nPens 4.00"
    expect reply_for("20x3 newpage", [text]) == reply_with(3, [
      ["# North", "Paper 12.00", "Toner 80.00"],
      ["# South", "Ink 9.50"],
      ["# West", "Pens 4.00"],
    ])
  })
}

test "a wrapped heading starts one page, after the passage that it ends" with scenarios {
  with_server(() => {
    text = ["Pay within", "ten days of use", "# Sums that are still open", "Ink 9.50"]
    expect reply_for("16x5 wrap refill=5 newpage", text) == reply_with(5, [
      ["Pay within ten", "days of use"],
      ["# Sums that are", "still open", "Ink 9.50"],
    ])
  })
}

test "the page before a picked heading is sent as soon as that arrives" with scenarios {
  with_server(() => {
    _ = send("a", "layout 20x4 newpage\ntext END\n")
    (early, late) = each(("", "Ink 9.50"), ("Ink", " 9.50"))
    expect send("a", "# North\nPaper 12.00\n# South\n{early}")
      == pages_with(4, [["# North", "Paper 12.00"]])
    expect send("a", "{late}\nEND\n") == reply_with(4, [["# South", "Ink 9.50"]], first: 2)
  })
}

test "newpage compares its text with the line as it's printed" with scenarios {
  with_server(() => {
    expect reply_for(`9x4 newpage="# "`, ["a", " # b", "\u{feff}#\tH", "c"])
      == reply_with(4, [["a", " # b"], ["# H", "c"]])
    expect reply_for(`9x4 headings=" " newpage`, ["a", "  ", "b"])
      == reply_with(4, [["a", "", "b"]])
  })
}

test "newpage doesn't strand the heading just above the one that it picks" with scenarios {
  with_server(() => {
    layout = "20x4 " + each("newpage", `newpage="# "`)
    expect reply_for(layout, ["a", "## Late", "", "# South", "b"])
      == reply_with(4, [["a"], ["## Late", "", "# South", "b"]])
    expect reply_for(layout, ["a", "####", "# South", "####", "b"])
      == reply_with(4, [["a"], ["####", "# South", "####", "b"]])
  })
}

test "a heading that's too tall for two more lines stays above the new page" with scenarios {
  with_server(() => {
    expect reply_for(`9x3 wrap newpage="# "`, ["a", "## Late fees", "# South", "b"])
      == reply_with(3, [["a", "## Late", "fees"], ["# South", "b"]])
  })
}

test "headings that take a column to themselves don't push a picked one into the second"
    with scenarios {
  with_server(() => {
    layout = `8x3 columns=2 headings=# newpage="# "`
    blanks = "\n".repeat(each(1, 2, 3, 60))
    expect reply_for(layout, ["a", "# N{blanks}", "# S", "b", "c"])
      == reply_with(3, [["a"], ["# N"], ["# S", "b", "c"]])
    expect reply_for(layout, ["#1", "#2", "#3", "#4", "# S", "b", "", "c"])
      == reply_with(3, [["#1", "#2", "#3"], ["#4   c", "# S", "b"]])
  })
}

test "a picked heading that's taller than a column goes on in the next" with scenarios {
  with_server(() => {
    expect reply_for("8x2 columns=2 headings=# newpage", ["a", "#12345678", "b"])
      == reply_with(2, [["a"], ["#12  678", "345  b"]])
  })
}

test "a banner row that closes a statement moves to the next page" with scenarios {
  with_server(() => {
    text = ["####", "# Ann", "####", "a", "####", "####", "# Bob", "####", "b", "####"]
    expect reply_for("30x8 header newpage", text)
      == reply_with(
        8,
        [["####", "# Ann", "####", "a"], ["####", "####", "# Bob", "####", "b"], ["####"]],
        headers: ["Ann", "Bob", "Bob"],
      )
  })
}

test "a long row with only two spaces between its columns is joined to the next" with scenarios {
  with_server(() => {
    (item, total) = ("2027-01-04 Ink, blue, two bottles at 4.75", "Total 101.50")
    expect reply_for("60x3 wrap refill", ["{item}  9.50", total])
      == reply_with(3, [["{item}  9.50 {total}"]])
    expect reply_for("60x3 wrap refill", ["{item}   9.50", total])
      == reply_with(3, [["{item}   9.50", total]])
  })
}

// Reads the page as a person would, and knows nothing of the model.
test "a refilled passage has the same words, and no room for the next at the end of a line" (
  lines: List<(Few, Few)>,
  extra_width: Few,
  indent: Few,
  is_item: Bool,
) with scenarios {
  room = 20 + extra_width
  text = "{" ".repeat(indent)}{if is_item { "10. " } else { "" }}first\n"
    + lines.first_items(40)
      .map(((a, b)) => " {"x".repeat(a)} {"y".repeat(b)}z".trim() + "\n")
      .join("")
  with_server(() => {
    reply = reply_for("{room}x100 wrap refill=1", [text])
    rows = reply.lines()[1..101].filter(row => not row.is_empty())
    expect rows.join(" ").words().list() == text.words().list()
    for at in 1..rows.size {
      expect rows[at - 1].size <= room
      expect rows[at - 1].size + 1 + rows[at].words().list()[0].size > room
    }
  })
}
