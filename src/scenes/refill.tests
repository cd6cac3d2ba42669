// The stage `refill`.
import server/scenarios
import /src/main { with_server }
import ./caller { reply_for, reply_with, send }
import ./random_texts { Few }

test "refill needs wrap, and takes no room" with scenarios {
  with_server(() => {
    expect send("a", "layout 30x6 refill\n") == "conflict refill needs wrap\n"
    expect send("a", "layout 30x6 wrap refill={each(0, 501)}\n")
      == "conflict refill needs a number from 1 to 500\n"
    expect send("a", "layout 30x6 refill wrap\n") == "ok width=30 rows=6\n"
  })
}

test "a refilled passage keeps its first indent, and its printed lines are numbered"
    with scenarios {
  with_server(() => {
    text = [
      "  Invoices fall due on the",
      "last day of the month.  Pay",
      "by transfer.",
      "Thank you.",
    ]
    expect reply_for("24x6 wrap number refill=20", text) == reply_with(6, [
      [
        "1    Invoices fall due",
        "2  on the last day of",
        "3  the month.  Pay by",
        "4  transfer.",
        "5  Thank you.",
      ],
    ])
  })
}

test "plain refill joins a line to one that's at least 40 wide" with scenarios {
  with_server(() => {
    (name, terms) =
      ("Accounts Payable, Harbour Freight Lines", "Goods remain ours until they're paid for")
    expect reply_for("60x4 wrap refill", [name, terms, "in full.", "12 Dock Road"])
      == reply_with(4, [[name, "{terms} in full.", "12 Dock Road"]])
  })
}

test "a list item's later lines start under its text" with scenarios {
  with_server(() => {
    text = [
      "Send us these papers:",
      "- the signed order and",
      "its delivery note",
      "(b) a copy of the last statement",
      "10. one form",
    ]
    expect reply_for("20x8 wrap refill=15", text) == reply_with(8, [
      [
        "Send us these",
        "papers:",
        "- the signed order",
        "  and its delivery",
        "  note",
        "(b) a copy of the",
        "    last statement",
        "10. one form",
      ],
    ])
  })
}

test "headings and table rows are never joined" with scenarios {
  with_server(() => {
    apart = "# Sums that are due\nThese are still open:\nPaper   12.00\nToner\t80.00\nInk | 9.50\n-----------"
    reply = reply_for("40x9 wrap refill=10", [apart, "Pay them within", "ten days."])
    expect reply == reply_for("40x9 wrap", [apart, "Pay them within ten days."])
    expect reply.lines()[7] == "Pay them within ten days."
  })
}

test "a long row with only two spaces between its columns is joined to the next" with scenarios {
  with_server(() => {
    (item, total) = ("2027-01-04 Ink, blue, two bottles at 4.75", "Total 101.50")
    expect reply_for("60x3 wrap refill", ["{item}  9.50", total])
      == reply_with(3, [["{item}  9.50 {total}"]])
    expect reply_for("60x3 wrap refill", ["{item}   9.50", total])
      == reply_with(3, [["{item}   9.50", total]])
  })
}

test "a new indent or a form feed ends a passage" with scenarios {
  with_server(() => {
    above = "The terms say\nthis and that:\n    no refunds after\n    ten days of use"
    form_feed = each("\u{c}", "\n\u{c}", "\n\u{c}\n", "\r\u{c}")
    expect reply_for("30x4 wrap refill=10", ["{above}{form_feed}    or of storage."])
      == reply_with(4, [
        ["The terms say this and that:", "    no refunds after ten days", "    of use"],
        ["    or of storage."],
      ])
  })
}

test "a passage's last printed line isn't left alone" with scenarios {
  with_server(() => {
    (odd, even) = ("aaa bbb aaa", "bbb aaa bbb")
    expect reply_for("12x3 wrap refill=5", List.filled(10, "aaa bbb"))
      == reply_with(3, [[odd, even, odd], [even, odd], [even, "aaa bbb"]])
  })
}

test "pages come back in the middle of a passage" with scenarios {
  with_server(() => {
    reply = send("a", "layout 12x3 wrap refill=5\ntext END\n{"aaa bbb\n".repeat(100)}")
    expect reply.count("page ") == 21
  })
}

// Reads the page as a person would, and knows nothing of the model.
test "a refilled passage has the same words, and no room for the next at the end of a line" (
  lines: List<(Few, Few)>,
  extra_width: Few,
  indent: Few,
  is_item: Bool,
) with scenarios {
  room = 20 + extra_width
  text = "{" ".repeat(indent)}{if is_item { "10. " } else { "" }}first\n"
    + lines.first_items(40)
      .map(((a, b)) => " {"x".repeat(a)} {"y".repeat(b)}z".trim() + "\n")
      .join("")
  with_server(() => {
    reply = reply_for("{room}x100 wrap refill=1", [text])
    rows = reply.lines()[1..101].filter(row => not row.is_empty())
    expect rows.join(" ").words().list() == text.words().list()
    for at in 1..rows.size {
      expect rows[at - 1].size <= room
      expect rows[at - 1].size + 1 + rows[at].words().list()[0].size > room
    }
  })
}
