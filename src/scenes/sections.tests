// Which section a header names.
import server/scenarios
import /src/main { with_server }
import ./caller { reply_for, reply_with, send }

test "a title between banner rows is named in the header" with scenarios {
  with_server(() => {
    _ = send("a", "layout 30x7 header\ntext END\n")
    expect send("a", "####\n# Sales\n####\na\nb\nc\nd\n\u{c}\n####\n# Costs\n####\ne\nEND\n")
      == reply_with(
        7,
        [["####", "# Sales", "####", "a", "b"], ["c", "d"], ["####", "# Costs", "####", "e"]],
        headers: ["Sales", "Sales", "Costs"],
      )
  })
}

test "a banner row neither starts nor ends a section" with scenarios {
  with_server(() => {
    _ = send("a", "layout 30x4 header\n")
    expect send("a", "text END\n# Sales\na\n\n#  #\nb\nEND\n")
      == reply_with(4, [["# Sales", "a"], ["#  #", "b"]], headers: ["Sales", "Sales"])
    expect send("a", "text END\n####\na\nEND\n") == reply_with(4, [["####", "a"]], headers: [""])
  })
}

test "a ruled line doesn't take the section's name" with scenarios {
  with_server(() => {
    rule = "#-------#"
    expect reply_for("30x7 header", [rule, "# Sales", rule, "a", "b", "c", "d"])
      == reply_with(7, [[rule, "# Sales", rule, "a", "b"], ["c", "d"]], headers: ["Sales", "Sales"])
    expect reply_for("30x7 header", ["# Sales", "# -----", "a", "b", "c", "d", "e"])
      == reply_with(7, [["# Sales", "# -----", "a", "b", "c"], ["d", "e"]], headers: [
        "Sales", "Sales",
      ])
    expect reply_for("30x7 header", ["# ２０２７", "a"])
      == reply_with(7, [["# ２０２７", "a"]], headers: ["２０２７"])
  })
}

test "a statement whose heading has only signs keeps the earlier header" with scenarios {
  with_server(() => {
    expect reply_for("30x6 header newpage", ["# Ann", "a", "# ★", "b"])
      == reply_with(6, [["# Ann", "a"], ["# ★", "b"]], headers: ["Ann", "Ann"])
  })
}

test "only a letter, or a digit from 0 to 9, keeps a mark in its section's name" with scenarios {
  with_server(() => {
    expect reply_for("30x4 header headings=2027", ["2027年 売上", "a"])
      == reply_with(4, [["2027年 売上", "a"]], headers: ["2027年 売上"])
    expect reply_for("30x4 header headings=２０２７", ["２０２７年 売上", "a"])
      == reply_with(4, [["２０２７年 売上", "a"]], headers: ["年 売上"])
    expect reply_for("30x4 header headings=２０２７", ["２０２７", "a"])
      == reply_with(4, [["２０２７", "a"]], headers: [""])
  })
}

test "a passage that a heading ends stays in its own section" with scenarios {
  with_server(() => {
    expect reply_for("30x3 wrap refill=1 header", ["# Sales", "a", "b", "# Costs", "c"])
      == reply_with(3, [["# Sales"], ["a b"], ["# Costs"], ["c"]], headers: [
        "Sales", "Sales", "Costs", "Costs",
      ])
  })
}

test "a header passes over the headings that moved with a picked one" with scenarios {
  with_server(() => {
    text: List<Str> = ["Account 17", "", "Account 18", "Ink 9.50"]
    expect reply_for(`40x7 header headings="Account " newpage`, text)
      == reply_with(7, [text], headers: ["Account 18"], width: 40)

    (layout, section) = each(("30x7 header newpage", "Late"), (`30x7 header newpage="# "`, "North"))
    late: List<Str> = ["# North", "## Late", "a"]
    expect reply_for(layout, late) == reply_with(7, [late], headers: [section])
    titled: List<Str> = ["####", "# Ann", "####", "a"]
    expect reply_for(layout, titled) == reply_with(7, [titled], headers: ["Ann"])
  })
}

test "a header passes over the headings that moved past a form feed, if the page has more"
    with scenarios {
  with_server(() => {
    expect reply_for("30x7 header", ["# Ann", "a", "# Bob", "\u{c}", "# Cy", "b"])
      == reply_with(7, [["# Ann", "a"], ["# Bob", "# Cy", "b"]], headers: ["Ann", "Cy"])
    expect reply_for("30x7 header", ["# Ann", "a", "# Bob", "\u{c}"])
      == reply_with(7, [["# Ann", "a"], ["# Bob"]], headers: ["Ann", "Bob"])
  })
}
