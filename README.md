# Plain text paginator

A TCP server that turns plain text into pages that can be printed, and cited by page and line. It wraps, refills, numbers and sets the text in columns under a running header, and moves breaks so that headings stay with their paragraphs.

    stet build
    tmp/main --listen 127.0.0.1:9000

Then, in bash:

    exec 3<>/dev/tcp/127.0.0.1/9000
    cat >&3 <<'EOF'
    layout 50x7 wrap number columns=2 header="Terms"
    text END
    # Payment
    Invoices fall due on the last day of the month.
    # Late fees
    We add two percent for each month that a sum is unpaid.
    END
    EOF
    head -n 10 <&3

The reply is this. The second heading would have ended the first column, so it has moved.

    ok width=20 rows=5
    page 1
    Terms: Payment                              Page 1

     1  # Payment              5  # Late fees
     2  Invoices fall due on   6  We add two percent
     3  the last day of the    7  for each month that
     4  month.                 8  a sum is unpaid.

    done pages=1

## Protocol
Lines are UTF-8, end in LF or CR LF, and have at most 65,536 bytes besides their ending. Only spaces separate the words of a command, so one with a tab in it is an unknown command. There's no sign-in, and nothing is saved.

**`layout WIDTHxHEIGHT STAGE…`** asks for pages of up to 500 by 500, header included. The reply is `ok width=W rows=R`, the usable size of a column, or `conflict` and an explanation, after which you can ask again. Stages may be named in any order. Put a value in double quotes if it has spaces.

| Stage | What it does | Without it |
|-|-|-|
| `tabs=N` | Sets a tab stop every N positions, up to 16 | A tab is one space |
| `headings=MARK` | A line that begins with MARK is a heading. With an empty MARK, none is | The mark is `#`, but a line that begins with `#` and a digit from 0 to 9, such as `#1041 Toner`, is body text |
| `wrap` | Breaks a long line between words, and keeps its indent | It's cut at the column's edge, and goes on below |
| `refill`, `refill=N` | Rejoins prose that was wrapped for another width. N is from 1 to 500, or 40 if it's left out. It needs `wrap` | Lines are never joined |
| `newpage`, `newpage=TEXT` | Starts a new page at each heading, or just at those that begin with TEXT. It needs a heading mark, and TEXT has to be empty or begin with that | Headings flow on |
| `columns=N`, `gap=N` | Sets the text in columns, `gap` spaces apart | One column, or a gap of 2 |
| `number` | Numbers the lines that aren't blank, from 1 on each page | |
| `header`, `header=TITLE` | Tops each page with the title, its section and its number, and then a blank line | |

Each heading starts a section, unless it's a *banner row* such as `####` or `#-----#`. That's a heading that's printed with no letter or digit of any script. It's printed, numbered and moved as any heading is. A header names the section of the page's first line that's neither blank nor a banner row, going down each column in turn. It passes over headings that moved past a form feed or along with a picked heading, unless that leaves no such line. If the page has only banner rows, it names the section that's already in force.

**`text MARK`** begins a text, which ends at a line that's exactly MARK. The mark needs no line ending if you then close your sending side, but any other line without one was cut short, and isn't printed. A plain **`text`** ends when you close your sending side, and its last line is printed with or without an ending. A text uses the latest layout, which has to have been agreed.

In a text, a form feed ends a line too, with or without one CR just before it. It also ends the page, which is sent at once, and the limit on a line starts afresh. An LF or CR LF straight after it makes no blank line. The end mark may come just after a form feed, but a mark with a form feed after it is text. Headings just above a form feed move past it, so a title page or an empty last section needs a line of body text to stay where it is.

Each page comes back as the line `page N`, and then exactly HEIGHT lines. After the last comes `done pages=N`, and you can send another command. **Read while you send:** the server stops reading until you take its pages. You can take them at a printer's pace, since it gives up only after an hour with no sign of reading. It notices reading in steps of up to about 360 KB.

**`error`** and a reason closes the connection. If that cuts a text short, the pages for the lines that were accepted come first.

## Refilling
`refill` judges a line with its tabs expanded, and without the spaces at its end.

- A *list item* begins, after its indent, with a label, then spaces, then text. A label is `-`, `*` or `•`, or one to three digits or one ASCII letter in the form `1.`, `1)` or `(1)`.
- A *table row* has a tab, a `|`, three spaces in a row, or no letter or digit, past its indent and any label and the spaces after that. A line that's both is a table row.

Blank lines, headings and table rows are never joined. Any other line starts a *passage*, or joins the one just above, with one space in place of the break and its indent. It joins if the line above is at least N positions wide without its indent, no form feed lies between them, it isn't a list item, and it would be the passage's second line or has that line's indent.

A passage is wrapped as one long line, and its first printed line has the indent of its first line. The later ones start under a list item's text, or else have the indent of its second line, or of its only one. Pages keep coming back in the middle of a passage.

The text can't always show what's a table, a list or an address. Wide tables with only two spaces between their columns are joined, and so is the line below an address line that's N or more wide. A line of prose that happens to begin like `7. ` is taken for a list item.

## A page for each statement
`newpage` compares TEXT with a line just as the heading mark is compared, so `newpage="# "` picks `# North` and not `## Late`. A picked heading goes at the top of the first column, and the rest of the page before stays empty. That page is sent as soon as the heading's line has arrived. Page numbers run on, and no page is empty.

Headings just above a picked one move to its page, so that they aren't stranded, unless the last of them is too tall to fit with two more lines. So `# North` and a `## Late` just below it start one page, whose header names `Late` if that's picked too. **Give an empty account or an empty last section a line of body text,** or its heading will be on the next customer's page. So will a statement's last line if it begins with the mark. That page's header still names its own customer.

## What's proved
The proofs start from the bytes of a text, and stop when a page is handed to the connection. They leave out decoding, so it's only tested that the server reads your characters correctly, and gets the pages to you.

*Body text* here leaves out headings, and a heading is *short* if it would fit in a fresh column with two more lines.

- **Size.** A page is sent as its `page N` line and exactly the agreed number of lines, and none of those is wider than agreed.
- **Line endings.** A line of a text runs to its first LF or form feed, however its bytes arrive. A text ends at its mark only if that's a whole line with no form feed after it, and such a line is never printed. If you give a mark, a line that has no ending isn't printed. It's only tested that the server doesn't wait for more once a line has ended.
- **Nothing is lost.** Your characters go onto the pages once and in order, apart from spaces, line endings, form feeds, and a byte order mark that begins a line or follows a form feed. Each page is sent once. `done` comes only once all that was read has been sent, and never if an error cut the text short. It's only tested that the last pages are sent before such an error.
- **Spaces.** A line or a passage loses spaces only at its end and where it's cut. Its indent is the exception: when it's wrapped, that's cut to under half of the width.
- **Refilling.** Joined lines have one space between them. A passage is printed just as if it had all come at once, and no cut comes before a word that would have fitted. A narrow line, a heading, a form feed or the end of the text ends it. Headings, and lines that aren't taken for prose, are cut as they are without `refill`. Which other lines are joined, and where a list item's text starts, are only tested.
- **Blank lines** are dropped only at the top of a column, just above a form feed, at the foot of a page that `newpage` ends and at the end of the text. A form feed makes none of its own.
- **Position.** Each line is drawn whole, in its own row and column, with the agreed gap between columns. Nothing but line numbers is added to those rows.
- **Numbers.** Pages are numbered 1, 2, 3 and so on, and `done` gives their count. A header ends with its page's number, if that fits on the line. A line's number is its place among the page's lines that aren't blank, down each column in turn.
- **Headings.** A column ends on a heading only if it has no body text, and none would have fitted below its headings and blank lines. A short heading is in a column's last row only if short headings fill every row. There are two exceptions: the text may end on any heading, and a page that `newpage` ends may end on one that isn't short.
- **Banner rows** are told from other headings as the protocol says. Neither they nor body text start or end a section. Which section a header names is only tested, and that includes passing over the headings that moved.
- **Lone lines.** A paragraph's first or last line is stranded only at a form feed, or if every other break in that column would strand a line or a heading. A column doesn't end early if a later break would strand nothing, unless a form feed or `newpage` ends it. Nothing moves to the next column just because of blank lines after it.
- **Page breaks.** All the body text above a form feed is sent before anything below it is placed. Only a form feed, `newpage` or the end of the text leaves a page with columns to spare, and no page is empty.
- **Statements.** `newpage` picks every heading that begins with its TEXT, and no page has body text from both sides of one. **Headings from above it may still be on its page,** and so may a statement's last lines if they happen to begin with the mark, as `Account balance 12.00` does with `headings="Account "`. It's only tested that a picked heading is in the first column, and that `newpage` starts a page at no other line.
- **What's held.** Besides the latest line and the page that's being sent, the server holds at most a page and one line of your text, and a count of blank lines. With `refill`, it also holds a passage's first line, or else one printed line of it.
- **Long lines.** The server never takes more than the limit as one line of a text. It's only tested that the limit is 65,536 bytes, that lines up to it are accepted, and that a longer one is refused rather than split.
- **Layouts.** The usable width is the most that fits, and a page is refused as too small just when the stages don't fit on it. The other conflicts, such as `refill` without `wrap`, are only tested.

## What's only tested
Generated texts go through the server, and every byte of the reply is compared with a plain model that sees the whole text (src/model.tests). They have wide characters, accents, stray bytes, tabs, blank lines and form feeds, under all of the stages, and some are mostly prose and list items for `refill`. The model's breaks are also compared on every text of eight headings, body lines, blank lines and form feeds, in six layouts, and on every text of seven that may also have headings that `newpage` picks.

- Reading commands, giving each text the latest layout, decoding bytes and expanding tabs.
- That a form feed's page comes at once, and that the whole reply is the same when a text is sent a few bytes at a time.
- That a statement's body text is never under an earlier statement's header. That's tried on every run of five headings, body lines, banner rows, blank lines and form feeds.
- How wide each character is, which comes from Unicode's tables.
- Which break is chosen when each would strand something, and which headings move past a form feed or with a picked heading.
- How soon a column is finished, which is usually two lines past its last row.
- The title in a header, and how much room headers and line numbers take.
- `ok`, `conflict` and `error`, sending what's held when a text is cut short, time limits and shutdown.
- Waiting for a slow caller. The hour is tested on a simulated clock, and slow/printer.stet, which the gate doesn't run, tries a printer's pace on real sockets.
- Memory in bytes. Ordinary text runs in about 3 MB however long it is, and the worst page that we could make took 62 MB. With `refill`, the longest lines took up to 10 MB more than without it. The server admits callers as if each needed 64 MB.

It isn't proved that the server never panics. Indexes and arithmetic are checked at run time where they aren't proved, and a failed check ends that one connection, without `done`.
