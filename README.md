# Plain text paginator

This is a TCP server that turns plain text, such as a back-office system's reports and statements, into pages that can be printed, and cited by page and line. A caller agrees a layout with it, sends text, and gets each page back as soon as it's finished. The server can wrap, refill and number the text, and set it in columns under a running header. It moves breaks so that headings stay with their paragraphs. It holds only about a page at a time, so a text may be of any length.

## Paginating a file
Build the server, and start it:

    stet build
    tmp/main --listen 127.0.0.1:9000

Then run this in another shell. It writes a small file, and uses Python 3 to send it. **It reads the pages while it sends,** so it works just as well for a large file.

```sh
cat > terms.txt <<'EOF'
# Payment
Invoices fall due on the last day of the month.
# Late fees
We add two percent for each month that a sum is unpaid.
EOF

python3 - terms.txt <<'EOF'
import shutil, socket, sys, threading

server = socket.create_connection(("127.0.0.1", 9000))
text = open(sys.argv[1], "rb")

def send():
    server.sendall(b'layout 50x7 wrap number columns=2 header="Terms"\ntext\n')
    server.sendfile(text)
    server.shutdown(socket.SHUT_WR)  # This ends the text.

threading.Thread(target=send, daemon=True).start()
shutil.copyfileobj(server.makefile("rb"), sys.stdout.buffer)
EOF
```

It prints the reply below. The second heading would have ended the first column, so it has moved. Look for the `done` line, since only that says that the whole text was printed.

    ok width=20 rows=5
    page 1
    Terms: Payment                              Page 1

     1  # Payment              5  # Late fees
     2  Invoices fall due on   6  We add two percent
     3  the last day of the    7  for each month that
     4  month.                 8  a sum is unpaid.

    done pages=1

## Protocol
Lines are UTF-8, end in LF or CR LF, and have at most 65,536 bytes besides their ending. Only spaces separate the words of a command, so one with a tab in it is an unknown command. There's no sign-in, and nothing is saved.

**`layout WIDTHxHEIGHT STAGE…`** asks for pages of up to 500 by 500, header included. The reply is `ok width=W rows=R`, the usable size of a column, or `conflict` and an explanation, after which you can ask again. Stages may be named in any order. Put a value in double quotes if it has spaces.

| Stage | What it does | Without it |
|-|-|-|
| `tabs=N` | Sets a tab stop every N positions, up to 16 | A tab is one space |
| `headings=MARK` | A line that begins with MARK is a heading. With an empty MARK, none is | The mark is `#`, but a line that begins with `#` and a digit from 0 to 9, such as `#1041 Toner`, is body text |
| `wrap` | Breaks a long line between words, and keeps its indent | It's cut at the column's edge, and goes on below |
| `refill`, `refill=N` | Rejoins prose that was wrapped for another width. N is from 1 to 500, or 40 if it's left out. It needs `wrap` | Lines are never joined |
| `newpage`, `newpage=TEXT` | Starts a new page at each heading, or just at those that begin with TEXT. It needs a heading mark, and TEXT has to be empty or begin with that | Headings flow on |
| `columns=N`, `gap=N` | Sets the text in columns, `gap` spaces apart | One column, or a gap of 2 |
| `number` | Numbers the lines that aren't blank, from 1 on each page | |
| `header`, `header=TITLE` | Tops each page with the title, its section and its number, and then a blank line | |

Each heading starts a section, unless it's a *banner row* such as `####` or `#-----#`. That's a heading that's printed with no letter or digit of any script. It's printed, numbered, moved and picked by `newpage` as any heading is. A header names the section of the page's first line that's neither blank nor a banner row, going down each column in turn. It passes over headings that moved past a form feed or along with a picked heading, unless that leaves no such line. If the page has only banner rows, it names the section that's already in force.

**`text MARK`** begins a text, which ends at a line that's exactly MARK. The mark needs no line ending if you then close your sending side, but any other line without one was cut short, and isn't printed. A plain **`text`** ends when you close your sending side, and its last line is printed with or without an ending. A text uses the latest layout, which has to have been agreed.

In a text, a form feed ends a line too, with or without one CR just before it. It also ends the page, which is sent at once, and the limit on a line starts afresh. An LF or CR LF straight after it makes no blank line. The end mark may come just after a form feed, but a mark with a form feed after it is text. Headings just above a form feed move past it, so a title page or an empty last section needs a line of body text to stay where it is.

Each page comes back as the line `page N`, and then exactly HEIGHT lines. After the last comes `done pages=N`, and you can send another command. **Read while you send:** the server stops reading until you take its pages. You can take them at a printer's pace, since it gives up only after an hour with no sign of reading.

**`error`** and a reason closes the connection. If that cuts a text short, the pages for the lines that were accepted come first.

## Refilling
`refill` judges a line with its tabs expanded, and without the spaces at its end.

- A *list item* begins, after its indent, with a label, then spaces, then text. A label is `-`, `*` or `•`, or one to three digits or one ASCII letter in the form `1.`, `1)` or `(1)`.
- A *table row* has a tab, a `|`, three spaces in a row, or no letter or digit, past its indent and any label and the spaces after that. A line that's both is a table row.

Blank lines, headings and table rows are never joined. Any other line starts a *passage*, or joins the one just above, with one space in place of the break and its indent. It joins if the line above is at least N positions wide without its indent, no form feed lies between them, it isn't a list item, and it would be the passage's second line or has that line's indent.

A passage is wrapped as one long line, and its first printed line has the indent of its first line. The later ones start under a list item's text, or else have the indent of its second line, or of its only one. Pages keep coming back in the middle of a passage.

## A page for each statement
`newpage` compares TEXT with a line just as the heading mark is compared, so `newpage="# "` picks `# North` and not `## Late`. A picked heading goes at the top of the first column, and the rest of the page before stays empty. That page is sent as soon as the heading's line has arrived. Page numbers run on, and no page is empty.

Headings just above a picked one move to its page, so that they aren't stranded, unless the last of them is too tall to fit with two more lines. So `# North` and a `## Late` just below it start one page, whose header names `Late` if that's picked too. **Give an empty account or an empty last section a line of body text,** or its heading will be on the next customer's page. So will a statement's last line if it begins with the mark, as `Account balance 12.00` does with `headings="Account "`. That page's header still names its own customer.

## Limits
Some limits come from the connection:

- **A caller that sends a whole job before it reads will stall,** at about 4 MB on Linux. Smaller jobs work, so a small trial won't show it. After an hour the caller is reset, and loses most of its pages.
- **A slow printer is only sure of its pages at about 100 bytes a second or more,** since the server notices reading in steps of up to about 360 KB.
- A caller may be silent for a minute between commands. The server can't see what's still unread in the caller's system, so a slow printer may find that minute spent when it reaches `done`, and have to reconnect.
- A shutdown can cut off a caller that's behind with its pages, with neither `error` nor `done`.
- A command with no line ending gets no reply.

Others come from the text, which can't always show what it means:

- `refill` can join a total to a long row that has only two spaces between its columns, so put three there. It also joins the line below an address line that's N or more wide, and takes a line of prose that happens to begin like `7. ` for a list item.
- With `newpage`, a banner row that closes a statement moves to the next page. A statement whose heading has only signs, such as `# ★`, keeps the earlier header.
- A stray CR or Ctrl-Z before a heading hides it. The line is then body text, and is printed as `<U+000D># Bob` or `<U+001A># Bob`.

Ordinary text runs in about 3 MB of memory, however long it is. The heaviest page that we could make took the whole server to 67 MiB. With `refill`, the longest lines took up to 10 MB more than without it. The server admits callers as if each needed 64 MiB.

## What's proved
`stet prove` proves the rules below for every text and every layout. The proofs start from the bytes of a text, and stop when a page is handed to the connection. They take for granted how bytes are decoded into characters, and how wide those are. Here, *body text* leaves out headings, and a heading is *short* if it would fit in a fresh column with two more lines.

**Your text is kept.**
- Your characters go onto the pages once and in order. Only spaces, line endings, form feeds, and a byte order mark that begins a line or follows a form feed are left out.
- Each page is sent once. `done` comes only after all that was read has been sent, and never if an error cut the text short.
- A line or a passage loses spaces only at its end and where it's cut, except that a wrapped one's indent is cut to under half of the width.
- Blank lines are dropped only at the top of a column, just above a form feed, at the foot of a page that `newpage` ends and at the end of the text. A form feed makes none of its own.

**Pages have the agreed shape.**
- The usable width is the most that fits, and a page is refused as too small just when the stages don't fit on it.
- A page is sent as its `page N` line and exactly the agreed number of lines, and none of those is wider than agreed.
- Each line is drawn whole, in its own row and column, with the agreed gap between columns. Nothing but line numbers is added to those rows.
- Pages are numbered 1, 2, 3 and so on, and `done` gives their count. A header ends with its page's number, if that fits on the line.
- A line's number is its place among the page's lines that aren't blank, down each column in turn.

**Breaks avoid stranding headings and lone lines.**
- A column ends on a heading only if it has no body text, and none would have fitted below its headings and blank lines. A short heading is in a column's last row only if short headings fill every row. There are two exceptions: the text may end on any heading, and a page that `newpage` ends may end on one that isn't short.
- A paragraph's first or last line is stranded only at a form feed, or if every other break in that column would strand a line or a heading.
- A column doesn't end early if a later break would strand nothing, unless a form feed or `newpage` ends it. Nothing moves to the next column just because of blank lines after it.
- All the body text above a form feed is sent before anything below it is placed.
- Only a form feed, `newpage` or the end of the text leaves a page with columns to spare, and no page is empty.

**Headings start statements and sections.**
- `newpage` picks every heading that begins with its TEXT, and no other line. No page has body text from both sides of a picked heading, though headings from above it may be on its page.
- Banner rows are told from other headings as the protocol says. Neither they nor body text start or end a section.

**Refilling wraps a passage as one line.**
- Joined lines have one space between them. A passage is printed just as if it had all come at once, and no cut comes before a word that would have fitted.
- A narrow line, a heading, a form feed or the end of the text ends a passage. Headings, and lines that aren't taken for prose, are cut as they are without `refill`.

**A text is read a line at a time.**
- A line runs to its first LF or form feed, however its bytes arrive. The server never takes more than its limit as one line.
- A text ends at its mark only if that's a whole line with no form feed after it, and such a line is never printed. If you give a mark, a line that has no ending isn't printed.
- Besides the latest line and the page that's being sent, the server holds at most a page and one line of your text, and a count of blank lines. With `refill`, it also holds a passage's first line, or else one printed line of it.

It isn't proved that the server never panics. Indexes and arithmetic are checked at run time where they aren't proved, and a failed check ends that one connection, without `done`.

## What's only tested
`stet test --scripts` runs the tests. They send generated texts through the server under all of the stages, and compare every byte of the reply with a plain model that sees the whole text (src/model.tests). The texts have wide characters, accents, stray bytes, tabs, blank lines, form feeds, prose and list items. The model's breaks are also compared on every text of eight headings, body lines, blank lines and form feeds, in six layouts, and on every text of seven that may also have headings that `newpage` picks.

These jobs are tested, but not proved:

- **Commands.** The server reads each command, replies with `ok`, `conflict` or `error`, and gives each text the latest layout. It refuses stages that don't go together, such as `refill` without `wrap`, and works out how much room headers and line numbers take.
- **Characters.** It decodes bytes, expands tabs, and takes each character's width from Unicode's tables.
- **Long lines.** The limit is 65,536 bytes. Lines up to it are accepted, and a longer one is refused rather than split.
- **Refilling.** It tells prose from table rows and list items, chooses which lines to join, and finds where a list item's text starts.
- **Breaks.** It chooses a break when each would strand something, and chooses which headings move past a form feed or with a picked heading. A picked heading is in the first column, and `newpage` starts a page at no other line.
- **Headers.** A header has its title and names the right section, passing over the headings that moved. A statement's body text is never under an earlier statement's header, which is tried on every run of five headings, body lines, banner rows, blank lines and form feeds.
- **Timing.** The server doesn't wait for more once a line has ended. A form feed's page comes at once, and a column is usually finished two lines past its last row. The reply is the same when a text is sent a few bytes at a time.
- **Delivery.** The pages reach you, and those that were held are sent before an error that cuts a text short. Time limits and shutdown are tested on a simulated clock. slow/printer.stet, which has to be run by hand, tries a printer's pace on real sockets.
- **Memory.** The largest pages and the longest texts fit within a caller's memory limit. The sizes under Limits were measured by hand.
