# Plain text paginator

A TCP server that turns plain text into pages that can be printed, and cited by page and line. It wraps, numbers and sets the text in columns under a running header, and moves breaks so that headings stay with their paragraphs.

    stet build
    tmp/main --listen 127.0.0.1:9000

Then, in bash:

    exec 3<>/dev/tcp/127.0.0.1/9000
    cat >&3 <<'EOF'
    layout 50x7 wrap number columns=2 header="Terms"
    text END
    # Payment
    Invoices fall due on the last day of the month.
    # Late fees
    We add two percent for each month that a sum is unpaid.
    END
    EOF
    head -n 10 <&3

The reply is this. The second heading would have ended the first column, so it has moved.

    ok width=20 rows=5
    page 1
    Terms: Payment                              Page 1

     1  # Payment              5  # Late fees
     2  Invoices fall due on   6  We add two percent
     3  the last day of the    7  for each month that
     4  month.                 8  a sum is unpaid.

    done pages=1

## Protocol
Lines are UTF-8, end in LF or CR LF, and have at most 65,536 bytes. There's no sign-in, and nothing is saved.

**`layout WIDTHxHEIGHT STAGE…`** asks for pages of up to 500 by 500, header included. The reply is `ok width=W rows=R`, the usable size of a column, or `conflict` and an explanation, after which you can ask again. Stages may be named in any order. Put a value in double quotes if it has spaces.

| Stage | What it does | Without it |
|-|-|-|
| `tabs=N` | Sets a tab stop every N positions, up to 16 | A tab is one space |
| `headings=MARK` | A line that begins with MARK is a heading. With an empty MARK, none is | The mark is `#` |
| `wrap` | Breaks a long line between words, and keeps its indent | It's cut at the column's edge, and goes on below |
| `columns=N`, `gap=N` | Sets the text in columns, `gap` spaces apart | One column, or a gap of 2 |
| `number` | Numbers the lines that aren't blank, from 1 on each page | |
| `header`, `header=TITLE` | Tops each page with the title, the section it begins in and its number, and then a blank line | |

**`text MARK`** begins a text, which ends at a line that's exactly MARK. A plain **`text`** ends when you close your sending side. It uses the latest layout, which has to have been agreed. A form feed starts a new page.

Each page comes back as the line `page N`, and then exactly HEIGHT lines. After the last comes `done pages=N`, and you can send another command. **Read while you send:** the server stops reading until you take its pages, and gives up after a minute.

**`error`** and a reason closes the connection. If that cuts a text short, the pages for the lines that were accepted come first.

## What's proved
- A page is drawn with exactly the agreed number of lines, and none is wider than agreed.
- Each character of a decoded line, apart from spaces, goes onto the pages once and in order, and none is held back at the end. Each line of a page is drawn whole, in its own row and column.
- The server ends a column on a heading only if the column has nothing but headings and blank lines, and no line of the paragraph would have fitted below them. The end of the text is the one exception.
- It strands a paragraph's first or last line only if every other break would strand a line or a heading. It doesn't end a column early when a later break is clean, unless a form feed says to.
- Besides the latest line and the page that's being sent, a text holds less than a page of finished columns, and at most a column and one line more.
- The usable width is the most that fits, and a well-formed layout is refused only if there's too little room.

## What's only tested
- Reading commands, decoding bytes, expanding tabs, and recognizing headings, blank lines and form feeds.
- That seeing two lines past a column gives the same breaks as seeing the whole text.
- How wide each character is, which comes from Unicode's tables.
- Where words are wrapped, what the line numbers and headers say, and how much room they take.
- Encoding and sending pages, `done` and `error`, time limits and shutdown.
- Memory in bytes. Ordinary text runs in about 3 MB however long it is, and the worst page that we could make took 62 MB. The server admits callers as if each needed 64 MB.
