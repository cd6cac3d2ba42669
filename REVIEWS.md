# Reviews

## 2027-01-07, at 8e66b7a
**I found no new bug.** The code hasn't changed since the review below, so its bug and its questions still stand.

### For the owner to decide, worst first
1. **A caller that sends a whole job before it reads works until the job is large, and then hangs for an hour and loses it.** At `layout 80x66 number header newpage`, 3.4 MB sent in that way got `done`, and 4.1 MB stalled. With 6.8 MB, the send blocked for an hour and then succeeded. The caller read 272 of 5,000 pages, the last cut in mid-line, and was reset with no `error`. README.md says to read while you send, but its own example sends first, and small trials won't show the trouble.
2. **A line that's cut short is printed as if it were whole.** At `layout 20x3`, after `text END`, send `# Ann` and just the `Total 12` of `Total 1234.50`, and close the sending side. A finished page says `Total 12`, and the `error` comes only after it. A timeout or a shutdown drops such a line. Should a missing end mark do so too?
3. **A printer that keeps its connection can't send its next job.** At `layout 80x66 number header newpage`, I sent 50 statements and read their 79 KB at 1 KB a second, without a pause. Straight after `done` I sent the next text, and got `error nothing arrived for too long` and no pages. NOTES.md allows this, since the minute starts once the caller's system has the replies. But README.md says that you can take pages at a printer's pace and then send another command. Should the limit between commands be longer?
4. **A ruled line with another sign in it takes the section's name.** At `layout 30x7 header`, send `#-------#`, `# Sales #`, `#-------#` and four lines of body text. Both headers say `-------#`. With `# Sales` above `# -----`, the pages after the first say `-----`. That's by the ticket's rule for banner rows. Should any heading with no letter or digit be one?
5. **Only 0 to 9 count as digits in a heading mark.** At `layout 30x4 header headings=２０２７`, the heading `２０２７年 売上` is named `年 売上`, while with `2027` the year is kept. NOTES.md keeps a mark that "has a letter or a digit", and says which digits it means only for `refill`.

### What I tried
All of this was on the built server, over real sockets.
- 12,000 random texts against a model of my own, for the exact lines that tabs, cutting, wrapping and `refill` give, with labels, table rows, several scripts and six heading marks. Each of eight callers changed its layout for every text on one connection, and sent every tenth again a few bytes at a time. Nothing differed.
- When pages are sent, on 20,000 short texts that were left open in mid-line. With an LF after each form feed, no page was later than NOTES.md says.
- A job cut at every byte, lines at the limit with their CR and LF sent apart, odd sizes, quotes and end marks, and page 10,000,000.
- Callers that sent 677 KB, printed it for 52 and 65 minutes, and only then sent the end mark. Both got every page and `done`. A slow reader that went on sending after an over-long line got its pages and the `error`.
- 3,000 callers that vanished at each stage, which left no sockets or memory behind. Of 900 at once, each got its exact pages or `error the server is full`.
- Floods of tabs, blank lines, stray bytes, headings and commands, which held up another caller for 60 ms at most.
- SIGTERM, SIGINT, SIGHUP and SIGKILL in mid-passage, each with a restart on the same port. Only the first two send the held page, and none gave `done`.
- Pages of 83,000 headings full of combining marks. The whole server peaked at 67 MiB, a little over README.md's 62 MB, and the pages all came.

I didn't check what README.md calls proved, since the issue left that out.

## 2027-01-07, at 4cb993c
**I found one bug, which delays a page.**

### The bug
**A page that ends with a form feed isn't sent until the next LF arrives.** Print files often end each job with a form feed and no LF.
- **Input.** At `layout 20x3`, after `text END`, send `# Ann`, `Paper 12.00` and `Total 12.00`, each with its LF, and then a form feed. Keep the connection open, and wait.
- **The right answer** is page 1, at once. NOTES.md says that a full page is sent once a form feed has come, and rule 6 that I get each page as it's finished. It names only the limit on a line and the end mark as going by LF alone.
- **The program** sent nothing after `ok`. With an LF after the form feed, the page comes at once. So a quiet feed's latest statement isn't printed until more text comes or the text ends.
- If the last line ends in CR and a form feed, as in `a`, CR LF, `b`, CR LF, `Total 12`, CR, form feed, a shutdown in that wait prints the page without `Total 12`. The caller does get `error`.

### For the owner to decide, worst first
1. **One customer's name or figures can still be on the next customer's page,** as in the first item of the review below. It happens without `newpage` too. At `layout 30x6`, send `Invoice 17`, `Paper 12.00`, `#1041 Toner 80.00`, a form feed, `Invoice 18` and `Ink 9.50`. The toner tops invoice 18's page, though this caller never asked for headings. The other three items below are also unanswered.
2. **An end mark just after a form feed is printed, and the next job is taken for text.** That's what a script sends if it adds `END` to a print file that ends with a form feed. At `layout 20x3`, after `text END`, send `a`, a form feed and `END` on one line, `layout 30x3`, `text END`, `b` and `END`. The first `END` and both commands are printed, and there's one `done pages=3` and no error. NOTES.md says that the end mark goes by LF alone. Should a form feed count too?
3. **A very slow printer is cut off while it's still reading.** I sent 2,000 short statements at `layout 80x66 number header newpage`, and read 15 bytes a second, which is nearly two pages a minute. The connection was reset after an hour, and I got 126 KB of 1,080 KB, with no `error` or `done`. At 30 bytes a second it wasn't. README.md allows this, since reading is noticed in steps of up to 360 KB, but it doesn't say that only 100 bytes a second or more is then safe.
4. **A stray CR hides a heading from `newpage`.** At `layout 30x6 header newpage`, send `# Ann`, `Paper 12.00`, a CR and `# Bob` on one line, and `Ink 9.50`. Both accounts are on Ann's page, with `<U+000D># Bob` between them. A Ctrl-Z left over from joining two files does the same. Spelling these out is deliberate. But NOTES.md's "A CR and a form feed end a printed line" reads as if a CR alone would, when it means the pair.

### What I tried
All of this was on the built server, over real sockets.
- The limits of an hour, on the real clock. Callers that read nothing for 57 minutes, or were silent for as long in mid-text or mid-line, got everything, and those that took 63 were cut off. Callers that read 30 to 1,000 bytes a second for up to 75 minutes got all of 1 MB and 16 MB jobs.
- 20,000 random texts from six callers at once, with `newpage`, `refill`, columns, form feeds and CR LF. A checker of my own found no wrong size, lost or reordered word, empty page, mixed body text, stranded heading or wrong section in a header.
- Every character from U+00A0 up, against the C library's widths. Only 21 rare signs are counted as narrower than it has them.
- Text that resembles HTTP, TLS, commands or the end mark.
- 472 MB in one text, which took 20 seconds, and the heaviest pages, titles and lines that I could make. Memory peaked at 50 MB.
- A full server, which kept its quiet callers, and shutdowns under a flood, between lines and in mid-line. Each caller got its held page and then `error`.

### What's called proved
In a scratch copy, I let any line that begins with the end mark end the text, split a line that's over the limit instead of refusing it, and let a banner row choose the header's section. All 255 claims were still proved, though `ENDORSED by Ann` then ended a text with `done`. The committed program gets these right, but `stet test` also passed when a line only had to begin with the end mark, so that needs a test. README.md now says that finding the ends of lines and of the text, and the section in a header, are only tested.

## 2027-01-06, at 542d010
**I found no bug.** But some limits that README.md and NOTES.md name could hurt a user.

### For the owner to decide, worst first
1. **With `newpage`, one customer's name or figures can be on the next customer's page, with no warning.** This is the open question in NOTES.md, and it reaches further than empty accounts. Any last line of a statement that happens to begin with the mark moves.
   - At `layout 40x8 header headings="Account " newpage`, send `Account 17`, `Paper 12.00`, `Account balance 12.00`, `Account 18` and `Ink 9.50`. Account 17's balance tops account 18's page, and is that page's header. By the ticket, `Account 18` would top its own page.
   - At `layout 40x8 header newpage="# "`, send `# Ann`, `Invoices:`, `#1041 Paper 12.00`, `# Bob` and `Ink 9.50`. Ann's invoice is on Bob's page, and not on hers. If both accounts have only lines like `#1041 …`, they come out together on one page.
   - At `layout 30x10 header newpage`, send `# Ann`, `Paper 12.00`, `# Bob`, two blank lines, `# Cy` and `Ink 9.50`. Cy's statement is below `# Bob`, on a page whose header says `Bob`. A form feed doesn't part two such headings either.

   In the first two, the ticket clashes with the spec's rule that a heading never ends a column. In the third it needn't, since blank lines count as a heading's next two lines, so Bob could have a page of his own. Should a picked heading always top its page?
2. **`refill` can put a total on the last item's line.** At `layout 60x6 wrap refill`, `2027-01-04 Ink, blue, two bottles at 4.75  9.50` and `Total 101.50` are printed as one line, which ends `9.50 Total 101.50`. The ticket for `refill` accepts that tables with two spaces between columns are joined. But it takes only one row with a long entry, in a table whose other rows have more.
3. **With `newpage`, a banner row that closes a statement leaves it.** At `layout 30x8 header newpage`, send `####`, `# Ann`, `####`, `a` and `####`, and the same for Bob. Ann's last row tops Bob's page, and Bob's has a third page to itself.
4. **A shutdown cuts off a caller that's behind with its pages,** such as a printer that's waiting for paper. Mine got part of a page, and then neither `error` nor `done`. NOTES.md says that there's no wait at a shutdown, so a caller has to look for `done`.

### What I tried
All of this was on the built server, over real sockets.
- 12,000 random texts from eight callers at once, with 1 to 30 rows, up to three columns, form feeds and runs of blank lines, with and without `newpage`, `refill`, `number` and `header`. A checker of my own found no wrong size or number, lost or reordered word, empty page, page with two statements' body text, picked heading outside the first column, or short heading stranded below body text.
- Three licences, each twice over in one text, and then each reply sent back as a text. Nothing was lost.
- Stacks of headings, banner rows, lines that resemble headings or end marks, CR LF, byte order marks, tabs in the mark's place, several scripts and emoji, and the conflicts of `newpage`. A line with only a no-break or zero-width space is body text, so it can make a page that looks empty.
- The longest lines of form feeds, tabs and control characters, millions of blank lines, a million headings and 300,000 statements. None took 3 seconds, and memory peaked at 45 MB.
- A caller that waits for the page above a picked heading, one that's silent for over two minutes in mid-line, ones that read nothing for as long, a full server, and a shutdown in mid-text. I didn't wait out the limits of an hour.

### What's called proved
In a scratch copy, I let an indented `#` line start a page, stopped lines from joining a list item, and doubled the limit on a line. The claims of `print_line`, `paginate`, `read_text_line`, `Paginator.add` and `Passage.add` were all still proved. No claim covers the conflicts between stages, either. README.md now says that these are only tested, and that the proof for statements covers just their body text.
