# Reviews

## 2027-01-06, at 542d010
**I found no bug.** But some limits that README.md and NOTES.md name could hurt a user.

### For the owner to decide, worst first
1. **With `newpage`, one customer's name or figures can be on the next customer's page, with no warning.** This is the open question in NOTES.md, and it reaches further than empty accounts. Any last line of a statement that happens to begin with the mark moves.
   - At `layout 40x8 header headings="Account " newpage`, send `Account 17`, `Paper 12.00`, `Account balance 12.00`, `Account 18` and `Ink 9.50`. Account 17's balance tops account 18's page, and is that page's header. By the ticket, `Account 18` would top its own page.
   - At `layout 40x8 header newpage="# "`, send `# Ann`, `Invoices:`, `#1041 Paper 12.00`, `# Bob` and `Ink 9.50`. Ann's invoice is on Bob's page, and not on hers. If both accounts have only lines like `#1041 …`, they come out together on one page.
   - At `layout 30x10 header newpage`, send `# Ann`, `Paper 12.00`, `# Bob`, two blank lines, `# Cy` and `Ink 9.50`. Cy's statement is below `# Bob`, on a page whose header says `Bob`. A form feed doesn't part two such headings either.

   In the first two, the ticket clashes with the spec's rule that a heading never ends a column. In the third it needn't, since blank lines count as a heading's next two lines, so Bob could have a page of his own. Should a picked heading always top its page?
2. **`refill` can put a total on the last item's line.** At `layout 60x6 wrap refill`, `2027-01-04 Ink, blue, two bottles at 4.75  9.50` and `Total 101.50` are printed as one line, which ends `9.50 Total 101.50`. The ticket for `refill` accepts that tables with two spaces between columns are joined. But it takes only one row with a long entry, in a table whose other rows have more.
3. **With `newpage`, a banner row that closes a statement leaves it.** At `layout 30x8 header newpage`, send `####`, `# Ann`, `####`, `a` and `####`, and the same for Bob. Ann's last row tops Bob's page, and Bob's has a third page to itself.
4. **A shutdown cuts off a caller that's behind with its pages,** such as a printer that's waiting for paper. Mine got part of a page, and then neither `error` nor `done`. NOTES.md says that there's no wait at a shutdown, so a caller has to look for `done`.

### What I tried
All of this was on the built server, over real sockets.
- 12,000 random texts from eight callers at once, with 1 to 30 rows, up to three columns, form feeds and runs of blank lines, with and without `newpage`, `refill`, `number` and `header`. A checker of my own found no wrong size or number, lost or reordered word, empty page, page with two statements' body text, picked heading outside the first column, or short heading stranded below body text.
- Three licences, each twice over in one text, and then each reply sent back as a text. Nothing was lost.
- Stacks of headings, banner rows, lines that resemble headings or end marks, CR LF, byte order marks, tabs in the mark's place, several scripts and emoji, and the conflicts of `newpage`. A line with only a no-break or zero-width space is body text, so it can make a page that looks empty.
- The longest lines of form feeds, tabs and control characters, millions of blank lines, a million headings and 300,000 statements. None took 3 seconds, and memory peaked at 45 MB.
- A caller that waits for the page above a picked heading, one that's silent for over two minutes in mid-line, ones that read nothing for as long, a full server, and a shutdown in mid-text. I didn't wait out the limits of an hour.

### What's called proved
In a scratch copy, I let an indented `#` line start a page, stopped lines from joining a list item, and doubled the limit on a line. The claims of `print_line`, `paginate`, `read_text_line`, `Paginator.add` and `Passage.add` were all still proved. No claim covers the conflicts between stages, either. README.md now says that these are only tested, and that the proof for statements covers just their body text.
