# Notes

## Rules that must always hold
1. Every page has exactly the number of lines that I agreed to.
2. No line is wider than I agreed to.
3. A heading never ends a column when it and its next two lines would fit in a fresh one.
4. None of my text is lost, repeated or reordered, under any stages. Refilling changes only spaces and line breaks, and never runs two words together.
5. A paragraph's first or last line isn't left alone in a column, if the break could move to avoid it.
6. However long my text is, the server holds about a page of it, and I get each page as it's finished.
7. I'm told `done` only when all of my text has been printed.
8. If I take my pages at a printer's pace, I get all of them, and `done`.
9. A banner row never takes away a section's name, and no header names a section that starts on a later page. If a statement opens with a heading that names it, none of its body text is under an earlier statement's header.
10. With `refill`, no printed line of a passage ends while its next word would still fit on it, and no heading or table row is joined or cut differently.
11. No page is empty, and none has body text from both above and below a heading that `newpage` picks.
12. If I give an end mark, a line that only partly arrived is never printed.
13. How my bytes are split up on their way makes no difference to my pages.

## Other rules that a user would notice
These are the ones that neither SPEC.md nor README.md gives.

### Headings and headers
- A blank line is never a heading. Without `headings`, `newpage=#1` is agreed but picks nothing, since such lines are body text.
- A section's name leaves out the heading's mark and any repeats of its last character, unless the mark has a letter, or a digit from 0 to 9. No other digit keeps it, so with `headings=２０２７`, the heading `２０２７年 売上` is named `年 売上`, and a bare `２０２７` starts a section with no name.
- A header keeps 14 positions for the page number, and a title that doesn't fit beside those is a conflict. The section's name is shortened with `...`, and so is the title after page 9,999,999.

### Breaks
- A paragraph is a run of lines between blank lines or headings. It may hold several of `refill`'s passages, and the rules for breaks go by its printed lines.
- A heading is kept with the first two lines of its paragraph, or with all of a shorter one. If no break is clean, a lone line is chosen over a stranded heading.
- Blank lines count as a heading's next two lines, and the run isn't shortened. So a heading with a column's worth of blank lines below it is printed alone in that column.
- If headings fill a column by themselves, it ends on one that's too tall to fit with two more lines. If there's none, no break can meet rule 3, and the column is filled. A break at a blank line comes before either, so `# Title`, a blank, `## Part` and a blank fill a column of four rows, and the paragraph goes in the next.
- A heading that ends the text has no next lines, so it ends its column, even if blank lines follow it.
- If the headings just above a form feed overflow a column, the columns that they've already filled may stay behind, and a header doesn't pass over those.
- Headings that move with one that `newpage` picks keep the blank lines below them. If they take a column to themselves, that column gets its own page, which is sent when a full one would be.
- The last page's columns aren't balanced, and an empty text has no pages.

### Characters and spaces
- Blank lines and spaces aren't text in the sense of rule 4. They're always dropped in the places that README.md lists, so no printed line ends with a space. A line with only a no-break or zero-width space isn't blank, so it can make a page that looks empty.
- Width is counted in print positions: two for a wide character, and none for a combining mark. An emoji that's made of several characters counts as their sum, so it may come out narrower, and a cut may fall inside it.
- What can't be printed is spelled out, as `<E9>` for a byte that isn't UTF-8, or `<U+001B>` for a control character, a mark of text direction or any combining mark after the eighth in a row.
- A column's text is at least two positions wide. A word that's wider than the room after its indent is cut. Without `wrap`, spaces that fill a column's whole width make a blank line.
- The spaces on either side of `text`'s MARK aren't part of it.

### Refilling
- `refill` judges a line as it would be printed, so `<E9>` is four positions wide and has a letter. A label counts toward its line's width, and a tab at the end of a line doesn't make a table row.
- A label's digits are 0 to 9, while any script's letters and digits keep a line from being a table row. So `7.` alone is prose, and a lone `-` is a table row.
- Indents are compared before they're cut. A passage that's too wide for one line has both of its indents cut to under half of the width. That holds even if it then fits, as it does for any wrapped line.

### Time
- A full page is sent once two more lines have come, or a form feed, a heading that `newpage` picks or the end of the text. If only blank lines follow a heading at the foot of a column, its page waits until more text comes or the text ends.
- With `refill`, a passage's last printed line hasn't come until no more can join it. If a passage isn't a list item, all of its first line waits in that way, since the second would set its indent.
- The hour that a caller has for reading holds for its last pages too, even after it has closed its sending side or been sent an error. Until then it keeps its place in the server. There's no such wait after a panic or `error the server is full`.
- A caller may be silent for an hour inside a text. Its minute between commands starts once its system has received all of the replies.
- On a timeout or a shutdown, a line that has only partly arrived isn't printed, even in a plain `text`.
