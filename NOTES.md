# Notes

## Open questions about the spec
- **What if headings alone fill a column?** Then every break ends the column with a heading, and the third rule can't be met. Headings that follow one another count as one heading, which is then too tall for a fresh column. A heading that ends the text has no next lines, so it ends its column.
- **Are blank lines and spaces body text?** We say no. Blank lines are dropped at the top of a column and at the end of the text, and spaces at the end of a line and where it's wrapped. All others are kept.
- **How is a heading recognized in plain text?** By the mark that its line begins with, which the caller may choose. The mark is printed too.

## Rules that must always hold
1. Every page has exactly the number of lines that I agreed to.
2. No line is wider than I agreed to.
3. A heading never ends a column when it and its next two lines would fit in a fresh one.
4. None of my text is lost, repeated or reordered.
5. A paragraph's first or last line isn't left alone in a column, if the break could move to avoid it.
6. However long my text is, the server holds about a page of it, and I get each page as it's finished.
7. I'm told `done` only when all of my text has been printed.
