# Notes

## Open questions about the spec
None.

## Rules that must always hold
1. A contraction is used only in a part of a word where my table allows it, and never parts a letter from its accent. The longest allowed one wins.
2. I get the same pages however the text is cut into pieces.
3. Nothing I wrote disappears. Only spacing, and the mark of a heading or item that has words, go without dots. A character that the table doesn't know is shown on the page and counted.
4. A reprint starts at the page that I asked for or not at all. Each page matches its original cell for cell, or I'm told that it can't be reprinted, or I'm told before it's embossed that it wasn't checked.
5. Bookmarks that I stored keep working, so long as their table is still accepted.
6. Every cell can tell me the source characters and the rule that it came from.
7. Nothing runs off the paper, and the pages are numbered in order.
8. A whole book needs no more memory than a few pages, and nor does an endless item, group or list. The heap limits in README.md are enough for any text.
9. Each item starts a row of its own, at its margin, and every runover begins further in than any item starts.
10. A group is on one page whenever it fits on one, together with the headings just above it.
11. The student can tell which letters were capitals, as far as my table's cells can be told apart, and the capital word sign never stands before a word that has a small letter.
12. Each embossed page comes from the text as it was when the run began, after a jam and in a reprint too.
13. The embosser never overwrites a file that isn't one of bookmarks.

## Other rules that a user would notice

### Spacing and marks
- In the text and in the table, a line ends with LF, CR LF or CR. A tab, a no-break space or any other Unicode space is an ordinary space, and can't have a rule. A byte order mark at the start is spacing.
- A form feed, or a byte order mark after the start, is a character like any other, and can have a rule. So a `#` or `|` after it marks nothing, and a table's line that has only that is refused.
- A line has one mark at most. Any other `#` or `|` is a character: after leading spaces, with only spaces after it, or in `##`, `|a` or `|||`.
- A text with no characters has no pages.

### Words and their cells
- A word is a run of letters and digits, whether or not the table knows them, with single joiners between them. Invisible format characters count as joiners, and are shown as unknown unless the table defines them. So two soft hyphens end a word, and a zero-width space between two words makes them one.
- A separate accent is a combining mark that the table doesn't list as a `letter`. It's never combined with its letter. It counts as part of a word, unless the table lists it as a `joiner`.
- A byte that isn't UTF-8 counts as part of a word, and is embossed as its number between two bad-byte signs.
- After a digit, anything that begins with a digit's cell gets the letter sign.
- A letter's capital is the character that turns into it, and that it turns back into. So İ isn't the capital of i, nor the Kelvin sign of k, nor Σ of ς.
- A table is refused if it has a `sign` or `joiner` for the capital of one of its letters, or its two signs for capitals have the same cells, or a rule has a blank cell. Any other two rules may have the same cells, and nothing warns of that.

### Rows and pages
- A word is divided only if it's too long for a later row of its paragraph, heading or item and doesn't fit where it stands, or is the first word and doesn't fit the first row. That may part a letter from a separate accent.
- A divided word or number doesn't get a second capital word sign or number sign, even on a new page. The spacing at which a row ends gets no cell.
- One blank row stands between a paragraph and an item, and between two items that have a blank line between them. There's none between a heading and the paragraph or item below it, or at the top of a page.
- A blank line ends a group, and a sub-item that belongs to no earlier group begins one.
- A group that doesn't fit in the rows left starts on the next page, and headings at the foot of a page move there with their text. If that would leave the page with nothing, they fill it and go on to the next.
- A row has to have room for the table's widest rule in a runover, and for any page number, which is 18 cells with the practice table. A `capital_word_sign` of one or two cells adds nothing to that. A page has at least 2 rows, and neither side may exceed 1,000.

### Traces
- A paragraph's or sub-item's two blank cells are traced as an `indent`, and a runover's four as a `runover`, with no source.
- The capital word sign is traced to its line of the table, and to the source of the letter or contraction after it.

### Reprints
- No page is reprinted after the table was edited, even if only a comment was. The text has to be run from its start.
- A reprint on paper that has become too narrow for its table is refused, with the width that's needed.
- A reprint that starts inside a word in capitals is refused if the rest of that word is no longer in capitals.

### The embosser
- If the text's size or times change while it's being copied, the embosser embosses nothing, says `the text has changed since the run began` and stops with status 1.
- The file of bookmarks changes only when a page goes to the paper, and can't be the text or the table. With `-t` and no `-r`, the file isn't looked at.
- A first run replaces that file only if it's empty or begins with a bookmark of page 1. Otherwise it names the file, embosses nothing and stops with status 1, even if the text has no pages.
- A reprint uses the original's paper, whatever `-w` and `-h` say, and can't start at a page with no bookmark. Any refusal before its first page begins with the file's name.
- A reprint keeps the bookmarks of its unchecked pages, and a later reprint checks against those. Its warning goes to standard error, and doesn't change the exit status. There's none if no such page is embossed, or when a first run restarts after a jam.
