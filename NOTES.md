# Notes

## Open questions about the spec
None.

## Rules that must always hold
1. A contraction is used only in a part of a word where my table allows it.
2. The longest allowed contraction wins, and I get the same pages however the text was cut into pieces.
3. Nothing I wrote disappears. Spacing goes without dots, a `#` does only when it marks a heading that has words, and a `|` only when it marks an item that has words. A character that the table doesn't know is shown on the page and counted.
4. In a reprint, each page matches its original cell for cell, or I'm told that it can't be reprinted, or I'm told before it's embossed that it wasn't checked.
5. Every cell can tell me the source characters and the rule that it came from.
6. Nothing runs off the paper, and the pages are numbered in order.
7. A whole book needs no more memory than a few pages, and nor does an endless item, group or list. The heap limits in README.md are enough for any text.
8. No contraction parts a letter from its accent, however the text is cut into pieces.
9. Each item starts a row of its own, at its margin, and every runover begins further in than any item starts, however the text is cut into pieces.
10. A group is on one page whenever it fits on one, together with the headings just above it.
11. The student can tell which letters were capitals, as far as my table's cells can be told apart, and the capital word sign never stands before a word that has a small letter. A table is refused if its two signs for capitals have the same cells, or it has a `sign` or `joiner` for such a capital. Other cells that feel alike, as in "ID,list" and "IDEALIST", are the table's concern.
12. A table that's still accepted gives the pages and traces that it always gave, and its old bookmarks still work.
13. Each embossed page comes from the text as it was when the run began, after a jam and in a reprint too.
14. The embosser never overwrites a file that isn't one of bookmarks, and a reprint starts at the page that I asked for or not at all.

## Other rules that a user would notice
- Headings and paragraphs are marked in the text, and a heading needs no blank line before it. So a paragraph that wraps just before "# 5" makes a heading, with no warning.
- A line that begins with `|` or `||`, then a space or tab, and has words, opens an item or a sub-item. It needs no blank line before it, and goes on until a blank line, a heading or another item. Any other `|` is a character, and a line has one mark at most.
- An item starts at the left edge, a sub-item after two blank cells, and each later row of either, a runover, after four. Those two are traced as an indent, and those four as a runover, with no source.
- An item's word is divided only if it's too long for a runover and doesn't fit where it stands, or is the first word and doesn't fit the first row.
- One blank row stands between a paragraph and an item, and between two items that have a blank line between them. There's none between a heading and an item, or at the top of a page.
- A group is an item, or a sub-item that belongs to no earlier group, with the sub-items directly after it, up to any blank line. One that doesn't fit in the rows left starts on the next page, with the headings just above it, unless the page has nothing else.
- Headings at the foot of a page move to the next one with their text, unless the page has nothing else.
- A paragraph's first word is divided if it doesn't fit after the indent.
- If the table has a `capital_word_sign`, a word in capitals gets it once, at its start, has no capital signs, and is contracted as it would be in small letters. That's a word of two or more letters, each a capital of one of the table's letters, with nothing else but joiners, and at most 500 characters in all.
- A word in capitals that's divided doesn't get a second sign, even on a new page. A reprint that starts inside one is refused if the rest of the word is no longer in capitals.
- A number that's divided doesn't get a second number sign, since the continuation sign says that it goes on.
- In the text and in the table, a line ends with LF, CR LF or CR. A no-break space, or any other Unicode space, is an ordinary space, and can't have a rule. A byte order mark at the start is spacing.
- A tab, or a space of any kind, may follow a heading's `#`, and then its words have to. A text with no characters has no pages.
- Any other `#` is a character, including one that's alone on its line, one after leading spaces and those of `##`.
- Accents that are separate characters, and bytes that aren't UTF-8, count as part of a word, though an accent that the table lists as a `joiner` acts as one. Those that the table doesn't define are shown by their numbers. A word that's too long for a row may be divided between a letter and such an accent.
- Invisible format characters count as joiners, and are shown as unknown unless the table defines them. So two soft hyphens end a word, and a zero-width space between two words makes them one.
- A form feed, or a byte order mark after the start, is a character like any other, so a `#` or `|` after it marks nothing. A form feed isn't spacing in a table either, so a line that has only that is refused.
- A row has to have room for the table's widest rule in a runover, and for any page number, which is 18 cells with the practice table. A `capital_word_sign` of one or two cells adds nothing to that. A page has at least 2 rows, and neither side may exceed 1,000.
- A reprint on paper that has become too narrow for its table is refused, with the width that's needed.
- No page is reprinted after the table was edited, even if only a comment was. The text has to be run from its start.
- The embosser's file of bookmarks changes only when a page goes to the paper, and can't be the text or the table. A reprint uses the original's paper, whatever -w and -h say.
- A first run refuses a file that isn't one of bookmarks even if the text has no pages. With `-t` and no `-r`, the file isn't looked at. Any refusal before a reprint's first page begins with the file's name.
- A reprint checks each page that has a bookmark. It embosses those after them as new, keeps their bookmarks and warns once, and a later reprint checks against those. The warning doesn't change the exit status. A reprint can't start at a page with no bookmark.
- A letter's capital is the character that turns into it, and that it turns back into. So İ isn't the capital of i, nor the Kelvin sign of k, nor Σ of ς, and those letters don't stop them from having a rule.
- A table's rule can't have a blank cell. Two rules may have the same cells, unless they're the two signs for capitals, and nothing warns of that.
