# Notes

## Open questions about the spec
- **How are headings and paragraphs marked?** The spec doesn't say. They're marked in the text itself, by `# ` and by blank lines, so that a piece is just bytes and a traced position is a position in the transcriber's own file.
- **May a page be reprinted after the table was edited?** No. It might no longer match, so it's refused, and she runs the text from its start.

## Rules that must always hold
1. A contraction is used only in a part of a word where my table allows it.
2. The longest allowed contraction wins, and I get the same pages however the text was cut into pieces.
3. Nothing I wrote disappears. Only spacing and heading marks may go without dots, and a character that the table doesn't know is shown on the page and counted.
4. A reprinted page matches the original cell for cell, or I'm told that it can't be reprinted.
5. Every cell can tell me the source characters and the rule that it came from.
6. Nothing runs off the paper, and the pages are numbered in order.
7. A whole book needs no more memory than a few pages.
