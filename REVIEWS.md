# Reviews

## 2027-01-06, after "One sign for a word in capitals"
**No bug was found.**

### What was tried
- About 19,000 random texts and tables from a C caller, in random pieces, against a model written for this review. They mixed marks, capitals, words of about 500 characters, joiners, accents, other scripts and bad bytes, on paper down to the narrowest. All 299,000 pages had the model's cells, and each cell with dots its trace. A reprint from each page matched.
- 1,500 texts against the build from before the ticket, with the practice table. The pages were the same, and so were the trace and the reprint from an old bookmark at a random page.
- 1,500 reprints of an edited text, with a jam. Each page was the original, or was refused, or came with the warning.
- The embosser with a file of bookmarks cut short or linked to the text, a text from a pipe, and a full disk. Each ended with a message.
- A 10 MB book (6 seconds), endless words, and paper from 18 by 2 to 1,000 by 1,000. The heap sizes at 40 by 25 are as README.md says.

### For the owner to decide
Each of these follows the rules as they're written, but could hurt a user. The table is the practice table with `capital_word_sign 6-6`, and none gives a warning unless it says so.

1. **The dots don't always tell which letters were capitals,** though the ticket and rule 11 say that they must. Nothing checks a table for rules that feel alike.
   - `ID,list` and `IDEALIST` both give `6 6 24 145 2 123 24 34`. The comma ends the sign, "ea" doesn't, and both are dot 2. The ticket asks for just these cells. Without the new line the two differ, though `id,list` and `idealist` don't.
   - With `capital_word_sign 6` instead, `THE` and `The` both give `6 2346`. That's an open question in NOTES.md.
   - Refusing equal signs wouldn't be enough. With `word ally 6-13456`, `Ally` gives `6 6 13456`, which begins like a word in capitals.
2. **A capital stands for just one small letter,** which is wrong for Turkish and Greek.
   - With `letter ı 35`, `ILIK`, which is "ılık" in capitals, gives `6 6 24 123 24 13`. That spells another word, "ilik".
   - With `letter σ 234`, `letter ς 234`, `letter ο 135` and `end ος 12`, `οσος` gives `135 234 12`, but `ΟΣΟΣ` gives `6 6 135 234 135 234`, with no contraction.
3. **A line that happens to begin with a mark loses it.** "Room", a line end and "# 5 is shut" make a heading with no `#`. Each row of a Markdown table, such as `| a | b |`, becomes an item and loses its first `|`.
4. **The warning of unchecked pages comes only once.** Keep just the first of three bookmarks, edit the text, and run `-r 1` twice. The first run warns. The second passes the edited pages as originals, and both exit with 0.
5. **A reprint's traces count lines and columns as the original text did.** Change a space on page 1 to a line end, and `-r 2 -t 2` is accepted, and gives 1:16 for a letter that's now at 2:13.
6. **A large table is slow.** A 1 MB book takes 0.7 seconds, or 3 with 2,000 more contractions, or 26 with 20,000 more.

On the other open question in NOTES.md: no reading that I can think of has a word of over 500 characters, and a longer one still shows each capital.
