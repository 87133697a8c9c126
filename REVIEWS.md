# Reviews

## 2027-01-06, after "One sign for a word in capitals"
**No bug was found.**

### What was tried
- About 19,000 random texts and tables from a C caller, in random pieces, against a model written for this review. They mixed marks, capitals, words of about 500 characters, joiners, accents, other scripts and bad bytes, on paper down to the narrowest. All 299,000 pages had the model's cells, and each cell with dots its trace. A reprint from each page matched.
- 1,500 texts against the build from before the ticket, with the practice table. The pages were the same, and so were the trace and the reprint from an old bookmark at a random page.
- 1,500 reprints of an edited text, with a jam. Each page was the original, or was refused, or came with the warning.
- The embosser with a file of bookmarks cut short or linked to the text, a text from a pipe, and a full disk. Each ended with a message.
- A 10 MB book (6 seconds), endless words, and paper from 18 by 2 to 1,000 by 1,000. The heap sizes at 40 by 25 are as README.md says.

### For the owner to decide
Each of these follows the rules as they're written, but could hurt a user. The table is the practice table with `capital_word_sign 6-6`, and none gives a warning unless it says so.

1. **The dots don't always tell which letters were capitals,** though the ticket and rule 11 say that they must. Nothing checks a table for rules that feel alike.
   - `ID,list` and `IDEALIST` both give `6 6 24 145 2 123 24 34`. The comma ends the sign, "ea" doesn't, and both are dot 2. The ticket asks for just these cells. Without the new line the two differ, though `id,list` and `idealist` don't.
   - With `capital_word_sign 6` instead, `THE` and `The` both give `6 2346`. That's an open question in NOTES.md.
   - Refusing equal signs wouldn't be enough. With `word ally 6-13456`, `Ally` gives `6 6 13456`, which begins like a word in capitals.
2. **A capital stands for just one small letter,** which is wrong for Turkish and Greek.
   - With `letter ı 35`, `ILIK`, which is "ılık" in capitals, gives `6 6 24 123 24 13`. That spells another word, "ilik".
   - With `letter σ 234`, `letter ς 234`, `letter ο 135` and `end ος 12`, `οσος` gives `135 234 12`, but `ΟΣΟΣ` gives `6 6 135 234 135 234`, with no contraction.
3. **A line that happens to begin with a mark loses it.** "Room", a line end and "# 5 is shut" make a heading with no `#`. Each row of a Markdown table, such as `| a | b |`, becomes an item and loses its first `|`.
4. **The warning of unchecked pages comes only once.** Keep just the first of three bookmarks, edit the text, and run `-r 1` twice. The first run warns. The second passes the edited pages as originals, and both exit with 0.
5. **A reprint's traces count lines and columns as the original text did.** Change a space on page 1 to a line end, and `-r 2 -t 2` is accepted, and gives 1:16 for a letter that's now at 2:13.
6. **A large table is slow.** A 1 MB book takes 0.7 seconds, or 3 with 2,000 more contractions, or 26 with 20,000 more.

On the other open question in NOTES.md: no reading that I can think of has a word of over 500 characters, and a longer one still shows each capital.

## 2027-01-06, a second look
**Two bugs were found.** Neither puts a wrong cell on paper.

### Bugs
1. **An ordinary book needs nearly twice the memory that README.md gives.**
   - Input: the practice table, paper of 40 by 25, and `The keeper lit the lamps, and did not sleep until the boats came in. ` 25 times over, which is two pages. Call it as hosts/c/memory.c does, dropping each page at once, but with a heap whose `limit` is 256 KB.
   - Right answer: both pages. README.md says that with this table and paper "a book takes about 160 KB", and gives 300 KB only for an endless word or item. Firmware will size its heap by that.
   - What it did: it ran out of memory before page 1, and the least limit that worked was 299 KB. Three licenses of 11 to 37 pages, and a 1 MB book, took 287 to 295 KB. memory.c's own "book", which has a heading every dozen words, does take 158 KB.
   - Also, with `capital_word_sign 6-6`, random mixes of words of about 500 characters, some with invisible characters or emoji, took up to 899 KB. README.md's worst for this paper is 640 KB.
2. **A form feed can't be given a rule.** This one is small.
   - Input: the practice table, with `sign`, a space, the byte 0x0C and ` 25-25` added as line 156.
   - Right answer: the table is accepted, and a form feed is embossed as `25 25`. README.md says that `sign` is for "any other character". NOTES.md says that a form feed is "a character like any other", and denies a rule only to spaces. Rules for a vertical tab, NUL, U+2028 and a byte order mark all work.
   - What it did: it refused the table, with `156: write: sign CHARACTER DOTS`. So in a text with page breaks, as from a PDF, each one is embossed as an unknown character, and no edit to the table can mend that.

### What was tried
- 24,000 random texts from C, each with three jobs whose calls were mixed in a random order: wrong offsets, empty pieces, pages left waiting, wrong or unasked bookmarks, and feeding after the end. Four threads shared a table, jobs were moved in memory, and pages were read after their job and table were freed. All 945,000 pages and their traces matched a plain run's, and each wrong call was refused.
- Some of those under the sanitizers and valgrind, with damaged tables too. The library had no leak or bad access.
- One text at 6,249 heap limits. Each run gave the right pages, or stopped for lack of memory.
- Tables with a byte order mark, in UTF-16, with control characters, and with misspelled or odd rules.
- The embosser with its text saved again in mid-run, its output added to its own text, and its bookmarks out of place. A 10 MB book gave the same pages in pieces of 1 byte (13 seconds), of 256 (9) and whole (22).

### For the owner to decide
The table is the practice table, and none of these gives a warning unless it says so.

1. **Saving the text while it's being embossed can lose words.** Take 3,000 paragraphs such as "Line 1 of the reading.", hold up the embosser's output, and save the file in place without its first paragraph. The pages had "Line 792 of the readining." and no line 793, though both versions have it, and the exit status was 0. On a real embosser a run is long, and the transcriber may well be mending a mistake meanwhile.
2. **With a heap, one damaged bookmark loses the table and every job.** README.md says to call `Job_reprint` inside `braille_TRY`, and points to memory.c for how. With a heap like that one, a bookmark of all 0xFF bytes stops the call, and a good bookmark then gets `braille_HEAP_LOST`. README.md doesn't say so. The embosser uses no heap, and just exits.
3. **A rule for a capital takes away its capital sign.** `letter É` is refused, but `sign É 45-34-15` is accepted. "École" and "école" then have the same cells, and "CAFÉ" gets no capital word sign. `letter İ` is refused with "define the small letter", though `i` is defined and İ stays unknown, so for that letter `sign` is the only way.
4. **A bad byte or an emoji's variation selector joins the word after it.** “eat” with Windows-1252 quotes gets the `middle` contraction for "ea", and “ingot” the one for "ing". With a capital word sign, `⚠️WARNING` doesn't get it. Only the unknown characters are warned of.
5. **The embosser trusts the files that it's given.** `-k` overwrites any file but the text and the table. With the first of three bookmarks cut out, `-r 2` embosses page 3 and exits with 0. And `>> TEXT` makes it read its own pages, which had grown a 35 KB text to 43 MB when it was stopped after 3 seconds.
