#!/bin/sh
# Drives the library from C, through the simulated embosser.
. test/common.sh

# Keeps the bookmarks of the reading's three pages in "marks", and edits page 3 in "changed".
emboss_reading() {
  emboss -h 8 -k marks table reading.txt
  cp marks marks-before
  sed 's/warmer/colder/' reading.txt > changed
}

kept_marks() { cmp -s marks-before marks; }
first_row_is() { head -n 1 pages | grep -qx "$1"; }
is_one_page_of() { test "$(page_count pages)" = 1 && test "$(wc -l < pages)" = $(($1 + 1)); }
unchecked() { echo "page $1: no bookmark, so this page and those after it are new and unchecked"; }
not_warned() { ! mentioned unchecked; }

# Both streams go to standard output, a line at a time, to show which came first.
embosser_in_order() { stdbuf -oL embosser "$@" 2>&1; }

# ---- Pages and traces ----

section "The pages are right, in pieces of any size"
for size in 1 2 7 256 100000; do
  emboss -h 8 -b "$size" table reading.txt
  expect cmp -s reading.braille pages
  expect logged "page 3: characters that the table doesn't know: 1"
done

section "A jam on any page changes nothing"
for page in 1 2 3; do
  emboss -h 8 -j "$page" table reading.txt
  expect gave reading.braille
  expect grep -q "^page $page: jammed" log
done

section "The worksheet's pages are right, and so is a reprint from each"
for options in "-b 1" "-j 2" ""; do
  emboss -w 24 -h 11 -k marks $options table worksheet.txt
  expect gave worksheet.braille
done
for page in 1 2 3; do
  emboss -k marks -r "$page" table worksheet.txt
  expect gave worksheet.braille "$page"
done

section "A cell is traced to its source and its rule"
emboss -h 8 -t 1 table reading.txt
line=$(grep -n '^anywhere mother' table | cut -d: -f1)
trace=$(printf '2,5\t⠍\ttext 3:1 "Mother"\ttable %s: anywhere mother 5-134' "$line")
expect grep -qxF "$trace" pages

section "A word in capitals gets one sign, which is traced, and isn't repeated after a jam"
printf 'THE END %0400d' 0 | tr 0 Z > capitals
emboss -h 8 -k marks signed-table capitals
expect first_row_is '⠀⠀⠠⠠⠮⠀⠠⠠⠢⠙\(⠀\)*'
expect test "$(grep -o '⠠' pages | wc -l)" = 6
mv pages expected
emboss -h 8 -b 1 -j 2 signed-table capitals
expect gave expected
expect grep -q "^page 2: jammed" log
emboss -k marks -r 2 signed-table capitals
expect gave expected 2
emboss -h 8 -t 1 signed-table capitals
expect grep -qxF "$(printf '1,3\t⠠\ttext 1:1 "THE"\ttable 156: capital_word_sign 6-6')" pages

# ---- The table and the command line ----

section "An edit to the table is used, and a mistake in it is pointed out"
{ echo 'letter ñ 45-12456-1345'; cat table; } > edited
emboss -h 8 edited reading.txt
expect grep -qF '⠠⠝⠊⠘⠻⠝⠁' pages
expect test ! -s log
{ echo 'word'; cat table; } > edited
expect_refusal "edited:1: write: word LETTERS DOTS" edited reading.txt
grep -v '^number_sign' table > short
expect_refusal "short: the table has no number_sign" short reading.txt

section "A wrong option, narrow paper and a page past the last are explained"
expect_refusal "\"0\" isn't a positive number" -w 0 table reading.txt
expect_refusal "usage: embosser [OPTION]... TABLE TEXT" -r 1 table reading.txt
expect_refusal "this table needs rows of at least 18 cells" -w 10 table reading.txt
expect_refusal "there are only 3 pages" -h 8 -t 4 table reading.txt

# ---- Reprints ----

section "A reprint uses the original's paper, and leaves its bookmarks as they were"
emboss_reading
emboss -w 40 -h 25 -k marks -r 2 table reading.txt
expect gave reading.braille 2
expect kept_marks

section "A reprint checks each of its pages"
emboss_reading
attempt embosser -k marks -r 2 table changed
expect stopped
expect gave reading.braille 2 2
expect logged "the text has changed since this page was made, or its bookmark is damaged"

section "A reprint is refused if the table was edited, or the page has no bookmark"
emboss_reading
{ cat table; echo '# checked'; } > edited
expect_refusal "marks: the table has been edited since this page was made" \
  -k marks -r 2 edited reading.txt
expect_refusal "marks: page 4 has no bookmark" -k marks -r 4 table reading.txt
expect kept_marks

section "Bookmarks that were kept before there were items still work"
for page in 1 2 3; do
  cp reading.bookmarks marks
  emboss -k marks -r "$page" table reading.txt
  expect gave reading.braille "$page"
done

section "Whichever byte of a bookmark is damaged, a reprint is right or is refused"
emboss_reading
for page in 2 3; do
  for at in $(bytes_of whole); do
    for byte in '\000' '\002' '\377'; do
      with_byte marks $(((page - 1) * bookmark_size + at)) "$byte" > damaged
      attempt embosser -k damaged -r 2 table reading.txt

      # A refusal comes just before the page whose bookmark it is.
      if stopped; then
        gave reading.braille 2 $((page - 1))
      else
        succeeded && gave reading.braille 2
      fi || fault "status $status or wrong pages, with byte $at of bookmark $page damaged"
    done
  done
done

section "A bookmark that reads as erased flash is refused"
filled "$bookmark_size" '\377' > damaged
expect_refusal "damaged: a bookmark is damaged" -k damaged -r 1 table reading.txt

section "A reprint traces each of its pages as the first run does, and refuses any other"
emboss_reading
for page in 1 2 3 4; do
  for first in 1 2 3; do
    reprint="-k marks -r $first -t $page table reading.txt"
    if test "$page" -lt "$first"; then
      expect_refusal "page $page comes before the reprint" $reprint
    elif test "$page" = 4; then
      expect_refusal "there are only 3 pages" $reprint
    else
      emboss -h 8 -t "$page" table reading.txt
      mv pages trace
      emboss $reprint
      expect test -s trace
      expect cmp -s trace pages
    fi
  done
done

# ---- The warning of unchecked pages ----

section "A reprint says when its bookmarks have run out, and keeps the new ones"
emboss_reading
emboss -h 8 table changed
mv pages expected
bookmarks_of marks 1 2 > cut
emboss -k cut -r 2 table changed
expect gave expected 2
expect logged "$(unchecked 3)"
emboss -k cut -r 2 table changed
expect gave expected 2
expect not_warned

section "There's no warning of pages that are checked, or in a first run"
emboss_reading
for options in "-r 2" "-r 2 -j 3"; do
  emboss -k marks $options table reading.txt
  expect gave reading.braille 2
  expect not_warned
done
emboss -h 8 -j 2 table reading.txt
expect not_warned

section "Each page of a reprint is the original, or comes after one warning that it's unchecked"
emboss_reading
cat reading.txt reading.txt > longer
head -n 7 reading.txt > shorter
sed 's/keeper/miller/' reading.txt > changed-early
for source in reading.txt changed changed-early longer shorter; do
  emboss -h 8 table "$source"
  mv pages fresh
  for kept in 1 2 3; do
    for first in $(seq "$kept"); do
      for jam in 1 2 3 4 5 9; do
        bookmarks_of marks 1 "$kept" > cut
        attempt embosser_in_order -k cut -r "$first" -j "$jam" table "$source"
        succeeded || expect stopped
        grep -v -e jammed -e "doesn't know" -e "has changed" pages > seen || true

        last=$((first - 1 + $(page_count seen)))
        if test "$last" -le "$kept"; then
          pages_of reading.braille "$first" "$last"
        else
          pages_of reading.braille "$first" "$kept"
          unchecked $((kept + 1))
          pages_of fresh $((kept + 1))
        fi > expected
        cmp -s expected seen || fault "wrong pages or warning, with $kept bookmarks"
      done

      # Proofreading embosses nothing, so it has nothing to warn of.
      bookmarks_of marks 1 "$kept" > cut
      attempt embosser -k cut -r "$first" -t 3 table "$source"
      succeeded || expect stopped
      expect not_warned
    done
  done
done

# ---- Runs that emboss nothing ----

section "A run that embosses nothing changes no file"
emboss_reading
mkdir before
cp table reading.txt changed marks before
: > before/empty
bookmarks_of marks 1 2 > before/two-marks
for kept in marks two-marks changed table; do
  for source in reading.txt changed empty .; do
    for options in "" "-w 10" "-t 1" "-t 9" "-h 5 -t 2" "-r 3" "-r 9" "-r 2 -t 2" "-r 3 -t 9"; do
      rm -rf after
      cp -R before after
      attempt embosser -h 8 -k "after/$kept" $options after/table "after/$source"
      succeeded || expect stopped

      # One that does emboss may change its bookmarks, but not its text or table.
      if test "$(page_count pages)" != 0; then
        case $kept in table | "$source") ;; *) cp "before/$kept" after ;; esac
      fi
      expect diff -r before after
    done
  done
done

section "Proofreading an edited text doesn't make its pages pass for the originals"
emboss_reading
emboss -h 8 -k marks -t 3 table changed
attempt embosser -k marks -r 3 table changed
expect refused

section "A trace that isn't of a reprint ignores the file after -k"
emboss -h 8 -t 1 table reading.txt
mv pages trace
echo "Chapter two." | tee other > other-before
emboss -h 8 -k other -t 1 table reading.txt
expect cmp -s trace pages
expect cmp -s other-before other

# ---- Endless texts ----

section "However many spaces follow a #, it's a heading's mark only if words follow them"
printf '#%4000000s' '' > spaces
emboss -h 8 table spaces
expect is_one_page_of 8
expect first_row_is '⠀⠀⠸⠹\(⠀\)*'
printf a >> spaces
emboss -h 8 table spaces
expect first_row_is '\(⠀\)\{15\}⠁\(⠀\)\{16\}'

section "However many spaces follow ||, it marks a sub-item only if words follow them"
printf '||%4000000s' '' > spaces
emboss -h 8 table spaces
expect is_one_page_of 8
expect first_row_is '⠀⠀⠈⠿⠁⠃⠙⠈⠿⠈⠿⠁⠃⠙⠈⠿\(⠀\)*'
expect logged "page 1: characters that the table doesn't know: 2"
printf a >> spaces
emboss -h 8 table spaces
expect first_row_is '⠀⠀⠁\(⠀\)*'

section "An endless group fills every page but the last"
sub_items=500000 text_rows=11
{ echo '| a'; yes '|| b' | head -n "$sub_items"; } > group
emboss -w 18 -h $((text_rows + 1)) table group
full_pages=$(((1 + sub_items) / text_rows))
expect test "$(grep -c '^⠀⠀⠰⠃' pages)" = "$sub_items"
expect test "$(page_count pages)" = $((full_pages + 1))
expect test "$(pages_of pages 1 "$full_pages" | grep -cx '\(⠀\)*')" = 0
