#!/bin/sh
# Gives the embosser files that change under it, or that aren't what it was told they are.
. test/common.sh
compile meddled -U_FORTIFY_SOURCE hosts/c/embosser.c test/meddler.c -Wl,--wrap=fread

paragraphs() { seq "$1" | sed 's/.*/Line & of the reading.\n/'; }

# attempt_meddled READ COMMAND ARGUMENT... is a run with the command just before that read.
attempt_meddled() {
  at_read=$1 meddling=$2
  shift 2
  attempt env AT_READ="$at_read" MEDDLING="$meddling" meddled "$@"
}

# Runs a line of shell that could otherwise fill the disk.
attempt_limited() { attempt sh -c "ulimit -f 4000 && $1"; }

# Makes "text", with its three pages in "expected" and their bookmarks in "three".
make_three_pages() {
  paragraphs 60 > text
  emboss -k three table text
  mv pages expected
}

# A run whose file of bookmarks is "given".
attempt_with_given() {
  cp given before
  attempt embosser -k given "$@"
}

spared_given() { refused && mentioned given && cmp -s before given; }

# A first run has to leave the file that this command prints, even for a text with no pages.
expect_spared() {
  eval "$1" > given
  for source in text /dev/null; do
    attempt_with_given table "$source"
    spared_given || fault "no refusal of the file from: $1"
  done
}

# A first run has to replace "given" with bookmarks that work.
expect_replaced() {
  attempt embosser -k given table text
  succeeded && gave expected && test "$(wc -c < given)" = $((3 * bookmark_size)) &&
    attempt embosser -k given -r 1 table text && succeeded && gave expected ||
    fault "$1 wasn't replaced"
}

# ---- The text ----

section "Saving the text while the output is held up changes no page"
paragraphs 3000 > original
emboss table original
mv pages expected
for save in "tail -n +3 original" "true" "sed s/3000.of/3000\ if/ original"; do
  cp original text

  # The pages are several times what a pipe holds, so the embosser waits after the first few.
  { embosser table text || echo "status $?"; } | {
    dd bs=1 count=1 2> /dev/null
    eval "$save" > text
    cat
  } > pages
  gave expected || fault "wrong pages, with the text saved by: $save"
done

section "Pages that are added to the text's own file aren't embossed"
paragraphs 3000 > text
emboss table text
cat text pages > expected
attempt_limited "embosser table text >> text"
expect succeeded
expect cmp -s expected text

section "Whenever and however the text is saved, each page is the original's, or the run says why"
paragraphs 400 > original
emboss -h 100 -k all table original
expect test "$(page_count pages)" = 5

# Pages 3 to 5 have no bookmarks, so nothing in the library can check them.
prepare() {
  cp original text
  touch -t 202601010000 text
  bookmarks_of all 1 2 > kept
  rm -f saved
}
for options in "" "-j 2" "-r 2" "-r 2 -j 4" "-t 4"; do
  prepare
  emboss -h 100 -k kept $options table text
  mv pages expected

  for save in "tail -n +3 original > text" ": > text" "cat original >> text" \
    "tr g k < original 1<> text" "tr g k < original > new; mv new text"; do
    for read in $(seq 1000); do
      prepare
      attempt_meddled "$read" "$save; : > saved" -h 100 -b 4000 -k kept $options table text
      test -e saved || break

      if stopped && mentioned "text has changed"; then
        expect gave expected 1 "$(page_count pages)"
      else
        expect succeeded
        expect gave expected
      fi
    done
    expect test "$read" -gt 5
  done
done

section "With a standard stream closed, nothing is written to the text's copy or the bookmarks"
{ echo @; paragraphs 400; } > text
emboss table text
mv pages expected
for closed in ">&-" "<&- >&-" "2>&-" "<&- 2>&-"; do
  attempt_limited "embosser -k kept table text $closed"
  case $closed in
    *2*) succeeded && gave expected ;;
    *) stopped && logged "can't write the pages" ;;
  esac || fault "the wrong status, pages or message"
  emboss -k kept -r 1 table text
  gave expected || fault "wrong bookmarks were kept with $closed"
done

# ---- The file of bookmarks, in a first run ----

section "A first run doesn't replace another reading"
make_three_pages
expect_spared "echo 'Chapter two.'"

section "A first run leaves any file that doesn't begin with a bookmark of page 1, and says so"
make_three_pages
head -c "$(bytes_of number | wc -l)" three > number-one
for made in "cat text" "cat table" "cat expected" "cat '$work/embosser'" "filled 800 '\0'" \
  "filled 800 '\377'" "bookmarks_of three 2 2" "bookmarks_of three 3 3; cat three" \
  "echo; cat three" "cat number-one text" "cat number-one; filled 800 '\0'"; do
  expect_spared "$made"
done
for size in $(seq $((bookmark_size - 1))); do expect_spared "head -c $size three"; done

# Page 1 may have any fingerprints and padding, and any low bytes in its paper's size and its end.
{
  for field in number start.place start.style start.context; do bytes_of "$field"; done
  for field in layout.width layout.height; do bytes_of "$field" | tail -n +2; done
  bytes_of to | tail -n 1
} > fixed-bytes
for at in $(cat fixed-bytes); do expect_spared "with_byte three $at '\177'"; done

section "A first run replaces an empty file, or the bookmarks of any text, table and paper"
make_three_pages
for start in a 7 THE '\n\n a' '\357\273\277a' '# a' '# \n' '| a' '|| a' '\377'; do
  for paper in "-w 18 -h 2" "-w 1000 -h 1000"; do
    { printf "$start"; paragraphs 9; } > other
    rm -f given
    emboss -k given $paper signed-table other
    expect_replaced "the file for $start with $paper"
  done
done
for made in true "bookmarks_of three 1 1" "head -c $((bookmark_size + 1)) three" \
  "cat reading.bookmarks"; do
  eval "$made" > given
  expect_replaced "the file from $made"
done
rm given
expect_replaced "a missing file"

section "A first run leaves a file that's saved there between its start and its first page"
make_three_pages
for read in 1 2 3 4; do
  rm -f given
  attempt_meddled "$read" "cp text given; cp text before" -k given table text
  expect spared_given
done

# ---- The file of bookmarks, in a reprint ----

section "A reprint is refused if the first bookmark has been cut out"
make_three_pages
for page in 1 2; do
  bookmarks_of three 2 3 > given
  attempt_with_given -r "$page" table text
  expect spared_given
done

section "Whatever a file has in each place, a reprint begins with its page or is refused"
make_three_pages
for page in 1 2 3; do bookmarks_of three "$page" "$page" > "record-$page"; done
: > record-none
head -c "$bookmark_size" text > record-text
filled "$bookmark_size" '\0' > record-zeros
head -c $(($(bytes_of number | wc -l) + 1)) three > record-part
for one in record-*; do
  for two in record-*; do
    for last in record-none record-1 record-3; do
      for page in 1 2 3; do
        cat "$one" "$two" "$last" > given
        attempt_with_given -r "$page" table text
        test "$(pages_of pages 1 1)" = "$(pages_of expected "$page" "$page")" || spared_given ||
          fault "the wrong first page, with $one $two $last"
      done
    done
  done
done
