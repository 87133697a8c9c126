#!/bin/sh
# Gives the embosser files that change under it, or that aren't what it was told they are.
set -eu

work=$(mktemp -d)
trap 'rm -rf "$work"' EXIT
stet build --lib c braille.stet -o "$work/c"
compile() {
  cc -O2 -Wall -Wextra -Werror -iquote "$work/c" hosts/c/embosser.c "$work/c/braille_rt.c" \
    "$work/c/libbraille.a" -pthread "$@"
}
compile -o "$work/embosser"
compile -o "$work/meddled" -U_FORTIFY_SOURCE test/meddler.c -Wl,--wrap=fread
cp practice.table "$work/table"
cp hosts/c/reading.bookmarks "$work/old"
cd "$work"

paragraphs() { seq "$1" "$2" | sed 's/.*/Line & of the reading.\n/'; }
faults=0
fault() {
  echo "FAILED: $1"
  faults=$((faults + 1))
}

echo "Saving the text while the output is held up changes no page"
paragraphs 1 3000 > original
./embosser table original > expected
for save in "tail -n +3 original" "true" "sed s/3000.of/3000\ if/ original"; do
  cp original text

  # The pages are several times what a pipe holds, so the embosser waits after the first few.
  { ./embosser table text || echo "status $?"; } | {
    dd bs=1 count=1 2> /dev/null
    eval "$save" > text
    cat
  } > pages
  cmp -s expected pages || fault "wrong pages, with the text saved by: $save"
done

echo "Pages that are added to the text's own file aren't embossed"
cp original text
(ulimit -f 4000 && ./embosser table text >> text) 2> log || fault "the run didn't end by itself"
cat original expected | cmp -s - text || fault "wrong pages were added to the text"

echo "Whenever and however the text is saved, each page is the original's, or the run says why not"
paragraphs 1 400 > original
./embosser -h 100 -k all table original > pages
bookmark_size=$(($(wc -c < all) / 5))
for options in "" "-j 2" "-r 2" "-r 2 -j 4" "-t 4"; do
  # Pages 3 to 5 have no bookmarks, so nothing in the library can check them.
  prepare() {
    cp original text
    touch -t 202601010000 text
    head -c $((2 * bookmark_size)) all > kept
    rm -f saved
  }
  prepare
  ./embosser -h 100 -k kept $options table text > expected 2> log

  for save in "tail -n +3 original > text" ": > text" "cat original >> text" \
    "tr g k < original 1<> text" "tr g k < original > new; mv new text"; do
    for read in $(seq 1000); do
      prepare
      status=0
      AT_READ=$read MEDDLING="$save; : > saved" ./meddled -h 100 -b 4000 -k kept $options \
        table text > pages 2> log || status=$?
      test -e saved || break

      if test "$status" = 1 && grep -q "text has changed" log; then
        head -n $((101 * $(grep -c "$(printf '\f')" pages || true))) expected | cmp -s - pages
      else
        test "$status" = 0 && cmp -s expected pages
      fi || fault "status $status or wrong pages, with \"$save\" at read $read of: $options"
    done
    test "$read" -gt 5
  done
done

echo "With a standard stream closed, nothing is written to the text's copy or the bookmarks"
{ echo @; paragraphs 1 400; } > text
./embosser table text > expected 2> log
for closed in ">&-" "<&- >&-" "2>&-" "<&- 2>&-"; do
  status=0
  (ulimit -f 4000 && eval "./embosser -k kept table text $closed") > pages 2> log || status=$?
  case $closed in
    *2*) test "$status" = 0 && cmp -s expected pages ;;
    *) test "$status" = 1 && grep -qx "can't write the pages" log ;;
  esac && ./embosser -k kept -r 1 table text 2> log | cmp -s expected - || fault "with $closed"
done

# Runs the embosser with the file "given" for its bookmarks.
emboss_with_given() {
  cp given before
  status=0
  ./embosser -k given "$@" > pages 2> log || status=$?
}
was_refused() { test "$status" = 1 && grep -q given log && test ! -s pages && cmp -s before given; }

echo "A first run doesn't replace another reading"
paragraphs 1 60 > text
./embosser -k three table text > expected
echo "Chapter two." > given
emboss_with_given table text
was_refused || fault "a reading was taken for bookmarks"

echo "A reprint is refused if the first bookmark has been cut out"
for page in 1 2; do
  tail -c $((2 * bookmark_size)) three > given
  emboss_with_given -r "$page" table text
  was_refused || fault "-r $page wasn't refused"
done

bookmark() { tail -c +$((($1 - 1) * bookmark_size + 1)) three | head -c "$bookmark_size"; }
filled() { head -c "$1" /dev/zero | tr '\0' "$2"; }

echo "A first run leaves any file that doesn't begin with a bookmark of page 1, and says so"
expect_spared() {
  eval "$1" > given
  for source in text /dev/null; do
    emboss_with_given table "$source"
    was_refused || fault "with $source, no refusal of the file from: $1"
  done
}
for made in "cat text" "cat table" "cat expected" "cat embosser" "filled 800 '\0'" \
  "filled 800 '\377'" "bookmark 2" "bookmark 3; cat three" "echo; cat three" \
  "head -c 8 three; cat text" "head -c 8 three; filled 800 '\0'"; do
  expect_spared "$made"
done
for size in $(seq $((bookmark_size - 1))); do expect_spared "head -c $size three"; done

# Page 1 may have any fingerprints and padding, and any low bytes in its paper's size and its end.
for at in $(seq 0 7) $(seq 9 15) $(seq 17 49) 63; do
  expect_spared "head -c $at three; printf '\177'; tail -c +$((at + 2)) three"
done

echo "It replaces one that does, whatever text, table and paper that was for, or an empty one"
expect_replaced() {
  ./embosser -k given table text | cmp -s expected - &&
    test "$(wc -c < given)" = $((3 * bookmark_size)) &&
    ./embosser -k given -r 1 table text | cmp -s expected - || fault "$1 wasn't replaced"
}
{ cat table; echo 'capital_word_sign 6-6'; } > signed
for start in a 7 THE '\n\n a' '\357\273\277a' '# a' '# \n' '| a' '|| a' '\377'; do
  for paper in "-w 18 -h 2" "-w 1000 -h 1000"; do
    { printf "$start"; paragraphs 1 9; } > other
    rm given
    ./embosser -k given $paper signed other > pages 2> log
    expect_replaced "the file for $start with $paper"
  done
done
for made in true "bookmark 1" "head -c $((bookmark_size + 1)) three" "cat old"; do
  eval "$made" > given
  expect_replaced "the file from $made"
done
rm given
expect_replaced "a missing file"

echo "A file that's saved there between the run's start and its first page is left too"
for read in 1 2 3 4; do
  rm -f given
  status=0
  AT_READ=$read MEDDLING="cp text given; cp text before" ./meddled -k given table text \
    > pages 2> log || status=$?
  was_refused || fault "a reading that was saved at read $read was taken for bookmarks"
done

echo "Whatever a file has in each place, a reprint begins with its page or is refused"
for number in 1 2 3; do bookmark "$number" > "record-$number"; done
: > record-none
head -c "$bookmark_size" text > record-text
filled "$bookmark_size" '\0' > record-zeros
head -c 9 three > record-part
for one in record-*; do
  for two in record-*; do
    for last in record-none record-1 record-3; do
      for page in 1 2 3; do
        cat "$one" "$two" "$last" > given
        emboss_with_given -r "$page" table text

        # A page is 26 lines.
        test "$(head -n 26 pages)" = "$(tail -n +$((26 * page - 25)) expected | head -n 26)" ||
          was_refused || fault "-r $page, with $one $two $last"
      done
    done
  done
done

test "$faults" = 0
