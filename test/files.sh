#!/bin/sh
# Gives the embosser files that change under it, or that aren't what it was told they are.
set -eu

work=$(mktemp -d)
trap 'rm -rf "$work"' EXIT
stet build --lib c braille.stet -o "$work/c"
compile() {
  cc -O2 -Wall -Wextra -Werror -iquote "$work/c" hosts/c/embosser.c "$work/c/braille_rt.c" \
    "$work/c/libbraille.a" -pthread "$@"
}
compile -o "$work/embosser"
compile -o "$work/meddled" -U_FORTIFY_SOURCE test/meddler.c -Wl,--wrap=fread
cp practice.table "$work/table"
cd "$work"

paragraphs() { seq "$1" "$2" | sed 's/.*/Line & of the reading.\n/'; }
faults=0
fault() {
  echo "FAILED: $1"
  faults=$((faults + 1))
}

echo "Saving the text while the output is held up changes no page"
paragraphs 1 3000 > original
./embosser table original > expected
for save in "tail -n +3 original" "true" "sed s/3000.of/3000\ if/ original"; do
  cp original text

  # The pages are several times what a pipe holds, so the embosser waits after the first few.
  { ./embosser table text || echo "status $?"; } | {
    dd bs=1 count=1 2> /dev/null
    eval "$save" > text
    cat
  } > pages
  cmp -s expected pages || fault "wrong pages, with the text saved by: $save"
done

echo "Pages that are added to the text's own file aren't embossed"
cp original text
(ulimit -f 4000 && ./embosser table text >> text) 2> log || fault "the run didn't end by itself"
cat original expected | cmp -s - text || fault "wrong pages were added to the text"

echo "Whenever and however the text is saved, each page is the original's, or the run says why not"
paragraphs 1 400 > original
./embosser -h 100 -k all table original > pages
bookmark_size=$(($(wc -c < all) / 5))
for options in "" "-j 2" "-r 2" "-r 2 -j 4" "-t 4"; do
  # Pages 3 to 5 have no bookmarks, so nothing in the library can check them.
  prepare() {
    cp original text
    touch -t 202601010000 text
    head -c $((2 * bookmark_size)) all > kept
    rm -f saved
  }
  prepare
  ./embosser -h 100 -k kept $options table text > expected 2> log

  for save in "tail -n +3 original > text" ": > text" "cat original >> text" \
    "tr g k < original 1<> text" "tr g k < original > new; mv new text"; do
    for read in $(seq 1000); do
      prepare
      status=0
      AT_READ=$read MEDDLING="$save; : > saved" ./meddled -h 100 -b 4000 -k kept $options \
        table text > pages 2> log || status=$?
      test -e saved || break

      if test "$status" = 1 && grep -q "text has changed" log; then
        head -n $((101 * $(grep -c "$(printf '\f')" pages || true))) expected | cmp -s - pages
      else
        test "$status" = 0 && cmp -s expected pages
      fi || fault "status $status or wrong pages, with \"$save\" at read $read of: $options"
    done
    test "$read" -gt 5
  done
done

echo "With a standard stream closed, nothing is written to the text's copy or the bookmarks"
{ echo @; paragraphs 1 400; } > text
./embosser table text > expected 2> log
for closed in ">&-" "<&- >&-" "2>&-" "<&- 2>&-"; do
  status=0
  (ulimit -f 4000 && eval "./embosser -k kept table text $closed") > pages 2> log || status=$?
  case $closed in
    *2*) test "$status" = 0 && cmp -s expected pages ;;
    *) test "$status" = 1 && grep -qx "can't write the pages" log ;;
  esac && ./embosser -k kept -r 1 table text 2> log | cmp -s expected - || fault "with $closed"
done

# Runs the embosser with the file "given" for its bookmarks.
emboss_with_given() {
  cp given before
  status=0
  ./embosser -k given "$@" > pages 2> log || status=$?
}
was_refused() { test "$status" = 1 && grep -q given log && test ! -s pages && cmp -s before given; }

echo "A first run doesn't replace another reading"
paragraphs 1 60 > text
./embosser -k three table text > expected
echo "Chapter two." > given
emboss_with_given table text
was_refused || fault "a reading was taken for bookmarks"

echo "A reprint is refused if the first bookmark has been cut out"
for page in 1 2; do
  tail -c $((2 * bookmark_size)) three > given
  emboss_with_given -r "$page" table text
  was_refused || fault "-r $page wasn't refused"
done

test "$faults" = 0
