#!/bin/sh
# Builds the library for C, and drives it through the simulated embosser.
set -eu

work=$(mktemp -d)
trap 'rm -rf "$work"' EXIT
stet build --lib c braille.stet -o "$work/c"
compile() {
  cc -O2 -Wall -Wextra -Werror -iquote "$work/c" "hosts/c/$1.c" "$work/c/braille_rt.c" \
    "$work/c/libbraille.a" -pthread -o "$work/$1"
}
compile embosser

text=hosts/c/reading.txt
emboss() { "$work/embosser" -h 8 "$@" 2> "$work/log"; }
logged() { grep -qxF "$1" "$work/log"; }
refused() {
  status=0
  emboss "$@" || status=$?
  test "$status" = 1
}

echo "The pages are right, in pieces of any size"
for size in 1 2 7 256 100000; do
  emboss -b "$size" practice.table "$text" > "$work/pages"
  cmp "$work/pages" hosts/c/reading.braille
  logged "page 3: characters that the table doesn't know: 1"
done

echo "A jam on any page changes nothing"
for page in 1 2 3; do
  emboss -j "$page" practice.table "$text" > "$work/pages"
  cmp "$work/pages" hosts/c/reading.braille
  grep -q "^page $page: jammed" "$work/log"
done

echo "A reprint checks each of its pages"
emboss -k "$work/bookmarks" practice.table "$text" > "$work/pages"
emboss -k "$work/bookmarks" -r 2 practice.table "$text" > "$work/pages"
sed -n '10,$p' hosts/c/reading.braille | cmp - "$work/pages"
sed 's/warmer/colder/' "$text" > "$work/changed"
refused -k "$work/bookmarks" -r 2 practice.table "$work/changed" > "$work/pages"
sed -n '10,18p' hosts/c/reading.braille | cmp - "$work/pages"
logged "the text has changed since this page was made, or its bookmark is damaged"

echo "Bookmarks that were kept before there were items still work"
for page in 1 2 3; do
  cp hosts/c/reading.bookmarks "$work/old"
  emboss -k "$work/old" -r "$page" practice.table "$text" > "$work/pages"
  tail -n +$((9 * page - 8)) hosts/c/reading.braille | cmp - "$work/pages"
done

echo "The worksheet's pages are right, and so is a reprint from each"
worksheet() { emboss -w 24 -h 11 -k "$work/kept" "$@" practice.table hosts/c/worksheet.txt; }
for options in "-b 1" "-j 2" ""; do
  worksheet $options > "$work/pages"
  cmp "$work/pages" hosts/c/worksheet.braille
done
for page in 1 2 3; do
  worksheet -r "$page" > "$work/pages"
  tail -n +$((12 * page - 11)) hosts/c/worksheet.braille | cmp - "$work/pages"
done

echo "A run that embosses nothing changes no file"
mkdir "$work/before"
cp practice.table "$work/before/table"
cp "$text" "$work/changed" "$work/bookmarks" "$work/before"
: > "$work/before/empty"
bookmark_size=$(($(wc -c < "$work/bookmarks") / 3))
head -c $((2 * bookmark_size)) "$work/bookmarks" > "$work/before/two-bookmarks"
harmful=0
for kept in bookmarks two-bookmarks changed table; do
  for source in reading.txt changed empty .; do
    for options in "" "-w 10" "-t 1" "-t 9" "-h 5 -t 2" "-r 3" "-r 9" "-r 2 -t 2" "-r 3 -t 9"; do
      rm -rf "$work/after"
      cp -R "$work/before" "$work/after"
      emboss -k "$work/after/$kept" $options "$work/after/table" "$work/after/$source" \
        > "$work/pages" || test $? = 1

      # One that does emboss may change its bookmarks, but not its text or table.
      if grep -q "$(printf '\f')" "$work/pages"; then
        case $kept in table | "$source") ;; *) cp "$work/before/$kept" "$work/after" ;; esac
      fi
      if ! diff -r "$work/before" "$work/after" > /dev/null; then
        echo "a file was changed by: -k $kept $options table $source"
        harmful=$((harmful + 1))
      fi
    done
  done
done
test "$harmful" = 0

echo "Proofreading an edited text doesn't make its pages pass for the originals"
emboss -k "$work/bookmarks" -t 3 practice.table "$work/changed" > "$work/trace"
refused -k "$work/bookmarks" -r 3 practice.table "$work/changed" > "$work/pages"
test ! -s "$work/pages"

echo "A reprint says when its bookmarks have run out, and keeps the new ones"
unchecked() { echo "page $1: no bookmark, so this page and those after it are new and unchecked"; }
not_warned() { ! grep -q unchecked "$work/log"; }
emboss practice.table "$work/changed" | sed -n '10,$p' > "$work/expected"
head -c $((2 * bookmark_size)) "$work/bookmarks" > "$work/cut"
emboss -k "$work/cut" -r 2 practice.table "$work/changed" > "$work/pages"
cmp "$work/expected" "$work/pages"
logged "$(unchecked 3)"
emboss -k "$work/cut" -r 2 practice.table "$work/changed" > "$work/pages"
cmp "$work/expected" "$work/pages"
not_warned

echo "It doesn't say so of pages that it checks, and nor does a first run"
for options in "-r 2" "-r 2 -j 3"; do
  emboss -k "$work/bookmarks" $options practice.table "$text" > "$work/pages"
  sed -n '10,$p' hosts/c/reading.braille | cmp - "$work/pages"
  not_warned
done
emboss -j 2 practice.table "$text" > "$work/pages"
not_warned

echo "Each page of a reprint is the original, or comes after one warning that it's unchecked"
cat "$text" "$text" > "$work/longer"
head -n 7 "$text" > "$work/shorter"
sed 's/keeper/miller/' "$text" > "$work/changed-early"
untold=0
for source in "$text" "$work/changed" "$work/changed-early" "$work/longer" "$work/shorter"; do
  emboss practice.table "$source" > "$work/fresh"
  for kept in 1 2 3; do
    for first in $(seq "$kept"); do
      for jam in 1 2 3 4 5 9; do
        # Both streams go to one file, a line at a time, to show which came first.
        head -c $((kept * bookmark_size)) "$work/bookmarks" > "$work/cut"
        stdbuf -oL "$work/embosser" -k "$work/cut" -r "$first" -j "$jam" practice.table "$source" \
          > "$work/both" 2>&1 || test $? = 1
        grep -v -e jammed -e "doesn't know" -e "has changed" "$work/both" > "$work/seen" || true

        # A page is 9 lines.
        skipped=$((9 * (first - 1)))
        last=$((first - 1 + $(grep -c "$(printf '\f')" "$work/seen" || true)))
        {
          head -n $((9 * (last < kept ? last : kept))) hosts/c/reading.braille
          if test "$last" -gt "$kept"; then
            unchecked $((kept + 1))
            tail -n +$((9 * kept + 1)) "$work/fresh"
          fi
        } | tail -n +$((skipped + 1)) > "$work/expected"
        if ! cmp -s "$work/expected" "$work/seen"; then
          echo "wrong pages or warning, with $kept bookmarks: -r $first -j $jam ${source##*/}"
          untold=$((untold + 1))
        fi
      done

      # Proofreading embosses nothing, so it has nothing to warn of.
      head -c $((kept * bookmark_size)) "$work/bookmarks" > "$work/cut"
      emboss -k "$work/cut" -r "$first" -t 3 practice.table "$source" > "$work/trace" || test $? = 1
      not_warned
    done
  done
done
test "$untold" = 0

echo "Whichever byte of a bookmark is damaged, a reprint is right or is refused"
sed -n '10,$p' hosts/c/reading.braille > "$work/original"
wrong=0
for at in $(seq "$bookmark_size" $((3 * bookmark_size - 1))); do
  for byte in '\000' '\002' '\377'; do
    cp "$work/bookmarks" "$work/damaged"
    printf "$byte" | dd of="$work/damaged" bs=1 seek="$at" conv=notrunc 2> /dev/null
    status=0
    emboss -k "$work/damaged" -r 2 practice.table "$text" > "$work/pages" || status=$?

    # A refusal comes just before the page whose bookmark it is. A page is 9 lines.
    rows=$((status == 1 ? 9 * (at / bookmark_size - 1) : 18))
    if test "$status" -gt 1 || ! head -n "$rows" "$work/original" | cmp -s - "$work/pages"; then
      echo "status $status or wrong pages, with byte $at damaged"
      wrong=$((wrong + 1))
    fi
  done
done
test "$wrong" = 0

echo "A bookmark that reads as erased flash is refused"
head -c "$bookmark_size" /dev/zero | tr '\0' '\377' > "$work/damaged"
refused -k "$work/damaged" -r 1 practice.table "$text"
logged "$work/damaged: a bookmark is damaged"

echo "A cell is traced to its source and its rule"
emboss -t 1 practice.table "$text" > "$work/trace"
line=$(grep -n '^anywhere mother' practice.table | cut -d: -f1)
grep -qxF "$(printf '2,5\t⠍\ttext 3:1 "Mother"\ttable %s: anywhere mother 5-134' "$line")" "$work/trace"

echo "A reprint traces each of its pages as the first run does, and refuses any other"
for page in 1 2 3 4; do
  for first in 1 2 3; do
    if test "$page" -lt "$first" || test "$page" = 4; then
      refused -k "$work/bookmarks" -r "$first" -t "$page" practice.table "$text"
    else
      emboss -t "$page" practice.table "$text" > "$work/trace"
      emboss -k "$work/bookmarks" -r "$first" -t "$page" practice.table "$text" > "$work/again"
      test -s "$work/trace"
      cmp "$work/trace" "$work/again"
    fi
  done
done

echo "A page that a reprint doesn't reach can't be traced"
refused -k "$work/bookmarks" -r 2 -t 1 practice.table "$text"
logged "page 1 comes before the reprint"

echo "An edit to the table is used, and a mistake in it is pointed out"
{ echo 'letter ñ 45-12456-1345'; cat practice.table; } > "$work/edited"
emboss "$work/edited" "$text" > "$work/pages"
grep -qF '⠠⠝⠊⠘⠻⠝⠁' "$work/pages"
test ! -s "$work/log"
{ echo 'word'; cat practice.table; } > "$work/edited"
refused "$work/edited" "$text"
logged "$work/edited:1: write: word LETTERS DOTS"
refused -w 10 practice.table "$text"
logged "this table needs rows of at least 18 cells"

echo "However many spaces follow a #, it's a heading's mark only if words follow them"
printf '#%4000000s' '' > "$work/spaces"
emboss practice.table "$work/spaces" > "$work/pages"
test "$(wc -l < "$work/pages")" = 9
head -n 1 "$work/pages" | grep -qx '⠀⠀⠸⠹\(⠀\)*'
printf a >> "$work/spaces"
emboss practice.table "$work/spaces" > "$work/pages"
head -n 1 "$work/pages" | grep -qx '\(⠀\)\{15\}⠁\(⠀\)\{16\}'

echo "However many spaces follow ||, it marks a sub-item only if words follow them"
printf '||%4000000s' '' > "$work/spaces"
emboss practice.table "$work/spaces" > "$work/pages"
test "$(wc -l < "$work/pages")" = 9
head -n 1 "$work/pages" | grep -qx '⠀⠀⠈⠿⠁⠃⠙⠈⠿⠈⠿⠁⠃⠙⠈⠿\(⠀\)*'
logged "page 1: characters that the table doesn't know: 2"
printf a >> "$work/spaces"
emboss practice.table "$work/spaces" > "$work/pages"
head -n 1 "$work/pages" | grep -qx '⠀⠀⠁\(⠀\)*'

echo "An endless group fills every page but the last"
{ echo '| a'; yes '|| b' | head -n 500000; } > "$work/group"
emboss -w 18 -h 12 practice.table "$work/group" > "$work/pages"
test "$(grep -c '^⠀⠀⠰⠃' "$work/pages")" = 500000
test "$(grep -c "$(printf '\f')" "$work/pages")" = $(((500001 + 10) / 11))
test "$(head -n -13 "$work/pages" | grep -cx '\(⠀\)*')" = 0

echo "A word in capitals gets one sign, which is traced, and isn't repeated after a jam"
{ cat practice.table; echo 'capital_word_sign 6-6'; } > "$work/signed"
printf 'THE END %0400d' 0 | tr 0 Z > "$work/capitals"
emboss -k "$work/kept" "$work/signed" "$work/capitals" > "$work/expected"
head -n 1 "$work/expected" | grep -qx '⠀⠀⠠⠠⠮⠀⠠⠠⠢⠙\(⠀\)*'
test "$(grep -o '⠠' "$work/expected" | wc -l)" = 6
emboss -b 1 -j 2 "$work/signed" "$work/capitals" > "$work/pages"
cmp "$work/expected" "$work/pages"
grep -q "^page 2: jammed" "$work/log"
emboss -k "$work/kept" -r 2 "$work/signed" "$work/capitals" > "$work/pages"
tail -n +10 "$work/expected" | cmp - "$work/pages"
emboss -t 1 "$work/signed" "$work/capitals" > "$work/trace"
grep -qxF "$(printf '1,3\t⠠\ttext 1:1 "THE"\ttable 156: capital_word_sign 6-6')" "$work/trace"

echo "A reprint uses the original's paper, and leaves its bookmarks as they were"
emboss -k "$work/marks" practice.table "$text" > "$work/pages"
cp "$work/marks" "$work/marks-before"
emboss -w 40 -h 25 -k "$work/marks" -r 2 practice.table "$text" > "$work/pages"
sed -n '10,$p' hosts/c/reading.braille | cmp - "$work/pages"
cmp "$work/marks-before" "$work/marks"

echo "A reprint is refused if the table was edited, or the page has no bookmark"
{ cat practice.table; echo '# checked'; } > "$work/edited"
refused -k "$work/marks" -r 2 "$work/edited" "$text" > "$work/pages"
logged "$work/marks: the table has been edited since this page was made"
refused -k "$work/marks" -r 4 practice.table "$text" >> "$work/pages"
logged "$work/marks: page 4 has no bookmark"
test ! -s "$work/pages"
cmp "$work/marks-before" "$work/marks"

echo "A trace that isn't of a reprint ignores the file after -k"
echo "Chapter two." > "$work/other"
emboss -t 1 practice.table "$text" > "$work/trace"
emboss -k "$work/other" -t 1 practice.table "$text" > "$work/again"
cmp "$work/trace" "$work/again"
echo "Chapter two." | cmp - "$work/other"

echo "A wrong option, a page past the last and a table that lacks a line are explained"
refused -w 0 practice.table "$text" > "$work/pages"
logged "\"0\" isn't a positive number"
refused -r 1 practice.table "$text" >> "$work/pages"
logged "usage: embosser [OPTION]... TABLE TEXT"
refused -t 4 practice.table "$text" >> "$work/pages"
logged "there are only 3 pages"
grep -v '^number_sign' practice.table > "$work/short"
refused "$work/short" "$text" >> "$work/pages"
logged "$work/short: the table has no number_sign"
test ! -s "$work/pages"
