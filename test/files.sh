#!/bin/sh
# Gives the embosser files that change under it, or that aren't what it was told they are.
set -eu

work=$(mktemp -d)
trap 'rm -rf "$work"' EXIT
stet build --lib c braille.stet -o "$work/c"
compile() {
  cc -O2 -Wall -Wextra -Werror -iquote "$work/c" hosts/c/embosser.c "$work/c/braille_rt.c" \
    "$work/c/libbraille.a" -pthread "$@"
}
compile -o "$work/embosser"
cp practice.table "$work/table"
cd "$work"

paragraphs() { seq "$1" "$2" | sed 's/.*/Line & of the reading.\n/'; }
faults=0
fault() {
  echo "FAILED: $1"
  faults=$((faults + 1))
}

echo "Saving the text while the output is held up changes no page"
paragraphs 1 3000 > original
./embosser table original > expected
for save in "tail -n +3 original" "true" "sed s/3000.of/3000\ if/ original"; do
  cp original text

  # The pages are several times what a pipe holds, so the embosser waits after the first few.
  { ./embosser table text || echo "status $?"; } | {
    dd bs=1 count=1 2> /dev/null
    eval "$save" > text
    cat
  } > pages
  cmp -s expected pages || fault "wrong pages, with the text saved by: $save"
done

echo "Pages that are added to the text's own file aren't embossed"
cp original text
(ulimit -f 4000 && ./embosser table text >> text) 2> log || fault "the run didn't end by itself"
cat original expected | cmp -s - text || fault "wrong pages were added to the text"

test "$faults" = 0
