#!/bin/sh
# Checks from C that memory stays within README.md's limits, with a capital word sign and without.
set -eu

work=$(mktemp -d)
trap 'wait; rm -rf "$work"' EXIT
stet build --lib c braille.stet -o "$work/c"
cc -O2 -Wall -Wextra -Werror -iquote "$work/c" hosts/c/memory.c "$work/c/braille_rt.c" \
  "$work/c/libbraille.a" -pthread -o "$work/memory"

limit() { sed -n "s/^| $1 | \([0-9]*\) KB |$/\1/p" README.md; }
"$work/memory" "$(limit 'The practice table')" < practice.table &
without_sign=$!
{ cat practice.table; echo 'capital_word_sign 6-6'; } > "$work/signed"
"$work/memory" "$(limit 'The same with `capital_word_sign 6-6`')" < "$work/signed"
wait "$without_sign"
