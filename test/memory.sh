#!/bin/sh
# Checks from C that memory doesn't grow with the text, with a capital word sign and without one.
set -eu

work=$(mktemp -d)
trap 'wait; rm -rf "$work"' EXIT
stet build --lib c braille.stet -o "$work/c"
cc -O2 -Wall -Wextra -Werror -iquote "$work/c" hosts/c/memory.c "$work/c/braille_rt.c" \
  "$work/c/libbraille.a" -pthread -o "$work/memory"

"$work/memory" < practice.table &
without_sign=$!
{ cat practice.table; echo 'capital_word_sign 6-6'; } | "$work/memory"
wait "$without_sign"
