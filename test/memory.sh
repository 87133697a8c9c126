#!/bin/sh
# Checks from C that memory stays within README.md's limits, with a capital word sign and without.
. test/common.sh
compile memory hosts/c/memory.c

limit() { sed -n "s/^| $1 | \([0-9]*\) KB |$/\1/p" README.md; }
without_sign=$(limit 'The practice table')
with_sign=$(limit 'The same with `capital_word_sign 6-6`')

# expect_fit TABLE LIMIT. With either table, a text that repeats one thing gets the smaller limit.
expect_fit() { memory "$2" "$without_sign" < "$1" || fault "memory.c failed with $1, in $2 KB"; }

section "The heap limits are enough"
expect_fit table "$without_sign" &
expect_fit signed-table "$with_sign"
