#!/bin/sh
# Runs README.md's example, so that it stays as it's shown.
. test/common.sh

# Prints the code blocks of this kind that are under "Try it".
blocks() {
  sed -n '/^## Try it$/,/^## /p' "$project/README.md" | sed -n "/^\`\`\`$1\$/,/^\`\`\`\$/p" |
    grep -v '^```'
}

section "README.md's example runs as it's shown"
cp -R "$project"/*.stet "$project/practice.table" "$project/hosts" .
blocks sh > example.sh
blocks text | grep . > expected
attempt sh -e example.sh
expect succeeded

# README.md shows a form feed as an empty line, or not at all after the last page.
tr -d '\f' < pages | grep . > shown
expect diff expected shown
