# What the scripts share. Each begins with `. test/common.sh`, in the project's folder.
set -eu

project=$PWD
work=$(mktemp -d)
PATH=$work:$PATH

# ---- Checks ----

# A fault doesn't end the script, but makes it fail when it does end.
fault() { printf 'FAILED: %s (last run: %s)\n' "$1" "${last_run-none}" | tee -a "$work/faults"; }
expect() { "$@" || fault "$*"; }

finish() {
  outcome=$?
  wait
  if test -e "$work/faults"; then outcome=1; fi
  rm -rf "$work"
  exit "$outcome"
}
trap finish EXIT

# Each section has a new folder with just these files, so it can't rely on what another left.
section() {
  echo "$1"
  cd "$(mktemp -d "$work/section.XXXXXX")"
  cp "$project"/hosts/c/reading.* "$project"/hosts/c/worksheet.* .
  cp "$project/practice.table" table
  { cat table; echo 'capital_word_sign 6-6'; } > signed-table
}

# ---- The build ----

# compile NAME SOURCE... makes a program that uses the library, and is then run by its NAME.
compile() {
  name=$1
  shift
  cc -O2 -Wall -Wextra -Werror -iquote "$work/c" "$@" "$work/c/braille_rt.c" \
    "$work/c/libbraille.a" -pthread -o "$work/$name"
}

stet build --lib c braille.stet -o "$work/c"
compile embosser hosts/c/embosser.c
compile bookmark-bytes test/bookmark_bytes.c

# ---- Running the embosser ----

# Runs a command, and keeps its $status, its standard output in "pages" and its messages in "log".
attempt() {
  last_run=$*
  status=0
  "$@" > pages 2> log || status=$?
}

succeeded() { test "$status" = 0; }
stopped() { test "$status" = 1; }
refused() { stopped && test ! -s pages; }
logged() { grep -qxF "$1" log; }
mentioned() { grep -qF "$1" log; }

# A run that has to succeed.
emboss() {
  attempt embosser "$@"
  expect succeeded
}

# expect_refusal LINE ARGUMENT... is a run that has to emboss nothing, and to log this line.
expect_refusal() {
  message=$1
  shift
  attempt embosser "$@"
  expect refused
  expect logged "$message"
}

# ---- Pages and bookmarks ----

# pages_of FILE [FIRST [LAST]] prints those pages. Each ends with a line that has a form feed.
pages_of() {
  awk -v first="${2-1}" -v last="${3-}" '
    BEGIN { page = 1 }
    first <= page && (last == "" || page <= last + 0)
    /\f/ { page++ }' "$1"
}

page_count() { awk '/\f/ { pages++ } END { print pages + 0 }' "$1"; }

# gave FILE [FIRST [LAST]] says that the last run embossed just those pages.
gave() { pages_of "$@" | cmp -s - pages; }

# Lists where a field's bytes are in a bookmark, from its lowest to its highest.
bytes_of() { bookmark-bytes "$1"; }
bookmark_size=$(bytes_of whole | wc -l)

# bookmarks_of FILE FIRST LAST prints the bookmarks of those pages.
bookmarks_of() {
  dd if="$1" bs="$bookmark_size" skip=$(($2 - 1)) count=$(($3 - $2 + 1)) status=none
}

# with_byte FILE OFFSET BYTE prints the file with one byte changed.
with_byte() {
  head -c "$2" "$1"
  printf "$3"
  tail -c +$(($2 + 2)) "$1"
}

# filled SIZE BYTE prints that many of the byte.
filled() { head -c "$1" /dev/zero | tr '\0' "$2"; }
