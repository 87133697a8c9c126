// Feeds the library long and awkward texts from a small heap, which it mustn't outgrow or leak.
#include <stdio.h>
#include <stdlib.h>
#include <string.h>
#include "braille.h"

enum { TEXT_SIZE = 4 << 20, HEAP_LIMIT = 1 << 20 };

static const char *testing = "the table";
static braille_Heap heap = {.limit = HEAP_LIMIT};

static void expect(bool is_true, const char *what) {
  if (is_true) return;
  printf("FAILED, with %s: %s\n", testing, what);
  exit(1);
}

// Inside braille_TRY, a lack of memory ends the call and not the program.
#define CALL(...) expect(braille_TRY(&heap, __VA_ARGS__) == braille_RETURNED, "a call was stopped")

typedef struct { int64_t pages, covered; size_t most_held; } Tally;

static void take_pages(braille_Job *job, Tally *tally) {
  if (heap.size > tally->most_held) tally->most_held = heap.size;
  for (;;) {
    static braille_PageOrNoneOrProblem next;
    CALL(next = braille_Job_next_page(job));
    expect(next.kind == braille_PageOrNoneOrProblem_ok, "no page is refused");
    if (!next.ok.is_some) return;

    braille_Bookmark bookmark = braille_Page_bookmark(&next.ok.value);
    expect(bookmark.number == ++tally->pages, "the pages are numbered in order");
    expect(bookmark.start.place.offset == tally->covered, "a page starts where the last ended");
    tally->covered = bookmark.to;
    CALL(braille_drop_Page(&next.ok.value));
  }
}

// The text is `pattern` over and over, between `first` and one last byte. It's all offered as one
// piece.
static void run(const braille_Table *table, const char *name, const char *first,
                const char *pattern, char last) {
  static uint8_t text[TEXT_SIZE];
  static braille_JobOrProblem made;
  static braille_IntOrProblem fed;
  static braille_NothingOrProblem ended;
  testing = name;
  size_t pattern_size = strlen(pattern);
  for (size_t at = 0; at < TEXT_SIZE; at++) text[at] = pattern[at % pattern_size];
  memcpy(text, first, strlen(first));
  text[TEXT_SIZE - 1] = last;

  Tally tally = {0};
  CALL(made = braille_Job_new(table, &(braille_Layout){.width = 40, .height = 25}));
  expect(made.kind == braille_JobOrProblem_ok, "the job starts");
  for (volatile int64_t at = 0; at < TEXT_SIZE; at += fed.ok) {
    CALL(fed = braille_Job_feed(&made.ok, at, (braille_Bytes){text + at, TEXT_SIZE - at}));
    expect(fed.kind == braille_IntOrProblem_ok && fed.ok > 0, "the text is taken");
    take_pages(&made.ok, &tally);
  }

  CALL(ended = braille_Job_finish(&made.ok, TEXT_SIZE));
  expect(ended.kind == braille_NothingOrProblem_ok, "the job ends");
  take_pages(&made.ok, &tally);
  expect(tally.covered == TEXT_SIZE, "the pages cover the text");
  CALL(braille_drop_Job(&made.ok));
  printf("%s: %ld pages, in a heap of %zu KB\n", name, (long)tally.pages, tally.most_held >> 10);
}

static void add_word(char *text, const char *first, const char *middle, int count,
                     const char *last) {
  strcat(text, first);
  while (count-- > 0) strcat(text, middle);
  strcat(text, last);
}

// Reads the table from standard input.
int main(void) {
  static uint8_t source[1 << 16];
  static braille_TableOrBadTable table;
  size_t size = fread(source, 1, sizeof source, stdin);
  CALL(table = braille_Table_parse((braille_Bytes){source, size}));
  expect(table.kind == braille_TableOrBadTable_ok, "it's accepted");

  run(&table.ok, "a book", "a",
      "# A Chapter\nThe keeper lit 12 lamps, and didn't sleep at the café.\n\n", 'a');
  run(&table.ok, "one word", "a", "a", 'a');
  run(&table.ok, "one gap", "a", " \n \t", 'a');
  run(&table.ok, "only scene breaks", "a", " \n# \t", 'a');
  run(&table.ok, "one scene break", "#", " ", ' ');
  run(&table.ok, "one heading", "#", " ", 'a');
  run(&table.ok, "only headings", "a", "\n# The Heading That Never Ends", 'a');
  run(&table.ok, "bad bytes", "a", "\xff\xe2\x82", 'a');
  run(&table.ok, "two bars", "||", " ", ' ');
  run(&table.ok, "one sub-item", "||", " ", 'a');
  run(&table.ok, "one endless item", "| ", "on and\n", 'a');
  run(&table.ok, "one endless group", "| aa", "|| b\n", '\n');
  run(&table.ok, "one endless list", "", "| Who kept the light?\n|| a. Tom\n|| b. Ann\n", 'a');
  run(&table.ok, "one word in capitals", "A", "A", 'A');
  run(&table.ok, "capitals up to the last letter", "A", "AB'", 'a');
  run(&table.ok, "capitals with no gap", "A", "NO-GO-", 'A');

  // Each of these is held back to its end, and then all of its cells come at once.
  static char words[1 << 14];
  add_word(words, "A", "A", 498, "A ");
  add_word(words, "A", "\U000e0001", 499, " ");
  add_word(words, "", "É\U000e0001", 249, "Éa ");
  add_word(words, "", "É", 499, "a ");
  add_word(words, "", "É\u00ad", 249, "ÉÉ ");
  run(&table.ok, "the longest words that are held back", "", words, 'A');

  CALL(braille_drop_Table(&table.ok));
  expect(heap.blocks_in_use == 0, "everything was freed");
  braille_free_heap(&heap);
}
