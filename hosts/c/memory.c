// Feeds the library long and awkward texts from a small heap, which it mustn't outgrow or leak.
#include <stdio.h>
#include <stdlib.h>
#include <string.h>
#include "braille.h"

enum { TEXT_SIZE = 4 << 20 };

static const braille_Layout paper = {.width = 40, .height = 25};
static const char *testing = "the table";
static braille_Heap heap;
static size_t most_ever_held;

static void expect(bool is_true, const char *what) {
  if (is_true) return;
  printf("FAILED, with %s: %s\n", testing, what);
  exit(1);
}

// Inside braille_TRY, a lack of memory ends the call and not the program.
#define CALL(...) expect(braille_TRY(&heap, __VA_ARGS__) == braille_RETURNED, "a call was stopped")

typedef struct { int64_t pages, covered; size_t most_held; } Tally;

static void take_pages(braille_Job *job, Tally *tally) {
  if (heap.size > tally->most_held) tally->most_held = heap.size;
  if (heap.size > most_ever_held) most_ever_held = heap.size;
  for (;;) {
    static braille_PageOrNoneOrProblem next;
    CALL(next = braille_Job_next_page(job));
    expect(next.kind == braille_PageOrNoneOrProblem_ok, "no page is refused");
    if (!next.ok.is_some) return;

    braille_Bookmark bookmark = braille_Page_bookmark(&next.ok.value);
    expect(bookmark.number == ++tally->pages, "the pages are numbered in order");
    expect(bookmark.start.place.offset == tally->covered, "a page starts where the last ended");
    tally->covered = bookmark.to;
    CALL(braille_drop_Page(&next.ok.value));
  }
}

// Offers the whole text as one piece, and returns how many pages it makes.
static int64_t emboss(const braille_Table *table, const char *name, const char *text,
                      int64_t size) {
  static braille_JobOrProblem made;
  static braille_IntOrProblem fed;
  static braille_NothingOrProblem ended;
  testing = name;

  Tally tally = {0};
  CALL(made = braille_Job_new(table, &paper));
  expect(made.kind == braille_JobOrProblem_ok, "the job starts");
  for (volatile int64_t at = 0; at < size; at += fed.ok) {
    braille_Bytes rest = {(const uint8_t *)text + at, size - at};
    CALL(fed = braille_Job_feed(&made.ok, at, rest));
    expect(fed.kind == braille_IntOrProblem_ok && fed.ok > 0, "the text is taken");
    take_pages(&made.ok, &tally);
  }

  CALL(ended = braille_Job_finish(&made.ok, size));
  expect(ended.kind == braille_NothingOrProblem_ok, "the job ends");
  take_pages(&made.ok, &tally);
  expect(tally.covered == size, "the pages cover the text");
  CALL(braille_drop_Job(&made.ok));
  printf("%s: %ld pages, in a heap of %zu KB\n", name, (long)tally.pages, tally.most_held >> 10);
  return tally.pages;
}

// The text is `pattern` over and over, between `first` and one last byte.
static void run(const braille_Table *table, const char *name, const char *first,
                const char *pattern, char last) {
  static char text[TEXT_SIZE];
  size_t pattern_size = strlen(pattern);
  for (size_t at = 0; at < TEXT_SIZE; at++) text[at] = pattern[at % pattern_size];
  memcpy(text, first, strlen(first));
  text[TEXT_SIZE - 1] = last;
  emboss(table, name, text, TEXT_SIZE);
}

static void add_word(char *text, const char *first, const char *middle, int count,
                     const char *last) {
  strcat(text, first);
  while (count-- > 0) strcat(text, middle);
  strcat(text, last);
}

static void run_endless_texts(const braille_Table *table) {
  static char chapter[1 << 14];
  const char *paragraph =
    "The keeper lit 12 lamps, and didn't sleep until the boats came in. Mother and I waited at the "
    "café, where we could see the light go round. \"It never stops,\" she said.\n\n";
  add_word(chapter, "# A Chapter\n", paragraph, 60, "");
  run(table, "a book", "", chapter, 'a');

  run(table, "chapters of one line", "a",
      "# A Chapter\nThe keeper lit 12 lamps, and didn't sleep at the café.\n\n", 'a');
  run(table, "one word", "a", "a", 'a');
  run(table, "one gap", "a", " \n \t", 'a');
  run(table, "only scene breaks", "a", " \n# \t", 'a');
  run(table, "one scene break", "#", " ", ' ');
  run(table, "one heading", "#", " ", 'a');
  run(table, "only headings", "a", "\n# The Heading That Never Ends", 'a');
  run(table, "bad bytes", "a", "\xff\xe2\x82", 'a');
  run(table, "two bars", "||", " ", ' ');
  run(table, "one sub-item", "||", " ", 'a');
  run(table, "one endless item", "| ", "on and\n", 'a');
  run(table, "one endless group", "| aa", "|| b\n", '\n');
  run(table, "one endless list", "", "| Who kept the light?\n|| a. Tom\n|| b. Ann\n", 'a');
  run(table, "one word in capitals", "A", "A", 'A');
  run(table, "capitals up to the last letter", "A", "AB'", 'a');
  run(table, "capitals with no gap", "A", "NO-GO-", 'A');

  // Each of these is held back to its end, and then all of its cells come at once.
  static char words[1 << 14];
  add_word(words, "A", "A", 498, "A ");
  add_word(words, "A", "\U000e0001", 499, " ");
  add_word(words, "", "É\U000e0001", 249, "Éa ");
  add_word(words, "", "É", 499, "a ");
  add_word(words, "", "É\u00ad", 249, "ÉÉ ");
  run(table, "the longest words that are held back", "", words, 'A');
}

static void run_prose(const braille_Table *table) {
  const char *line = "The keeper lit the lamps, and did not sleep until the boats came in. ";
  static char text[1 << 11];
  add_word(text, "", line, 25, "");
  expect(emboss(table, "two pages of prose", text, strlen(text)) == 2, "there are two pages");
}

// Each heading fills most of a page before the words that are held back.
static void run_awkward_headings(const braille_Table *table, bool has_word_sign) {
  static char heading[1 << 13], text[20 << 13];
  add_word(heading, "# ", "a b ", 200, "");
  add_word(heading, "", "É\u00ad", 249, "ÉÉ ");
  add_word(heading, "", "É\U000e0001", 249, "ÉÉ ");
  add_word(heading, "", "É\U000e0001", 249, "Éa\n\n");
  add_word(text, "", heading, 20, "");
  int64_t pages = emboss(table, "awkward headings", text, strlen(text));
  expect(!has_word_sign || pages == 235, "there are 235 pages");
}

static uint32_t draw(uint32_t below) {
  static uint64_t state = 1;
  state = state * 6364136223846793005u + 1442695040888963407u;
  return (state >> 32) % below;
}

#define DRAW_FROM(...) \
  ((const char *[]){__VA_ARGS__})[draw(sizeof (const char *[]){__VA_ARGS__} / sizeof (char *))]

// Each kind of run needs blocks of other sizes and leaves other holes in the heap, so a mix of them
// needs more than any one does.
static void run_mix(const braille_Table *table) {
  static char text[TEXT_SIZE + (1 << 14)];
  size_t size = 0;
  while (size < TEXT_SIZE) {
    char *end = text + size;
    *end = 0;
    if (draw(3) == 0) {
      // A word that's held back to its end.
      const char *pair = DRAW_FROM("É\U000e0001", "A\U000e0001", "É\u00ad", "É\u200b", "A'", "ÉÉ");
      add_word(end, "", pair, 249, DRAW_FROM("ÉÉ", "Éa", "É😀", "ÉÉÉ"));
    } else {
      const char *scrap = DRAW_FROM("a", "a ", "a b ", "A", "É", "ÉÉ ", "THE", "mother", "1a", ",",
                                    "—", "@", "😀", "\u00ad", "\xff", "a\n\n", "a\n# ", "a\n|| ");
      add_word(end, "", scrap, 1 + draw(draw(2) ? 1000 : 40), "");
    }
    strcat(end, DRAW_FROM("", " ", " ", " ", "-", "\n\n", "\n# ", "\n| ", "\n|| "));
    size += strlen(end);
  }
  text[size++] = 'a';
  emboss(table, "a mix of awkward words", text, size);
}

// A call that's stopped frees all that's on its heap, so no later call can use that heap.
static void lose_heap(braille_Bytes source) {
  static braille_TableOrBadTable table;
  static braille_JobOrProblem made;
  testing = "a damaged bookmark";
  CALL(table = braille_Table_parse(source));

  braille_Bookmark erased;
  memset(&erased, 0xff, sizeof erased);
  expect(braille_TRY(&heap, made = braille_Job_reprint(&table.ok, &erased)) == braille_PANICKED,
         "the reprint is stopped");
  expect(braille_TRY(&heap, made = braille_Job_new(&table.ok, &paper)) == braille_HEAP_LOST,
         "the heap is lost");
}

// Takes the heap's limit in KB, and then its limit for the endless texts. Those each repeat one
// thing, so they need less than a mix may. It reads the table from standard input.
int main(int argc, char **argv) {
  expect(argc == 3 && atol(argv[1]) > 0 && atol(argv[2]) > 0, "two limits are given");
  size_t limit = atol(argv[1]) << 10, endless_limit = atol(argv[2]) << 10;
  heap.limit = limit;

  static char source[1 << 16];
  static braille_TableOrBadTable table;
  size_t size = fread(source, 1, sizeof source - 1, stdin);
  CALL(table = braille_Table_parse((braille_Bytes){(const uint8_t *)source, size}));
  expect(table.kind == braille_TableOrBadTable_ok, "it's accepted");

  run_prose(&table.ok);

  heap.limit = endless_limit;
  run_endless_texts(&table.ok);

  heap.limit = limit;
  run_awkward_headings(&table.ok, strstr(source, "capital_word_sign") != NULL);
  run_mix(&table.ok);
  expect(most_ever_held <= limit / 4 * 3, "a quarter of the limit is to spare");

  CALL(braille_drop_Table(&table.ok));
  expect(heap.blocks_in_use == 0, "everything was freed");

  lose_heap((braille_Bytes){(const uint8_t *)source, size});
  braille_free_heap(&heap);
}
