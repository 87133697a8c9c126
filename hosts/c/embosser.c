// An embosser's firmware, with simulated paper feed and pins. Finished sheets go to standard output
// as Unicode braille.
#include <errno.h>
#include <fcntl.h>
#include <inttypes.h>
#include <stdarg.h>
#include <stdio.h>
#include <stdlib.h>
#include <sys/stat.h>
#include <unistd.h>
#include "braille.h"

static const char usage[] =
  "usage: embosser [OPTION]... TABLE TEXT\n"
  "  -w CELLS  cells in a row (32)\n"
  "  -h ROWS   rows on a page (25)\n"
  "  -b BYTES  size of the pieces that the text is fed in (256)\n"
  "  -j PAGE   jam the paper on this page, and restart from its bookmark\n"
  "  -k FILE   keep the pages' bookmarks in this file\n"
  "  -r PAGE   reprint from this page on, by the bookmarks that -k kept\n"
  "  -t PAGE   emboss nothing, and trace this page's cells";

static struct {
  braille_Layout layout;
  int64_t piece_size, jammed_page, reprinted_page, traced_page;
  const char *bookmarks_path;
} options = {.layout = {.width = 32, .height = 25}, .piece_size = 256};

// Until a reprint has its first page, a refusal names its file, which may well be the wrong one.
static bool is_starting_reprint;

static _Noreturn void die(const char *format, ...) {
  if (is_starting_reprint) fprintf(stderr, "%s: ", options.bookmarks_path);
  va_list arguments;
  va_start(arguments, format);
  vfprintf(stderr, format, arguments);
  va_end(arguments);
  fputc('\n', stderr);
  exit(1);
}

static _Noreturn void refuse(const braille_Problem *problem) {
  braille_Text message = braille_Problem_message(problem);
  die("%.*s", (int)message.size, message.data);
}

// ---- The simulated hardware ----

// The paper jams once, as this page is fed in.
static bool feed_sheet(int64_t page) {
  if (page != options.jammed_page) return true;
  options.jammed_page = 0;
  return false;
}

static void strike_pins(uint8_t dots) { printf("\xe2\xa0%c", 0x80 | dots); }
static void feed_row(void) { putchar('\n'); }
static void eject_sheet(void) { fputs("\f\n", stdout); }

// ---- The bookmarks, which are kept in a file in the order of their pages ----

static FILE *bookmarks;

static void open_bookmarks(const char *mode) {
  const char *path = options.bookmarks_path;
  bookmarks = path ? fopen(path, mode) : tmpfile();
  if (!bookmarks) die("can't open %s", path ? path : "a file for the bookmarks");
}

// Page 1 starts where its text does. The bookmark may be of any text, table and paper.
static bool is_of_first_page(const braille_Bookmark *bookmark) {
  braille_Layout paper = bookmark->layout;
  braille_Cursor start = bookmark->start;
  return bookmark->number == 1 && 0 < bookmark->to && bookmark->to <= INT64_C(1) << 56 &&
         0 < paper.width && paper.width <= braille_max_side &&
         0 < paper.height && paper.height <= braille_max_side &&
         start.place.offset == 0 && start.place.line == 1 && start.place.column == 1 &&
         start.style == braille_Style_paragraph && start.context == braille_Context_outside_word;
}

// A first run may replace only a file that's empty, or that has an earlier run's bookmarks.
static void check_replaceable(void) {
  const char *path = options.bookmarks_path;
  if (!path) return;
  int file = open(path, O_RDONLY | O_NONBLOCK);
  if (file < 0 && errno == ENOENT) return;
  if (file < 0) die("can't open %s", path);

  braille_Bookmark first;
  ssize_t size = pread(file, &first, sizeof first, 0);
  close(file);
  if (size < 0) die("can't read %s", path);
  if (size > 0 && !(size == sizeof first && is_of_first_page(&first))) {
    die("%s: this doesn't begin with a bookmark of page 1, so it won't be replaced", path);
  }
}

// The file vouches for what's on paper, so only a page that's about to be embossed is kept, and the
// last text's bookmarks stay until then.
static void keep_bookmark(const braille_Bookmark *bookmark) {
  if (!bookmarks) {
    check_replaceable();  // It may have been saved to since the run began.
    open_bookmarks("w+b");
  }
  if (fseeko(bookmarks, (bookmark->number - 1) * sizeof *bookmark, SEEK_SET) != 0 ||
      fwrite(bookmark, sizeof *bookmark, 1, bookmarks) != 1 || fflush(bookmarks) != 0) {
    die("can't keep a bookmark");
  }
}

// Returns false if the page has never been made, or the file has lost its record.
static bool find_bookmark(int64_t page, braille_Bookmark *bookmark) {
  off_t size = fseeko(bookmarks, 0, SEEK_END) == 0 ? ftello(bookmarks) : -1;
  if (size < 0 || size % sizeof *bookmark != 0) die("the bookmarks are damaged");
  if (page > size / (off_t)sizeof *bookmark) return false;

  if (fseeko(bookmarks, (page - 1) * sizeof *bookmark, SEEK_SET) != 0 ||
      fread(bookmark, sizeof *bookmark, 1, bookmarks) != 1) {
    die("can't read a bookmark");
  }
  return true;
}

// A bookmark from the file may have fields that are out of range, which stops the call that's given
// it. So make that call inside braille_TRY, and pass its status here.
static void check_stopped(braille_TryStatus status) {
  if (status == braille_PANICKED) die("a bookmark is damaged");
  if (status != braille_RETURNED) die("%s", braille_stopped());
}

// ---- What the firmware does with a page ----

// A job has asked for a bookmark that isn't in the file, so the pages from there on are new.
static bool is_past_bookmarks;

// A lost bookmark can't be told from a page that was never made, so a reprint says where its checks
// end. That comes before the new bookmark is kept, since a later reprint will trust it.
static void warn_if_unchecked(int64_t page) {
  static bool has_warned;
  if (!options.reprinted_page || !is_past_bookmarks || has_warned) return;
  has_warned = true;
  fprintf(stderr,
          "page %" PRId64 ": no bookmark, so this page and those after it are new and unchecked\n",
          page);
}

// Returns false if the paper jammed.
static bool emboss(const braille_Page *page) {
  braille_Bookmark bookmark = braille_Page_bookmark(page);
  warn_if_unchecked(bookmark.number);
  keep_bookmark(&bookmark);
  if (!feed_sheet(braille_Page_number(page))) return false;

  int64_t unknown = braille_Page_unknown_count(page);
  if (unknown > 0) {
    fprintf(stderr, "page %" PRId64 ": characters that the table doesn't know: %" PRId64 "\n",
            braille_Page_number(page), unknown);
  }

  for (int64_t row = 0; row < options.layout.height; row++) {
    braille_Bytes cells = braille_Page_row(page, row).value;
    for (size_t column = 0; column < cells.size; column++) strike_pins(cells.data[column]);
    feed_row();
  }
  eject_sheet();
  return true;
}

// Lists each cell that has dots: its row and column, where it came from, and the table's line.
static void proofread(const braille_Page *page, const braille_Table *table) {
  for (int64_t row = 0; row < options.layout.height; row++) {
    for (int64_t column = 0; column < options.layout.width; column++) {
      braille_Trace trace = braille_Page_trace(page, row, column).value;
      if (trace.cell.dots == 0) continue;

      printf("%" PRId64 ",%" PRId64 "\t", row + 1, column + 1);
      strike_pins(trace.cell.dots);
      if (trace.source.is_some) {
        braille_Source source = trace.source.value;
        printf("\ttext %" PRId64 ":%" PRId64 " \"%.*s\"", source.from.line, source.from.column,
               (int)source.print.size, (const char *)source.print.data);
      } else {
        fputs("\tlayout", stdout);
      }
      braille_Str rule = braille_Table_line(table, trace.cell.rule_line).value;
      printf("\ttable %" PRId64 ": %.*s\n", trace.cell.rule_line, (int)rule.size, rule.data);
    }
  }
}

// ---- Driving the library ----

// Takes the job's next page, and finds its bookmark first if a reprint asks for that.
static braille_PageOrNone next_page(braille_Job *job) {
  for (;;) {
    braille_PageOrNoneOrProblem next = braille_Job_next_page(job);
    if (next.kind == braille_PageOrNoneOrProblem_ok) return next.ok;
    if (next.failed.kind != braille_Problem_bookmark_needed) refuse(&next.failed);

    braille_Bookmark original;
    static braille_NothingOrProblem answered;
    if (find_bookmark(next.failed.bookmark_needed, &original)) {
      check_stopped(braille_TRY(NULL, answered = braille_Job_check_next(job, &original)));
    } else {
      is_past_bookmarks = true;
      answered = braille_Job_carry_on(job);
    }
    if (answered.kind == braille_NothingOrProblem_failed) refuse(&answered.failed);
  }
}

// Returns false if the paper jammed. `last` is left as the bookmark of the last page taken.
static bool take_pages(braille_Job *job, const braille_Table *table, braille_Bookmark *last) {
  bool is_clear = true;
  for (braille_PageOrNone next; is_clear && (next = next_page(job)).is_some;) {
    is_starting_reprint = false;
    braille_Page *page = &next.value;
    *last = braille_Page_bookmark(page);
    if (options.traced_page == 0) is_clear = emboss(page);
    else if (last->number == options.traced_page) proofread(page, table);
    braille_drop_Page(page);
  }
  return is_clear;
}

// Runs a job to the end of the text, and frees it. Returns false if the paper jammed first.
static bool run(braille_JobOrProblem made, const braille_Table *table, FILE *text,
                braille_Bookmark *last) {
  if (made.kind == braille_JobOrProblem_failed) refuse(&made.failed);
  braille_Job *job = &made.ok;
  uint8_t *piece = malloc(options.piece_size);
  if (!piece) die("out of memory");

  bool is_clear = true;
  for (bool is_finished = false; is_clear && !is_finished;) {
    int64_t offset = braille_Job_wanted(job);
    if (fseeko(text, offset, SEEK_SET) != 0) die("can't seek in the text");
    size_t size = fread(piece, 1, options.piece_size, text);
    if (ferror(text)) die("can't read the text");

    is_finished = size == 0;
    if (is_finished) {
      braille_NothingOrProblem ended = braille_Job_finish(job, offset);
      if (ended.kind == braille_NothingOrProblem_failed) refuse(&ended.failed);
    } else {
      // Whatever isn't taken is read again next time round.
      braille_IntOrProblem fed = braille_Job_feed(job, offset, (braille_Bytes){piece, size});
      if (fed.kind == braille_IntOrProblem_failed) refuse(&fed.failed);
    }
    is_clear = take_pages(job, table, last);
  }

  free(piece);
  braille_drop_Job(job);
  return is_clear;
}

static FILE *open_file(const char *path) {
  FILE *file = fopen(path, "rb");
  if (!file) die("can't open %s", path);
  return file;
}

static bool is_same_time(struct timespec a, struct timespec b) {
  return a.tv_sec == b.tv_sec && a.tv_nsec == b.tv_nsec;
}

// The library can't tell if its pieces come from different versions of a text, and the transcriber
// may save hers at any time. So the whole run reads a copy that nobody else can reach.
static FILE *copy_text(const char *path) {
  FILE *text = open_file(path), *copy = tmpfile();
  if (!copy) die("can't open a file for a copy of the text");
  struct stat before, after;
  if (fstat(fileno(text), &before) != 0) die("can't read the text");
  off_t left = fseeko(text, 0, SEEK_END) == 0 ? ftello(text) : -1;
  if (left < 0 || fseeko(text, 0, SEEK_SET) != 0) die("can't seek in the text");

  uint8_t block[BUFSIZ];
  for (size_t size; left >= 0 && (size = fread(block, 1, sizeof block, text)) > 0; left -= size) {
    if (fwrite(block, 1, size, copy) != size || fflush(copy) != 0) die("can't copy the text");
  }
  if (ferror(text) || fstat(fileno(text), &after) != 0) die("can't read the text");
  if (left != 0 || !is_same_time(before.st_mtim, after.st_mtim) ||
      !is_same_time(before.st_ctim, after.st_ctim)) {
    die("the text has changed since the run began");
  }
  fclose(text);
  return copy;
}

// A file would take the place of a standard stream that's closed, and so get the pages or warnings.
static void fill_closed_streams(void) {
  int file;
  do file = open("/dev/null", O_RDONLY); while (0 <= file && file <= STDERR_FILENO);
  if (file >= 0) close(file);
}

static braille_Table load_table(const char *path) {
  FILE *file = open_file(path);
  uint8_t *bytes = NULL;
  size_t size = 0;
  while (!feof(file)) {
    if (!(bytes = realloc(bytes, size + BUFSIZ))) die("out of memory");
    size += fread(bytes + size, 1, BUFSIZ, file);
    if (ferror(file)) die("can't read %s", path);
  }
  fclose(file);

  braille_TableOrBadTable parsed = braille_Table_parse((braille_Bytes){bytes, size});
  free(bytes);
  if (parsed.kind == braille_TableOrBadTable_ok) return parsed.ok;
  braille_Text message = parsed.failed.message;
  if (parsed.failed.line == 0) die("%s: %.*s", path, (int)message.size, message.data);
  die("%s:%" PRId64 ": %.*s", path, parsed.failed.line, (int)message.size, message.data);
}

static int64_t positive(const char *text) {
  char *end;
  errno = 0;
  long long number = strtoll(text, &end, 10);
  if (errno || *end || number < 1) die("\"%s\" isn't a positive number", text);
  return number;
}

static bool is_bookmarks_file(const char *path) {
  struct stat kept, given;
  return options.bookmarks_path && stat(options.bookmarks_path, &kept) == 0 &&
         stat(path, &given) == 0 && kept.st_dev == given.st_dev && kept.st_ino == given.st_ino;
}

// Starts a new text, or else a reprint from the bookmarks that were kept.
static braille_JobOrProblem start(const braille_Table *table) {
  if (!options.reprinted_page) {
    if (!options.traced_page) check_replaceable();
    return braille_Job_new(table, &options.layout);
  }

  open_bookmarks(options.traced_page ? "rb" : "r+b");
  is_starting_reprint = true;
  braille_Bookmark first;
  if (!find_bookmark(options.reprinted_page, &first)) {
    die("page %" PRId64 " has no bookmark", options.reprinted_page);
  }
  options.layout = first.layout;
  static braille_JobOrProblem made;
  check_stopped(braille_TRY(NULL, made = braille_Job_reprint(table, &first)));
  if (first.number != options.reprinted_page) {
    die("page %" PRId64 "'s bookmark is missing or out of place", options.reprinted_page);
  }
  return made;
}

int main(int argc, char **argv) {
  for (int option; (option = getopt(argc, argv, "w:h:b:j:k:r:t:")) != -1;) {
    switch (option) {
      case 'w': options.layout.width = positive(optarg); break;
      case 'h': options.layout.height = positive(optarg); break;
      case 'b': options.piece_size = positive(optarg); break;
      case 'j': options.jammed_page = positive(optarg); break;
      case 'k': options.bookmarks_path = optarg; break;
      case 'r': options.reprinted_page = positive(optarg); break;
      case 't': options.traced_page = positive(optarg); break;
      default: die(usage);
    }
  }
  if (argc - optind != 2 || (options.reprinted_page && !options.bookmarks_path)) die(usage);
  if (options.traced_page && options.traced_page < options.reprinted_page) {
    die("page %" PRId64 " comes before the reprint", options.traced_page);
  }
  if (is_bookmarks_file(argv[optind]) || is_bookmarks_file(argv[optind + 1])) {
    die("the bookmarks need a file of their own");
  }

  fill_closed_streams();
  FILE *text = copy_text(argv[optind + 1]);
  braille_Table table = load_table(argv[optind]);
  braille_Bookmark last = {0};
  braille_JobOrProblem job = start(&table);
  while (!run(job, &table, text, &last)) {
    fprintf(stderr, "page %" PRId64 ": jammed, restarting at line %" PRId64 " of the text\n",
            last.number, last.start.place.line);
    job = braille_Job_reprint(&table, &last);
  }
  if (options.traced_page > last.number) die("there are only %" PRId64 " pages", last.number);

  if (bookmarks) fclose(bookmarks);
  fclose(text);
  braille_drop_Table(&table);
  if (fflush(stdout) != 0 || ferror(stdout)) die("can't write the pages");
}
