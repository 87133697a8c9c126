// An embosser's firmware, with simulated paper feed and pins. Finished sheets go to standard output
// as Unicode braille. "Driving the library" is the part to copy, and the sections after it stand in
// for what your own machine has.
#include <errno.h>
#include <fcntl.h>
#include <inttypes.h>
#include <stdarg.h>
#include <stdio.h>
#include <stdlib.h>
#include <sys/stat.h>
#include <unistd.h>
#include "braille.h"

// The command line, which never changes once it's read. A page that wasn't given is 0.
typedef struct {
  braille_Layout layout;
  int64_t piece_size, jammed_page, reprinted_page, traced_page;
  const char *table_path, *text_path, *bookmarks_path;
} Options;

// How far a reprint that the transcriber asked for has got. It only moves down this list. A restart
// after a jam doesn't move it.
typedef enum {
  NO_REPRINT,
  REPRINT_STARTING,   // It has had no page yet.
  REPRINT_CHECKING,   // Each page so far has matched its bookmark.
  REPRINT_UNCHECKED,  // The bookmarks have run out, and she hasn't been told.
  REPRINT_WARNED,
} Reprint;

// One text's way through the embosser. That takes one job, and another after a jam.
typedef struct {
  const Options *options;
  braille_Table table;
  FILE *text, *bookmarks;
  Reprint reprint;
  braille_Bookmark last_page;  // The last that a job gave, or all zeros.
  bool has_jammed;
} Run;

// What driving the library needs from the rest of the firmware.
static size_t read_text(const Run *run, int64_t offset, uint8_t *piece);
static void check_replaceable(const char *path);
static void open_bookmarks(Run *run, const char *mode);
static bool find_bookmark(const Run *run, int64_t page, braille_Bookmark *bookmark);
static void keep_bookmark(Run *run, const braille_Bookmark *bookmark);
static bool emboss(Run *run, const braille_Page *page);
static void proofread(const braille_Page *page, const braille_Table *table);
static _Noreturn void stop_run(const Run *run, const char *format, ...);

// ---- Driving the library ----

static _Noreturn void refuse(const Run *run, const braille_Problem *problem) {
  braille_Text message = braille_Problem_message(problem);
  stop_run(run, "%.*s", (int)message.size, message.data);
}

// A bookmark from the file may have fields that are out of range, which stops the call that's given
// it. So make that call inside braille_TRY, and pass its status here.
static void check_stopped(const Run *run, braille_TryStatus status) {
  if (status == braille_PANICKED) stop_run(run, "a bookmark is damaged");
  if (status != braille_RETURNED) stop_run(run, "%s", braille_stopped());
}

// Answers a job that asks for a page's bookmark.
static void give_bookmark(Run *run, braille_Job *job, int64_t page) {
  braille_Bookmark original;
  static braille_NothingOrProblem answered;
  if (find_bookmark(run, page, &original)) {
    check_stopped(run, braille_TRY(NULL, answered = braille_Job_check_next(job, &original)));
  } else {
    if (run->reprint == REPRINT_CHECKING) run->reprint = REPRINT_UNCHECKED;
    answered = braille_Job_carry_on(job);
  }
  if (answered.kind == braille_NothingOrProblem_failed) refuse(run, &answered.failed);
}

static braille_PageOrNone next_page(Run *run, braille_Job *job) {
  for (;;) {
    braille_PageOrNoneOrProblem next = braille_Job_next_page(job);
    if (next.kind == braille_PageOrNoneOrProblem_ok) return next.ok;
    if (next.failed.kind != braille_Problem_bookmark_needed) refuse(run, &next.failed);
    give_bookmark(run, job, next.failed.bookmark_needed);
  }
}

// A lost bookmark can't be told from a page that was never made, so a reprint says where its checks
// end. That comes before the new bookmark is kept, since a later reprint will trust it.
static void warn_if_unchecked(Run *run, int64_t page) {
  if (run->reprint != REPRINT_UNCHECKED) return;
  run->reprint = REPRINT_WARNED;
  fprintf(stderr,
          "page %" PRId64 ": no bookmark, so this page and those after it are new and unchecked\n",
          page);
}

// Embosses or proofreads the pages that are ready. Returns false if the paper jammed.
static bool take_pages(Run *run, braille_Job *job) {
  bool is_clear = true;
  for (braille_PageOrNone next; is_clear && (next = next_page(run, job)).is_some;) {
    if (run->reprint == REPRINT_STARTING) run->reprint = REPRINT_CHECKING;
    braille_Page *page = &next.value;
    run->last_page = braille_Page_bookmark(page);
    if (!run->options->traced_page) {
      warn_if_unchecked(run, run->last_page.number);
      keep_bookmark(run, &run->last_page);
      is_clear = emboss(run, page);
    } else if (run->last_page.number == run->options->traced_page) {
      proofread(page, &run->table);
    }
    braille_drop_Page(page);
  }
  return is_clear;
}

// The library's loop. It runs a job to the end of the text, and frees it. Returns false if the
// paper jammed first.
static bool run_job(Run *run, braille_JobOrProblem made) {
  if (made.kind == braille_JobOrProblem_failed) refuse(run, &made.failed);
  braille_Job *job = &made.ok;
  uint8_t *piece = malloc(run->options->piece_size);
  if (!piece) stop_run(run, "out of memory");

  bool is_clear = true;
  for (bool is_finished = false; is_clear && !is_finished;) {
    int64_t offset = braille_Job_wanted(job);
    size_t size = read_text(run, offset, piece);
    is_finished = size == 0;
    if (is_finished) {
      braille_NothingOrProblem ended = braille_Job_finish(job, offset);
      if (ended.kind == braille_NothingOrProblem_failed) refuse(run, &ended.failed);
    } else {
      // Whatever isn't taken is read again next time round.
      braille_IntOrProblem fed = braille_Job_feed(job, offset, (braille_Bytes){piece, size});
      if (fed.kind == braille_IntOrProblem_failed) refuse(run, &fed.failed);
    }
    is_clear = take_pages(run, job);
  }

  free(piece);
  braille_drop_Job(job);
  return is_clear;
}

static braille_JobOrProblem start_first_run(const Run *run) {
  if (!run->options->traced_page) check_replaceable(run->options->bookmarks_path);
  return braille_Job_new(&run->table, &run->options->layout);
}

static braille_JobOrProblem start_reprint(Run *run) {
  int64_t page = run->options->reprinted_page;
  open_bookmarks(run, run->options->traced_page ? "rb" : "r+b");
  run->reprint = REPRINT_STARTING;
  braille_Bookmark first;
  if (!find_bookmark(run, page, &first)) stop_run(run, "page %" PRId64 " has no bookmark", page);

  static braille_JobOrProblem made;
  check_stopped(run, braille_TRY(NULL, made = braille_Job_reprint(&run->table, &first)));
  if (first.number != page) {
    stop_run(run, "page %" PRId64 "'s bookmark is missing or out of place", page);
  }
  return made;
}

// Makes the run's pages. After a jam, a new job starts from the bookmark of the page that was lost.
static void make_pages(Run *run) {
  const Options *options = run->options;
  const braille_Bookmark *last = &run->last_page;
  braille_JobOrProblem job = options->reprinted_page ? start_reprint(run) : start_first_run(run);
  while (!run_job(run, job)) {
    fprintf(stderr, "page %" PRId64 ": jammed, restarting at line %" PRId64 " of the text\n",
            last->number, last->start.place.line);
    job = braille_Job_reprint(&run->table, last);
  }
  if (options->traced_page > last->number) {
    stop_run(run, "there are only %" PRId64 " pages", last->number);
  }
}

// ---- Stopping with a message ----

static void say(const char *format, va_list arguments) {
  vfprintf(stderr, format, arguments);
  fputc('\n', stderr);
}

static _Noreturn void die(const char *format, ...) {
  va_list arguments;
  va_start(arguments, format);
  say(format, arguments);
  va_end(arguments);
  exit(1);
}

// As `die`, but until a reprint has its first page, the message begins with the name of its file of
// bookmarks, which may well be the wrong one.
static _Noreturn void stop_run(const Run *run, const char *format, ...) {
  if (run->reprint == REPRINT_STARTING) fprintf(stderr, "%s: ", run->options->bookmarks_path);
  va_list arguments;
  va_start(arguments, format);
  say(format, arguments);
  va_end(arguments);
  exit(1);
}

// ---- The simulated hardware ----

// The paper jams once, as the page after -j is fed in.
static bool feed_sheet(Run *run, int64_t page) {
  if (page != run->options->jammed_page || run->has_jammed) return true;
  run->has_jammed = true;
  return false;
}

static void strike_pins(uint8_t dots) { printf("\xe2\xa0%c", 0x80 | dots); }
static void feed_row(void) { putchar('\n'); }
static void eject_sheet(void) { fputs("\f\n", stdout); }

// ---- What the firmware does with a page ----

// Returns false if the paper jammed.
static bool emboss(Run *run, const braille_Page *page) {
  if (!feed_sheet(run, braille_Page_number(page))) return false;

  int64_t unknown = braille_Page_unknown_count(page);
  if (unknown > 0) {
    fprintf(stderr, "page %" PRId64 ": characters that the table doesn't know: %" PRId64 "\n",
            braille_Page_number(page), unknown);
  }

  braille_Layout paper = braille_Page_bookmark(page).layout;
  for (int64_t row = 0; row < paper.height; row++) {
    braille_Bytes cells = braille_Page_row(page, row).value;
    for (size_t column = 0; column < cells.size; column++) strike_pins(cells.data[column]);
    feed_row();
  }
  eject_sheet();
  return true;
}

// Lists each cell that has dots: its row and column, where it came from, and the table's line.
static void proofread(const braille_Page *page, const braille_Table *table) {
  braille_Layout paper = braille_Page_bookmark(page).layout;
  for (int64_t row = 0; row < paper.height; row++) {
    for (int64_t column = 0; column < paper.width; column++) {
      braille_Trace trace = braille_Page_trace(page, row, column).value;
      if (trace.cell.dots == 0) continue;

      printf("%" PRId64 ",%" PRId64 "\t", row + 1, column + 1);
      strike_pins(trace.cell.dots);
      if (trace.source.is_some) {
        braille_Source source = trace.source.value;
        printf("\ttext %" PRId64 ":%" PRId64 " \"%.*s\"", source.from.line, source.from.column,
               (int)source.print.size, (const char *)source.print.data);
      } else {
        fputs("\tlayout", stdout);
      }
      braille_Str rule = braille_Table_line(table, trace.cell.rule_line).value;
      printf("\ttable %" PRId64 ": %.*s\n", trace.cell.rule_line, (int)rule.size, rule.data);
    }
  }
}

// ---- The bookmarks, which are kept in a file in the order of their pages ----

// No place in a text is past this, as braille.h says of a bookmark's `to`.
static const int64_t max_offset = INT64_C(1) << 56;

static void open_bookmarks(Run *run, const char *mode) {
  const char *path = run->options->bookmarks_path;
  run->bookmarks = path ? fopen(path, mode) : tmpfile();
  if (!run->bookmarks) die("can't open %s", path ? path : "a file for the bookmarks");
}

// Page 1 starts where its text does. The bookmark may be of any text, table and paper.
static bool is_of_first_page(const braille_Bookmark *bookmark) {
  braille_Layout paper = bookmark->layout;
  braille_Cursor start = bookmark->start;
  return bookmark->number == 1 && 0 < bookmark->to && bookmark->to <= max_offset &&
         0 < paper.width && paper.width <= braille_max_side &&
         0 < paper.height && paper.height <= braille_max_side &&
         start.place.offset == 0 && start.place.line == 1 && start.place.column == 1 &&
         start.style == braille_Style_paragraph && start.context == braille_Context_outside_word;
}

// A first run may replace only a file that's empty, or that has an earlier run's bookmarks.
static void check_replaceable(const char *path) {
  if (!path) return;
  int file = open(path, O_RDONLY | O_NONBLOCK);
  if (file < 0 && errno == ENOENT) return;
  if (file < 0) die("can't open %s", path);

  braille_Bookmark first;
  ssize_t size = pread(file, &first, sizeof first, 0);
  close(file);
  if (size < 0) die("can't read %s", path);
  if (size > 0 && !(size == sizeof first && is_of_first_page(&first))) {
    die("%s: this doesn't begin with a bookmark of page 1, so it won't be replaced", path);
  }
}

// The file vouches for what's on paper, so only a page that's about to be embossed is kept, and the
// last text's bookmarks stay until then.
static void keep_bookmark(Run *run, const braille_Bookmark *bookmark) {
  if (!run->bookmarks) {
    check_replaceable(run->options->bookmarks_path);  // It may have been saved to in mid-run.
    open_bookmarks(run, "w+b");
  }
  FILE *file = run->bookmarks;
  if (fseeko(file, (bookmark->number - 1) * sizeof *bookmark, SEEK_SET) != 0 ||
      fwrite(bookmark, sizeof *bookmark, 1, file) != 1 || fflush(file) != 0) {
    stop_run(run, "can't keep a bookmark");
  }
}

// Returns false if the page has never been made, or the file has lost its record.
static bool find_bookmark(const Run *run, int64_t page, braille_Bookmark *bookmark) {
  FILE *file = run->bookmarks;
  off_t size = fseeko(file, 0, SEEK_END) == 0 ? ftello(file) : -1;
  if (size < 0 || size % sizeof *bookmark != 0) stop_run(run, "the bookmarks are damaged");
  if (page > size / (off_t)sizeof *bookmark) return false;

  if (fseeko(file, (page - 1) * sizeof *bookmark, SEEK_SET) != 0 ||
      fread(bookmark, sizeof *bookmark, 1, file) != 1) {
    stop_run(run, "can't read a bookmark");
  }
  return true;
}

// ---- The text and the table ----

static FILE *open_file(const char *path) {
  FILE *file = fopen(path, "rb");
  if (!file) die("can't open %s", path);
  return file;
}

static bool is_same_time(struct timespec a, struct timespec b) {
  return a.tv_sec == b.tv_sec && a.tv_nsec == b.tv_nsec;
}

// The library can't tell if its pieces come from different versions of a text, and the transcriber
// may save hers at any time. So the whole run reads a copy that nobody else can reach.
static FILE *copy_text(const char *path) {
  FILE *text = open_file(path), *copy = tmpfile();
  if (!copy) die("can't open a file for a copy of the text");
  struct stat before, after;
  if (fstat(fileno(text), &before) != 0) die("can't read the text");
  off_t left = fseeko(text, 0, SEEK_END) == 0 ? ftello(text) : -1;
  if (left < 0 || fseeko(text, 0, SEEK_SET) != 0) die("can't seek in the text");

  uint8_t block[BUFSIZ];
  for (size_t size; left >= 0 && (size = fread(block, 1, sizeof block, text)) > 0; left -= size) {
    if (fwrite(block, 1, size, copy) != size || fflush(copy) != 0) die("can't copy the text");
  }
  if (ferror(text) || fstat(fileno(text), &after) != 0) die("can't read the text");
  if (left != 0 || !is_same_time(before.st_mtim, after.st_mtim) ||
      !is_same_time(before.st_ctim, after.st_ctim)) {
    die("the text has changed since the run began");
  }
  fclose(text);
  return copy;
}

// Fills `piece` with the text from `offset` on. Returns how many bytes that is, or 0 at the end.
static size_t read_text(const Run *run, int64_t offset, uint8_t *piece) {
  if (fseeko(run->text, offset, SEEK_SET) != 0) stop_run(run, "can't seek in the text");
  size_t size = fread(piece, 1, run->options->piece_size, run->text);
  if (ferror(run->text)) stop_run(run, "can't read the text");
  return size;
}

static braille_Table load_table(const char *path) {
  FILE *file = open_file(path);
  uint8_t *bytes = NULL;
  size_t size = 0;
  while (!feof(file)) {
    if (!(bytes = realloc(bytes, size + BUFSIZ))) die("out of memory");
    size += fread(bytes + size, 1, BUFSIZ, file);
    if (ferror(file)) die("can't read %s", path);
  }
  fclose(file);

  braille_TableOrBadTable parsed = braille_Table_parse((braille_Bytes){bytes, size});
  free(bytes);
  if (parsed.kind == braille_TableOrBadTable_ok) return parsed.ok;
  braille_Text message = parsed.failed.message;
  if (parsed.failed.line == 0) die("%s: %.*s", path, (int)message.size, message.data);
  die("%s:%" PRId64 ": %.*s", path, parsed.failed.line, (int)message.size, message.data);
}

// ---- The command line ----

static const char usage[] =
  "usage: embosser [OPTION]... TABLE TEXT\n"
  "  -w CELLS  cells in a row (32)\n"
  "  -h ROWS   rows on a page (25)\n"
  "  -b BYTES  size of the pieces that the text is fed in (256)\n"
  "  -j PAGE   jam the paper on this page, and restart from its bookmark\n"
  "  -k FILE   keep the pages' bookmarks in this file\n"
  "  -r PAGE   reprint from this page on, by the bookmarks that -k kept\n"
  "  -t PAGE   emboss nothing, and trace this page's cells";

static int64_t parse_positive(const char *text) {
  char *end;
  errno = 0;
  long long number = strtoll(text, &end, 10);
  if (errno || *end || number < 1) die("\"%s\" isn't a positive number", text);
  return number;
}

static bool is_same_file(const char *one_path, const char *other_path) {
  struct stat one, other;
  return stat(one_path, &one) == 0 && stat(other_path, &other) == 0 &&
         one.st_dev == other.st_dev && one.st_ino == other.st_ino;
}

static Options parse_options(int argc, char **argv) {
  Options options = {.layout = {.width = 32, .height = 25}, .piece_size = 256};
  for (int option; (option = getopt(argc, argv, "w:h:b:j:k:r:t:")) != -1;) {
    switch (option) {
      case 'w': options.layout.width = parse_positive(optarg); break;
      case 'h': options.layout.height = parse_positive(optarg); break;
      case 'b': options.piece_size = parse_positive(optarg); break;
      case 'j': options.jammed_page = parse_positive(optarg); break;
      case 'k': options.bookmarks_path = optarg; break;
      case 'r': options.reprinted_page = parse_positive(optarg); break;
      case 't': options.traced_page = parse_positive(optarg); break;
      default: die(usage);
    }
  }
  if (argc - optind != 2 || (options.reprinted_page && !options.bookmarks_path)) die(usage);
  if (options.traced_page && options.traced_page < options.reprinted_page) {
    die("page %" PRId64 " comes before the reprint", options.traced_page);
  }

  options.table_path = argv[optind];
  options.text_path = argv[optind + 1];
  if (options.bookmarks_path && (is_same_file(options.bookmarks_path, options.table_path) ||
                                 is_same_file(options.bookmarks_path, options.text_path))) {
    die("the bookmarks need a file of their own");
  }
  return options;
}

// A file would take the place of a standard stream that's closed, and so get the pages or warnings.
static void fill_closed_streams(void) {
  int file;
  do file = open("/dev/null", O_RDONLY); while (0 <= file && file <= STDERR_FILENO);
  if (file >= 0) close(file);
}

int main(int argc, char **argv) {
  const Options options = parse_options(argc, argv);
  fill_closed_streams();
  Run run = {.options = &options, .reprint = NO_REPRINT};
  run.text = copy_text(options.text_path);
  run.table = load_table(options.table_path);

  make_pages(&run);

  if (run.bookmarks) fclose(run.bookmarks);
  fclose(run.text);
  braille_drop_Table(&run.table);
  if (fflush(stdout) != 0 || ferror(stdout)) die("can't write the pages");
}
