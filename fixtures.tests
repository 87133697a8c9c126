// Tables and helpers that the tests share.

import ./braille { Job, Problem }
import ./contractor { Contractor, Unit }
import ./lines { Breaker, Line }
import ./page { Layout, Page }
import ./reader { Place, Reader }
import ./rules { Dots, Table }

pub const practice_text: Str = embed "practice.table"
pub const reading: [u8] = embed "hosts/c/reading.txt"

pub const story =
  "# The café\r\nMother can't find 3a… anything there, but knowledge's price is nothing.\n"

pub const long_item = "| one\n| Who kept the light at night, and who lit the lamp at six?\n| two\n"

// The narrowest paper that the practice table allows.
pub const small = Layout { width: 18, height: 3 }

pub fn practice() -> Table { Table.parse(practice_text) }

// The practice table with more lines. Those at its top are numbered from 1. If there are none
// there, those at its end are numbered from 156.
pub fn practice_with(at_top: Str = "", at_end: Str = "") -> Table {
  Table.parse(concat([at_top, if at_top.is_empty() { "" } else { "\n" }, practice_text, at_end]))
}

// The practice table with a capital word sign as line 156, and then these lines.
pub fn with_word_sign(lines: Str = "") -> Table {
  practice_with(at_end: "capital_word_sign 6-6\n{lines}")
}

// The practice table without the lines that begin with `keyword`.
pub fn practice_without(keyword: Str) -> Table {
  Table.parse(practice_text.lines().filter(line => not line.starts_with(keyword)).join("\n"))
}

// Shows cells as Unicode braille, with a space for a blank one.
fn shown(cells: [Dots]) -> Text {
  cells.map(dots => if dots == 0 { " " } else { "{pattern(0x2800 + u32(dots))}" }).join("")
}

fn pattern(code: u32) -> Char { Char.of(code) else panic("a braille pattern is a character") }

pub fn units_of(table: Table, text: [u8]) -> List<Unit> {
  var source = Reader(Place {}, :paragraph), contractor = Contractor(table, :outside_word)
  var units = List<Unit>()
  for byte in text { source.push(byte) }
  while source.next(true) is some(token) { contractor.push(table, token, edit units) }
  contractor.flush(table, edit units)
  units
}

// A text's cells, before they're broken into lines.
pub fn braille_of(text: [u8], table: Table = practice()) -> Text {
  shown(units_of(table, text).flat_map(unit => unit.cells.map(cell => cell.dots)))
}

pub fn lines_of(text: [u8], width: Size, table: Table = practice()) -> List<Line> {
  var breaker = Breaker(table, width), lines = List<Line>()
  for unit in units_of(table, text) { lines.append(breaker.push(unit)) }
  if breaker.flush() is some(line) { lines.push(line) }
  lines
}

pub fn picture(page: Page) -> List<Text> {
  var rows = List<Text>()
  while page.row(rows.size) is some(cells) { rows.push(shown(cells)) }
  rows
}

// The rows of a text that fills one page, as dot numbers, with _ for a blank cell.
pub fn dot_numbers(pages: [Page]) -> List<Text> {
  [made] = pages else panic("the text should fill one page")
  rows_of(made).filter(row => row != "")
}

// A page's rows above its number, likewise. The blank rows at the foot are left out.
pub fn rows_of(made: Page) -> List<Text> {
  var rows = List.filled_by(made.bookmark().layout.height - 1, row => {
    cells = made.row(row) else panic("a page has all its rows")
    last = cells.find_last_where(dots => dots != 0) else return ""
    cells[..last + 1].map(dots => numbers_of(dots)).join(" ")
  })

  while rows.last() == "" { _ = rows.pop() }
  rows
}

fn numbers_of(dots: u8) -> Text {
  var numbers = ""
  for dot in 1..=6 {
    if ((dots >> (dot - 1)) & 1) == 1 { numbers.add_int(dot) }
  }

  if dots == 0 { "_" } else { numbers }
}

// The pages that a job gave, and the problem that stopped it, if one did.
pub data Outcome { pages: List<Page> = [], problem: Problem? = none }

// Feeds a job the rest of `text`, in pieces whose sizes go round `sizes`. `made` is all the pages
// that have been made before, which have the bookmarks that a reprint asks for.
pub fn attempt(take job: Job, text: [u8], sizes: [Int], made: [Page]) -> Outcome {
  var outcome = Outcome {}, turn = 0
  {
    while job.wanted() < text.size {
      _ = job.feed(job.wanted(), text[job.wanted()..].first_items(sizes[turn % sizes.size]))
      turn += 1
      while next_page(edit job, made) is some(page) { outcome.pages.push(page) }
    }

    job.finish(job.wanted())
    while next_page(edit job, made) is some(page) { outcome.pages.push(page) }
  } catch problem {
    outcome.problem = problem
  }

  outcome
}

fn next_page(edit job: Job, made: [Page]) -> Page? fails Problem {
  job.next_page() catch :bookmark_needed(number) {
    if made.get(number - 1) is some(page) {
      job.check_next(page.bookmark())
    } else {
      job.carry_on()
    }

    job.next_page()
  }
}

// Returns the pages of a job that should run to its end.
pub fn run(take job: Job, text: [u8], sizes: [Int] = [1 << 30], made: [Page] = []) -> List<Page> {
  outcome = attempt(job, text, sizes, made)
  if outcome.problem is some(problem) { fail problem }
  outcome.pages
}
