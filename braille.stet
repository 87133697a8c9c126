// Turns marked text into numbered braille pages, for an embosser's C firmware.
//
// Text goes through four stages, each of which holds back only what it can't yet decide:
// bytes -> reader -> tokens -> contractor -> units -> breaker -> lines -> paginator -> pages.

import ./contractor { Contractor, Cursor, Unit }
import ./lines { Breaker, Line }
import ./page { Bookmark, Layout, Page }
import ./paginator { Paginator }
import ./reader { Reader }
import ./rules { Table }

// The most cells in a row, or rows on a page. That's over six meters of paper, so more is a
// mistake, and would take the memory of a page that size.
export const max_side = 1000

// One row of text, and one for the page's number.
const min_height = 2

// Why a call was refused. `too_narrow` and `too_short` hold the least that would do, and
// `wrong_offset` holds the offset that the job wants.
pub type Problem =
  | too_narrow(Int)
  | too_short(Int)
  | too_large
  | wrong_offset(Int)
  | already_finished
  | table_changed
  | page_changed

// Says what went wrong, in words for the transcriber.
export fn Problem.message(self) -> Text {
  match self {
    :too_narrow(width) => "this table needs rows of at least {width} cells"
    :too_short(height) => "a page needs at least {height} rows"
    :too_large => "a page can't have more than {max_side} rows, or cells in a row"
    :wrong_offset(wanted) => "text was skipped or repeated: the next byte should be number {wanted}"
    :already_finished => "the text has already ended"
    :table_changed => "the table has been edited since this page was made"
    :page_changed => "the text has changed since this page was made, or its bookmark is damaged"
  }
}

// While a job is `checking`, the next page has to have that bookmark, or the job is `refused`.
type Stage = checking(Bookmark) | running | finished | refused

// One text on its way to becoming pages. It has its own copy of the table.
pub type Job {
  table: Table,
  reader: Reader,
  contractor: Contractor,
  breaker: Breaker,
  paginator: Paginator,
  ready: Deque<Page> = Deque(),
  stage: Stage = :running,
}

// Starts at the beginning of a text.
export fn Job.new(table: Table, layout: Layout) -> Job fails Problem {
  start_at(table, layout, 1, Cursor {})
}

// Starts at the top of a page that was made before, as after a jam. Feed the same text, from
// `wanted` on, and the job makes that page and those after it.
//
// If that first page doesn't come out as it did before, `feed` or `finish` fails with
// `page_changed`, and the job gives no page at all.
export fn Job.reprint(table: Table, bookmark: Bookmark) -> Job fails Problem {
  claim if succeeds {
    result.stage == :checking(bookmark) and result.ready.is_empty()
  }

  if table.fingerprint != bookmark.table_fingerprint { fail :table_changed }
  if not bookmark.is_possible() { fail :page_changed }
  var job = start_at(table, bookmark.layout, bookmark.number, bookmark.start)
  job.stage = :checking(bookmark)
  job
}

fn start_at(table: Table, layout: Layout, number: Size, start: Cursor) -> Job fails Problem {
  narrowest = max(lines.narrowest(table), page.narrowest(table))
  if layout.width < narrowest { fail :too_narrow(narrowest) }
  if layout.height < min_height { fail :too_short(min_height) }
  if layout.width > max_side or layout.height > max_side { fail :too_large }

  Job {
    table,
    reader: Reader(start.place, start.style),
    contractor: Contractor(table, start.context),
    breaker: Breaker(table, layout.width),
    paginator: Paginator(layout, number),
  }
}

// The offset in the text of the next byte to feed.
export fn Job.wanted(self) -> Int { @reader.wanted() }

// Takes a piece of the text, which may be cut anywhere, even inside a character. `offset` is where
// the piece lies in the text, and has to be `wanted`, so that no byte is lost or doubled unnoticed.
//
// Returns how many bytes it took. It stops as soon as a page is ready, so that pages never pile up.
// Then call `next_page` until it gives none, and feed the rest.
export fn Job.feed(edit self, offset: Int, piece: [u8]) -> Size fails Problem {
  claim if succeeds { @wanted() == offset + result and result <= piece.size }
  claim if offset != (old self).wanted() { fails and identical(self, old self) }
  claim if old @stage is :checking(original) and (old @ready).is_empty() { @offers_only(original) }

  @check_offset(offset)
  for taken, byte in piece {
    invariant if old @stage is :checking(original) and (old @ready).is_empty() {
      @offers_only(original) and @stage is not :refused
    }

    if not @ready.is_empty() { return taken }
    @reader.push(byte)
    @advance(is_last: false)
    @check_reprint(is_last: false)
  }

  piece.size
}

// Ends the text, whose whole size is `size` bytes. Then `next_page` gives the last pages.
export fn Job.finish(edit self, size: Int) fails Problem {
  claim if size != (old self).wanted() { fails and identical(self, old self) }
  claim if old @stage is :checking(original) and (old @ready).is_empty() {
    @offers_only(original) and (fails or not @ready.is_empty())
  }

  @check_offset(size)
  @advance(is_last: true)
  @check_reprint(is_last: true)
  @stage = :finished
}

// Hands over the next finished page, or none if there isn't one yet.
export fn Job.next_page(edit self) -> Page? { @ready.pop_front() }

// A reprint either has its original as the next page, or has no page and hasn't given up checking.
spec fn Job.offers_only(self, original: Bookmark) -> Bool {
  if @ready.first() is some(next) { return next.bookmark() == original }
  @stage == :checking(original) or @stage is :refused
}

fn Job.check_offset(self, offset: Int) fails Problem {
  if @stage is :finished { fail :already_finished }
  if @stage is :refused { fail :page_changed }
  if offset != @wanted() { fail :wrong_offset(@wanted()) }
}

fn Job.check_reprint(edit self, is_last: Bool) fails Problem {
  :checking(original) = @stage else return
  if @ready.first()?.bookmark() == original {
    @stage = :running
  } else if is_last or not @ready.is_empty() {
    @ready.clear()
    @stage = :refused
    fail :page_changed
  }
}

// Runs each stage as far as it can go.
fn Job.advance(edit self, is_last: Bool) {
  claim @stage == old @stage and @wanted() == (old self).wanted()

  var units = List<Unit>()
  while @reader.next(is_last) is some(token) { @contractor.push(@table, token, edit units) }
  if is_last { @contractor.flush(@table, edit units) }

  var text = List<Line>()
  for unit in take units { text.append(@breaker.push(unit)) }
  if is_last and @breaker.flush() is some(line) { text.push(line) }

  for line in take text { @paginator.push(@table, line, edit @ready) }
  if is_last { @paginator.flush(@table, edit @ready) }
}
