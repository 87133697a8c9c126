// Turns marked text into numbered braille pages, for an embosser's C firmware.
//
// Text goes through four stages, each of which holds back only what it can't yet decide:
// bytes -> reader -> tokens -> contractor -> units -> breaker -> lines -> paginator -> pages.

import ./contractor { Contractor, Cursor, Unit }
import ./lines { Breaker, Line }
import ./meaning { Segment, LaterBytes, LaterGlyphs }
import ./page { Bookmark, Layout, Page }
import ./paginator { Paginator }
import ./reader { Reader }
import ./rules { Table }

// The most cells in a row, or rows on a page. That's over six meters of paper, so more is a
// mistake, and would take the memory of a page that size.
export const max_side = 1000

// One row of text, and one for the page's number.
const min_height = 2

// Why a call was refused. `too_narrow` and `too_short` hold the least that would do,
// `wrong_offset` holds the offset that the job wants, and `bookmark_needed` a page's number.
pub type Problem =
  | too_narrow(Int)
  | too_short(Int)
  | too_large
  | wrong_offset(Int)
  | already_finished
  | table_changed
  | page_changed
  | bookmark_needed(Int)
  | bookmark_not_needed

// Says what went wrong, in words for the transcriber.
export fn Problem.message(self) -> Text {
  match self {
    :too_narrow(width) => "this table needs rows of at least {width} cells"
    :too_short(height) => "a page needs at least {height} rows"
    :too_large => "a page can't have more than {max_side} rows, or cells in a row"
    :wrong_offset(wanted) => "text was skipped or repeated: the next byte should be number {wanted}"
    :already_finished => "the text has already ended"
    :table_changed => "the table has been edited since this page was made"
    :page_changed => "the text has changed since this page was made, or its bookmark is damaged"
    :bookmark_needed(number) => "page {number} can't be reprinted without its bookmark"
    :bookmark_not_needed => "the job hasn't asked for a bookmark"
  }
}

// What the next page has to match. A reprint is `asking` for a page's bookmark once it has given
// out the page before, and is `refused` for good once a page has differed.
type Check = new_pages | against(Bookmark) | asking(Int) | refused

// One text on its way to becoming pages. It has its own copy of the table.
pub type Job {
  table: Table,
  reader: Reader,
  contractor: Contractor,
  breaker: Breaker,
  paginator: Paginator,
  ready: Deque<Page> = Deque(),
  check: Check = :new_pages,
  is_finished: Bool = false,
}
  claim @contractor.suits(@table) and @paginator.follows(@ready.items())

  // The paper has room for whatever the table can make.
  claim @breaker.suits(@table, @paginator.width()) and @paginator.suits(@table, @paginator.width())

// The pages that are finished, and not yet handed over.
pub spec fn Job.waiting(self) -> [Page] { @ready.items() }

// What the stages still have to put on pages, if `later` is the rest of the text.
pub spec fn Job.held_back(self, later: [u8]) -> [Segment] {
  meaning.segments_of(@paginator.held())
    + meaning.segments_of(@breaker.held())
    + unread_segments(@reader, @contractor, @table, later)
}

// What has left the contractor, and hasn't been handed over.
spec fn Job.laid_out(self) -> [Segment] {
  meaning.segments_of(@paginator.units_after(@waiting())) + meaning.segments_of(@breaker.held())
}

// All that the job has yet to hand over.
pub spec fn Job.to_come(self, later: [u8]) -> [Segment] {
  claim result == @laid_out() + unread_segments(@reader, @contractor, @table, later) by {
    meaning.segments_of_join(page.units_in(@waiting()), @paginator.held())
  }

  meaning.segments_of(page.units_in(@waiting())) + @held_back(later)
}

pub spec fn Job.next_number(self) -> Int { @paginator.first_number(@waiting()) }
pub spec fn Job.paper(self) -> Layout { @paginator.paper() }
pub spec fn Job.is_new(self) -> Bool { @check is :new_pages }
pub spec fn Job.is_open(self) -> Bool { not @is_finished and @check is not :refused }

pub spec fn is_possible_paper(table: Table, layout: Layout) -> Bool {
  max(lines.narrowest(table), page.narrowest(table)) <= layout.width <= max_side
    and min_height <= layout.height <= max_side
}

// Starts at the beginning of a text.
export fn Job.new(table: Table, layout: Layout) -> Job fails Problem {
  claim succeeds == is_possible_paper(table, layout)
  claim if succeeds {
    result.is_new()
      and result.is_open()
      and result.wanted() == 0
      and result.next_number() == 1
      and result.paper() == layout
      and every text: LaterBytes {
        result.to_come(text.bytes) == meaning.segments(table, text.bytes)
      }
  }

  start_at(table, layout, 1, Cursor {})
}

// Starts at the top of a page that was made before, as after a jam. Feed the same text, from
// `wanted` on, and the job makes that page and those after it.
//
// Each page is checked against its own bookmark, so after the first one, `next_page` asks for the
// bookmark of the next. To reprint just one page, drop the job instead.
//
// A damaged bookmark may have fields that are out of range, which stops this call or `check_next`.
// So from C, pass one that was stored only inside `braille_TRY`.
export fn Job.reprint(table: Table, bookmark: Bookmark) -> Job fails Problem {
  claim if succeeds { result.check == :against(bookmark) }

  if table.fingerprint != bookmark.table_fingerprint { fail :table_changed }
  if not bookmark.is_possible() { fail :page_changed }
  var job = start_at(table, bookmark.layout, bookmark.number, bookmark.start)
  job.check = :against(bookmark)
  job
}

fn start_at(table: Table, layout: Layout, number: Size, start: Cursor) -> Job fails Problem {
  narrowest = max(lines.narrowest(table), page.narrowest(table))
  if layout.width < narrowest { fail :too_narrow(narrowest) }
  if layout.height < min_height { fail :too_short(min_height) }
  if layout.width > max_side or layout.height > max_side { fail :too_large }

  Job {
    table,
    reader: Reader(start.place, start.style),
    contractor: Contractor(table, start.context),
    breaker: Breaker(table, layout.width),
    paginator: Paginator(layout, number),
  }
}

// The offset in the text of the next byte to feed.
export fn Job.wanted(self) -> Int { @reader.wanted() }

// Takes a piece of the text, which may be cut anywhere, even inside a character. `offset` is where
// the piece lies in the text, and has to be `wanted`, so that no byte is lost or doubled unnoticed.
// Nothing here can tell if the text was edited between two pieces, so the caller must prevent that.
//
// Returns how many bytes it took. It stops as soon as a page is ready, so that pages never pile up.
// Then call `next_page` until it gives none, and feed the rest.
export fn Job.feed(edit self, offset: Int, piece: [u8]) -> Size fails Problem {
  claim if succeeds { @wanted() == offset + result and result <= piece.size }
  claim if offset != (old self).wanted() { fails and identical(self, old self) }
  claim succeeds == ((old self).is_open() and offset == (old self).wanted())
  claim if succeeds { (result > 0) == (piece.size > 0 and (old @ready).is_empty()) }
  claim @check == old @check and @is_finished == old @is_finished
  claim @next_number() == (old self).next_number() and @paper() == (old self).paper()
  claim if succeeds {
    every later: LaterBytes {
      @to_come(later.bytes) == (old self).to_come(piece[..result] + later.bytes)
    }
  }

  @check_offset(offset)
  for taken, byte in piece {
    // Each byte that's taken moves from the text that's to come into the job.
    invariant every later: LaterBytes {
      @to_come(later.bytes) == (old self).to_come(piece[..taken] + later.bytes)
    }

    if not @ready.is_empty() { return taken }
    spec before = self
    @take_byte(byte)
    prove every later: LaterBytes {
      @to_come(later.bytes) == (old self).to_come(piece[..taken + 1] + later.bytes)
    } by {
      spec longer = LaterBytes { bytes: [byte] + later.bytes }
      prove before.to_come(longer.bytes) == (old self).to_come(piece[..taken] + longer.bytes)
    }
  }

  piece.size
}

// Ends the text, whose whole size is `size` bytes. Then `next_page` gives the last pages.
export fn Job.finish(edit self, size: Int) fails Problem {
  claim if size != (old self).wanted() { fails and identical(self, old self) }
  claim succeeds == ((old self).is_open() and size == (old self).wanted())
  claim @check == old @check
  claim @next_number() == (old self).next_number() and @paper() == (old self).paper()

  // Everything that was held back is now on a page.
  claim if succeeds {
    meaning.segments_of(page.units_in(@waiting())) == (old self).to_come([])
  }

  @check_offset(size)
  @advance(is_last: true)
  @is_finished = true
}

// Hands over the next finished page, or none if there isn't one yet.
//
// In a reprint, it fails with `page_changed` if the page differs from its bookmark or has gone, and
// then gives no more. After each page that matches, it fails with `bookmark_needed` until you call
// `check_next` or `carry_on`.
export fn Job.next_page(edit self) -> Page? fails Problem {
  // A reprint gives no page but the one whose bookmark it has, and that only once.
  claim if succeeds and result is some(made) and old @check is not :new_pages {
    old @check == :against(made.bookmark()) and @check == :asking(made.number() + 1)
  }

  // It can't end with a page unaccounted for, nor stop checking by itself.
  claim if old @is_finished and old @check is not :new_pages { fails or result is not none }
  claim (@check is :new_pages) == (old @check is :new_pages)
  claim if old @check is :asking(_) | :refused { fails and identical(self, old self) }

  // A page that's new, or that matches, is never held back.
  claim if (old @ready).first() is some(next) {
    if old @check is :new_pages or old @check == :against(next.bookmark()) {
      succeeds and identical(result, next)
    }
  }

  // The pages come in order, and none is dropped.
  claim if succeeds and result is some(made) {
    identical((old self).waiting(), [made] + @waiting())
      and made.number() == (old self).next_number()
      and made.bookmark().layout == @paper()
      and @next_number() == made.number() + 1
  } else {
    identical(@waiting(), (old self).waiting()) and @next_number() == (old self).next_number()
  }

  claim every later: LaterBytes { @held_back(later.bytes) == (old self).held_back(later.bytes) }

  match @check {
    :new_pages => {}
    :against(original) => if @ready.first()?.bookmark() == original {
      @check = :asking(original.number + 1)
    } else if @is_finished or not @ready.is_empty() {
      @check = :refused
      fail :page_changed
    }
    :asking(number) => fail :bookmark_needed(number)
    :refused => fail :page_changed
  }

  @ready.pop_front()
}

// Answers `bookmark_needed` with the bookmark that the page had when it was first made.
export fn Job.check_next(edit self, original: Bookmark) fails Problem {
  claim succeeds == (old @check is :asking(_))
  claim @check == if succeeds { :against(original) } else { old @check }

  if @check is not :asking(_) { fail :bookmark_not_needed }
  @check = :against(original)
}

// Answers `bookmark_needed` if that page has never been made, as when the paper jammed on the one
// before. It and the pages after it are then new, and have nothing to be checked against.
//
// A lost bookmark looks the same. So in a reprint that the transcriber asked for, tell her that
// these pages are unchecked, before the first of them is embossed.
export fn Job.carry_on(edit self) fails Problem {
  claim succeeds == (old @check is :asking(_))
  claim @check == if succeeds { :new_pages } else { old @check }

  if @check is not :asking(_) { fail :bookmark_not_needed }
  @check = :new_pages
}

fn Job.check_offset(self, offset: Int) fails Problem {
  if @check is :refused { fail :page_changed }
  if @is_finished { fail :already_finished }
  if offset != @wanted() { fail :wrong_offset(@wanted()) }
}

fn Job.take_byte(edit self, byte: u8) {
  claim @check == old @check and @wanted() == (old self).wanted() + 1
  claim @next_number() == (old self).next_number() and @paper() == (old self).paper()
  claim every later: LaterBytes {
    @to_come(later.bytes) == (old self).to_come([byte] + later.bytes)
  }

  @reader.push(byte)
  @advance(is_last: false)
}

// Runs each stage as far as it can go.
fn Job.advance(edit self, is_last: Bool) {
  claim @check == old @check and @wanted() == (old self).wanted()
  claim @next_number() == (old self).next_number() and @paper() == (old self).paper()

  // All that one stage gives out reaches the next.
  claim if is_last {
    meaning.segments_of(page.units_in(@waiting())) == (old self).to_come([])
  } else {
    every later: LaterBytes { @to_come(later.bytes) == (old self).to_come(later.bytes) }
  }

  units = contract(edit @reader, edit @contractor, @table, is_last)
  new_lines = break_lines(edit @breaker, units, is_last)
  paginate(edit @paginator, @table, new_lines, edit @ready, is_last)
}

fn contract(
  edit source: Reader,
  edit stage: Contractor,
  table: Table,
  is_last: Bool,
) -> List<Unit> {
  proved require stage.suits(table)
  claim stage.suits(table) and source.wanted() == (old source).wanted()
  claim contractor.are_narrow(result, table)
  claim if is_last {
    meaning.segments_of(result) == unread_segments(old source, old stage, table, [])
  } else {
    every later: LaterBytes {
      meaning.segments_of(result) + unread_segments(source, stage, table, later.bytes)
        == unread_segments(old source, old stage, table, later.bytes)
    }
  }

  var units = List<Unit>()
  while source.next(is_last) is some(token) {
    invariant every later: LaterBytes {
      if not is_last or later.bytes.size == 0 {
        meaning.segments_of(units) + unread_segments(source, stage, table, later.bytes)
          == unread_segments(old source, old stage, table, later.bytes)
      }
    }

    stage.push(table, token, edit units)
  }

  if is_last { stage.flush(table, edit units) }
  units
}

spec fn unread_segments(source: Reader, stage: Contractor, table: Table, later: [u8]) -> [Segment] {
  stage.to_come(table, meaning.glyphs_of(table, source.to_come(later)))
}

fn break_lines(edit stage: Breaker, take units: List<Unit>, is_last: Bool) -> List<Line> {
  proved require every unit in units { stage.has_room_for(unit) }
  claim every line in result { stage.fits(line) }
  claim meaning.segments_of(lines.units_in(result)) + meaning.segments_of(stage.held())
    == meaning.segments_of((old stage).held()) + meaning.segments_of(old units)
  claim if is_last { stage.held().size == 0 }

  var new_lines = List<Line>()
  for index, unit in take units {
    invariant meaning.segments_of(lines.units_in(new_lines)) + meaning.segments_of(stage.held())
      == meaning.segments_of((old stage).held()) + meaning.segments_of((old units)[..index])

    new_lines.append(stage.push(unit))
  }

  if is_last and stage.flush() is some(line) { new_lines.push(line) }
  new_lines
}

fn paginate(
  edit stage: Paginator,
  table: Table,
  take new_lines: List<Line>,
  edit pages: Deque<Page>,
  is_last: Bool,
) {
  proved require stage.suits(table, stage.width())
    and page.fit_across(new_lines, table, stage.width())
  claim stage.suits(table, (old stage).width())
  claim paginator.keeps_order(old stage, (old pages).items(), stage, pages.items())
  spec all = (old stage).units_after((old pages).items()) + lines.units_in(old new_lines)
  claim identical(stage.units_after(pages.items()), all)
  claim if is_last { stage.held().size == 0 } else { Paginator.flush never called }

  for index, line in take new_lines {
    invariant identical(
      stage.units_after(pages.items()),
      (old stage).units_after((old pages).items()) + lines.units_in((old new_lines)[..index]),
    )

    stage.push(table, line, edit pages)
  }

  if is_last { stage.flush(table, edit pages) }
}
