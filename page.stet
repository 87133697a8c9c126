// A finished page, and where each of its cells came from.

import xxh { Xxh64 }
import ./contractor { Cause, Cell, Cursor, Unit }
import ./lines { Line }
import ./reader { Place }
import ./rules { Dots, Table }

// The paper's size: cells in a row, and rows on a page. The last row holds the page's number.
pub data Layout { width: Int, height: Int }

// The source bytes from `from.offset` up to `to`. `print` is those bytes, but is empty for spacing
// and marks. It's borrowed from the page.
pub data Source { from: Place, to: Size, print: [u8] }

// `source` is none for a cell that only the layout put there, such as the page's number.
pub data Trace { cell: Cell, source: Source? = none }

// A row has `margin` blank cells, then its units' cells, then `tail`, and is blank after that.
type Row {
  margin: Size = 0,
  margin_cause: Cause = :blank,
  units: List<Unit> = [],
  tail: List<Cell> = [],
}

spec fn Row.cells_needed(self) -> Int {
  @margin + lines.cells_needed(@units) - lines.indent(@units) + @tail.size
}

// The blank cells that a row must begin with, or none if it isn't an item's.
spec fn item_margin(units: [Unit]) -> Int? {
  first = try units.first()
  match first.gap {
    some(:opens(:item)) => 0
    some(:opens(:sub_item)) => 2
    some(:opens(_)) => none
    else => if first.start.style is :item | :sub_item { 4 } else { none }
  }
}

spec fn Row.keeps_margin(self) -> Bool {
  lines.is_one_block(@units) and if item_margin(@units) is some(margin) { @margin == margin }
}

fn Row.width(self) -> Int {
  claim result == @cells_needed()

  @margin + @units[lines.first_shown(@units)..].sum(unit => unit.cells.size) + @tail.size
}

// The column of a unit's first cell.
spec fn Row.column_of(self, index: Int) -> Int {
  require lines.first_shown(@units) <= index <= @units.size

  @margin + @units[lines.first_shown(@units)..index].sum(unit => unit.cells.size)
}

fn Row.trace(self, column: Size) -> Trace {
  claim if column < @margin { result.cell.dots == 0 }
  claim every index in lines.first_shown(@units)..@units.size {
    if @units[index].cells.get(column - @column_of(index)) is some(cell) {
      result.cell == cell and result.source == source_of(@units[index])
    }
  }

  if column < @margin {
    // The margin comes from the gap that opened the block, if that's in this row.
    var trace = Trace { cell: Cell { cause: @margin_cause } }
    if @units.first()?.gap is some(:opens(_)) { trace.source = source_of(@units[0]) }
    return trace
  }

  var left = column - @margin
  for unit in @units[lines.first_shown(@units)..] {
    if left < unit.cells.size {
      return Trace { cell: unit.cells[left], source: source_of(unit) }
    }

    left -= unit.cells.size
  }

  Trace { cell: @tail.get(left) else Cell { cause: :blank } }
}

fn source_of(unit: Unit) -> Source {
  Source { from: unit.start.place, to: unit.to, print: unit.print }
}

fn text_row(table: Table, width: Int, take line: Line) -> Row {
  proved require fit_across([line], table, width)
  claim result.cells_needed() <= width and identical(result.units, (old line).units)
  claim result.keeps_margin()

  var tail = List<Cell>()
  if line.is_divided {
    contractor.add_rule(edit tail, table.indicators.continuation, :continuation_sign)
  }

  if line.style() == :heading {
    margin = (width - lines.width_of(line.units) - tail.size) / 2
    return Row { margin, margin_cause: :centering, units: line.units, tail }
  }

  margin_cause: Cause = if line.opens_block() { :indent } else { :runover }
  Row { margin: lines.indent(line.units), margin_cause, units: line.units, tail }
}

fn number_row(table: Table, width: Int, number: Size) -> Row {
  proved require narrowest(table) <= width
  claim result.cells_needed() == width and result.units.is_empty()

  var tail = List<Cell>()
  contractor.add_rule(edit tail, table.indicators.number, :page_number)
  contractor.add_digits(edit tail, table, number, :page_number)
  proof contractor.has_few_digits(number, 17)
  if tail.size > width { lines.overflow() }
  Row { margin: width - tail.size, tail }
}

// A width that has room for any page's number, since a Size has at most 17 digits.
pub fn narrowest(table: Table) -> Int { table.indicators.number.cells.size + 17 }

// There's never a blank row at the top of a page.
pub fn has_blank_above(line: Line, index: Size) -> Bool { index > 0 and line.is_set_apart() }

// All that's needed to make a page again. It's plain data, so firmware can keep one for each page.
// The page holds the source from `start.place.offset` up to `to`, where the next page starts.
pub data Bookmark {
  number: Size,
  layout: Layout,
  start: Cursor,
  to: Size,
  table_fingerprint: u64,
  page_fingerprint: u64,
}

// Each earlier page, line and column took at least a byte. Counting on from a larger number, which
// only a damaged bookmark has, could overflow.
pub fn Bookmark.is_possible(self) -> Bool {
  place = @start.place
  place.offset < @to and max(@number, max(place.line, place.column)) <= place.offset + 1
}

// One page of braille. It doesn't depend on the job or the table that made it.
pub type Page { bookmark: Bookmark, rows: List<Row>, dots: List<List<Dots>> }
  claim @dots.size == @rows.size and @rows.size == @bookmark.layout.height
  claim every row in @rows { row.cells_needed() <= @bookmark.layout.width }
  claim every row in @rows { row.keeps_margin() }
  claim every row in 0..@dots.size {
    @dots[row].size == @bookmark.layout.width and every column in 0..@dots[row].size {
      @dots[row][column] == @rows[row].trace(column).cell.dots
    }
  }

// The characters, contractions and gaps on the page, in reading order.
pub spec fn Page.units(self) -> [Unit] { units_on(@rows) }

spec fn units_on(rows: [Row]) -> [Unit] { rows.flat_map(row => row.units) }

pub spec fn units_in(pages: [Page]) -> [Unit] { pages.flat_map(page => page.units()) }

// Each cell of each character or contraction on a page is embossed, in a column of its own, and is
// traced to that source.
pub proof fn every_cell_is_embossed(page: Page, row: Size, index: Size, at: Size) {
  require row < page.rows.size, index < page.rows[row].units.size

  spec unit = page.rows[row].units[index]

  require unit.gap is none, at < unit.cells.size

  spec column = page.rows[row].column_of(index) + at

  claim page.row(row)?.get(column) == unit.cells[at].dots
  claim page.trace(row, column) is some(trace)
    and trace.cell == unit.cells[at]
    and trace.source == source_of(unit)
    and trace.source is some(source)
    and source.print == unit.print
}

// A finger on the margin finds every item. None begins in mid-row, an item's or a sub-item's text
// starts within two cells of the edge, and a runover has nothing to feel until after four.
pub proof fn margin_shows_items(page: Page, row: Size, index: Size, column: Size) {
  require row < page.rows.size, index < page.rows[row].units.size

  spec units = page.rows[row].units
  spec is_runover =
    units[0].gap is not some(:opens(_)) and units[0].start.style is :item | :sub_item

  claim if units[index].gap is some(:opens(:item | :sub_item)) {
    index == 0 and page.rows[row].column_of(1) <= 2
  }

  claim if is_runover and column < 4 { page.row(row)?.get(column) == 0 }
}

// How many rows these lines take, if they begin a page.
pub spec fn rows_needed(page_lines: [Line]) -> Int {
  if page_lines.size == 0 {
    0
  } else {
    page_lines.size + page_lines[1..].count(line => line.is_set_apart())
  }
}

// If all but the last line fit on a page, so do those before a break, and those carried over it.
pub proof fn parts_need_no_more_rows(page_lines: [Line], count: Int) {
  require 0 <= count < page_lines.size

  spec most = rows_needed(page_lines[..page_lines.size - 1])

  claim rows_needed(page_lines[..count]) <= most
  claim rows_needed(page_lines[count..][..page_lines.size - count - 1]) <= most
}

// Each line, and any page's number, fits in a row of this width.
pub spec fn fit_across(page_lines: [Line], table: Table, width: Int) -> Bool {
  narrowest(table) <= width and every line in page_lines {
    line.width(table.indicators.continuation.cells.size) <= width
  }
}

pub fn Page.new(table: Table, layout: Layout, number: Size, take page_lines: List<Line>) -> Page {
  require page_lines.size > 0
  proved require fit_across(page_lines, table, layout.width)
    and rows_needed(page_lines) < layout.height
  claim result.bookmark().layout == layout
  claim result.number() == number and identical(result.units(), lines.units_in(old page_lines))
  claim result.row(layout.height - 1) is not none and result.row(layout.height) is none

  start = page_lines[0].units[0].start
  last_units = page_lines[page_lines.size - 1].units
  to = last_units[last_units.size - 1].to
  var rows = List<Row>()
  for index, line in take page_lines {
    invariant rows.size == rows_needed((old page_lines)[..index])
    invariant identical(units_on(rows), lines.units_in((old page_lines)[..index]))
    invariant every row in rows { row.cells_needed() <= layout.width and row.keeps_margin() }

    if has_blank_above(line, index) { rows.push(Row {}) }
    rows.push(text_row(table, layout.width, line))
  }

  if rows.size >= layout.height or rows.any(row => row.width() > layout.width) { lines.overflow() }

  spec text_rows = rows
  rows.grow_to(layout.height - 1, Row {})
  rows.push(number_row(table, layout.width, number))
  prove identical(units_on(rows), units_on(text_rows)) by {
    prove identical(rows, text_rows + rows[text_rows.size..])
    prove units_on(rows[text_rows.size..]).size == 0
  }

  // The dots are read from the traces, so that the two can't disagree.
  dots = rows.map(row => List.filled_by(layout.width, column => row.trace(column).cell.dots))
  bookmark = Bookmark {
    number,
    layout,
    start,
    to,
    table_fingerprint: table.fingerprint,
    page_fingerprint: fingerprint(start.place, dots),
  }

  Page { bookmark, rows, dots }
}

// The line and column are included because a reprint's traces count on from them.
fn fingerprint(start: Place, dots: [List<Dots>]) -> u64 {
  var hash = Xxh64()
  hash.add("{start.line}:{start.column}")
  for row in dots { hash.add(row) }
  hash.digest()
}

// What `Job.reprint` needs to make this page again.
export fn Page.bookmark(self) -> Bookmark { @bookmark }

// The page's number, counting from 1.
export fn Page.number(self) -> Size { @bookmark.number }

// The cells to emboss in a row, counting from 0, or none past the last. Each row has the full
// width.
export fn Page.row(self, row: Int) -> [Dots]? {
  claim (result is not none) == (0 <= row < @bookmark.layout.height)
  claim if result is some(cells) { cells.size == @bookmark.layout.width }

  (try @dots.get(row))[..]
}

// Says where a cell came from, or returns none if it's off the page. Both numbers count from 0.
export fn Page.trace(self, row: Int, column: Int) -> Trace? {
  // Every cell that's embossed has a trace, with the same dots, and nothing else has one.
  claim result?.cell.dots == @row(row)?.get(column)

  if not 0 <= column < @bookmark.layout.width { return none }
  (try @rows.get(row)).trace(column)
}

// How many characters and bad bytes had no rule, and so are shown by their numbers.
export fn Page.unknown_count(self) -> Int {
  @rows.sum(row => row.units.count(unit => unit.cells.any(is_unknown)))
}

fn is_unknown(cell: Cell) -> Bool { cell.cause is :unknown_character | :bad_byte }
