// Breaks units into lines.

import ./contractor { Unit }
import ./meaning
import ./reader { Style }
import ./rules { Table }

// The blank cells before a block's first row, and before each later one. A heading is centered
// afterward.
table margins(style: Style) -> (Size, Size) {
  :paragraph => (2, 0)
  :heading   => (0, 0)
  :item      => (0, runover_indent)
  :sub_item  => (2, runover_indent)
}

// No row is indented further.
const runover_indent = 4

// The gap that a line was broken at begins the next line, where it gets no cell.
// `is_divided` says that the last word goes on in the next line.
pub type Line { pub readonly units: List<Unit>, pub readonly is_divided: Bool = false }
  where units.size > 0
  claim is_one_block(@units)

// A block can open only at the start of these, so none begins in mid-row.
pub spec fn is_one_block(units: [Unit]) -> Bool {
  every at in 1..units.size { units[at].gap is not some(:opens(_)) }
}

pub fn Line.opens_block(self) -> Bool { @units[0].gap is some(:opens(_)) }

pub fn Line.style(self) -> Style {
  if @units[0].gap is some(:opens(style)) { style } else { @units[0].start.style }
}

// The block that this line opens has a blank line of the source above it. Its gap begins just after
// the last character, so any source line between that one's and the next character's is blank.
fn Line.follows_blank_line(self) -> Bool {
  @units.get(1) is some(first) and first.start.place.line - @units[0].start.place.line > 1
}

// A blank row parts this line from the one above, if they're on the same page.
pub fn Line.is_set_apart(self) -> Bool {
  @opens_block() and has_blank_row(@units[0].start.style, @style(), @follows_blank_line())
}

// This line is in the same group as the one above: it's a runover, or opens a sub-item that's
// directly after an item.
pub fn Line.continues_group(self) -> Bool {
  if @units[0].start.style is not :item | :sub_item { return false }
  not @opens_block() or (@style() == :sub_item and not @follows_blank_line())
}

table has_blank_row(above: Style, below: Style, has_blank_line: Bool) -> Bool {
  _                  | :heading           | _ => true
  :heading           | _                  | _ => false
  :paragraph         | :paragraph         | _ => false
  :item or :sub_item | :item or :sub_item | _ => has_blank_line
  _                  | _                  | _ => true
}

pub fn indent(units: [Unit]) -> Size {
  first = units.first() else return 0
  if first.gap is some(:opens(style)) { margins(style).0 } else { margins(first.start.style).1 }
}

// The position of the first unit whose cells are embossed, if these begin a line.
pub fn first_shown(units: [Unit]) -> Size {
  if units.first()?.gap is none { 0 } else { 1 }
}

// How many cells these take, if they begin a line.
pub spec fn cells_needed(units: [Unit]) -> Int {
  first = units.first() else return 0
  runover = if first.start.style is :item | :sub_item { runover_indent } else { 0 }
  lead = match first.gap {
    none => runover + first.cells.size
    some(:opens(:paragraph | :sub_item)) => 2
    some(:opens(_)) => 0
    some(_) => runover
  }

  lead + units[1..].sum(unit => unit.cells.size)
}

pub fn width_of(units: [Unit]) -> Int {
  claim result == cells_needed(units)

  indent(units) + units[first_shown(units)..].sum(unit => unit.cells.size)
}

// A line of this width has room for any one unit, with any indent and a continuation sign.
pub fn narrowest(table: Table) -> Int {
  runover_indent + contractor.widest_unit(table) + table.indicators.continuation.cells.size
}

pub type Breaker { width: Size, continuation_width: Size, units: List<Unit> = [] }
  claim cells_needed(@units) <= @width and is_one_block(@units)
  claim room(@width, @continuation_width) >= 0
  claim every unit in @units { unit.cells.size <= room(@width, @continuation_width) }

// The most cells that one unit may have.
spec fn room(width: Int, continuation_width: Int) -> Int {
  width - runover_indent - continuation_width
}

pub spec fn Breaker.suits(self, table: Table, width: Int) -> Bool {
  @width == width
    and @continuation_width == table.indicators.continuation.cells.size
    and contractor.widest_unit(table) <= room(@width, @continuation_width)
}

pub spec fn Breaker.has_room_for(self, unit: Unit) -> Bool {
  unit.cells.size <= room(@width, @continuation_width)
}

pub spec fn Breaker.fits(self, line: Line) -> Bool { line.width(@continuation_width) <= @width }
pub spec fn Breaker.held(self) -> [Unit] { @units }

pub fn Breaker.new(table: Table, width: Size) -> Breaker {
  require narrowest(table) <= width

  Breaker { width, continuation_width: table.indicators.continuation.cells.size }
}

pub spec fn units_in(lines: [Line]) -> [Unit] { lines.flat_map(line => line.units) }

pub spec fn Line.width(self, continuation_width: Int) -> Int {
  cells_needed(@units) + if @is_divided { continuation_width } else { 0 }
}

// Takes the next unit, and returns the lines that it completes.
pub fn Breaker.push(edit self, take unit: Unit) -> List<Line> {
  proved require @has_room_for(unit)

  // No unit is lost, doubled or moved, except for spacing that has nothing to separate.
  claim if unit.gap is not some(:opens(_)) or (old @units).any(held => held.gap is none) {
    identical(units_in(result) + @units, old @units + [unit])
  }

  claim meaning.segments_of(units_in(result)) + meaning.segments_of(@units)
    == meaning.segments_of(old @units) + meaning.segment_of(unit)

  claim every line in result { @fits(line) }

  var lines = List<Line>()
  if unit.gap is some(:opens(_)) and @flush() is some(line) { lines.push(line) }
  var units = replace(edit @units, [])
  units.push(unit)
  while width_of(units) > @width {
    (count, is_divided) = line_end(units, @width, @continuation_width)
    lines.push(Line { units: take_first(edit units, count), is_divided })
  }

  @units = units
  lines
}

// Ends the line that's being filled. Spacing alone makes no line.
pub fn Breaker.flush(edit self) -> Line? {
  claim @units.is_empty()
  claim if result is some(line) {
    identical(line.units, old @units) and not line.is_divided
  } else {
    every unit in old @units { unit.gap is not none }
  }

  units = replace(edit @units, [])
  if units.any(unit => unit.gap is none) { Line { units } } else { none }
}

// Returns how many of too many units stay on the line, and whether that divides a word. It only
// does if there's no gap to break at.
fn line_end(units: [Unit], width: Size, continuation_width: Size) -> (Size, Bool) {
  proved require cells_needed(units) > width and room(width, continuation_width) >= 0
  proved require every unit in units { unit.cells.size <= room(width, continuation_width) }
  claim 0 < result.0 < units.size
  claim cells_needed(units[..result.0]) + (if result.1 { continuation_width } else { 0 }) <= width

  for count in reverse 1..units.size {
    if units[count].gap is not none and width_of(units[..count]) <= width { return (count, false) }
  }

  for count in reverse first_shown(units) + 1..units.size {
    // The search never gets past the first unit that has cells, since any one unit fits.
    invariant count > first_shown(units) + 1

    if width_of(units[..count]) + continuation_width <= width { return (count, true) }
  }

  overflow()
}

// Every caller has to prove that it never gets here.
pub fn overflow() -> never {
  proved require false

  panic("cells would run off the paper")
}

pub fn take_first<T>(edit list: List<T>, count: Size) -> List<T> {
  rest = list.split_off(count)
  replace(edit list, rest)
}
