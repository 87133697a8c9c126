// Breaks units into lines.

import ./contractor { Unit }
import ./reader { Style }
import ./rules { Table }

const paragraph_indent = 2

// The largest character, U+10FFFF, is number 1114111.
const character_code_digits = 7
const byte_code_digits = 3

// The gap that a line was broken at begins the next line, where it gets no cell.
// `is_divided` says that the last word goes on in the next line.
pub data Line { units: List<Unit>, is_divided: Bool = false } where units.size > 0

pub fn Line.opens_block(self) -> Bool { @units[0].gap is some(:opens(_)) }

pub fn Line.style(self) -> Style {
  if @units[0].gap is some(:opens(style)) { style } else { @units[0].start.style }
}

pub fn indent(units: [Unit]) -> Size {
  if units.first()?.gap is some(:opens(:paragraph)) { paragraph_indent } else { 0 }
}

// The position of the first unit whose cells are embossed, if these begin a line.
pub fn first_shown(units: [Unit]) -> Size {
  if units.first()?.gap is none { 0 } else { 1 }
}

// How many cells these take, if they begin a line.
pub fn width_of(units: [Unit]) -> Int {
  indent(units) + units[first_shown(units)..].sum(unit => unit.cells.size)
}

// A line of this width has room for any one unit, with an indent and a continuation sign.
pub fn narrowest(table: Table) -> Int {
  signs = table.indicators
  var widest = max(
    2 * signs.unknown.cells.size + character_code_digits,
    2 * signs.bad_byte.cells.size + byte_code_digits,
  )

  for _, character in table.characters { widest = max(widest, character.rule.cells.size) }
  for contraction in table.contractions { widest = max(widest, contraction.rule.cells.size) }
  prefix = signs.letter.cells.size + max(signs.capital.cells.size, signs.number.cells.size)
  paragraph_indent + prefix + widest + signs.continuation.cells.size
}

pub type Breaker { width: Size, continuation_width: Size, units: List<Unit> = [] }

// `width` has to be at least `narrowest(table)`.
pub fn Breaker.new(table: Table, width: Size) -> Breaker {
  Breaker { width, continuation_width: table.indicators.continuation.cells.size }
}

// Takes the next unit, and adds the lines that it completes.
pub fn Breaker.push(edit self, take unit: Unit, edit lines: List<Line>) {
  if unit.gap is some(:opens(_)) { @flush(edit lines) }
  @units.push(unit)
  while width_of(@units) > @width {
    if @units.find_last_where(held => held.gap is not none) is some(gap) and gap > 0 {
      lines.push(Line { units: take_first(edit @units, gap) })
    } else {
      count = division(@units, @width - @continuation_width)
      lines.push(Line { units: take_first(edit @units, count), is_divided: true })
    }
  }
}

// Ends the line that's being filled. Spacing alone makes no line.
pub fn Breaker.flush(edit self, edit lines: List<Line>) {
  units = replace(edit @units, [])
  if units.any(unit => unit.gap is none) { lines.push(Line { units }) }
}

// How many units fit in `room`, of a word that's too long for a line of its own.
fn division(units: [Unit], room: Int) -> Size {
  var count = units.size
  while count > first_shown(units) {
    if width_of(units[..count]) <= room { return count }
    count -= 1
  }

  panic("a line has room for any one unit")
}

pub fn take_first<T>(edit items: List<T>, count: Size) -> List<T> {
  rest = items.split_off(count)
  replace(edit items, rest)
}
