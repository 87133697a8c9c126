// Turns tokens into cells. It holds back only as many characters as the longest rule needs.

import ./reader { Gap, Place, Style, Token }
import ./rules { Dots, Rule, Table }
import ./words { Glyph }

// The largest character, U+10FFFF, is number 1114111.
const character_code_digits = 7
const byte_code_digits = 3

// Why a cell is on the page.
pub type Cause =
  | letter
  | digit
  | sign
  | contraction
  | unknown_character
  | bad_byte
  | capital_sign
  | number_sign
  | letter_sign
  | continuation_sign
  | space
  | indent
  | centering
  | page_number
  | blank

// `rule_line` is the line of the table that gave the dots, or 0 for a blank cell.
pub data Cell { dots: Dots = 0, cause: Cause, rule_line: Size = 0 }

// What the previous character was part of.
pub type Context = outside_word | in_word | in_number

// All that's needed to translate the text from some point on.
pub data Cursor {
  place: Place = Place {},
  style: Style = :paragraph,
  context: Context = :outside_word,
}

// One character, contraction or gap, with its cells. A line never ends inside a unit. A gap keeps
// no print, because it can be any length.
pub data Unit { start: Cursor, to: Size, print: List<u8>, cells: List<Cell>, gap: Gap? = none }

// No unit has more cells than this.
pub fn widest_unit(table: Table) -> Int {
  spec body = result - widest_prefix(table)

  claim body >= 2 * table.indicators.unknown.cells.size + character_code_digits
  claim body >= 2 * table.indicators.bad_byte.cells.size + byte_code_digits
  claim every _, character in table.characters { character.rule.cells.size <= body }
  claim every contraction in table.contractions { contraction.rule.cells.size <= body }

  signs = table.indicators
  var widest = max(
    2 * signs.unknown.cells.size + character_code_digits,
    2 * signs.bad_byte.cells.size + byte_code_digits,
  )

  for _, character in table.characters { widest = max(widest, character.rule.cells.size) }
  for contraction in table.contractions { widest = max(widest, contraction.rule.cells.size) }
  widest_prefix(table) + widest
}

fn widest_prefix(table: Table) -> Int {
  signs = table.indicators
  signs.letter.cells.size + max(signs.capital.cells.size, signs.number.cells.size)
}

pub spec fn are_narrow(units: [Unit], table: Table) -> Bool {
  every unit in units { unit.cells.size <= widest_unit(table) }
}

pub type Contractor { run: List<Glyph> = [], context: Context, lookahead: Int }

pub fn Contractor.new(table: Table, context: Context) -> Contractor {
  Contractor { context, lookahead: words.lookahead(table.contractions) }
}

// Takes the next token, and adds the units that no later token can change.
pub fn Contractor.push(edit self, table: Table, token: Token, edit units: List<Unit>) {
  claim if are_narrow(old units, table) { are_narrow(units, table) }

  if token.symbol is :gap(gap) {
    @flush(table, edit units)
    units.push(gap_unit(token, gap))
    @context = :outside_word
  } else {
    @run.push(words.classify(table, token))
    if @run.size >= @lookahead { units.push(@take_unit(table)) }
  }
}

// Adds the units that were held back, when no more characters follow them.
pub fn Contractor.flush(edit self, table: Table, edit units: List<Unit>) {
  claim if are_narrow(old units, table) { are_narrow(units, table) }

  while not @run.is_empty() { units.push(@take_unit(table)) }
}

fn gap_unit(token: Token, gap: Gap) -> Unit {
  cells: List<Cell> = if gap == :between_words { [Cell { cause: :space }] } else { [] }
  Unit {
    start: Cursor { place: token.from, style: token.style },
    to: token.to,
    print: [],
    cells,
    gap,
  }
}

fn Contractor.take_unit(edit self, table: Table) -> Unit {
  spec chosen = words.choose(table.contractions, old @run, old @context == :outside_word)
  spec taken = if chosen is some(index) { table.contractions[index].letters.size } else { 1 }

  // The glyphs that leave the run are the ones that the unit stands for, and it has dots to feel.
  claim identical(@run, (old @run)[taken..])
  claim result.start.place == (old @run)[0].token.from
    and result.to == (old @run)[taken - 1].token.to
  claim result.cells.size <= widest_unit(table)
  claim result.cells.size > 0 and every cell in result.cells { cell.dots != 0 }
  claim every cell in result.cells {
    if cell.cause == :contraction {
      chosen is some(index) and cell.rule_line == table.contractions[index].rule.line
    }
  }

  first = @run[0]
  var cells = List<Cell>(), size = 1
  if first.is_capital {
    add_rule(edit cells, table.indicators.capital, :capital_sign)
  } else if is_digit(first) and @context != :in_number {
    add_rule(edit cells, table.indicators.number, :number_sign)
  }

  if words.choose(table.contractions, @run, @context == :outside_word) is some(index) {
    size = table.contractions[index].letters.size
    add_rule(edit cells, table.contractions[index].rule, :contraction)
  } else {
    add_glyph(edit cells, table, first)
  }

  // Without the letter sign, "3a" would be read as "31".
  if @context == :in_number and not is_digit(first) and reads_as_digit(table, cells[0]) {
    cells = rule_cells(table.indicators.letter, :letter_sign) + cells
  }

  start = Cursor { place: first.token.from, style: first.token.style, context: @context }
  unit = Unit { start, to: @run[size - 1].token.to, print: print_of(@run[..size]), cells }
  @context = context_after(@run, @context)
  @run.remove_range(0, size)
  unit
}

// The context after the unit that `run` begins with. A contraction is all letters, so its first
// glyph decides too.
fn context_after(run: [Glyph], before: Context) -> Context {
  if is_digit(run[0]) { return :in_number }
  is_inside = run[0].role == :in_word or (before != :outside_word and words.word_goes_on(run, 0))
  if is_inside { :in_word } else { :outside_word }
}

fn is_digit(glyph: Glyph) -> Bool { glyph.token.symbol is :char(char) and char.is_digit() }

fn reads_as_digit(table: Table, cell: Cell) -> Bool {
  table.digits.any(digit => digit.cells[0] == cell.dots)
}

fn add_glyph(edit cells: List<Cell>, table: Table, glyph: Glyph) {
  match glyph.token.symbol {
    :char(char) => if table.characters.get(glyph.letter else char) is some(known) {
      add_rule(edit cells, known.rule, cause_of(known.kind))
    } else {
      add_code(edit cells, table, table.indicators.unknown, Int(char), :unknown_character)
    }
    :bad_byte(byte) => add_code(edit cells, table, table.indicators.bad_byte, byte, :bad_byte)
    :gap(_) => panic("a gap is never part of a run")
  }
}

table cause_of(kind: rules.Kind) -> Cause {
  :letter          => :letter
  :digit           => :digit
  :joiner or :sign => :sign
}

// Shows what has no rule by its number, between two signs.
fn add_code(edit cells: List<Cell>, table: Table, sign: Rule, code: Size, cause: Cause) {
  add_rule(edit cells, sign, cause)
  add_digits(edit cells, table, code, cause)
  add_rule(edit cells, sign, cause)
}

pub fn add_digits(edit cells: List<Cell>, table: Table, number: Size, cause: Cause) {
  claim cells.size == (old cells).size + decimal(number).size

  for digit in "{number}".bytes { add_rule(edit cells, table.digits[digit - '0'], cause) }
}

fn add_rule(edit cells: List<Cell>, rule: Rule, cause: Cause) {
  for dots in rule.cells { cells.push(Cell { dots, cause, rule_line: rule.line }) }
}

pub fn rule_cells(rule: Rule, cause: Cause) -> List<Cell> {
  rule.cells.map(dots => Cell { dots, cause, rule_line: rule.line })
}

fn print_of(glyphs: [Glyph]) -> List<u8> {
  var print = List<u8>()
  for glyph in glyphs {
    match glyph.token.symbol {
      :char(char) => print.extend("{char}")
      :bad_byte(byte) => print.push(byte)
      :gap(_) => panic("a gap is never part of a run")
    }
  }

  print
}
