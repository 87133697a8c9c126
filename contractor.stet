// Turns tokens into cells. It holds back only as many characters as the longest rule needs, or as
// it takes to tell whether a word is in capitals.

import ./meaning { Segment, LaterGlyphs }
import ./reader { Gap, Place, Style, Token }
import ./rules { Dots, Rule, Table }
import ./words { Glyph }

// The largest character, U+10FFFF, is number 1114111.
const character_code_digits = 7
const byte_code_digits = 3

// Why a cell is on the page. C knows these by their numbers, so a new case goes last.
pub type Cause =
  | letter
  | digit
  | sign
  | contraction
  | unknown_character
  | bad_byte
  | capital_sign
  | number_sign
  | letter_sign
  | continuation_sign
  | space
  | indent
  | centering
  | page_number
  | blank
  | runover
  | capital_word_sign

// `rule_line` is the line of the table that gave the dots, or 0 for a blank cell.
pub data Cell { dots: Dots = 0, cause: Cause, rule_line: Size = 0 }

// What the previous character was part of. `in_capitals` is a word that has had the capital word
// sign. Bookmarks that C has stored hold these by their numbers, so a new case goes last.
pub type Context = outside_word | in_word | in_number | in_capitals

// Where a unit's word has the capital word sign: nowhere, on this unit, or on an earlier one.
type WordSign = absent | here | earlier

// All that's needed to translate the text from some point on.
pub data Cursor {
  place: Place = Place {},
  style: Style = :paragraph,
  context: Context = :outside_word,
}

// One character, contraction or gap, with its cells. A line never ends inside a unit. A gap keeps
// no print, because it can be any length.
pub data Unit { start: Cursor, to: Size, print: List<u8>, cells: List<Cell>, gap: Gap? = none }

// No unit has more cells than this.
pub fn widest_unit(table: Table) -> Int {
  spec body = result - widest_prefix(table)

  claim body >= 2 * table.indicators.unknown.cells.size + character_code_digits
  claim body >= 2 * table.indicators.bad_byte.cells.size + byte_code_digits
  claim every _, character in table.characters { character.rule.cells.size <= body }
  claim every contraction in table.contractions { contraction.rule.cells.size <= body }

  signs = table.indicators
  var widest = max(
    2 * signs.unknown.cells.size + character_code_digits,
    2 * signs.bad_byte.cells.size + byte_code_digits,
  )

  for _, character in table.characters { widest = max(widest, character.rule.cells.size) }
  for contraction in table.contractions { widest = max(widest, contraction.rule.cells.size) }
  widest_prefix(table) + widest
}

// The capital word sign begins a word, so it never follows a digit or needs the letter sign.
fn widest_prefix(table: Table) -> Int {
  signs = table.indicators
  widest = signs.letter.cells.size + max(signs.capital.cells.size, signs.number.cells.size)
  if signs.capital_word is some(sign) { max(widest, sign.cells.size) } else { widest }
}

pub spec fn are_narrow(units: [Unit], table: Table) -> Bool {
  every unit in units { unit.cells.size <= widest_unit(table) }
}

// `run` has a glyph for each of `tokens`. `before` is the glyphs between the last gap and those.
pub type Contractor {
  tokens: List<Token> = [],
  run: List<Glyph> = [],
  before: ProofOnly<List<Glyph>>,
  context: Context,
  lookahead: Int,
}
  claim @tokens.size == @run.size and every glyph in @run { glyph.symbol is not :gap(_) }

  // The context tells the truth about the last character.
  claim (@context != :outside_word) == ends_in_word(@before, @run)

spec fn ends_in_word(before: [Glyph], run: [Glyph]) -> Bool {
  before.last()?.role == :in_word
    or (run.first()?.role == :in_word and not meaning.starts_word(before))
}

// It waits long enough for this table, and hasn't judged a joiner without seeing what follows.
pub spec fn Contractor.suits(self, table: Table) -> Bool {
  @lookahead >= 3
    and (every contraction in table.contractions { contraction.letters.size + 2 <= @lookahead })
    and (@run.size > 0 or @before.last()?.role != :joiner)
}

// The last unit was part of a word that got the capital word sign.
fn Contractor.was_in_capitals(self) -> Bool { @context == :in_capitals }

// The segments that are still to come, if `later` is the rest of the text.
pub spec fn Contractor.to_come(self, table: Table, later: [Glyph]) -> [Segment] {
  meaning.contracted(table, @before, @run + later, @was_in_capitals())
}

pub spec fn Contractor.is_empty(self) -> Bool { @run.is_empty() }

// A `context` inside a word is taken on trust, as if a digit had come before.
pub fn Contractor.new(table: Table, context: Context) -> Contractor {
  claim result.suits(table)

  spec digit = words.classify(table, :char('0'))
  Contractor {
    before: proof_only(if context == :outside_word { [] } else { [digit] }),
    context,
    lookahead: words.lookahead(table.contractions),
  }
}

// Takes the next token, and adds the units that no later token can change.
pub fn Contractor.push(edit self, table: Table, token: Token, edit units: List<Unit>) {
  proved require @suits(table)
  claim @suits(table)
  claim if are_narrow(old units, table) { are_narrow(units, table) }

  // Whatever comes later, the units are those of the whole text.
  spec glyph = words.classify(table, meaning.plain(token.symbol))
  claim every later: LaterGlyphs {
    meaning.segments_of(units) + @to_come(table, later.glyphs)
      == meaning.segments_of(old units) + (old self).to_come(table, [glyph] + later.glyphs)
  }

  if token.symbol is :gap(gap) {
    prove every later: LaterGlyphs {
      @to_come(table, [glyph] + later.glyphs)
        == @to_come(table, []) + meaning.contracted(table, [], later.glyphs, false)
    } by {
      meaning.gap_ends_word(table, @before, @run, glyph, later.glyphs, @was_in_capitals())
    }

    @flush(table, edit units)
    units.push(gap_unit(token, gap))
  } else {
    @tokens.push(token)
    @run.push(words.classify(table, token.symbol))
    while @has_seen_enough(table) {
      invariant every later: LaterGlyphs {
        meaning.segments_of(units) + @to_come(table, later.glyphs)
          == meaning.segments_of(old units) + (old self).to_come(table, [glyph] + later.glyphs)
      }

      spec held = self
      unit = @take_unit(table)
      prove every later: LaterGlyphs {
        held.to_come(table, later.glyphs)
          == meaning.segment_of(unit) + @to_come(table, later.glyphs)
      } by {
        meaning.lookahead_settles_segment(
          table,
          held.before,
          held.run,
          later.glyphs,
          held.was_in_capitals(),
        )
      }

      units.push(unit)
    }
  }
}

// No later token can change the next unit. Any glyph but a capital or a joiner settles whether a
// word before it is in capitals.
fn Contractor.has_seen_enough(self, table: Table) -> Bool {
  if @run.size < @lookahead { return false }
  is_in_doubt = @may_be_in_capitals(table) and @run[@run.size - 1].suits_capitals()
  not is_in_doubt or @run.size >= words.capitals_lookahead
}

// The next unit is part of a word that gets the capital word sign, if the rest of the word allows.
fn Contractor.may_be_in_capitals(self, table: Table) -> Bool {
  table.indicators.capital_word is not none
    and (@was_in_capitals() or (@context == :outside_word and @run[0].is_capital))
}

// Where the next unit's word has the sign. A word needs two glyphs to get it, and one to keep it.
fn Contractor.word_sign(self, table: Table) -> WordSign {
  require @run.size > 0
  claim (result != :absent) == meaning.is_in_capitals(table, @before, @run, @was_in_capitals())

  if not @may_be_in_capitals(table) { return :absent }
  capitals = words.capitals_ahead(@run)
  if @was_in_capitals() {
    if capitals >= 1 { :earlier } else { :absent }
  } else {
    if capitals >= 2 { :here } else { :absent }
  }
}

// Adds the units that were held back, when a gap or the end of the text follows them.
pub fn Contractor.flush(edit self, table: Table, edit units: List<Unit>) {
  claim @is_empty() and @before.size == 0 and @lookahead == old @lookahead
  claim if are_narrow(old units, table) { are_narrow(units, table) }
  claim meaning.segments_of(units) == meaning.segments_of(old units) + (old self).to_come(table, [])

  while not @run.is_empty() {
    invariant meaning.segments_of(units) + @to_come(table, [])
      == meaning.segments_of(old units) + (old self).to_come(table, [])

    units.push(@take_unit(table))
  }

  @before = proof_only([])
  @context = :outside_word
}

fn gap_unit(token: Token, gap: Gap) -> Unit {
  cells: List<Cell> = if gap == :between_words { [Cell { cause: :space }] } else { [] }
  Unit {
    start: Cursor { place: token.from, style: token.style },
    to: token.to,
    print: [],
    cells,
    gap,
  }
}

fn Contractor.take_unit(edit self, table: Table) -> Unit {
  require @run.size > 0
  spec expected = meaning.first_segment(table, old @before, old @run, (old self).was_in_capitals())
  spec taken = expected.1

  // The glyphs that leave the run are the ones that the unit stands for, and it has dots to feel.
  claim meaning.segment_of(result) == [expected.0] and result.cells.size <= widest_unit(table)
  claim @run == (old @run)[taken..] and @tokens == (old @tokens)[taken..]
  claim @before == old @before + (old @run)[..taken]
  claim result.start.place == (old @tokens)[0].from and result.to == (old @tokens)[taken - 1].to

  word_sign = @word_sign(table)
  (chosen, size) = @choose(table, word_sign)
  unit = Unit {
    start: @cursor(word_sign),
    to: @tokens[size - 1].to,
    print: print_of(@run[..size]),
    cells: unit_cells(table, @run[0], chosen, word_sign, follows_digit: @context == :in_number),
  }

  @context = context_after(@run, @context, word_sign)
  @before = proof_only(@before + @run[..size])
  @run.remove_range(0, size)
  @tokens.remove_range(0, size)
  unit
}

// The next unit's contraction, if it has one, and how many glyphs the unit stands for.
fn Contractor.choose(self, table: Table, word_sign: WordSign) -> (Size?, Size) {
  spec in_capitals = word_sign != :absent

  claim result.0
    == meaning.longest(table.contractions, @run, meaning.starts_word(@before), in_capitals)

  chosen = words.choose(table.contractions, @run, @context == :outside_word, word_sign != :absent)
  (chosen, if chosen is some(index) { table.contractions[index].letters.size } else { 1 })
}

// Where the next unit starts, for the bookmark of a page that begins with it.
//
// A page begins `in_capitals` only if the rest of its word is. So if that was edited, a reprint
// has another bookmark and is refused, though small letters would give the same cells.
fn Contractor.cursor(self, word_sign: WordSign) -> Cursor {
  context = if @was_in_capitals() and word_sign == :absent { :in_word } else { @context }
  Cursor { place: @tokens[0].from, style: @tokens[0].style, context }
}

// The cells of the `chosen` contraction, or else of `first` alone, after the signs that they need.
fn unit_cells(
  table: Table,
  first: Glyph,
  chosen: Size?,
  word_sign: WordSign,
  follows_digit: Bool,
) -> List<Cell> {
  proved require if word_sign != :absent {
    table.indicators.capital_word is not none and not follows_digit
  }

  claim 0 < result.size <= widest_unit(table) and meaning.none_blank(result)
  claim meaning.capitals_in(result)
    == meaning.capitals_for(table, first, word_sign == :earlier, word_sign != :absent)
  claim meaning.contraction_in(result)
    == if chosen is some(index) {
      meaning.cells_of(table.contractions[index].rule, :contraction)
    } else {
      []
    }

  var cells = List<Cell>()
  match word_sign {
    :here => if table.indicators.capital_word is some(sign) {
      add_rule(edit cells, sign, :capital_word_sign)
    }
    :earlier => {}
    :absent => if first.is_capital {
      add_rule(edit cells, table.indicators.capital, :capital_sign)
    } else if is_digit(first) and not follows_digit {
      add_rule(edit cells, table.indicators.number, :number_sign)
    }
  }

  if chosen is some(index) {
    add_rule(edit cells, table.contractions[index].rule, :contraction)
  } else {
    add_glyph(edit cells, table, first)
  }

  // Without the letter sign, "3a" would be read as "31".
  if follows_digit and not is_digit(first) and reads_as_digit(table, cells[0]) {
    var sign = List<Cell>()
    add_rule(edit sign, table.indicators.letter, :letter_sign)
    cells = sign + cells
  }

  cells
}

// The context after the unit that `run` begins with. A contraction is all letters, so its first
// glyph decides too.
fn context_after(run: [Glyph], before: Context, word_sign: WordSign) -> Context {
  if word_sign != :absent { return :in_capitals }
  if is_digit(run[0]) { return :in_number }
  is_inside = run[0].role == :in_word or (before != :outside_word and words.word_goes_on(run, 0))
  if is_inside { :in_word } else { :outside_word }
}

fn is_digit(glyph: Glyph) -> Bool { glyph.symbol is :char(char) and char.is_digit() }

fn reads_as_digit(table: Table, cell: Cell) -> Bool {
  table.digits.any(digit => digit.cells[0] == cell.dots)
}

fn add_glyph(edit cells: List<Cell>, table: Table, glyph: Glyph) {
  claim if meaning.none_blank(old cells) { meaning.none_blank(cells) }
  claim meaning.contraction_in(cells) == meaning.contraction_in(old cells)
  claim meaning.capitals_in(cells) == meaning.capitals_in(old cells)

  match glyph.symbol {
    :char(char) => if table.characters.get(glyph.letter else char) is some(known) {
      add_rule(edit cells, known.rule, cause_of(known.kind))
    } else {
      add_code(edit cells, table, table.indicators.unknown, Int(char), :unknown_character)
    }
    :bad_byte(byte) => add_code(edit cells, table, table.indicators.bad_byte, byte, :bad_byte)
    :gap(_) => panic("a gap is never part of a run")
  }
}

table cause_of(kind: rules.Kind) -> Cause {
  :letter          => :letter
  :digit           => :digit
  :joiner or :sign => :sign
}

// Shows what has no rule by its number, between two signs.
fn add_code(edit cells: List<Cell>, table: Table, sign: Rule, code: Size, cause: Cause) {
  add_rule(edit cells, sign, cause)
  add_digits(edit cells, table, code, cause)
  add_rule(edit cells, sign, cause)
}

pub fn add_digits(edit cells: List<Cell>, table: Table, number: Size, cause: Cause) {
  claim cells.size == (old cells).size + decimal(number).size
  claim if meaning.none_blank(old cells) { meaning.none_blank(cells) }
  claim if cause != :contraction {
    meaning.contraction_in(cells) == meaning.contraction_in(old cells)
  }

  claim if cause is not :capital_sign | :capital_word_sign {
    meaning.capitals_in(cells) == meaning.capitals_in(old cells)
  }

  for done, digit in "{number}".bytes {
    // Each digit is one cell.
    invariant cells.size == (old cells).size + done

    // The prover doesn't always find this by itself.
    invariant if cause is not :capital_sign | :capital_word_sign {
      meaning.capitals_in(cells) == meaning.capitals_in(old cells)
    }

    add_rule(edit cells, table.digits[digit - '0'], cause)
  }
}

pub proof fn has_few_digits(number: Int, digits: Int) {
  require digits >= 1, 0 <= number < Int(10).power(digits)
  decreases digits

  claim decimal(number).size <= digits

  if number >= 10 { has_few_digits(number / 10, digits - 1) }
}

pub fn add_rule(edit cells: List<Cell>, rule: Rule, cause: Cause) {
  claim cells == old cells + meaning.cells_of(rule, cause)
  claim meaning.contraction_in(cells)
    == meaning.contraction_in(old cells) + meaning.contraction_in(meaning.cells_of(rule, cause))
  claim meaning.capitals_in(cells)
    == meaning.capitals_in(old cells) + meaning.capitals_in(meaning.cells_of(rule, cause))

  for dots in rule.cells { cells.push(Cell { dots, cause, rule_line: rule.line }) }
}

fn print_of(glyphs: [Glyph]) -> List<u8> {
  claim result == meaning.print_of(glyphs)

  var print = List<u8>()
  for glyph in glyphs {
    match glyph.symbol {
      :char(char) => print.extend("{char}")
      :bad_byte(byte) => print.push(byte)
      :gap(_) => panic("a gap is never part of a run")
    }
  }

  print
}
