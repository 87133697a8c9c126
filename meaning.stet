// What a whole text comes to, written out for the proofs. None of it is built, and none of it knows
// of pieces of text, lookahead, lines or pages.

import unicode
import ./contractor { Cause, Cell, Unit }
import ./reader { Symbol }
import ./rules { Contraction, Rule, Table }
import ./words { Glyph }

// One character, bad byte or contraction. `contraction` is the cells that a contraction gave it,
// and `capitals` is those of its capital sign or capital word sign.
pub spec data Segment { print: List<u8>, capitals: List<Cell>, contraction: List<Cell> }

// The whole of a text, as this table translates it.
pub spec fn segments(table: Table, text: [u8]) -> [Segment] {
  contracted(table, [], glyphs_of(table, symbols(text, 0, 1, true)), false)
}

pub spec fn glyphs_of(table: Table, text: [Symbol]) -> [Glyph] {
  text.map(symbol => words.classify(table, symbol))
}

// The bytes of a text, less its spacing and marks. It doesn't depend on any table.
pub spec fn without_spacing(text: [u8]) -> [u8] {
  symbols(text, 0, 1, true).flat_map(symbol => bytes_of(symbol))
}

pub spec fn print_in(all: [Segment]) -> [u8] { all.flat_map(segment => segment.print) }

// What some units give a reader to feel. A unit with no cells, or with a blank one, doesn't count.
pub spec fn segments_of(units: [Unit]) -> [Segment] { units.flat_map(unit => segment_of(unit)) }

pub spec fn segment_of(unit: Unit) -> [Segment] {
  if unit.gap is not none or unit.cells.size == 0 or not none_blank(unit.cells) { return [] }
  [
    Segment {
      print: unit.print,
      capitals: capitals_in(unit.cells),
      contraction: contraction_in(unit.cells),
    },
  ]
}

pub spec fn none_blank(cells: [Cell]) -> Bool {
  every cell in cells { cell.dots != 0 }
}

pub spec fn contraction_in(cells: [Cell]) -> [Cell] {
  cells.filter(cell => cell.cause == :contraction)
}

pub spec fn capitals_in(cells: [Cell]) -> [Cell] {
  cells.filter(cell => cell.cause is :capital_sign | :capital_word_sign)
}

pub spec fn cells_of(rule: Rule, cause: Cause) -> [Cell] {
  claim none_blank(result)
  claim contraction_in(result) == if cause == :contraction { result } else { [] }
  claim capitals_in(result) == if cause is :capital_sign | :capital_word_sign { result } else { [] }

  rule.cells.map(dots => Cell { dots, cause, rule_line: rule.line })
}

// The characters and bad bytes of `text`, with a gap for each run of spacing and marks.
// `text` begins at this offset and column, and `is_in_gap` says that spacing came just before it.
pub spec fn symbols(text: [u8], offset: Int, column: Int, is_in_gap: Bool) -> [Symbol] {
  decreases text.size

  gap: [Symbol] = if is_in_gap { [:gap(:between_words)] } else { [] }
  if text.size == 0 { return gap }
  if first_spacing(text, offset, column) is some((skipped, next_column)) {
    return symbols(text[skipped..], offset + skipped, next_column, true)
  }

  (symbol, size) = first_symbol(text)
  gap + [symbol] + symbols(text[size..], offset + size, column + 1, false)
}

// The symbol that `text` begins with, and its size.
pub spec fn first_symbol(text: [u8]) -> (Symbol, Int) {
  require text.size > 0
  claim 0 < result.1 <= text.size and result.0 is not :gap(_)
  claim bytes_of(result.0) == text[..result.1]

  (char, size) = text[..min(text.size, 4)].decode_char(0) else return (:bad_byte(text[0]), 1)
  (:char(char), size)
}

// Is none unless `text` begins with one of the few things that may go without dots. Then it's the
// size of that, and the column after it.
pub spec fn first_spacing(text: [u8], offset: Int, column: Int) -> (Int, Int)? {
  require text.size > 0
  claim if result is some((skipped, _)) { 0 < skipped <= text.size }

  (symbol, size) = first_symbol(text)
  :char(char) = symbol else return none
  if char is '\r' | '\n' { return (size, 1) }
  if char == '\u{feff}' and offset == 0 { return (size, column) }
  if space_comes_first(text) { return (size, column + 1) }
  if column != 1 or char is not '#' | '|' { return none }

  mark_size = if char == '|' and text.get(1) == '|' { 2 } else { 1 }
  rest = text[mark_size..]
  if space_comes_first(rest) and line_has_words(rest) { (mark_size, 1 + mark_size) } else { none }
}

// Something other than a space comes before the first line end of `text`.
pub spec fn line_has_words(text: [u8]) -> Bool {
  decreases text.size

  if text.size == 0 { return false }
  (symbol, size) = first_symbol(text)
  if space_comes_first(text) {
    line_has_words(text[size..])
  } else {
    symbol is not :char('\r' | '\n')
  }
}

spec fn space_comes_first(text: [u8]) -> Bool {
  text.size > 0
    and first_symbol(text).0 is :char(char)
    and (char == '\t' or unicode.category(char) == :space_separator)
}

// A letter starts a word unless it follows part of one, directly or across one joiner.
pub spec fn starts_word(before: [Glyph]) -> Bool {
  last = before.get(before.size - 1)?.role
  is_joined = last == :joiner and before.get(before.size - 2)?.role == :in_word
  last != :in_word and not is_joined
}

// A word that reaches `text[at]` goes on there.
pub spec fn goes_on(text: [Glyph], at: Int) -> Bool {
  role = text.get(at)?.role
  role == :in_word or (role == :joiner and text.get(at + 1)?.role == :in_word)
}

// How many glyphs a word that reaches `text` has left.
pub spec fn word_size(text: [Glyph]) -> Int {
  decreases text.size

  claim 0 <= result <= text.size and not goes_on(text, result)
  claim every at in 0..result { goes_on(text, at) }

  if goes_on(text, 0) { 1 + word_size(text[1..]) } else { 0 }
}

// The same, if they're all capitals or joiners and there are at most 500, and otherwise 0.
pub spec fn capitals_ahead(text: [Glyph]) -> Int {
  size = word_size(text)
  are_capitals = every at in 0..size { text[at].is_capital or text[at].role == :joiner }
  if are_capitals and size <= 500 { size } else { 0 }
}

// `text` begins with a word that gets the capital word sign, or with the rest of one.
// `was_in_capitals` says that the glyph before it was part of one.
pub spec fn is_in_capitals(
  table: Table,
  before: [Glyph],
  text: [Glyph],
  was_in_capitals: Bool,
) -> Bool {
  if table.indicators.capital_word is none { return false }
  if was_in_capitals { return capitals_ahead(text) > 0 }
  starts_word(before) and capitals_ahead(text) >= 2 and text[0].is_capital
}

// The sign for capitals, if any, of a segment that begins with `first`.
pub spec fn capitals_for(
  table: Table,
  first: Glyph,
  was_in_capitals: Bool,
  in_capitals: Bool,
) -> [Cell] {
  if in_capitals and table.indicators.capital_word is some(sign) {
    return if was_in_capitals { [] } else { cells_of(sign, :capital_word_sign) }
  }

  if first.is_capital { cells_of(table.indicators.capital, :capital_sign) } else { [] }
}

// A combining mark that isn't one of the table's letters.
pub spec fn is_separate_accent(glyph: Glyph) -> Bool {
  glyph.letter is none
    and glyph.symbol is :char(char)
    and unicode.category(char) is :nonspacing_mark | :spacing_mark | :enclosing_mark
}

// The index of the longest contraction that's allowed at the start of `text`.
pub spec fn longest(
  contractions: [Contraction],
  text: [Glyph],
  is_start: Bool,
  in_capitals: Bool,
) -> Int? {
  contractions.find_where(
    one => words.is_allowed(one, text, is_start, in_capitals) and every other in contractions {
      other.letters.size <= one.letters.size
        or not words.is_allowed(other, text, is_start, in_capitals)
    }
  )
}

// Reads `text` from the left, and takes the longest allowed contraction at each point. `before` is
// what lies between the last gap and `text`.
pub spec fn contracted(
  table: Table,
  before: [Glyph],
  text: [Glyph],
  was_in_capitals: Bool,
) -> [Segment] {
  decreases text.size

  first = text.first() else return []
  if first.symbol is :gap(_) { return contracted(table, [], text[1..], false) }
  in_capitals = is_in_capitals(table, before, text, was_in_capitals)
  (segment, size) = first_segment(table, before, text, was_in_capitals)
  [segment] + contracted(table, before + text[..size], text[size..], in_capitals)
}

// The segment that `text` begins with, and how many glyphs it stands for.
pub spec fn first_segment(
  table: Table,
  before: [Glyph],
  text: [Glyph],
  was_in_capitals: Bool,
) -> (Segment, Int) {
  require text.size > 0
  claim 0 < result.1 <= text.size and result.0.print == print_of(text[..result.1])

  in_capitals = is_in_capitals(table, before, text, was_in_capitals)
  capitals = capitals_for(table, text[0], was_in_capitals, in_capitals)
  chosen = longest(table.contractions, text, starts_word(before), in_capitals)
    else return (Segment { print: print_of(text[..1]), capitals, contraction: [] }, 1)

  (size, rule) = (table.contractions[chosen].letters.size, table.contractions[chosen].rule)
  (
    Segment { print: print_of(text[..size]), capitals, contraction: cells_of(rule, :contraction) },
    size,
  )
}

pub spec fn print_of(glyphs: [Glyph]) -> [u8] { glyphs.flat_map(glyph => bytes_of(glyph.symbol)) }

pub spec fn bytes_of(symbol: Symbol) -> [u8] {
  match symbol {
    :char(char) => "{char}".bytes
    :bad_byte(byte) => [byte]
    :gap(_) => []
  }
}

// One gap is as good as another here.
pub spec fn plain(symbol: Symbol) -> Symbol {
  if symbol is :gap(_) { :gap(:between_words) } else { symbol }
}

// Any text that may come later, however long.
pub spec data LaterBytes { bytes: List<u8> }
pub spec data LaterGlyphs { glyphs: List<Glyph> }

// Once there's a gap, or room for each contraction and two glyphs more, later text changes nothing.
// A word that may be in capitals needs the same room for the longest of those.
pub proof fn lookahead_settles_segment(
  table: Table,
  before: [Glyph],
  run: [Glyph],
  later: [Glyph],
  was_in_capitals: Bool,
) {
  require run.size > 0

  spec is_start = starts_word(before)
  spec gap_follows = later.first()?.symbol is some(:gap(_))
  spec in_capitals = is_in_capitals(table, before, run, was_in_capitals)
  spec may_be_in_capitals = table.indicators.capital_word is not none
    and (was_in_capitals or (is_start and run[0].is_capital))
    and (run[run.size - 1].is_capital or run[run.size - 1].role == :joiner)

  require gap_follows or every one in table.contractions { one.letters.size + 2 <= run.size }
  require gap_follows or not may_be_in_capitals or words.capitals_lookahead <= run.size

  claim is_in_capitals(table, before, run + later, was_in_capitals) == in_capitals
  claim first_segment(table, before, run + later, was_in_capitals)
    == first_segment(table, before, run, was_in_capitals)

  prove every one in table.contractions {
    words.is_allowed(one, run + later, is_start, in_capitals)
      == words.is_allowed(one, run, is_start, in_capitals)
  }

  prove longest(table.contractions, run + later, is_start, in_capitals)
    == longest(table.contractions, run, is_start, in_capitals)
}

// What's on one side of a gap doesn't affect the other.
pub proof fn gap_ends_word(
  table: Table,
  before: [Glyph],
  run: [Glyph],
  gap: Glyph,
  later: [Glyph],
  was_in_capitals: Bool,
) {
  require gap.symbol is :gap(_), every glyph in run { glyph.symbol is not :gap(_) }
  decreases run.size

  claim contracted(table, before, run + ([gap] + later), was_in_capitals)
    == contracted(table, before, run, was_in_capitals) + contracted(table, [], later, false)

  if run.size > 0 {
    lookahead_settles_segment(table, before, run, [gap] + later, was_in_capitals)
    in_capitals = is_in_capitals(table, before, run, was_in_capitals)
    size = first_segment(table, before, run, was_in_capitals).1
    gap_ends_word(table, before + run[..size], run[size..], gap, later, in_capitals)
  }
}

// A student takes a letter for a capital if it comes just after a capital sign, or anywhere between
// a capital word sign and the end of that word. She's never wrong, and misses none.
//
// This is one step of `contracted`. `was_in_capitals` is false at the start and after a gap, and
// the last claim gives each step what it requires of the one before.
pub proof fn signs_tell_capitals(
  table: Table,
  before: [Glyph],
  text: [Glyph],
  was_in_capitals: Bool,
) {
  require text.size > 0
  require not was_in_capitals or rest_is_in_capitals(table, text)

  spec signs = first_segment(table, before, text, was_in_capitals).0.capitals
  spec size = first_segment(table, before, text, was_in_capitals).1
  spec sign = signs.first()?.cause
  spec feels_in_capitals = sign == :capital_word_sign or (was_in_capitals and goes_on(text, 0))

  claim every at in 0..size {
    if text[at].role == :in_word {
      text[at].is_capital == (feels_in_capitals or (at == 0 and sign == :capital_sign))
    }
  }

  // The capital word sign begins a word that has no small letter, and that word has no other sign.
  claim if sign == :capital_word_sign {
    starts_word(before)
      and every at in 0..word_size(text) { text[at].letter is none or text[at].is_capital }
  }

  claim if was_in_capitals { signs.size == 0 }
  claim feels_in_capitals == is_in_capitals(table, before, text, was_in_capitals)
  claim not feels_in_capitals or rest_is_in_capitals(table, text[size..])
}

spec fn rest_is_in_capitals(table: Table, text: [Glyph]) -> Bool {
  table.indicators.capital_word is not none and capitals_ahead(text) == word_size(text)
}

// In a word in capitals, the same contraction is chosen as if its letters were small.
pub proof fn capitals_contract_alike(
  contractions: [Contraction],
  text: [Glyph],
  small: [Glyph],
  is_start: Bool,
) {
  require small.size == text.size
  require every at, glyph in text {
    if at < word_size(text) and glyph.is_capital {
      small[at].letter == glyph.letter and not small[at].is_capital
    } else {
      small[at] == glyph
    }
  }

  claim longest(contractions, text, is_start, true) == longest(contractions, small, is_start, false)

  prove every one in contractions {
    words.is_allowed(one, text, is_start, true) == words.is_allowed(one, small, is_start, false)
  }
}

// No table can make a character disappear, or come twice.
pub proof fn segments_keep_print(table: Table, text: [u8]) {
  claim print_in(segments(table, text)) == without_spacing(text)

  all = symbols(text, 0, 1, true)
  contracting_keeps_print(table, [], glyphs_of(table, all), false)
  flat_map_same(
    glyphs_of(table, all),
    glyph => bytes_of(glyph.symbol),
    all,
    symbol => bytes_of(symbol),
  )
}

proof fn contracting_keeps_print(
  table: Table,
  before: [Glyph],
  text: [Glyph],
  was_in_capitals: Bool,
) {
  decreases text.size

  claim print_in(contracted(table, before, text, was_in_capitals)) == print_of(text)

  if text.size > 0 {
    in_capitals = is_in_capitals(table, before, text, was_in_capitals)
    size = first_segment(table, before, text, was_in_capitals).1
    contracting_keeps_print(table, [], text[1..], false)
    contracting_keeps_print(table, before + text[..size], text[size..], in_capitals)
  }
}

pub proof fn segments_of_join(first: [Unit], second: [Unit]) {
  claim segments_of(first + second) == segments_of(first) + segments_of(second)
}
