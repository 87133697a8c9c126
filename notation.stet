// Reads the notation that the transcriber writes a table in. README.md describes it.

part of rules

import xxh
import ./reader

// Why a table was refused. `line` counts from 1, and is 0 if the trouble is a missing line.
pub data BadTable { line: Size, message: Text }

// Reads a table, which is UTF-8 text. The first mistake that's found refuses all of it.
export fn Table.parse(bytes: [u8]) -> Table fails BadTable {
  with_lf = bytes.replace("\r\n", "\n").replace("\r", "\n")
  source = with_lf.utf8() else fail not_utf8(with_lf)
  var draft = Draft {}
  for index, line in source.lines() {
    spaced = with_plain_spaces(line)
    fields = spaced.split(' ').filter(field => not field.is_empty())
    if fields.first() is some(first) and not first.starts_with("#") {
      draft.add(Line { number: index + 1, fields: without_comment(fields) })
    }
  }

  draft.check_contractions()
  Table {
    characters: draft.characters,
    digits: draft.digits(),
    indicators: Indicators {
      capital: draft.indicator(:capital_sign),
      capital_word: draft.indicators.get(:capital_word_sign),
      number: draft.indicator(:number_sign),
      letter: draft.indicator(:letter_sign),
      continuation: draft.indicator(:continuation_sign),
      unknown: draft.indicator(:unknown_sign),
      bad_byte: draft.indicator(:bad_byte_sign),
    },
    contractions: draft.contractions,
    source,
    fingerprint: xxh.xxh64(bytes),
  }
}

fn not_utf8(bytes: [u8]) -> BadTable {
  var at = 0
  while bytes.decode_char(at) is some((_, size)) { at += size }
  BadTable { line: bytes[..at].count(byte => byte == '\n') + 1, message: "this isn't UTF-8 text" }
}

// What's a space in the text is one here too, so no rule can be written for it and then go unused.
fn with_plain_spaces(line: Str) -> Text {
  var spaced = ""
  for char in line.chars {
    spaced.push_char(if reader.is_space(char) { ' ' } else { char })
  }

  spaced
}

// The second field is never a comment, so that `sign # 1456` defines the character #.
fn without_comment(fields: [Str]) -> List<Str> {
  for index in 2..fields.size {
    if fields[index].starts_with("#") { return copy fields[..index] }
  }

  copy fields
}

type Line { number: Size, fields: List<Str> } where fields.size > 0

fn Line.mistake(self, take message: Text) -> BadTable { BadTable { line: @number, message } }

type IndicatorName =
  | capital_sign
  | capital_word_sign
  | number_sign
  | letter_sign
  | continuation_sign
  | unknown_sign
  | bad_byte_sign

type Draft {
  characters: Map<Char, Character> = Map(),
  indicators: Map<IndicatorName, Rule> = Map(),
  contractions: List<Contraction> = [],
}

fn Draft.add(edit self, line: Line) {
  keyword = line.fields[0]
  if IndicatorName.from_name(keyword) is some(name) {
    @add_indicator(name, line)
  } else if Kind.from_name(keyword) is some(kind) {
    @add_character(kind, line)
  } else {
    parts = parse_parts(keyword) else fail line.mistake("\"{keyword}\" isn't a kind of rule")
    [_, letters, dots] = line.fields else fail line.mistake("write: {keyword} LETTERS DOTS")
    rule = parse_rule(dots, line)
    @contractions.push(Contraction { letters: letters.char_list(), parts, rule })
  }
}

fn Draft.add_indicator(edit self, name: IndicatorName, line: Line) {
  [_, dots] = line.fields else fail line.mistake("write: {name.name} DOTS")
  if @indicators.get(name) is some(earlier) {
    fail line.mistake("line {earlier.line} already defines {name.name}")
  }

  rule = parse_rule(dots, line)

  // With the same cells for both, "THE" would feel like "The".
  if name is :capital_sign | :capital_word_sign {
    other: IndicatorName = if name == :capital_sign { :capital_word_sign } else { :capital_sign }
    if @indicators.get(other) is some(earlier) and earlier.cells == rule.cells {
      fail line.mistake("line {earlier.line} already gives these cells to {other.name}")
    }
  }

  @indicators[name] = rule
}

fn Draft.add_character(edit self, kind: Kind, line: Line) {
  [_, print, dots] = line.fields else fail line.mistake("write: {kind.name} CHARACTER DOTS")
  [char] = print.char_list() else fail line.mistake("\"{print}\" isn't one character")
  rule = parse_rule(dots, line)
  if objection(kind, char, rule) is some(message) { fail line.mistake(message) }
  if @characters.get(char) is some(earlier) {
    fail line.mistake("line {earlier.rule.line} already defines \"{print}\"")
  }

  if @capital_clash(kind, char) is some(message) { fail line.mistake(message) }
  @characters[char] = Character { kind, rule }
}

// A letter defines its capital too, which would lose its capital sign if it had a rule of its own.
// Says which earlier line this character clashes with in that way, if any.
fn Draft.capital_clash(self, kind: Kind, char: Char) -> Text? {
  if kind == :letter {
    capital = unicode.upper_char(char)
    if small_letter(capital) != char { return none }
    earlier = try @characters.get(capital)
    return "line {earlier.rule.line} already defines \"{capital}\", which is this letter's capital"
  }

  small = try small_letter(char)
  earlier = try @characters.get(small)
  if earlier.kind != :letter { return none }
  "line {earlier.rule.line} already defines \"{char}\", as the capital of \"{small}\""
}

// Says why a character can't be of this kind, or returns none if it can.
fn objection(kind: Kind, char: Char, rule: Rule) -> Text? {
  if (kind == :digit) != char.is_digit() { return "0 to 9 are the digits, and nothing else is" }
  if kind == :digit and rule.cells.size > 1 { return "a digit has to be one cell" }
  if kind == :letter and unicode.lower_char(char) != char {
    return "define the small letter, since its capital is made from it"
  }

  none
}

// Reads a keyword such as `anywhere` or `middle+end`.
fn parse_parts(keyword: Str) -> List<Part>? {
  if keyword == "anywhere" { return copy Part.all }
  var parts = List<Part>()
  for name in keyword.split('+') { parts.push_unique(try Part.from_name(name)) }
  parts
}

// Reads cells such as `5-145`.
fn parse_rule(dots: Str, line: Line) -> Rule {
  var cells = List<Dots>()
  for numbers in dots.split('-') {
    cell = parse_cell(numbers)
      else fail line.mistake("\"{dots}\" isn't dots: write 1 to 6, once each, with - between cells")

    cells.push(cell)
  }

  Rule { cells, line: line.number }
}

fn parse_cell(numbers: Str) -> Dots? {
  var cell: Dots = 0
  for number in numbers.bytes {
    if number is not '1'..='6' { return none }
    dot: Dots = 1 << (number - '1')
    if (cell & dot) != 0 { return none }
    cell |= dot
  }

  if cell == 0 { none } else { cell }
}

// Two rules for the same letters in the same part of a word are refused. If one of them won, a
// correction that the transcriber added could do nothing, and she would only find out on paper.
fn Draft.check_contractions(self) {
  var lines = Map<(List<Char>, Part), Size>()
  for contraction in @contractions {
    line = contraction.rule.line
    for char in contraction.letters {
      if @characters.get(char)?.kind != :letter {
        fail BadTable { line, message: "\"{char}\" isn't a small letter that the table defines" }
      }
    }

    for part in contraction.parts {
      earlier = lines.get_or_insert((contraction.letters, part), line)
      if earlier != line {
        fail BadTable { line, message: "line {earlier} already has these letters as {part.name}" }
      }
    }
  }
}

fn Draft.digits(self) -> List<Rule> {
  "0123456789".char_list().map(digit => {
    character = @characters.get(digit) else fail missing("digit {digit}")
    character.rule
  })
}

fn Draft.indicator(self, name: IndicatorName) -> Rule {
  @indicators.get(name) else fail missing(name.name)
}

fn missing(what: Str) -> BadTable { BadTable { line: 0, message: "the table has no {what}" } }
