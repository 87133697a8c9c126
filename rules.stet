// A contraction table, as the rest of the library reads it.

part notation

import unicode

// One cell. Bit 0 is dot 1 and bit 5 is dot 6, as in Unicode's braille patterns.
pub type Dots = u8 where it < 64

// What one line of the table embosses. It has no blank cell, so no rule can make print vanish.
pub data Rule { cells: List<Dots>, line: Size } where cells.size > 0 and not cells.has(0)

// Where some letters lie in their word. `word` is the whole of it.
pub type Part = word | start | middle | end

pub data Contraction { letters: List<Char>, parts: List<Part>, rule: Rule } where letters.size > 0

// A joiner is a sign, such as an apostrophe, that can stand inside a word without ending it.
pub type Kind = letter | digit | joiner | sign

pub data Character { kind: Kind, rule: Rule }

// The small letter that this is the capital of, if any. The way back is tested too, or the Kelvin
// sign would silently become a K.
pub fn small_letter(capital: Char) -> Char? {
  small = unicode.lower_char(capital)
  if small != capital and unicode.upper_char(small) == capital { small } else { none }
}

// The signs that stand for no print character.
pub data Indicators {
  capital: Rule,
  capital_word: Rule?,
  number: Rule,
  letter: Rule,
  continuation: Rule,
  unknown: Rule,
  bad_byte: Rule,
}

// A contraction table that has been read and found to be complete.
pub type Table {
  pub readonly characters: Map<Char, Character>,
  pub readonly digits: List<Rule>,
  pub readonly indicators: Indicators,
  pub readonly contractions: List<Contraction>,
  pub readonly source: Text,
  pub readonly fingerprint: u64,
} where digits.size == 10 and digits.all(digit => digit.cells.size == 1)

// Returns a line of the table as the transcriber wrote it, counting from 1.
export fn Table.line(self, number: Int) -> Str? {
  if number < 1 { return none }
  @source.lines().get(number - 1)
}
