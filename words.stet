// Decides where words begin and end, which letters are capitals, which words are all in capitals,
// and which contraction is used where.

import unicode
import ./meaning
import ./reader { Symbol }
import ./rules { Character, Contraction, Part, Table }

// A joiner is part of a word only if it has a word's characters on both sides.
pub type Role = in_word | joiner | outside_word

// A symbol, with what the table knows of it. `letter` is its small form, if it's one of the table's
// letters.
pub type Glyph {
  pub readonly symbol: Symbol,
  pub readonly role: Role,
  pub readonly letter: Char? = none,
  pub readonly is_capital: Bool = false,
}
  claim if @letter is not none or (@symbol is :char(char) and char.is_digit()) { @role == :in_word }
  claim if @is_capital { @letter is not none }
  claim if @symbol is :gap(_) { @role == :outside_word }

pub fn classify(table: Table, symbol: Symbol) -> Glyph {
  claim result.symbol == symbol
  claim never panics
  claim terminates

  if symbol is :gap(_) { return Glyph { symbol, role: :outside_word } }

  // A bad byte is most likely an accented letter in another encoding.
  :char(char) = symbol else return Glyph { symbol, role: :in_word }
  if char.is_digit() { return Glyph { symbol, role: :in_word } }
  if table.characters.get(char) is some(known) {
    if known.kind == :letter { return Glyph { symbol, role: :in_word, letter: char } }
    if known.kind == :joiner { return Glyph { symbol, role: :joiner } }
  } else if rules.small_letter(char) is some(small)
      and table.characters.get(small)?.kind == :letter {
    return Glyph { symbol, role: :in_word, letter: small, is_capital: true }
  }

  Glyph { symbol, role: unicode_role(char) }
}

// A letter that the table lacks is still part of its word, so "can" isn't a word in "cançó".
fn unicode_role(char: Char) -> Role {
  match unicode.category(char) {
    :uppercase_letter | :lowercase_letter | :titlecase_letter | :modifier_letter => :in_word
    :other_letter | :nonspacing_mark | :spacing_mark | :enclosing_mark | :decimal_number => :in_word
    :format => :joiner  // Such as a soft hyphen.
    else => :outside_word
  }
}

// A combining mark belongs to the letter before it, unless the table makes it a letter of its own.
fn Glyph.is_accent(self) -> Bool {
  :char(char) = @symbol else return false
  @letter is none and unicode.category(char) is :nonspacing_mark | :spacing_mark | :enclosing_mark
}

// Returns true if a word that reaches `run[at]` goes on there.
pub fn word_goes_on(run: [Glyph], at: Size) -> Bool {
  next = run.get(at) else return false
  match next.role {
    :in_word => true
    :joiner => run.get(at + 1)?.role == :in_word
    :outside_word => false
  }
}

// The most characters in a word in capitals. Its sign comes first and depends on its last letter,
// so the word is held back whole, and an endless one would take endless memory. With twice this
// many, hosts/c/memory.c's most awkward words would outgrow its heap.
pub const max_capital_word = 500

// How many glyphs `capitals_ahead` may look at: the longest word, a joiner, and what follows that.
pub const capitals_lookahead = max_capital_word + 2

pub fn Glyph.suits_capitals(self) -> Bool { @is_capital or @role == :joiner }

// How many glyphs a word that reaches `run` has left. It's 0 if there are too many, or if any of
// them is neither a capital nor a joiner.
pub fn capitals_ahead(run: [Glyph]) -> Size {
  claim result == meaning.capitals_ahead(run)

  var size = 0
  while word_goes_on(run, size) {
    invariant size <= min(meaning.word_size(run), max_capital_word)

    if size == max_capital_word or not run[size].suits_capitals() { return 0 }
    size += 1
  }

  size
}

table part_of_word(starts_word: Bool, goes_on: Bool) -> Part {
  true  | false => :word
  true  | true  => :start
  false | true  => :middle
  false | false => :end
}

// The rule for using a contraction, written out apart from the code that follows it.
pub spec fn is_allowed(
  contraction: Contraction,
  run: [Glyph],
  starts_word: Bool,
  in_capitals: Bool,
) -> Bool {
  size = contraction.letters.size
  if size > run.size { return false }
  letter_follows = size < run.size and run[size].role == :in_word
  joined = size + 1 < run.size and run[size].role == :joiner and run[size + 1].role == :in_word
  ends_word = not letter_follows and not joined

  (every at in 0..size { run[at].letter == contraction.letters[at] })
    and (in_capitals or every at in 1..size { not run[at].is_capital })
    and not (size < run.size and meaning.is_separate_accent(run[size]))
    and any part in contraction.parts {
      match part {
        :word => starts_word and ends_word
        :start => starts_word and not ends_word
        :middle => not starts_word and not ends_word
        :end => not starts_word and ends_word
      }
    }
}

// Only the first letter may be a capital, since there's nowhere to put a later one's capital sign.
// A word that's `in_capitals` has no such signs.
fn fits(contraction: Contraction, run: [Glyph], starts_word: Bool, in_capitals: Bool) -> Bool {
  claim result == is_allowed(contraction, run, starts_word, in_capitals)

  size = contraction.letters.size
  if size > run.size { return false }
  for at, letter in contraction.letters {
    if run[at].letter != letter or (at > 0 and run[at].is_capital and not in_capitals) {
      return false
    }
  }

  if size < run.size and run[size].is_accent() { return false }
  contraction.parts.has(part_of_word(starts_word, word_goes_on(run, size)))
}

// Returns the index of the longest contraction that's allowed at the start of `run`. There's never
// a tie, since a table can't have two rules for the same letters in the same part of a word.
pub fn choose(
  contractions: [Contraction],
  run: [Glyph],
  starts_word: Bool,
  in_capitals: Bool,
) -> Size? {
  claim if result is some(chosen) {
    chosen < contractions.size and is_allowed(contractions[chosen], run, starts_word, in_capitals)
  }

  // No allowed contraction is passed over for a shorter one, or for none.
  claim every other in 0..contractions.size {
    if is_allowed(contractions[other], run, starts_word, in_capitals) {
      result is some(chosen) and wins(contractions, chosen, other)
    }
  }

  claim result == meaning.longest(contractions, run, starts_word, in_capitals)

  var best: Size? = none, best_size = 0
  for index, contraction in contractions {
    invariant if best is some(chosen) {
      chosen < index
        and best_size == contractions[chosen].letters.size
        and is_allowed(contractions[chosen], run, starts_word, in_capitals)
    } else {
      best_size == 0
    }

    // The best so far beats every allowed contraction that has been looked at.
    invariant every other in 0..index {
      if is_allowed(contractions[other], run, starts_word, in_capitals) {
        best is some(chosen) and wins(contractions, chosen, other)
      }
    }

    if contraction.letters.size > best_size and fits(contraction, run, starts_word, in_capitals) {
      (best, best_size) = (index, contraction.letters.size)
    }
  }

  best
}

spec fn wins(contractions: [Contraction], chosen: Int, other: Int) -> Bool {
  lead = contractions[chosen].letters.size - contractions[other].letters.size
  lead > 0 or (lead == 0 and chosen <= other)
}

// How many glyphs `choose` may look at: the longest contraction, a joiner, and what follows that.
pub fn lookahead(contractions: [Contraction]) -> Int {
  claim result >= 3 and every each in contractions { each.letters.size + 2 <= result }

  var longest = 1
  for contraction in contractions { longest = max(longest, contraction.letters.size) }
  longest + 2
}
