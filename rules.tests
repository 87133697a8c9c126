import ./fixtures { braille_of, practice, practice_with, practice_without, with_word_sign }

// What's said of the practice table with these lines added.
fn refusal(at_top: Str = "", at_end: Str = "") -> Text {
  _ = practice_with(at_top, at_end) catch e { return "{e.line}: {e.message}" }
  "accepted"
}

test "a rule keeps its letters, parts, cells and line" {
  first = practice_with(at_top: "# mine\n  middle+end ful 56-321  # a comment").contractions[0]
  expect first.letters == ['f', 'u', 'l'] and first.parts == [:middle, :end]
  expect first.rule == Rule { cells: [0b110000, 0b000111], line: 2 }
}

test "# can be defined, though it begins comments" {
  expect practice().characters.get('#')?.rule.cells == [0b111000, 0b111001]
}

test "a table saved with a byte order mark and CR LF gives its lines back" {
  table = practice_with(at_top: "\u{feff}word as 1356\r\n# two\r")
  expect table.line(1) == "word as 1356" and table.line(2) == "# two"
  expect table.line(each(Int.min_value(), 0, 1000)) is none
}

test "a rule isn't lost in a comment that ends with CR" {
  first = practice_with(at_top: "# mine\rword tea 2345-1").contractions[0]
  expect first.letters == ['t', 'e', 'a'] and first.rule.line == 2
}

test "a rule for a no-break space is refused, since it would never be used" {
  expect refusal("sign \u{a0} 456") == "1: write: sign CHARACTER DOTS"
}

table Space   | print: Str {
  plain       | " "
  tab         | "\t"
  no_break    | "\u{a0}"
  em          | "\u{2003}"
  ideographic | "\u{3000}"
}

table LineEnd | print: Str {
  lf          | "\n"
  cr          | "\r"
  cr_lf       | "\r\n"
}

// The practice table, with its lines taking turns at these spaces and line ends. Each line ends
// with a space, so that one line's CR can't meet the next one's LF.
fn respaced(styles: [(Space, LineEnd)]) -> Text {
  var text = ""
  for index, line in practice().source.lines() {
    (space, end) = styles[index % styles.size]
    text.add("{line} ".replace(" ", space.print) + end.print)
  }

  text
}

test "a table means the same with any of the spaces and line ends that a text may have" (
  first: (Space, LineEnd),
  more: List<(Space, LineEnd)>,
) {
  text = respaced([first] + more)
  (table, plain) = (Table.parse(text), practice())
  expect table.characters == plain.characters and table.indicators == plain.indicators
  expect table.contractions == plain.contractions

  // Traces and mistakes name the same lines too.
  last = plain.source.lines().size
  expect (try table.line(last)).contains("mishap") and table.line(last + 1) is none
  mistake = concat([text, each("word", [u8(0xff)][..])])
  expect Table.parse(mistake) fails BadTable { line, .. } and line == last + 1
}

test "a mistake is reported with its line" {
  expect refusal("\nsometimes ab 1") == "2: \"sometimes\" isn't a kind of rule"
  expect refusal("start+ ab 1") == "1: \"start+\" isn't a kind of rule"
  expect refusal("word ab") == "1: write: word LETTERS DOTS"
  expect refusal("word ab 1 2") == "1: write: word LETTERS DOTS"
  expect refusal("sign @") == "1: write: sign CHARACTER DOTS"
  expect refusal("capital_sign") == "1: write: capital_sign DOTS"
  expect refusal("sign ... 1") == "1: \"...\" isn't one character"
  expect refusal("letter Ñ 1") == "1: define the small letter, since its capital is made from it"
  expect refusal(each("digit x 1", "sign 7 1")) == "1: 0 to 9 are the digits, and nothing else is"
  expect refusal("digit 7 1-2") == "1: a digit has to be one cell"
  expect refusal("word año 1") == "1: \"ñ\" isn't a small letter that the table defines"
  expect refusal("word The 1") == "1: \"T\" isn't a small letter that the table defines"
  expect refusal("word a.m 1") == "1: \".\" isn't a small letter that the table defines"
  expect Table.parse(concat(["#\n#", [u8(0xff)]])) fails BadTable { line: 2, .. }
}

test "no rule can have a blank or misspelled cell" {
  dots = each("0", "7", "11", "1-", "-1", "1--2", "-", "a")
  expect refusal("word ab {dots}").starts_with("1: \"{dots}\" isn't dots")
}

test "a rule that could never be used is refused" {
  expect refusal("sign @ 1\nsign @ 2") == "2: line 1 already defines \"@\""
  expect refusal("number_sign 1\nnumber_sign 2") == "2: line 1 already defines number_sign"
  expect refusal("anywhere ab 1\nend ab 2") == "2: line 1 already has these letters as end"
  expect refusal("start ab 1\nend ab 2") == "accepted"
}

test "two rules for the same letters can't share any part of a word" {
  (first, second) = (each(Part.all).name, each(Part.all).name)
  clash = "2: line 1 already has these letters as {second}"
  expect refusal("{first} ab 1\n{second} ab 2") == if first == second { clash } else { "accepted" }
  expect refusal("anywhere ab 1\n{second} ab 2") == clash
}

test "a table needs every digit and indicator" {
  keyword = each("digit 4", "capital_sign", "unknown_sign", "bad_byte_sign")
  expect practice_without(keyword) fails BadTable { line: 0, message }
    and message == "the table has no {keyword}"
}

test "a table may have a capital word sign, which is checked like any other indicator" {
  expect practice().indicators.capital_word is none
  expect with_word_sign().indicators.capital_word == Rule { cells: [0b100000, 0b100000], line: 156 }
  expect with_word_sign("capital_word_sign 6-6") fails BadTable { line: 157, message }
    and message == "line 156 already defines capital_word_sign"
  expect refusal("\ncapital_word_sign") == "2: write: capital_word_sign DOTS"
  expect refusal("capital_word_sign 6-0").starts_with("1: \"6-0\" isn't dots")
}

test "a capital word sign with the capital sign's cells is refused, at the later line" {
  expect refusal(at_end: "capital_word_sign 6")
    == "156: line 4 already gives these cells to capital_sign"
  expect refusal("capital_word_sign 6")
    == "5: line 1 already gives these cells to capital_word_sign"
  expect refusal(at_end: "capital_word_sign 6-6") == "accepted"
}

test "a rule for the capital of one of the table's letters is refused, at the later line" {
  kind = each("sign", "joiner")
  expect refusal(at_end: "{kind} É 45-34-15")
    == "156: line 37 already defines \"É\", as the capital of \"é\""
  expect refusal(at_end: "{kind} Ñ 12456\nletter ñ 12456")
    == "157: line 156 already defines \"Ñ\", which is this letter's capital"
}

test "a character that no letter has as its capital can have a rule" {
  lines =
    each("sign ñ 1\nsign Ñ 2", "joiner Ñ 2\njoiner ñ 1", "letter ς 1\nsign Σ 2", "sign \u{212a} 2")
  expect refusal(at_end: lines) == "accepted"
}

// A table of these lines, and then of just the other lines that every table needs.
fn least_table(lines: Str) -> Table {
  signs = ["number", "letter", "continuation", "unknown", "bad_byte"].map(name => "{name}_sign 5\n")
  digits = List.filled_by(10, digit => "digit {digit} 1\n")
  Table.parse("{lines}\n{signs.join("")}{digits.join("")}")
}

test "any two signs for capitals are refused if they're the same, and else tell AB from Ab" {
  signs = ["6", "46", "64", "6-6", "4-6", "6-4", "46-6", "64-6", "6-6-6"]
  (single, whole) = (each(signs), each(signs))
  pair: List<Text> = ["capital_sign {single}", "capital_word_sign {whole}"]
  lines = each(pair, pair.reversed()).join("\n") + "\nletter a 1\nletter b 12"
  if single.replace("64", "46") == whole.replace("64", "46") {
    expect least_table(lines) fails BadTable { line: 2, message } and message.starts_with("line 1 ")
  } else {
    expect braille_of("AB", least_table(lines)) != braille_of("Ab", least_table(lines))
  }
}

// Each small letter of any script, with each other character that Unicode gives as its other case.
fn case_pairs() -> Set<(Char, Char)> {
  var pairs = Set<(Char, Char)>()
  for code in 0..0x110000 {
    char = Char.of(u32(code)) else continue
    (lower, upper) = (unicode.lower_char(char), unicode.upper_char(char))
    if lower != char { pairs.add((lower, char)) } else if upper != char { pairs.add((char, upper)) }
  }

  pairs
}

// It asks the contractor what's a capital, so İ, the Kelvin sign and Σ for ς are tried too.
test "no rule takes the capital sign from a capital, and any other character can have a rule" {
  (kind, pairs) = (each("sign", "joiner"), case_pairs())
  expect pairs.size > 1400
  for (small, other) in pairs {
    (letter, rule) = ("letter {small} 1", "{kind} {other} 2")
    is_capital = braille_of("{other}", least_table("{letter}\ncapital_sign 6")) == "⠠⠁"
    for lines in ["{letter}\n{rule}\ncapital_sign 6", "{rule}\n{letter}\ncapital_sign 6"] {
      if is_capital {
        expect least_table(lines) fails BadTable { line: 2, message }
          and message.starts_with("line 1 ")
      } else {
        expect braille_of("{other}{small}", least_table(lines)) == "⠂⠁"
      }
    }
  }
}

// The first plane has all of Unicode's spaces and control characters.
test "any character but a digit, a space or a line end can be given a rule" {
  var chars = List<Char>()
  for code in 0..0x10000 {
    char = Char.of(u32(code)) else continue
    is_spacing = char is '\t' | '\n' | '\r' or unicode.category(char) == :space_separator
    if not is_spacing and not char.is_digit() { chars.push(char) }
  }

  table = least_table(chars.map(char => "sign {char} 25\n").join("") + "capital_sign 6")
  for index, char in chars { expect table.characters.get(char)?.rule.line == index + 1 }
}

test "a form feed is a character wherever it stands in a table, as a vertical tab is" {
  line = each("_", "_# a", "# _", "sign_@ 1", "sign @_1", "sign @ 1_", "sign @ 1 _", "joiner _ 1")
  expect refusal(line.replace("_", "\u{c}"))
    == refusal(line.replace("_", "\u{b}")).replace("\u{b}", "\u{c}")
}

test "any line is either accepted or explained" (bytes: List<u8>, line: Text) {
  expect Table.parse(bytes) fails BadTable { .. }
  _ = refusal(line)
}
