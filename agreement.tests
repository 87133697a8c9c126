// Runs generated tables and texts through the whole library, rule by rule. Some tests compare it
// with the model, and the others use none, so that they can't share a mistake with one. Those of
// reprints are in reprints.tests.

import unicode
import ./braille { Job }
import ./cases {
  Case, Entries, Entry, Length, PieceSize, Scrap, Stretched, Tall, marked_line, text_of, worksheet,
}
import ./fixtures { picture, practice, practice_text, run }
import ./model { Cell, Source }
import ./page { Layout, Page }
import ./rules { Table }

fn traced_cells(page: Page) -> List<Cell> {
  var cells = List<Cell>(), row = 0
  while page.row(row) is some(embossed) {
    for column, dots in embossed {
      trace = page.trace(row, column) else panic("a cell has no trace")
      source = trace.source.map(found => {
        (from, to, print) = (found.from, found.to, found.print)
        Source { from: from.offset, to, line: from.line, column: from.column, print }
      })

      cells.push(Cell { dots, cause: trace.cell.cause.name, line: trace.cell.rule_line, source })
    }

    row += 1
  }

  cells
}

fn expect_model(case: Case) {
  pages = case.pages()
  expected = model.pages(case.table(), case.text(), case.width(), case.height)
  expect pages.map(traced_cells) == expected
  expect pages.map(page => page.unknown_count())
    == expected.map(cells => model.unknown_count(cells))
}

// Each of the widest units, opening a paragraph or a sub-item and after a digit, in a word that
// goes on.
fn widest_units() -> List<Scrap> {
  wide: List<Scrap> = [
    :capital_a,
    :digit,
    :apostrophe,
    :comma,
    :capital_ing,
    :last_character,
    :bad_byte,
  ]
  openings: List<Scrap> = [:blank_line, :sub_item]
  openings.flat_map(opening => wide.flat_map(scrap => [
    opening,
    scrap,
    :digit,
    scrap,
    :digit,
    scrap,
    scrap,
  ]))
}

fn expect_read_back(text: [u8]) {
  var print = List<u8>(), at = 0
  for page in run(Job(practice(), Layout { width: 18, height: 3 }), text) {
    expect page.bookmark().start.place.offset == print.size
    for cell in 0..18 * 3 {
      trace = page.trace(cell / 18, cell % 18) else panic("a cell has no trace")
      if trace.cell.dots != 0 and trace.source is some(source) and source.from.offset >= at {
        print.extend(spacing(text, print.size, source.from.offset))
        print.extend(source.print)
        at = source.to
      }
    }

    print.extend(spacing(text, print.size, page.bookmark().to))
  }

  expect print + spacing(text, print.size, text.size) == text
}

// Returns bytes that got no dots, which have to be spacing or the mark of a line with words.
fn spacing(text: [u8], from: Int, to: Int) -> [u8] {
  skipped = text[from..to].utf8_lossy()
  unmarked = skipped.trim_prefix(if from == 0 { "\u{feff}" } else { "" })
  lines = unmarked.replace("\r", "\n").split('\n').list()
  for index, line in lines {
    begins_line = index > 0 or from == 0
    has_words = index == lines.size - 1 and to < text.size
    rest = line.strip_prefix("#") else line.strip_prefix("||") else line.trim_prefix("|")
    expect rest.size == line.size or (begins_line and has_words and not rest.is_empty())
    expect rest.char_list().all(is_space)
  }

  text[from..to]
}

fn is_space(char: Char) -> Bool { char == '\t' or unicode.category(char) == :space_separator }

// ---- Every rule at once ----

test "every cell and its whole trace are the model's" (case: Case) { expect_model(case) }

// With so many scraps, a generated text seldom has a given two side by side, or at its start.
test "any two scraps are read as the model reads them, inside a word and around one" {
  first = each(Scrap.all)
  scraps = Scrap.all.flat_map(second => [first, second, :can, first, second, :ing, :line_end])
  expect_model(Case { scraps })
}

// ---- Feeding a job ----

test "how the text is cut makes no difference" (
  case: Case,
  first: PieceSize,
  more: List<PieceSize>,
) {
  expect case.pages([Int(first)] + more.map(size => Int(size))) == case.pages()
}

// ---- The paper ----

test "the narrowest row that's allowed has room for any two long rules" {
  (first, second) = (each(Stretched.all), each(Stretched.all))
  if Int(first) > Int(second) { return }
  expect_model(Case { lengths: Map.of_pairs([(first, 20), (second, 30)]), scraps: widest_units() })
}

test "the narrowest row that's allowed has room when every rule is long" (lengths: [Length; 10]) {
  all = Map.of(Stretched.all, rule => (rule, lengths[Int(rule)]))
  expect_model(Case { lengths: all, scraps: widest_units() })
}

test "the narrowest row that's allowed has room for a long capital word sign before a long rule" {
  scraps: List<Scrap> = [:sub_item, :a, :space, :capital_a, :capital_a, :capital_a]
  expect_model(Case { word_sign: each(1..=30), lengths: Map.of_pairs([(Stretched.a, 30)]), scraps })
}

test "a long rule widens the narrowest row by just the room that it may need" {
  // A runover, a letter sign, a capital or number sign, the widest rule and a continuation sign.
  // With a long number sign, the page's number needs as much.
  widths =
    Stretched.all.map(rule => Case { lengths: Map.of_pairs([(rule, 30)]), scraps: [] }.width())
  expect widths == [47, 47, 47, 47, 74, 70, 37, 37, 37, 37]
}

// ---- Contractions and accents ----

test "no contraction parts a letter from its accent, however the text is cut" (
  case: Case,
  size: PieceSize,
) {
  accent = each(Scrap.separate_accent, Scrap.sign_accent, Scrap.joiner_accent)
  accented = Case { ..case, scraps: case.scraps.flat_map(scrap => [scrap, accent, scrap]) }
  text = accented.text()
  for cell in accented.pages([Int(size)]).flat_map(traced_cells) {
    if cell.cause == "contraction" and cell.source is some(source) {
      expect not text[source.to..].starts_with(accent.print)
    }
  }
}

// ---- Nothing disappears ----

test "any bytes can be read back from the cells' traces, apart from spacing" (text: List<u8>) {
  expect_read_back(text)
}

// Scraps have far more headings and items than random bytes do.
test "any text of scraps can be read back from the cells' traces, apart from spacing" (
  scraps: List<Scrap>,
) {
  expect_read_back(Case { scraps }.text())
}

// ---- Spacing and marks ----

test "the pages are the same whichever kind of space is typed" (case: Case) {
  space = each("\t", "\u{a0}", "\u{2003}", "\u{3000}")
  job = Job(Table.parse(case.table()), Layout { width: case.width(), height: case.height })
  expect run(job, case.text().replace(" ", space)).map(picture) == case.pages().map(picture)
}

test "spaces that can't be seen, at the ends of lines and of the text, change no cell" (
  case: Case,
) {
  spaces = each(" ", "\t\u{a0} \u{3000}\u{2003}")
  job = Job(Table.parse(case.table()), Layout { width: case.width(), height: case.height })
  text = case.text().replace("\r\n", "\n").replace("\r", "\n")
  padded = concat([text.replace("\n", "{spaces}\n"), spaces])
  expect run(job, padded).map(picture) == case.pages().map(picture)
}

test "a line that begins with # or | is read as the model reads it, whatever is around it" {
  expect_model(marked_line())
}

test "a mark may follow a byte order mark, but nothing else" {
  scraps: List<Scrap> = [each(Scrap.all), each(Scrap.hash, Scrap.bar), :space, :a]
  expect_model(Case { scraps })
}

// ---- Items and groups ----

test "any two blocks are spaced as the model spaces them, whatever parts them" {
  marks: List<List<Scrap>> = [[], [:hash, :space], [:bar, :space], [:bar, :bar, :tab]]
  between: List<Scrap> = each([:cr_lf], [:space, :line_end], [:cr, :cr], [:blank_line, :line_end])
  expect_model(Case { scraps: each(marks) + [:a] + between + each(marks) + [:z, :line_end] })
}

test "a worksheet is laid out as the model does it" (entries: Entries, height: Tall) {
  text = text_of(entries + entries)
  expect worksheet(text, height).map(traced_cells) == model.pages(practice_text, text, 18, height)
}

test "a finger on the margin finds each item, however the text is cut" (
  entries: Entries,
  height: Tall,
  size: PieceSize,
) {
  // Each row of a question or a choice, by its first letter and the blank cells before that.
  var found = List<(Char, Int)>()
  for page in worksheet(text_of(entries), height, size) {
    for row in 0..height - 1 {
      margin = page.row(row)?.find_where(dots => dots != 0) else continue
      letter = Char(try page.trace(row, margin)?.source?.print.first())
      if letter is 'q' | 'z' { found.push((letter, margin)) }
    }
  }

  expect found == entries.flat_map(entry => {
    rows: List<(Char, Int)> = match entry {
      :question => [('q', 0)]
      :long_question => [('q', 0), ('q', 4)]
      :choice => [('z', 2)]
      :long_choice => [('z', 2), ('z', 4), ('z', 4)]
      else => []
    }

    rows
  })
}

// A group fits on a page if it takes just one when it's embossed by itself.
test "a group is on one page with its headings whenever they fit on one" (
  before: Entries,
  after: Entries,
  height: Tall,
) {
  headings: List<Entry> = each([], [:heading], [:long_heading, :heading, :blank])
  group: List<Entry> =
    each([:long_question], [:question, :choice, :long_choice], [:choice, :choice])
  text = text_of(headings + group)
  if worksheet(text, height).size > 1 { return }

  parting: Entry = if group[0] == :choice { :prose } else { :choice }
  start = text_of(before + [parting])
  (first, last) = (start.size, start.size + text.size - 1)
  for page in worksheet(start + text + text_of([Entry.question] + after), height) {
    expect not first < page.bookmark().to < last
  }
}

// ---- Capitals ----

test "any two scraps are read as the model reads them, in and around a word in capitals" {
  first = each(Scrap.all)
  scraps =
    Scrap.all.flat_map(second => [first, second, :capital_can, first, second, :capitals, :space])
  expect_model(Case { word_sign: 2, scraps })
}

test "a text that's mostly capitals is the model's, however it's cut" (
  case: Case,
  size: PieceSize,
) {
  shouted = case.in_capitals()
  expect_model(shouted)
  expect shouted.pages([Int(size)]) == shouted.pages()
}

// It reads the signs as a student does, and then looks at the print.
test "the signs tell just which letters were capitals" (case: Case) {
  cells = each(case, case.in_capitals()).pages().flat_map(traced_cells)
  felt = cells.filter(cell => cell.dots != 0 and cell.source is not none)
  var is_under_sign = false, after_joiner = false, last_end = 0
  for unit in felt.chunks_by(cell => cell.source?.from) {
    source = try unit[0].source
    if source.from != last_end { is_under_sign = false }
    last_end = source.to
    if unit[0].cause == "capital_word_sign" {
      expect not is_under_sign
      is_under_sign = true
    }

    has_own_sign = unit.any(cell => cell.cause == "capital_sign")
    expect not (has_own_sign and is_under_sign)
    for at, char in source.print.utf8_lossy().char_list() {
      is_joiner = char is '\'' | '\u{ad}' | '\u{feff}' | '\u{303}'
      if unicode.is_letter(char) or char.is_digit() {
        expect (char is 'A'..='Z' | 'É') == (is_under_sign or (has_own_sign and at == 0))
      } else if after_joiner or not is_joiner {
        is_under_sign = false
      }

      after_joiner = is_joiner
    }
  }
}
