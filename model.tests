// A slow, plain version of README.md's rules, which sees the whole text at once. It calls none of
// the library's code, and knows only the characters that agreement.tests generates.

// The bytes from `from` up to `to`, and where they begin. Spacing has no `print`.
pub data Source { from: Int, to: Int, line: Int, column: Int, print: List<u8> = [] }

// A cell, why it's there, the table's line for it, and its source.
pub data Cell { dots: Int = 0, cause: Text = "blank", line: Int = 0, source: Source? = none }

type Entry { keywords: List<Text>, print: Text, dots: List<Int>, line: Int }

// `char` is none for a bad byte.
type Letter { char: Char?, source: Source }

// `gap` is the spacing before the word.
type Word { gap: Source, letters: List<Letter> }

table Kind  | mark: Str | indent: Int | runover: Int {
  paragraph | ""        | 2           | 0
  heading   | "#"       | 0           | 0
  item      | "|"       | 0           | 4
  sub_item  | "||"      | 2           | 4
}

fn Kind.is_item(self) -> Bool { self == :item or self == :sub_item }

// The blocks of one group have the same `group`, and so do their rows.
type Block { kind: Kind, is_after_blank: Bool, group: Int?, words: List<Word> }
type Row { cells: List<Cell>, kind: Kind, is_after_blank: Bool, group: Int?, is_first: Bool }

// Returns each page's cells, row after row.
pub fn pages(table: Str, text: [u8], width: Int, height: Int) -> List<List<Cell>> {
  entries = read_entries(table)
  var rows = read_blocks(text).flat_map(block => rows_of(entries, block, width))
  var all = List<List<Cell>>()
  while not rows.is_empty() {
    var count = 1
    while count < rows.size and spaced(rows[..count + 1]).size < height { count += 1 }
    if rows.get(count) is some(left_over) {
      var staying = rows[..count].count(row => row.group is none or row.group != left_over.group)
      while rows.get(staying - 1)?.kind == :heading { staying -= 1 }
      if staying > 0 { count = staying }
    }

    var sheet = spaced(rows[..count])
    while sheet.size < height - 1 { sheet.push([]) }
    number =
      caused(cells_for(entries, "number_sign") + digits(entries, all.size + 1), "page_number")
    sheet.push(blanks(width - number.size) + number)
    all.push(sheet.flat_map(cells => cells + blanks(width - cells.size)))
    rows.remove_range(0, count)
  }

  all
}

// How many characters and bad bytes a page shows by their numbers.
pub fn unknown_count(page: [Cell]) -> Int {
  shown = page.filter(cell => cell.cause == "unknown_character" or cell.cause == "bad_byte")
  Set.of(shown.filter_map(cell => cell.source?.from)).size
}

fn blanks(count: Int) -> List<Cell> { List.filled(count, Cell {}) }

fn caused(cells: [Cell], cause: Str) -> List<Cell> { cells.map(cell => Cell { ..cell, cause }) }

fn spaced(rows: [Row]) -> List<List<Cell>> {
  var sheet = List<List<Cell>>()
  for index, row in rows {
    if row.is_first and index > 0 and has_blank_between(rows[index - 1], row) { sheet.push([]) }
    sheet.push(row.cells)
  }

  sheet
}

fn has_blank_between(above: Row, below: Row) -> Bool {
  below.kind == :heading
    or (above.kind == :paragraph and below.kind.is_item())
    or (above.kind.is_item() and below.kind == :paragraph)
    or (above.kind.is_item() and below.kind.is_item() and below.is_after_blank)
}

fn read_entries(table: Str) -> List<Entry> {
  var entries = List<Entry>()
  for index, line in table.lines() {
    fields = line.split(' ').filter(field => field != "")
    if fields.is_empty() or fields[0] == "#" { continue }
    is_indicator = fields[0].ends_with("_sign")
    dots = fields[if is_indicator { 1 } else { 2 }]
    entries.push(Entry {
      keywords: fields[0].replace("anywhere", "word+start+middle+end").split('+').map(k => "{k}"),
      print: if is_indicator { "" } else { fields[1] },
      dots: dots.split('-').map(cell => cell.bytes.sum(dot => Int(2).pow(dot - '1'))),
      line: index + 1,
    })
  }

  entries
}

fn cells_for(entries: [Entry], keyword: Str, print: Str = "") -> List<Cell> {
  entry =
    entries.first_where(e => e.print == print and e.keywords.any(k => k == keyword)) else return []
  entry.dots.map(dots => Cell { dots, cause: keyword, line: entry.line })
}

fn digits(entries: [Entry], number: Int) -> List<Cell> {
  "{number}".char_list().flat_map(digit => cells_for(entries, "digit", "{digit}"))
}

// The text's lines, without their ends or a byte order mark at the start.
fn read_lines(text: [u8]) -> List<List<Letter>> {
  var lines: List<List<Letter>> = [[]], at = if text.starts_with("\u{feff}") { 3 } else { 0 }
  while at < text.size {
    char = text.decode_char(at).map(decoded => decoded.0)
    to = at + if text[at..].starts_with("\r\n") { 2 } else { char?.utf8_size() else 1 }
    if char is some('\r' | '\n') {
      lines.push([])
    } else {
      column = lines[lines.size - 1].size + 1
      source = Source { from: at, to, line: lines.size, column, print: text[at..to] }
      lines[lines.size - 1].push(Letter { char, source })
    }

    at = to
  }

  lines
}

fn is_space(letter: Letter) -> Bool { letter.char is some(' ' | '\t' | '\u{a0}' | '\u{2003}') }

// A mark is all that comes before a line's first space, and needs words after it.
fn kind_of(line: [Letter]) -> Kind {
  space = line.find_where(is_space) else return :paragraph
  if line[space..].all(is_space) { return :paragraph }
  first = line[..space].flat_map(letter => letter.source.print)
  Kind.all.first_where(kind => kind.mark.bytes == first) else :paragraph
}

fn read_blocks(text: [u8]) -> List<Block> {
  var blocks = List<Block>(), is_open = false, is_after_blank = false
  var gap = Source { from: 0, to: 0, line: 1, column: 1 }
  for line in read_lines(text) {
    kind = kind_of(line)
    var words = List<Word>()
    for letters in line[kind.mark.size..].split_where(is_space) {
      last = letters.last()?.source else continue
      words.push(Word { gap: Source { ..gap, to: letters[0].source.from }, letters })
      gap = Source { from: last.to, to: last.to, line: last.line, column: last.column + 1 }
    }

    if is_open and kind == :paragraph {
      blocks[blocks.size - 1].words.extend(words)
    } else if not words.is_empty() {
      earlier = if kind == :sub_item and not is_after_blank { blocks.last()?.group } else { none }
      group: Int? = if kind.is_item() { earlier else blocks.size } else { none }
      blocks.push(Block { kind, is_after_blank, group, words })
    }

    is_open = kind != :heading and not words.is_empty()
    is_after_blank = words.is_empty()
  }

  blocks
}

fn is_alphanumeric(word: [Letter], at: Int) -> Bool {
  letter = word.get(at) else return false
  letter.char is none | some('a'..='z' | 'A'..='Z' | '0'..='9' | 'é' | 'É' | 'ñ' | 'Ñ')
    or letter.char is some('\u{301}' | '\u{302}' | '\u{304}')
}

fn is_in_word(word: [Letter], at: Int) -> Bool {
  is_between = is_alphanumeric(word, at - 1) and is_alphanumeric(word, at + 1)
  is_alphanumeric(word, at)
    or (word.get(at)?.char is some('\'' | '\u{ad}' | '\u{feff}' | '\u{303}') and is_between)
}

fn is_digit(word: [Letter], at: Int) -> Bool { word.get(at)?.char is some('0'..='9') }

fn is_accent(entries: [Entry], word: [Letter], at: Int) -> Bool {
  word.get(at)?.char is some(char)
    and char is '\u{300}'..='\u{36f}'
    and cells_for(entries, "letter", "{char}").is_empty()
}

fn is_capital(letter: Letter) -> Bool { letter.char is some('A'..='Z' | 'É') }

fn small(char: Char) -> Char {
  if char == 'É' { 'é' } else { char.lower_ascii() }
}

// Where each word that gets the capital word sign begins and ends.
fn words_in_capitals(entries: [Entry], word: [Letter]) -> Map<Int, Int> {
  var found = Map<Int, Int>()
  if cells_for(entries, "capital_word_sign").is_empty() { return found }
  for from in 0..word.size {
    if is_in_word(word, from - 1) { continue }
    var to = from, letters = List<Letter>()
    while is_in_word(word, to) {
      if is_alphanumeric(word, to) { letters.push(word[to]) }
      to += 1
    }

    if letters.size >= 2 and letters.all(is_capital) and to - from <= 500 { found[from] = to }
  }

  found
}

// The print from `from` up to `to`, with a small first letter.
fn spelled(word: [Letter], from: Int, to: Int) -> Text {
  rest = word[from + 1..to].map(letter => "{letter.char else '?'}").join("")
  "{small(word[from].char else '?')}{rest}"
}

// Returns the cells for the print at `at`, and where that print ends.
fn translate(entries: [Entry], word: [Letter], at: Int) -> (List<Cell>, Int) {
  char = word[at].char
    else return (
      caused(coded(entries, "bad_byte_sign", word[at].source.print[0]), "bad_byte"),
      at + 1,
    )

  for to in reverse at + 1..min(at + 12, word.size) + 1 {
    if is_accent(entries, word, to) { continue }
    part = if is_in_word(word, at - 1) {
      if is_in_word(word, to) { "middle" } else { "end" }
    } else if is_in_word(word, to) {
      "start"
    } else {
      "word"
    }

    cells = cells_for(entries, part, spelled(word, at, to))
    if not cells.is_empty() { return (caused(cells, "contraction"), to) }
  }

  kinds: List<Str> = ["letter", "digit", "sign", "joiner"]
  for kind in kinds {
    cells = cells_for(entries, kind, spelled(word, at, at + 1))
    if not cells.is_empty() {
      return (caused(cells, kind.replace("joiner", "sign")), at + 1)
    }
  }

  (caused(coded(entries, "unknown_sign", Int(char)), "unknown_character"), at + 1)
}

fn coded(entries: [Entry], sign: Str, code: Int) -> List<Cell> {
  cells_for(entries, sign) + digits(entries, code) + cells_for(entries, sign)
}

// A word's cells, in the groups that a line can't end inside.
fn groups_of(entries: [Entry], take word: List<Letter>) -> List<List<Cell>> {
  in_capitals = words_in_capitals(entries, word)
  for from, to in in_capitals {
    for edit letter in word[from..to] { letter.char = letter.char.map(small) }
  }

  var groups = List<List<Cell>>(), at = 0
  while at < word.size {
    (body, to) = translate(entries, word, at)
    var cells = copy body
    if in_capitals.has(at) { cells = cells_for(entries, "capital_word_sign") + cells }
    if is_capital(word[at]) { cells = cells_for(entries, "capital_sign") + cells }
    if is_digit(word, at) {
      if not is_digit(word, at - 1) { cells = cells_for(entries, "number_sign") + cells }
    } else if is_digit(word, at - 1) {
      looks_like_digit = digits(entries, 1234567890).any(digit => digit.dots == cells[0].dots)
      if looks_like_digit { cells = cells_for(entries, "letter_sign") + cells }
    }

    print = word[at..to].flat_map(letter => letter.source.print)
    source = Source { ..word[at].source, to: word[to - 1].source.to, print }
    groups.push(cells.map(cell => Cell { ..cell, source }))
    at = to
  }

  groups
}

fn rows_of(entries: [Entry], block: Block, width: Int) -> List<Row> {
  continuation = cells_for(entries, "continuation_sign")
  opening = block.words[0].gap
  indent = Cell { cause: "indent", source: opening }
  runover = List.filled(block.kind.runover, Cell { cause: "runover" })
  var lines = List<List<Cell>>(), line = List.filled(block.kind.indent, indent)
  for index, word in block.words {
    groups = groups_of(entries, word.letters)
    var left = groups.sum(group => group.size)
    if index > 0 {
      if line.size + 1 + left <= width {
        line.push(Cell { cause: "space", source: word.gap })
      } else {
        lines.push(replace(edit line, runover))
      }
    }

    for group in groups {
      if line.size + left > width and line.size + group.size + continuation.size > width {
        lines.push(replace(edit line, runover) + continuation)
      }

      line.extend(group)
      left -= group.size
    }
  }

  lines.push(line)
  List.filled_by(lines.size, index => {
    centering = Cell { cause: "centering", source: if index == 0 { opening } else { none } }
    margin = List.filled(
      if block.kind == :heading { (width - lines[index].size) / 2 } else { 0 },
      centering,
    )
    Row {
      cells: margin + lines[index],
      kind: block.kind,
      is_after_blank: block.is_after_blank,
      group: block.group,
      is_first: index == 0,
    }
  })
}
