// A slow, plain version of README.md's rules, which sees the whole text at once. It calls none of
// the library's code, and knows only the characters that agreement.tests generates.

// A cell, the table's line for it, and its source bytes. Only cells with dots have the last two.
pub data Mark { dots: Int = 0, line: Int = 0, from: Int = 0, to: Int = 0 }

type Entry { keywords: List<Text>, print: Text, cells: List<Int>, line: Int }

// `char` is none for the bad byte 255.
type Letter { char: Char?, from: Int, to: Int }

type Block { is_heading: Bool, words: List<List<Letter>> }
type Row { marks: List<Mark>, is_heading: Bool, is_first: Bool }

// Returns each page's cells, row after row.
pub fn pages(table: Str, text: [u8], width: Int, height: Int) -> List<List<Mark>> {
  entries = read_entries(table)
  var rows = read_blocks(text).flat_map(block => rows_of(entries, block, width))
  var all = List<List<Mark>>()
  while not rows.is_empty() {
    var count = 1
    while count < rows.size and spaced(rows[..count + 1]).size < height { count += 1 }
    if count < rows.size and rows[..count].any(row => not row.is_heading) {
      while rows[count - 1].is_heading { count -= 1 }
    }

    var sheet = spaced(rows[..count])
    while sheet.size < height - 1 { sheet.push([]) }
    number = marks_for(entries, "number_sign") + digits(entries, all.size + 1)
    sheet.push(blanks(width - number.size) + number)
    all.push(sheet.flat_map(marks => marks + blanks(width - marks.size)))
    rows.remove_range(0, count)
  }

  all
}

fn blanks(count: Int) -> List<Mark> { List.filled(count, Mark {}) }

fn spaced(rows: [Row]) -> List<List<Mark>> {
  var sheet = List<List<Mark>>()
  for row in rows {
    if row.is_heading and row.is_first and not sheet.is_empty() { sheet.push([]) }
    sheet.push(row.marks)
  }

  sheet
}

fn read_entries(table: Str) -> List<Entry> {
  var entries = List<Entry>()
  for index, line in table.lines() {
    fields = line.words().list()
    if fields.is_empty() or fields[0] == "#" { continue }
    is_indicator = fields[0].ends_with("_sign")
    dots = fields[if is_indicator { 1 } else { 2 }]
    entries.push(Entry {
      keywords: fields[0].replace("anywhere", "word+start+middle+end").split('+').map(k => "{k}"),
      print: if is_indicator { "" } else { fields[1] },
      cells: dots.split('-').map(cell => cell.bytes.sum(dot => Int(2).pow(dot - '1'))),
      line: index + 1,
    })
  }

  entries
}

fn marks_for(entries: [Entry], keyword: Str, print: Str = "") -> List<Mark> {
  entry =
    entries.first_where(e => e.print == print and e.keywords.any(k => k == keyword)) else return []
  entry.cells.map(dots => Mark { dots, line: entry.line })
}

fn digits(entries: [Entry], number: Int) -> List<Mark> {
  "{number}".char_list().flat_map(digit => marks_for(entries, "digit", "{digit}"))
}

fn read_blocks(text: [u8]) -> List<Block> {
  var blocks = List<Block>(), start = 0, is_in_paragraph = false
  for line in text.split('\n') {
    is_heading = line.starts_with("# ")
    words = words_of(text, start + Int(is_heading), start + line.size)
    if is_in_paragraph and not is_heading {
      blocks[blocks.size - 1].words.extend(words)
    } else if not words.is_empty() {
      blocks.push(Block { is_heading, words })
    }

    is_in_paragraph = not is_heading and not words.is_empty()
    start += line.size + 1
  }

  blocks
}

fn words_of(text: [u8], start: Int, end: Int) -> List<List<Letter>> {
  var words: List<List<Letter>> = [[]], at = start
  while at < end {
    char = text.decode_char(at).map(decoded => decoded.0)
    to = at + (char?.utf8_size() else 1)
    if char is some(' ' | '\r') {
      words.push([])
    } else {
      words[words.size - 1].push(Letter { char, from: at, to })
    }

    at = to
  }

  words.filter(word => not word.is_empty())
}

fn is_alphanumeric(word: [Letter], at: Int) -> Bool {
  letter = word.get(at) else return false
  letter.char is none | some('a'..='z' | 'A'..='Z' | '0'..='9' | 'é' | 'ñ')
}

fn is_in_word(word: [Letter], at: Int) -> Bool {
  is_between = is_alphanumeric(word, at - 1) and is_alphanumeric(word, at + 1)
  is_alphanumeric(word, at) or (word.get(at)?.char == '\'' and is_between)
}

fn is_digit(word: [Letter], at: Int) -> Bool { word.get(at)?.char is some('0'..='9') }

// The print from `from` up to `to`, with a small first letter.
fn spelled(word: [Letter], from: Int, to: Int) -> Text {
  rest = word[from + 1..to].map(letter => "{letter.char else '?'}").join("")
  "{(word[from].char else '?').lower_ascii()}{rest}"
}

// Returns the cells for the print at `at`, and where that print ends.
fn translate(entries: [Entry], word: [Letter], at: Int) -> (List<Mark>, Int) {
  char = word[at].char else return (coded(entries, "bad_byte_sign", 255), at + 1)
  for to in reverse at + 1..min(at + 12, word.size) + 1 {
    part = if is_in_word(word, at - 1) {
      if is_in_word(word, to) { "middle" } else { "end" }
    } else if is_in_word(word, to) {
      "start"
    } else {
      "word"
    }

    marks = marks_for(entries, part, spelled(word, at, to))
    if not marks.is_empty() { return (marks, to) }
  }

  kinds: List<Str> = ["letter", "digit", "sign", "joiner"]
  marks = kinds.flat_map(kind => marks_for(entries, kind, spelled(word, at, at + 1)))
  (if marks.is_empty() { coded(entries, "unknown_sign", Int(char)) } else { marks }, at + 1)
}

fn coded(entries: [Entry], sign: Str, code: Int) -> List<Mark> {
  marks_for(entries, sign) + digits(entries, code) + marks_for(entries, sign)
}

// A word's cells, in the groups that a line can't end inside.
fn groups_of(entries: [Entry], word: [Letter]) -> List<List<Mark>> {
  var groups = List<List<Mark>>(), at = 0
  while at < word.size {
    (body, to) = translate(entries, word, at)
    var marks = copy body
    if word[at].char is some('A'..='Z') { marks = marks_for(entries, "capital_sign") + marks }
    if is_digit(word, at) {
      if not is_digit(word, at - 1) { marks = marks_for(entries, "number_sign") + marks }
    } else if is_digit(word, at - 1) {
      looks_like_digit = digits(entries, 1234567890).any(digit => digit.dots == marks[0].dots)
      if looks_like_digit { marks = marks_for(entries, "letter_sign") + marks }
    }

    groups.push(marks.map(mark => Mark { ..mark, from: word[at].from, to: word[to - 1].to }))
    at = to
  }

  groups
}

fn rows_of(entries: [Entry], block: Block, width: Int) -> List<Row> {
  continuation = marks_for(entries, "continuation_sign")
  var lines = List<List<Mark>>(), line = blanks(if block.is_heading { 0 } else { 2 })
  for index, word in block.words {
    groups = groups_of(entries, word)
    var left = groups.sum(group => group.size)
    if index > 0 {
      if line.size + 1 + left <= width {
        line.push(Mark {})
      } else {
        lines.push(replace(edit line, []))
      }
    }

    for group in groups {
      if line.size + left > width and line.size + group.size + continuation.size > width {
        lines.push(replace(edit line, []) + continuation)
      }

      line.extend(group)
      left -= group.size
    }
  }

  lines.push(line)
  List.filled_by(lines.size, index => {
    margin = blanks(if block.is_heading { (width - lines[index].size) / 2 } else { 0 })
    Row { marks: margin + lines[index], is_heading: block.is_heading, is_first: index == 0 }
  })
}
