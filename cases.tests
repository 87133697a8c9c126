// The tables, texts and papers that tests generate.

import ./braille { Job }
import ./fixtures { practice, practice_text, run }
import ./page { Layout, Page }
import ./rules { Table }

// ---- Any table and text ----

// Rules are made of just two letters, so that they often compete.
pub table Letters | print: Str {
  q               | "q"
  z               | "z"
  qz              | "qz"
  zq              | "zq"
  zz              | "zz"
  qzq             | "qzq"
  long            | "qzqzqzqzqz"
}

pub table Where | keyword: Str {
  word          | "word"
  start         | "start"
  middle        | "middle"
  end           | "end"
}

pub table Scrap   | print: Str {
  q               | "q"
  z               | "z"
  capital         | "Qz"
  long            | "qzqzqzqzqz"
  there           | "there"
  ing             | "ing"
  can             | " can"
  apostrophe      | "'"
  soft_hyphen     | "\u{ad}"
  digit           | "7"
  a               | "a"
  capital_a       | "A"
  capital_ing     | "Ing"
  capitals        | "QZ"
  long_capitals   | "QZQZQZQZQZ"
  capital_can     | " CAN"
  unknown_capital | "Ñ"
  comma           | ","
  accent          | "é"
  capital_accent  | "É"
  separate_accent | "\u{301}"
  sign_accent     | "\u{302}"
  joiner_accent   | "\u{303}"
  letter_accent   | "\u{304}"
  unknown         | "ñ"
  emoji           | "😀"
  last_character  | "\u{10ffff}"
  byte_order_mark | "\u{feff}"
  form_feed       | "\u{c}"
  hash            | "#"
  bar             | "|"
  space           | " "
  tab             | "\t"
  no_break_space  | "\u{a0}"
  em_space        | "\u{2003}"
  line_end        | "\n"
  cr              | "\r"
  cr_lf           | "\r\n"
  blank_line      | "\n \n"
  heading         | "\n# "
  tab_heading     | "\r#\t"
  scene_break     | "\n#\n"
  item            | "\n| "
  sub_item        | "\n|| "
  tab_sub_item    | "\r||\t"
  stanza          | "\n\n| "
  bad_byte        | ""
  cut_character   | ""
}

pub fn Scrap.bytes(self) -> List<u8> {
  match self {
    :bad_byte => [0xff]
    :cut_character => [0xe2, 0x82]
    else => @print.bytes
  }
}

// Lines of the practice table that a case can give more cells.
pub table Stretched | start: Str {
  capital           | "capital_sign"
  number            | "number_sign"
  letter            | "letter_sign"
  continuation      | "continuation_sign"
  unknown           | "unknown_sign"
  bad_byte          | "bad_byte_sign"
  a                 | "letter a"
  apostrophe        | "joiner '"
  comma             | "sign ,"
  ing               | "middle+end ing"
}

pub type Length = Int where 1 <= it <= 30
pub type Spare = Int where 0 <= it <= 6
pub type Height = Int where 2 <= it <= 6
pub type PieceSize = Int where 1 <= it <= 9

// `spare` is how much wider the paper is than the narrowest that the table is allowed. `word_sign`
// is how many cells the capital word sign has, if there is one.
pub data Case {
  word_sign: Length? = none,
  rules: Set<(Where, Letters)> = Set(),
  lengths: Map<Stretched, Length> = Map(),
  scraps: List<Scrap>,
  spare: Spare = 0,
  height: Height = 6,
}

// The new cells are those of the digit 1, so that they need a letter sign after a number.
fn Case.stretch(self, line: Str) -> Text {
  for rule, length in @lengths {
    if line.starts_with("{rule.start} ") { return "{rule.start} 1{"-1".repeat(length - 1)}" }
  }

  line
}

pub fn Case.table(self) -> Text {
  var text = practice_text.lines().map(line => @stretch(line) + "\n").join("")
  text.add("sign \u{302} 45-146\njoiner \u{303} 45-12456\nletter \u{304} 4-36\nsign \u{c} 25-25\n")
  if @word_sign is some(length) {
    // A lone 6 is the capital sign, and would be refused.
    text.add("capital_word_sign {if length == 1 { "46" } else { "6" + "-6".repeat(length - 1) }}\n")
  }

  for (where_used, letters) in @rules {
    if where_used != :word or letters != :q {  // The practice table has that one.
      text.add(
        "{where_used.keyword} {letters.print} {Int(where_used) + 1}-{Int(letters) % 6 + 1}\n"
      )
    }
  }

  text
}

// It's repeated so that even a short list fills several pages.
pub fn Case.text(self) -> List<u8> {
  once = @scraps.flat_map(scrap => scrap.bytes())
  once + once + once
}

pub fn Case.width(self) -> Int {
  _ = Job(Table.parse(@table()), Layout { width: 0, height: @height }) catch :too_narrow(least) {
    return least + @spare
  }

  panic("no table fits a row of no cells")
}

pub fn Case.pages(self, sizes: [Int] = [1 << 30]) -> List<Page> {
  run(Job(Table.parse(@table()), Layout { width: @width(), height: @height }), @text(), sizes)
}

// Mostly capitals, so that words in capitals run over rows and pages, or only just fail to be one.
// A dozen scraps make about 900 characters.
pub fn Case.in_capitals(self) -> Case {
  scraps = @scraps.first_items(12).flat_map(scrap => [
    Scrap.long_capitals,
    :capital_accent,
    :capitals,
    :apostrophe,
    :long_capitals,
    scrap,
  ])
  Case { ..self, word_sign: @word_sign else 2, scraps, height: 2 }
}

// A line that begins with # or |, with each of several things around that.
pub fn marked_line() -> Case {
  before: List<Scrap> = each(
    [],
    [:byte_order_mark],
    [:a, :cr],
    [:a, :blank_line],
    [:heading, :a, :cr],
    [:item, :a, :cr],
  )
  mark: List<Scrap> = each([:hash], [:bar], [:bar, :bar])
  spaces: List<Scrap> = each([], [:space], [:tab, :em_space, :no_break_space, :space, :space])
  after: List<Scrap> =
    each([], [:line_end], [:cr_lf], [:blank_line], [:hash], [:bar], [:bad_byte], [:soft_hyphen])
  Case { scraps: before + mark + spaces + after, height: 2 }
}

// ---- Worksheets ----

// A line of a worksheet, or a blank one. A long one takes two or three rows.
pub table Entry | print: Str {
  question      | "| q\n"
  long_question | "| qqqqqqqqqq qqqqqqqqqq\n"
  choice        | "|| z\n"
  long_choice   | "|| zzzzzzzzzz\nzzzzzzzzzzzzzzz\n"
  heading       | "# a\n"
  long_heading  | "# aaaaaaaaaa aaaaaaaaaa\n"
  prose         | "\no\n"
  blank         | "\n"
}

pub type Entries = List<Entry> where it.size <= 24
pub type Tall = Int where 2 <= it <= 9

pub fn text_of(entries: [Entry]) -> Text { entries.map(entry => entry.print).join("") }

pub fn worksheet(text: Str, height: Int, size: Int = 1 << 30) -> List<Page> {
  run(Job(practice(), Layout { width: 18, height }), text, [size])
}
