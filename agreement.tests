// Runs generated tables and texts through the whole library.

import unicode
import ./braille { Job }
import ./fixtures { attempt, picture, run }
import ./model { Mark }
import ./page { Layout, Page }
import ./rules { Table }

const practice_bytes: [u8] = embed "practice.table"

// Rules are made of just two letters, so that they often compete.
table Letters | print: Str {
  q           | "q"
  z           | "z"
  qz          | "qz"
  zq          | "zq"
  zz          | "zz"
  qzq         | "qzq"
  long        | "qzqzqzqzqz"
}

table Where | keyword: Str {
  word      | "word"
  start     | "start"
  middle    | "middle"
  end       | "end"
}

table Scrap  | print: Str {
  q          | "q"
  z          | "z"
  capital    | "Qz"
  long       | "qzqzqzqzqz"
  there      | "there"
  ing        | "ing"
  can        | " can"
  apostrophe | "'"
  digit      | "7"
  a          | "a"
  comma      | ","
  accent     | "é"
  unknown    | "ñ"
  emoji      | "😀"
  hash       | "#"
  space      | " "
  line_end   | "\n"
  cr_lf      | "\r\n"
  blank_line | "\n \n"
  heading    | "\n# "
  bad_byte   | ""
}

type Width = Int where 18 <= it <= 24
type Height = Int where 2 <= it <= 6
type PieceSize = Int where 1 <= it <= 9

type Case { rules: Set<(Where, Letters)>, scraps: List<Scrap>, width: Width, height: Height }

fn Case.table(self) -> Text {
  var text = practice_bytes.utf8_lossy()
  for (where_used, letters) in @rules {
    if where_used != :word or letters != :q {  // The practice table has that one.
      text.add(
        "{where_used.keyword} {letters.print} {Int(where_used) + 1}-{Int(letters) % 6 + 1}\n"
      )
    }
  }

  text
}

// It's repeated so that even a short list fills several pages.
fn Case.text(self) -> List<u8> {
  var once = List<u8>()
  for scrap in @scraps {
    if scrap == :bad_byte { once.push(0xff) } else { once.extend(scrap.print) }
  }

  once + once + once
}

fn Case.pages(self, sizes: [Int] = [1 << 30]) -> List<Page> {
  run(Job(Table.parse(@table()), Layout { width: @width, height: @height }), @text(), sizes)
}

fn marks_of(page: Page) -> List<Mark> {
  var marks = List<Mark>(), row = 0
  while page.row(row) is some(cells) {
    for column, dots in cells {
      trace = page.trace(row, column) else panic("a cell has no trace")
      var mark = Mark { dots, line: trace.cell.rule_line }
      if dots != 0 and trace.source is some(source) {
        (mark.from, mark.to) = (source.from.offset, source.to)
      }

      marks.push(mark)
    }

    row += 1
  }

  marks
}

test "every cell, rule and source is the model's" (case: Case) {
  expect case.pages().map(marks_of)
    == model.pages(case.table(), case.text(), case.width, case.height)
}

test "how the text is cut makes no difference" (
  case: Case,
  first: PieceSize,
  more: List<PieceSize>,
) {
  expect case.pages([Int(first)] + more.map(size => Int(size))) == case.pages()
}

test "a reprint from any page matches" (case: Case, which: u8) {
  pages = case.pages()
  if pages.is_empty() { return }
  index = which % pages.size
  job = Job.reprint(Table.parse(case.table()), pages[index].bookmark())
  expect run(job, case.text()) == pages[index..]
  expect run(job, case.text(), made: pages) == pages[index..]
}

test "whatever is done to the text, each page is reprinted as it was, or there's a refusal" (
  case: Case,
  which: u8,
  from_end: u8,
  removed: u8,
  added: Scrap,
) {
  pages = case.pages()
  if pages.is_empty() { return }
  originals = pages[which % pages.size..]
  text = case.text()
  at = text.size - from_end % text.size
  edited = concat([text[..at], added.print, text[min(at + removed % 4, text.size)..]])
  job = Job.reprint(Table.parse(case.table()), originals[0].bookmark())
  outcome = attempt(job, edited, [7], pages)

  again = outcome.pages.first_items(originals.size)
  expect again.map(picture) == originals[..again.size].map(picture)
  expect outcome.problem == if again.size < originals.size { :page_changed } else { none }
}

test "any bytes can be read back from the cells' traces, apart from spacing" (text: List<u8>) {
  var print = List<u8>(), at = 0
  for page in run(Job(Table.parse(practice_bytes), Layout { width: 18, height: 3 }), text) {
    expect page.bookmark().start.place.offset == print.size
    for cell in 0..18 * 3 {
      trace = try page.trace(cell / 18, cell % 18)
      if trace.cell.dots != 0 and trace.source is some(source) and source.from.offset >= at {
        print.extend(spacing(text, print.size, source.from.offset))
        print.extend(source.print)
        at = source.to
      }
    }

    print.extend(spacing(text, print.size, page.bookmark().to))
  }

  expect print + spacing(text, print.size, text.size) == text
}

// Returns bytes that got no dots, which have to be spacing or a heading's mark.
fn spacing(text: [u8], from: Int, to: Int) -> [u8] {
  skipped = text[from..to].utf8_lossy()
  unmarked = skipped.trim_prefix(if from == 0 { "\u{feff}" } else { "" })
  for char in unmarked.replace("# ", " ").replace("#\t", " ").chars {
    expect char is '\t' | '\r' | '\n' or unicode.category(char) == :space_separator
  }

  text[from..to]
}
