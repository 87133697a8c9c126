import ./fixtures { lines_of, picture, practice }

fn page_of(text: [u8]) -> Page {
  Page(practice(), Layout { width: 18, height: 6 }, 12, lines_of(text, 18))
}

// A cell's cause, its line of the table, and its source.
fn story(page: Page, row: Int, column: Int) -> Text {
  trace = page.trace(row, column) else return "off the page"
  rule =
    practice().line(trace.cell.rule_line)?.words().list().first_items(3).join(" ") else "no rule"
  source = trace.source else return "{trace.cell.cause.name}, {rule}"
  place = "{source.from.line}:{source.from.column} {source.from.offset}..{source.to}"
  "{trace.cell.cause.name}, {rule}, {place} '{source.print.utf8_lossy()}'"
}

test "a heading is centered, a paragraph is indented, and the number is in the corner" {
  expect picture(page_of("# ab\nab\n# ab")) == [
    "        ⠁⠃        ",
    "  ⠁⠃              ",
    "                  ",
    "        ⠁⠃        ",
    "                  ",
    "               ⠼⠁⠃",
  ]
}

test "each kind of cell is traced to its rule and its source" {
  page = page_of("# é\nThe \n 3a aaaaaaaaaaaaaaaaaaaa")
  expect story(page, 0, 0) == "centering, no rule, 1:1 0..2 ''"
  expect story(page, 0, 9) == "letter, letter é 45-34-15, 1:3 2..4 'é'"
  expect story(page, 1, 1) == "indent, no rule, 1:4 4..5 ''"
  expect story(page, 1, 2) == "capital_sign, capital_sign 6, 2:1 5..8 'The'"
  expect story(page, 1, 3) == "contraction, anywhere the 2346, 2:1 5..8 'The'"
  expect story(page, 1, 4) == "space, no rule, 2:4 8..11 ''"
  expect story(page, 1, 5) == "number_sign, number_sign 3456, 3:2 11..12 '3'"
  expect story(page, 1, 6) == "digit, digit 3 14, 3:2 11..12 '3'"
  expect story(page, 1, 7) == "letter_sign, letter_sign 56, 3:3 12..13 'a'"
  expect story(page, 1, 9) == "blank, no rule"
  expect story(page, 2, 17) == "continuation_sign, continuation_sign 5 #"
  expect story(page, 5, 17) == "page_number, digit 2 12"
}

test "a sub-item's indent is traced to its gap, and a runover's to nothing" {
  page = page_of("| a\n|| {"z".repeat(17)} {"z".repeat(14)}")
  expect story(page, 0, 0) == "letter, letter a 1, 1:3 2..3 'a'"
  expect story(page, 1, each(0, 1)) == "indent, no rule, 1:4 3..7 ''"
  expect story(page, 1, 2) == "letter, letter z 1356, 2:4 7..8 'z'"
  expect story(page, each(2, 3), each(0..4)) == "runover, no rule"
}

test "there's nothing off the page" {
  page = page_of("a")
  expect page.trace(each(-1, 6), 0) is none
  expect page.trace(0, each(-1, 18)) is none
  expect page.row(each(-1, 6)) is none
}

test "unknown characters and bad bytes are counted" {
  expect page_of("all known").unknown_count() == 0
  expect page_of(concat(["1@ a", [u8(0xff)], " ñ"])).unknown_count() == 3
}
