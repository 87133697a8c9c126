// Examples of whole texts, rule by rule. Those of reprints are in reprints.tests.

import ./fixtures {
  dot_numbers, long_item, picture, practice, practice_with, rows_of, run, small, story,
  with_word_sign,
}
import ./reader { Place }

const usual = Layout { width: 32, height: 25 }

// Each page's rows above its number, as dot numbers, on the narrowest paper. The blank rows at the
// foot are left out.
fn sheets(text: Str, height: Int = 12) -> List<List<Text>> {
  run(Job(practice(), Layout { width: 18, height }), text).map(rows_of)
}

fn signed(text: Str, width: Int = 40) -> List<Page> {
  run(Job(with_word_sign(), Layout { width, height: 25 }), text)
}

// ---- Feeding a job ----

test "a text becomes numbered pages" {
  expect run(Job(practice(), small), story).map(made => picture(made))
    == [
      "    ⠠⠮ ⠉⠁⠋⠘⠌⠑     /  ⠠⠐⠍ ⠉⠁⠝⠄⠞ ⠋⠔⠙   /                ⠼⠁",
      "⠼⠉⠰⠁⠈⠿⠓⠃⠉⠚⠈⠿ ⠁⠝⠽⠹⠬/⠐⠮⠂ ⠃ ⠅⠝⠪⠇⠫⠛⠑⠄⠎   /                ⠼⠃",
      "⠏⠗⠊⠉⠑ ⠊⠎ ⠝⠕⠹⠬⠲    /                  /                ⠼⠉",
    ].map(rows => rows.split('/').map(row => "{row}"))
}

test "a text without characters has no pages" {
  expect run(Job(practice(), small), each("", " \n")).is_empty()
}

test "the pages are the same for pieces of any size" {
  whole = run(Job(practice(), small), story)
  expect run(Job(practice(), small), story, [each(1..=20)]) == whole
}

test "feeding stops while a page is waiting" {
  var job = Job(practice(), small)
  book = story.repeat(100)
  taken = job.feed(0, book)
  expect taken < story.size and job.feed(taken, book.bytes[taken..]) == 0
  expect job.next_page()?.number() == 1 and job.next_page() is none
}

test "no page waits for the end of a word that's known not to be in capitals" {
  var job = Job(with_word_sign(), small)
  expect job.feed(0, "Z".repeat(20) + "z".repeat(2000)) < 50
}

test "a piece that's skipped, repeated or late is refused, and changes nothing" {
  var job = Job(practice(), small)
  expect job.feed(0, "ab") == 2
  expect job.feed(each(0, 3), "z") fails :wrong_offset(2)
  expect job.finish(3) fails :wrong_offset(2)
  job.finish(2)
  expect job.feed(2, "z") fails :already_finished
  expect job.finish(2) fails :already_finished
  expect picture(try job.next_page())[0].trim() == "⠁⠃"
}

// ---- The paper ----

test "paper of an impossible size is refused" {
  expect Job(practice(), Layout { width: each(-1, 17), height: 2 }) fails :too_narrow(18)
  expect Job(practice(), Layout { width: 18, height: each(-1, 1) }) fails :too_short(2)
  expect Job(practice(), Layout { width: 1001, height: 2 }) fails :too_large
  expect Job(practice(), Layout { width: 18, height: 1001 }) fails :too_large
}

test "a capital word sign of two cells needs no wider paper, but a longer one does" {
  expect Job(with_word_sign(), Layout { width: 17, height: 2 }) fails :too_narrow(18)
  expect Job(
    practice_with(at_top: "capital_word_sign 6{"-6".repeat(19)}"),
    small,
  ) fails :too_narrow(36)
}

// ---- Contractions and accents ----

test "a contraction doesn't take a letter whose accent the table has as a sign" {
  text = "sen\u{303}or"
  expect dot_numbers(run(Job(practice_with(at_top: "sign \u{303} 45-12456"), usual), text))
    == ["_ _ 234 15 1345 45 12456 135 1235"]
  expect dot_numbers(run(Job(practice_with(at_top: "letter \u{303} 45-12456"), usual), text))
    == ["_ _ 234 26 45 12456 135 1235"]
}

test "a shorter contraction is used where the longest would take a letter from its accent" {
  pages = run(Job(practice(), usual), "the\u{301}", [each(1, 999)])
  expect dot_numbers(pages) == ["_ _ 1456 15 4 123456 1245 124 24 4 123456"]
  expect pages[0].unknown_count() == 1
}

// ---- Nothing disappears ----

test "a scene break is embossed and traced, though a space follows it" {
  pages = run(Job(practice(), usual), "One.\n\n# \n\nTwo.\n")
  expect dot_numbers(pages) == ["_ _ 6 135 1345 15 256", "_ _ 456 1456", "_ _ 6 2345 2456 135 256"]

  source = try pages[0].trace(1, each(2, 3))?.source
  expect source.from == Place { offset: 6, line: 3, column: 1 }
  expect source.to == 7 and source.print == "#"
}

test "a # with only spaces after it doesn't end its paragraph" {
  expect dot_numbers(run(Job(practice(), usual), "One.\n# \t\nTwo.\n"))
    == ["_ _ 6 135 1345 15 256 _ 456 1456 _ 6 2345 2456 135 256"]
}

test "a | that marks no item is embossed, or counted if the table lacks it" {
  text = "a\n| \n||\t\n|a\n | a\n||| a\n"
  (table, wide) = (practice_with(at_top: "sign | 456"), Layout { width: 40, height: 12 })
  expect run(Job(table, wide), text).map(rows_of)
    == [["_ _ 1 _ 456 _ 456 456 _ 456 1 _ 456 _ 1 _ 456 456 456 _ 1"]]
  expect run(Job(table, wide), "| # a\n").map(rows_of) == [["456 1456 _ 1"]]
  expect run(Job(practice(), wide), text).map(made => made.unknown_count()) == [8]
}

test "a form feed is embossed by its rule, or shown and counted if it has none" {
  text = "the end\n\u{c}the start"
  pages = run(Job(practice_with(at_end: "sign \u{c} 25-25"), usual), text)
  expect dot_numbers(pages) == ["_ _ 2346 _ 26 145 _ 25 25 2346 _ 34 345 2345"]
  expect pages[0].unknown_count() == 0 and pages[0].trace(0, each(7, 8))?.cell.rule_line == 156

  without = run(Job(practice(), usual), text)
  expect dot_numbers(without) == ["_ _ 2346 _ 26 145 _ 4 123456 1 12 4 123456 2346 _ 34 345 2345"]
  expect without[0].unknown_count() == 1
}

// ---- Divided words ----

test "a number that's divided doesn't get a second number sign" {
  expect sheets("12345678901234567890", 3)
    == [["_ _ 3456 1 12 14 145 15 124 1245 125 24 245 1 12 14 145 5", "15 124 1245 125 24 245"]]
}

test "a heading's word is divided like any other, and each of its rows is centered" {
  expect sheets("# " + "z".repeat(20), 3)
    == [["1356 ".repeat(17) + "5", "_ ".repeat(7) + "1356 1356 1356"]]
}

test "a word that's too long for a row may be divided between a letter and its accent" {
  pages = run(Job(practice(), small), "z".repeat(15) + "\u{301}")
  expect dot_numbers(pages) == ["_ _ " + "1356 ".repeat(15) + "5", "4 123456 1245 124 24 4 123456"]
  expect pages[0].unknown_count() == 1
}

test "a long word fills an item's first row, but is divided in a runover" {
  expect sheets("| " + "z".repeat(18)) == [["1356{" 1356".repeat(17)}"]]
  expect sheets("| 1. " + "z".repeat(16))
    == [["3456 1 256", "_ _ _ _{" 1356".repeat(13)} 5", "_ _ _ _ 1356 1356 1356"]]
}

// ---- Items and groups ----

test "a question and its choices start at their margins, and their runovers further in" {
  text = "| 1. Who kept the light at\nnight?\n|| a. Tom\n|| b. a friend of the old keeper\n"
  expect sheets(text) == [
    [
      "3456 1 256 _ 6 156 135 _ 13 15 1234 2345 _ 2346",
      "_ _ _ _ 123 24 1245 125 2345 _ 1 2345",
      "_ _ _ _ 1345 24 1245 125 2345 236",
      "_ _ 1 256 _ 6 2345 135 134",
      "_ _ 56 12 256 _ 1 _ 124 1235 _ 12356 _ 2346 _ 135 123 145",
      "_ _ _ _ 13 15 15 1234 12456",
    ],
  ]

  made = run(Job(practice(), Layout { width: 18, height: 12 }), text)[0]
  source = try made.trace(0, 0)?.source
  expect source.from == Place { offset: 2, line: 1, column: 3 } and source.print == "1"
  expect made.trace(1, each(0..4))?.cell.cause == :runover
}

test "a blank row parts items from paragraphs, and stanzas from each other" {
  expect sheets("Read.\n| one\n| two\n\n\n| six\n\nStop.\n# End\n| ten\n") == [
    [
      "_ _ 6 1235 2 145 256",
      "",
      "135 1345 15",
      "2345 2456 135",
      "",
      "234 24 1346",
      "",
      "_ _ 6 34 135 1234 256",
      "",
      "_ _ _ _ _ _ _ 6 26 145",
      "2345 26",
    ],
  ]
}

test "a question goes to the next page with its choices and its heading" {
  text = "Read.\n\n# Quiz\n| 1. Who?\n|| a. Tom\n|| b. Ann\n| 2. Why?\n|| a. fog\n"
  [intro, "", quiz, who, tom, ann, why, fog] = sheets(text)[0] else panic("a line takes one row")
  expect sheets(text, 7) == [[intro, "", quiz, who, tom, ann], [why, fog]]
  expect sheets(text, 6) == [[intro], [quiz, who, tom, ann], [why, fog]]
  expect sheets(text, 4) == [[intro], [quiz, who, tom], [ann, why, fog]]
}

test "an item that's longer than a page starts a page, and goes on to the next" {
  expect sheets(long_item, 3) == [
    ["135 1345 15"],
    [
      "6 156 135 _ 13 15 1234 2345 _ 2346 _ 123 24 1245 125 2345",
      "_ _ _ _ 1 2345 _ 1345 24 1245 125 2345 2 _ 12346 _ 156 135",
    ],
    ["_ _ _ _ 123 24 2345 _ 2346 _ 123 1 134 1234 _ 1 2345", "_ _ _ _ 234 24 1346 236"],
    ["2345 2456 135"],
  ]
}

// ---- Capitals ----

test "a word in capitals gets one sign, in a heading or an item too" {
  expect dot_numbers(signed("# CHAPTER ONE: THE STORM")) == [
    "_ _ _ _ _ _ _ 6 6 16 1 1234 2345 12456 _ 6 6 135 1345 15 25 _ 6 6 2346 _ 6 6 34 135 1235 134",
  ]
  expect dot_numbers(signed("| 1. Which one is NOT RED?", 18))
    == ["3456 1 256 _ 6 156 24 16 _ 135 1345 15 _ 24 234", "_ _ _ _ 6 6 1345 _ 6 6 1235 1246 236"]
}

test "a word in capitals is contracted as it would be in small letters" {
  expect dot_numbers(signed("BUT SING INGOT MISHAP"))
    == ["_ _ 6 6 12 _ 6 6 234 346 _ 6 6 35 1245 135 2345 _ 6 6 134 24 234 125 1 1234"]
}

test "a word in capitals goes on over a joiner, and ends at any other sign" {
  expect dot_numbers(signed("DON'T X-RAY (CAFÉ)")) == [
    "_ _ 6 6 145 135 1345 3 2345 _ 6 56 1346 36 6 6 1235 1 13456"
      + " _ 5 126 6 6 14 1 124 45 34 15 5 345",
  ]
}

test "a word in capitals doesn't get the cells of one with a single capital" {
  expect dot_numbers(signed("THE The")) == ["_ _ 6 6 2346 _ 6 2346"]
}

test "a lone capital, or a word with anything else in it, keeps its capital signs" {
  expect dot_numbers(signed("I The TVs MP3 UN's"))
    == ["_ _ 6 24 _ 6 2346 _ 6 2345 6 1236 234 _ 6 134 6 1234 3456 14 _ 6 136 6 1345 3 234"]

  pages = signed("AÑO")
  expect dot_numbers(pages) == ["_ _ 6 1 4 123456 12 245 24 4 123456 6 135"]
  expect pages[0].unknown_count() == 1
}

test "a table without the capital word sign gives each capital its own" {
  expect dot_numbers(run(Job(practice(), Layout { width: 40, height: 25 }), "THE END"))
    == ["_ _ 6 2345 6 125 6 15 _ 6 15 6 1345 6 145"]
}

test "a capital that none of the table's letters defines can be a sign" {
  expect dot_numbers(run(Job(practice_with(at_end: "sign İ 6-24\nsign Ñ 6-12456"), usual), "İ Ñ"))
    == ["_ _ 6 24 _ 6 12456"]
}

test "the capital word sign is traced to its line, and to the source of what follows it" {
  pages = signed("THE END")
  expect dot_numbers(pages) == ["_ _ 6 6 2346 _ 6 6 26 145"]

  column = each(2, 3, 4)
  trace = try pages[0].trace(0, column)
  source = try trace.source
  expect source.from == Place { offset: 0, line: 1, column: 1 } and source.print == "THE"
  expect trace.cell.cause == if column < 4 { :capital_word_sign } else { :contraction }
  expect trace.cell.rule_line == if column < 4 { 156 } else { 131 }
}
