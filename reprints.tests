// A reprint gives each page as it first was, or is refused.

import ./braille { Job }
import ./cases { Case, Entries, Scrap, Tall, marked_line, text_of, worksheet }
import ./fixtures {
  attempt, dot_numbers, long_item, picture, practice, practice_with, reading, run, small, story,
  with_word_sign,
}
import ./page { Bookmark, Layout, Page }
import ./rules { Table }

// A reprint from `pages[index]`, fed in pieces of this size, gives that page and the rest.
fn expect_reprint(table: Table, text: [u8], pages: [Page], index: Size, size: Int = 1 << 30) {
  job = Job.reprint(table, pages[index].bookmark())

  // Either every page was made before, or the paper jammed on this one.
  for made in [pages.size, index + 1] {
    expect run(job, text, [size], pages[..made]) == pages[index..]
  }
}

fn expect_every_reprint(table: Table, text: [u8], pages: [Page], size: Int = 1 << 30) {
  for index in 0..pages.size { expect_reprint(table, text, pages, index, size) }
}

fn expect_one_reprint(case: Case, which: u8) {
  pages = case.pages()
  if pages.is_empty() { return }
  expect_reprint(Table.parse(case.table()), case.text(), pages, which % pages.size)
}

fn second_bookmark() -> Bookmark { run(Job(practice(), small), story)[1].bookmark() }

fn reprint_story(bookmark: Bookmark) -> List<Page> { run(Job.reprint(practice(), bookmark), story) }

fn reading_pages() -> List<Page> {
  run(Job(practice(), Layout { width: 32, height: 8 }), reading)
}

// ---- An unchanged text gives the same pages ----

test "a reprint from any page gives that page and the rest, traces and all" {
  text =
    story + "# One\n# Two\n" + "can'" + "1".repeat(60) + "seating'can".repeat(9) + "\n\n" + story
  pages = run(Job(practice(), Layout { width: 18, height: each(2, 3, 6) }), text)
  expect_every_reprint(practice(), text, pages, size: 5)
}

test "a reprint can start in mid-item, and stops at a page that a new mark has changed" {
  pages = run(Job(practice(), small), long_item)
  job = Job.reprint(practice(), pages[2].bookmark())
  expect run(job, long_item, [each(1, 999)], pages) == pages[2..]

  outcome = attempt(job, long_item.replace("| two", "|| two"), [999], pages)
  expect outcome.pages == pages[2..3] and outcome.problem == :page_changed
}

test "a reprint can start inside a word in capitals, or one that only looks like it from there" {
  text = each("", "a", "7") + "THING'S".repeat(each(20, 150)) + each("", "a", "-ON")
  pages = run(Job(with_word_sign(), small), text)
  expect_every_reprint(with_word_sign(), text, pages, size: 5)
}

test "a reprint from any page of a generated text matches" (case: Case, which: u8) {
  expect_one_reprint(case, which)
}

test "a reprint from any page of a text that's mostly capitals matches" (case: Case, which: u8) {
  expect_one_reprint(case.in_capitals(), which)
}

test "a reprint from any page matches, whatever is around a line that begins with # or |" {
  case = marked_line()
  expect_every_reprint(Table.parse(case.table()), case.text(), case.pages([1]))
}

test "a reprint from any page of a worksheet matches" (entries: Entries, height: Tall) {
  text = text_of(entries + entries)
  expect_every_reprint(practice(), text, worksheet(text, height), size: 3)
}

// ---- A changed text is refused ----

test "a reprint is refused if the page's text has changed, moved or gone" {
  bookmark = second_bookmark()
  text = each(story.replace("but", "not"), "x" + story, story[..bookmark.start.place.offset])
  expect run(Job.reprint(practice(), bookmark), text) fails :page_changed
}

test "a change to any one cell of a page is noticed" {
  text = "a".repeat(15 + 17 + 18)
  pages = run(Job(practice(), Layout { width: 18, height: 4 }), text)
  at = each(0..text.size)
  changed = text[..at] + "b" + text[at + 1..]
  expect run(Job.reprint(practice(), pages[0].bookmark()), changed) fails :page_changed
}

test "a reprint stops at a later page that has changed or gone" {
  pages = reading_pages()
  text = each(reading.replace("warmer", "colder"), copy reading[..pages[1].bookmark().to])
  outcome = attempt(Job.reprint(practice(), pages[1].bookmark()), text, [each(1, 999)], pages)
  expect outcome.pages == pages[1..2] and outcome.problem == :page_changed
}

test "a reprint from inside a word in capitals is refused if the rest of it no longer is" {
  pages = run(Job(with_word_sign(), small), "Z".repeat(34))
  expect dot_numbers(pages[1..]) == ["1356 1356 1356 1356"]

  edited = "Z".repeat(30) + each("zzzz", "zZZZ", "ZZZz")
  expect run(Job.reprint(with_word_sign(), pages[1].bookmark()), edited) fails :page_changed
}

test "whatever is done to the text, each page is reprinted as it was, or there's a refusal" (
  case: Case,
  which: u8,
  from_end: u8,
  removed: u8,
  added: Scrap,
) {
  pages = case.pages()
  if pages.is_empty() { return }
  originals = pages[which % pages.size..]
  text = case.text()
  at = text.size - from_end % text.size
  edited = concat([text[..at], added.bytes(), text[min(at + removed % 4, text.size)..]])
  job = Job.reprint(Table.parse(case.table()), originals[0].bookmark())
  outcome = attempt(job, edited, [7], pages)

  again = outcome.pages.first_items(originals.size)
  expect again.map(picture) == originals[..again.size].map(picture)
  expect outcome.problem == if again.size < originals.size { :page_changed } else { none }
}

// ---- A changed table or bookmark is refused ----

test "a reprint is refused after the table was edited" {
  expect Job.reprint(
    practice_with(at_top: "word price 1234"),
    second_bookmark(),
  ) fails :table_changed
}

test "a reprint is refused if its bookmark is damaged" {
  var bookmark = second_bookmark()
  match each(0..7) {
    0 => bookmark.number += 1
    1 => bookmark.layout.width += 1
    2 => bookmark.start.place.line += 1
    3 => bookmark.start.place.column = 1 << 56
    4 => bookmark.number = 1 << 56
    5 => bookmark.start.place.offset = 1 << 56
    else => bookmark.start.place.offset += 2
  }

  expect reprint_story(bookmark) fails :page_changed
}

test "a reprint on paper that's too narrow for its table is refused, with the width that's needed" {
  bookmark = Bookmark { ..second_bookmark(), layout: Layout { width: 16, height: 3 } }
  expect Job.reprint(practice(), bookmark) fails :too_narrow(18)
}

// ---- No page skips its check ----

test "a reprint gives no second page until it's told whether that was made before" {
  pages = reading_pages()
  var job = Job.reprint(practice(), pages[1].bookmark())
  expect job.carry_on() fails :bookmark_not_needed
  expect job.check_next(pages[2].bookmark()) fails :bookmark_not_needed

  _ = job.feed(job.wanted(), reading[job.wanted()..])
  expect job.next_page() == pages[1]
  expect job.next_page() fails :bookmark_needed(3)
  _ = job.feed(job.wanted(), reading[job.wanted()..])
  job.finish(reading.size)
  expect job.next_page() fails :bookmark_needed(3)

  job.check_next(pages[2].bookmark())
  expect job.next_page() == pages[2]
  expect job.next_page() fails :bookmark_needed(4)
  job.carry_on()
  expect job.next_page() is none
}

test "a refused reprint stays refused, and gives no page" {
  var job = Job.reprint(practice(), second_bookmark())
  _ = job.feed(job.wanted(), story.repeat(2))
  expect job.next_page() fails :page_changed
  expect job.check_next(second_bookmark()) fails :bookmark_not_needed
  expect job.carry_on() fails :bookmark_not_needed
  expect job.feed(job.wanted(), story) fails :page_changed
  expect job.finish(job.wanted()) fails :page_changed
  expect job.next_page() fails :page_changed
}
