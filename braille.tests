import ./fixtures { picture, practice, practice_after, run }

const small = Layout { width: 18, height: 3 }

const story =
  "# The café\r\nMother can't find 3a… anything there, but knowledge's price is nothing.\n"

test "a text becomes numbered pages" {
  expect run(Job(practice(), small), story).map(made => picture(made))
    == [
      "    ⠠⠮ ⠉⠁⠋⠘⠌⠑     /  ⠠⠐⠍ ⠉⠁⠝⠄⠞ ⠋⠔⠙   /                ⠼⠁",
      "⠼⠉⠰⠁⠈⠿⠓⠃⠉⠚⠈⠿ ⠁⠝⠽⠹⠬/⠐⠮⠂ ⠃ ⠅⠝⠪⠇⠫⠛⠑⠄⠎   /                ⠼⠃",
      "⠏⠗⠊⠉⠑ ⠊⠎ ⠝⠕⠹⠬⠲    /                  /                ⠼⠉",
    ].map(rows => rows.split('/').map(row => "{row}"))
}

test "the pages are the same for pieces of any size" {
  whole = run(Job(practice(), small), story)
  expect run(Job(practice(), small), story, [each(1..=20)]) == whole
}

test "feeding stops while a page is waiting" {
  var job = Job(practice(), small)
  book = story.repeat(100)
  taken = job.feed(0, book)
  expect taken < story.size and job.feed(taken, book.bytes[taken..]) == 0
  expect job.next_page()?.number() == 1 and job.next_page() is none
}

test "a piece that's skipped, repeated or late is refused, and changes nothing" {
  var job = Job(practice(), small)
  expect job.feed(0, "ab") == 2
  expect job.feed(each(0, 3), "z") fails :wrong_offset(2)
  expect job.finish(3) fails :wrong_offset(2)
  job.finish(2)
  expect job.feed(2, "z") fails :already_finished
  expect job.finish(2) fails :already_finished
  expect picture(try job.next_page())[0].trim() == "⠁⠃"
}

test "a text without characters has no pages" {
  expect run(Job(practice(), small), each("", " \n")).is_empty()
}

test "paper of an impossible size is refused" {
  expect Job(practice(), Layout { width: each(-1, 17), height: 2 }) fails :too_narrow(18)
  expect Job(practice(), Layout { width: 18, height: each(-1, 1) }) fails :too_short(2)
  expect Job(practice(), Layout { width: 1001, height: 2 }) fails :too_large
  expect Job(practice(), Layout { width: 18, height: 1001 }) fails :too_large
}

test "a reprint from any page gives that page and the rest, traces and all" {
  text =
    story + "# One\n# Two\n" + "can'" + "1".repeat(60) + "seating'can".repeat(9) + "\n\n" + story
  pages = run(Job(practice(), Layout { width: 18, height: each(2, 3, 6) }), text)
  for index, made in pages {
    expect run(Job.reprint(practice(), made.bookmark()), text, [5]) == pages[index..]
  }
}

fn second_bookmark() -> Bookmark { run(Job(practice(), small), story)[1].bookmark() }

test "a reprint is refused after the table was edited" {
  expect Job.reprint(practice_after("word price 1234"), second_bookmark()) fails :table_changed
}

test "a reprint is refused if the page's text has changed, moved or gone" {
  bookmark = second_bookmark()
  text = each(story.replace("but", "not"), "x" + story, story[..bookmark.start.place.offset])
  expect run(Job.reprint(practice(), bookmark), text) fails :page_changed
}

fn reprint_story(bookmark: Bookmark) -> List<Page> { run(Job.reprint(practice(), bookmark), story) }

test "a reprint is refused if its bookmark is damaged" {
  var bookmark = second_bookmark()
  match each(0..7) {
    0 => bookmark.number += 1
    1 => bookmark.layout.width += 1
    2 => bookmark.start.place.line += 1
    3 => bookmark.start.place.column = 1 << 56
    4 => bookmark.number = 1 << 56
    5 => bookmark.start.place.offset = 1 << 56
    else => bookmark.start.place.offset += 2
  }

  expect reprint_story(bookmark) fails :page_changed
}

test "a refused reprint stays refused, and gives no page" {
  var job = Job.reprint(practice(), second_bookmark())
  expect job.feed(job.wanted(), story.repeat(2)) fails :page_changed
  expect job.next_page() is none
  expect job.feed(job.wanted(), story) fails :page_changed
  expect job.finish(job.wanted()) fails :page_changed
}
