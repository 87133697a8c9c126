import ./fixtures { picture, practice, run }

const small = Layout { width: 18, height: 3 }

const story =
  "# The café\r\nMother can't find 3a… anything there, but knowledge's price is nothing.\n"

test "a text becomes numbered pages" {
  expect run(Job(practice(), small), story).map(made => picture(made))
    == [
      "    ⠠⠮ ⠉⠁⠋⠘⠌⠑     /  ⠠⠐⠍ ⠉⠁⠝⠄⠞ ⠋⠔⠙   /                ⠼⠁",
      "⠼⠉⠰⠁⠈⠿⠓⠃⠉⠚⠈⠿ ⠁⠝⠽⠹⠬/⠐⠮⠂ ⠃ ⠅⠝⠪⠇⠫⠛⠑⠄⠎   /                ⠼⠃",
      "⠏⠗⠊⠉⠑ ⠊⠎ ⠝⠕⠹⠬⠲    /                  /                ⠼⠉",
    ].map(rows => rows.split('/').map(row => "{row}"))
}

test "the pages are the same for pieces of any size" {
  whole = run(Job(practice(), small), story)
  expect run(Job(practice(), small), story, [each(1..=20)]) == whole
}

test "feeding stops while a page is waiting" {
  var job = Job(practice(), small)
  book = story.repeat(100)
  taken = job.feed(0, book)
  expect taken < story.size and job.feed(taken, book.bytes[taken..]) == 0
  expect job.next_page()?.number() == 1 and job.next_page() is none
}

test "a piece that's skipped, repeated or late is refused, and changes nothing" {
  var job = Job(practice(), small)
  expect job.feed(0, "ab") == 2
  expect job.feed(each(0, 3), "z") fails :wrong_offset(2)
  expect job.finish(3) fails :wrong_offset(2)
  job.finish(2)
  expect job.feed(2, "z") fails :already_finished
  expect job.finish(2) fails :already_finished
  expect picture(try job.next_page())[0].trim() == "⠁⠃"
}

test "a text without characters has no pages" {
  expect run(Job(practice(), small), each("", " \n")).is_empty()
}

test "paper of an impossible size is refused" {
  expect Job(practice(), Layout { width: each(-1, 17), height: 2 }) fails :too_narrow(18)
  expect Job(practice(), Layout { width: 18, height: each(-1, 1) }) fails :too_short(2)
  expect Job(practice(), Layout { width: 1001, height: 2 }) fails :too_large
  expect Job(practice(), Layout { width: 18, height: 1001 }) fails :too_large
}
