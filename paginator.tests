import ./fixtures { lines_of, picture, practice }

// Each page's rows without their margins, with / between them.
fn paged(text: Str, height: Int) -> List<Text> {
  table = practice()
  var paginator = Paginator(Layout { width: 18, height }, 1), pages = Deque<Page>()
  for line in lines_of(text, 18) { paginator.push(table, line, edit pages) }
  paginator.flush(table, edit pages)
  pages.map(made => picture(made).map(row => row.trim()).join("/"))
}

test "pages are filled and numbered in order" {
  expect paged("a\n\na\n\na\n\na", 3) == ["⠁/⠁/⠼⠁", "⠁/⠁/⠼⠃"]
  expect paged("a\n\na\n\na", 3) == ["⠁/⠁/⠼⠁", "⠁//⠼⠃"]
  expect paged("", 3).is_empty()
}

test "a heading isn't left at the foot of a page" {
  expect paged("a\n# z\na", 5) == ["⠁//⠵/⠁/⠼⠁"]
  expect paged("a\n# z\na", 4) == ["⠁///⠼⠁", "⠵/⠁//⠼⠃"]
  expect paged("a\n# z\n# o\na", 6) == ["⠁/////⠼⠁", "⠵//⠕/⠁//⠼⠃"]
}

test "a page of nothing but headings still ends" {
  expect paged("# z\n# o\na", 2) == ["⠵/⠼⠁", "⠕/⠼⠃", "⠁/⠼⠉"]
}

test "an item has no blank row below a heading, or at the top of a page" {
  expect paged("# z\n\n| a\n# o", 5) == ["⠵/⠁//⠕/⠼⠁"]
  expect paged("| a\n\n| o\n\nz", 3) == ["⠁//⠼⠁", "⠕//⠼⠃", "⠵//⠼⠉"]
}

test "a blank line or an item ends a group, and a sub-item can begin one" {
  expect paged("| a\n|| o\n\n|| z\n|| i", 5) == ["⠁/⠕///⠼⠁", "⠵/⠊///⠼⠃"]
  expect paged("| a\n| o\n| z\n| i", 4) == ["⠁/⠕/⠵/⠼⠁", "⠊///⠼⠃"]
  expect paged("a\n|| o\n|| z", 4) == ["⠁///⠼⠁", "⠕/⠵//⠼⠃"]
}

test "a group that follows the end of a longer one is still kept whole" {
  expect paged("| a\n|| a\n|| a\n| o\n|| z", 3) == ["⠁/⠁/⠼⠁", "⠁//⠼⠃", "⠕/⠵/⠼⠉"]
}
