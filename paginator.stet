// Gathers lines into pages.

import ./lines { Line }
import ./page { Layout, Page }
import ./rules { Table }

pub type Paginator { layout: Layout, number: Size, lines: List<Line> = [] }

// `number` is that of the first page to make.
pub fn Paginator.new(layout: Layout, number: Size) -> Paginator { Paginator { layout, number } }

// Takes the next line, and adds the pages that it completes.
pub fn Paginator.push(edit self, table: Table, take line: Line, edit pages: Deque<Page>) {
  @lines.push(line)
  while rows_of(@lines) > @layout.height - 1 { @add_page(table, page_break(@lines), edit pages) }
}

// Ends the last page.
pub fn Paginator.flush(edit self, table: Table, edit pages: Deque<Page>) {
  if not @lines.is_empty() { @add_page(table, @lines.size, edit pages) }
}

fn Paginator.add_page(edit self, table: Table, count: Size, edit pages: Deque<Page>) {
  claim @number == old @number + 1 and pages.size == (old pages).size + 1
  claim pages.last()?.number() == old @number

  pages.push_back(Page(table, @layout, @number, lines.take_first(edit @lines, count)))
  @number += 1
}

fn rows_of(text: [Line]) -> Int {
  var rows = text.size
  for index, line in text { rows += Int(page.has_blank_above(line, index)) }
  rows
}

// How many lines stay on a page that the last one overflows. Headings at the foot of the page go
// over with the text below them, unless they're all that the page has.
fn page_break(text: [Line]) -> Size {
  fitting = text[..text.size - 1]
  last_paragraph =
    fitting.find_last_where(line => line.style() == :paragraph) else return fitting.size
  last_paragraph + 1
}
