// Gathers lines into pages.

import ./contractor { Unit }
import ./lines { Line }
import ./page { Layout, Page }
import ./rules { Table }

pub type Paginator { layout: Layout, number: Size, lines: List<Line> = [] }

pub spec fn Paginator.paper(self) -> Layout { @layout }
pub spec fn Paginator.width(self) -> Int { @layout.width }

// The lines that are held back fit on one page, above its number.
pub spec fn Paginator.suits(self, table: Table, width: Int) -> Bool {
  @layout.width == width
    and @layout.height >= 2
    and page.fit_across(@lines, table, width)
    and page.rows_needed(@lines) < @layout.height
}

// The units on some finished pages, and then those that are held back.
pub spec fn Paginator.units_after(self, pages: [Page]) -> [Unit] {
  page.units_in(pages) + lines.units_in(@lines)
}

// The pages are of this paper, and their numbers count up to that of the next one to be made.
pub spec fn Paginator.follows(self, pages: [Page]) -> Bool {
  every index, made in pages {
    made.number() == @first_number(pages) + index and made.bookmark().layout == @layout
  }
}

pub spec fn Paginator.first_number(self, pages: [Page]) -> Int { @number - pages.size }

pub spec fn Paginator.held(self) -> [Unit] { lines.units_in(@lines) }

pub spec fn Paginator.is_empty(self) -> Bool { @lines.is_empty() }

// A change leaves the pages numbered in order, from the same first number and on the same paper.
pub spec fn keeps_order(before: Paginator, had: [Page], after: Paginator, has: [Page]) -> Bool {
  after.paper() == before.paper()
    and after.first_number(has) == before.first_number(had)
    and if before.follows(had) { after.follows(has) }
}

// `number` is that of the first page to make.
pub fn Paginator.new(layout: Layout, number: Size) -> Paginator { Paginator { layout, number } }

// Takes the next line, and adds the pages that it completes.
pub fn Paginator.push(edit self, table: Table, take line: Line, edit pages: Deque<Page>) {
  proved require @suits(table, @layout.width) and page.fit_across([line], table, @layout.width)
  claim @suits(table, old @layout.width)

  // Every line ends up on a page, once and in order, or is still held back.
  spec all = (old self).units_after((old pages).items()) + (old line).units
  claim identical(@units_after(pages.items()), all)
  claim keeps_order(old self, (old pages).items(), self, pages.items())

  // No page is ended without seeing the line after it, which may belong with its last.
  claim before Paginator.add_page(stage, _, staying, _) { staying < stage.lines.size }

  @lines.push(line)
  while rows_of(@lines) > @layout.height - 1 {
    invariant @lines.size > 0 and page.rows_needed(@lines[..@lines.size - 1]) < @layout.height

    count = page_break(@lines)
    proof page.parts_need_no_more_rows(@lines, count)
    @add_page(table, count, edit pages)
  }
}

// Ends the last page.
pub fn Paginator.flush(edit self, table: Table, edit pages: Deque<Page>) {
  proved require @suits(table, @layout.width)
  claim @suits(table, old @layout.width) and @is_empty()
  claim identical(@units_after(pages.items()), (old self).units_after((old pages).items()))
  claim keeps_order(old self, (old pages).items(), self, pages.items())

  if not @lines.is_empty() { @add_page(table, @lines.size, edit pages) }
}

fn Paginator.add_page(edit self, table: Table, count: Size, edit pages: Deque<Page>) {
  proved require 0 < count <= @lines.size and page.rows_needed(@lines[..count]) < @layout.height
  proved require page.fit_across(@lines, table, @layout.width)
  proved require parts_nothing_that_fits(@lines, count, @layout.height)
  claim identical(@lines, (old @lines)[count..])
  claim @number == old @number + 1 and pages.size == (old pages).size + 1
  claim pages.last()?.number() == old @number
  claim identical(@units_after(pages.items()), (old self).units_after((old pages).items()))
  claim keeps_order(old self, (old pages).items(), self, pages.items())

  pages.push_back(Page(table, @layout, @number, lines.take_first(edit @lines, count)))
  @number += 1
}

// No page should end between these two lines: the first is a heading's, or both are one group's.
spec fn belong_together(above: Line, below: Line) -> Bool {
  above.style() == :heading or below.continues_group()
}

// If a page of `count` lines parts two that belong together, then all of its lines belong with the
// next one, and no page could have held them.
spec fn parts_nothing_that_fits(pending: [Line], count: Int, height: Int) -> Bool {
  if 0 < count < pending.size and belong_together(pending[count - 1], pending[count]) {
    (every at in 1..count { belong_together(pending[at - 1], pending[at]) })
      and page.rows_needed(pending[..count + 1]) >= height
  }
}

fn rows_of(pending: [Line]) -> Int {
  claim result == page.rows_needed(pending)

  var rows = pending.size
  for index, line in pending {
    invariant rows == pending.size - index + page.rows_needed(pending[..index])

    rows += Int(page.has_blank_above(line, index))
  }

  rows
}

// How many lines stay on a page that the last one overflows. A group goes over whole, and headings
// go over with the text below them, unless that would leave the page with nothing.
fn page_break(pending: [Line]) -> Size {
  proved require pending.size >= 2
  claim 0 < result < pending.size

  // It parts lines that belong together only if there's no other place, and then fills the page.
  claim if belong_together(pending[result - 1], pending[result]) {
    result == pending.size - 1
      and every at in 1..pending.size { belong_together(pending[at - 1], pending[at]) }
  }

  // Only lines that belong with the last one go over.
  claim every at in result + 1..pending.size { belong_together(pending[at - 1], pending[at]) }

  for count in reverse 1..pending.size {
    if pending[count - 1].style() != :heading and not pending[count].continues_group() {
      return count
    }
  }

  pending.size - 1
}
