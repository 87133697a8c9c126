// The rules that span many calls, proved of a caller that drives a job as firmware does.

import ./braille { Job, Problem }
import ./meaning
import ./page { Layout, Page }
import ./rules { Table }

// Feeds a job `text` in pieces of these sizes, and then the rest, and returns its pages.
pub fn emboss(table: Table, layout: Layout, text: [u8], sizes: [Size]) -> List<Page> fails Problem {
  spec expected = meaning.segments(table, text)

  // However the text is cut, the pages hold just its characters and contractions, in order, with
  // their signs for capitals.
  claim if succeeds { meaning.segments_of(page.units_in(result)) == expected }

  // Nothing but spacing and marks is missing, and nothing is doubled or moved.
  claim if succeeds {
    meaning.print_in(meaning.segments_of(page.units_in(result))) == meaning.without_spacing(text)
  }

  claim if succeeds {
    every index, made in result {
      made.number() == index + 1 and made.bookmark().layout == layout
    }
  }

  // No text is refused, and no paper but that of an impossible size.
  claim succeeds == braille.is_possible_paper(table, layout)

  proof meaning.segments_keep_print(table, text)
  var job = Job(table, layout), pages = List<Page>(), turn = 0
  while job.wanted() < text.size {
    invariant job.is_open() and job.is_new() and job.wanted() <= text.size
    invariant is_numbered(pages, job) and job.paper() == layout
    invariant meaning.segments_of(page.units_in(pages)) + job.to_come(text[job.wanted()..])
      == expected

    at = job.wanted()
    taken = job.feed(at, text[at..].first_items(sizes.get(turn) else text.size))
    spec later = meaning.LaterBytes { bytes: text[at + taken..] }
    prove meaning.segments_of(page.units_in(pages)) + job.to_come(later.bytes) == expected
    take_pages(edit job, edit pages)
    turn += 1
  }

  job.finish(text.size)
  take_pages(edit job, edit pages)
  pages
}

fn take_pages(edit job: Job, edit pages: List<Page>) fails Problem {
  proved require job.is_new() and is_numbered(pages, job)
  claim succeeds and job.is_new() and is_numbered(pages, job)
  claim job.is_open() == (old job).is_open() and job.wanted() == (old job).wanted()
  claim job.paper() == (old job).paper()
  claim identical(pages, old pages + (old job).waiting()) and job.waiting().size == 0
  claim every later: meaning.LaterBytes {
    job.held_back(later.bytes) == (old job).held_back(later.bytes)
  }

  while job.next_page() is some(made) {
    invariant job.is_new() and is_numbered(pages, job)
    invariant identical(pages + job.waiting(), old pages + (old job).waiting())

    pages.push(made)
  }
}

// These are all the job's pages so far, in order, and on its paper.
spec fn is_numbered(pages: [Page], job: Job) -> Bool {
  job.next_number() == pages.size + 1 and every index, made in pages {
    made.number() == index + 1 and made.bookmark().layout == job.paper()
  }
}
