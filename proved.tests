import ./fixtures { practice, reading, run }

// The proofs only cover calls that return.
test "the caller that's proved gets to the end, with the pages that the tests' caller gets" (
  sizes: List<Size>,
) {
  layout = Layout { width: 32, height: 8 }
  pages = emboss(practice(), layout, reading, sizes)
  expect pages.size == 3 and pages == run(Job(practice(), layout), reading)
}
