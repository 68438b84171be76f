part of job_scan

// No page is at a number that hasn't been given out, so giving one out doesn't make up a page.
spec fn is_all_numbered(scan: Scan, numbering: Numbering) -> Bool {
  every page: PageNumber {
    if scan.mark(page) is not :absent { numbering.has_given(page / block_size) }
  }
}

proof fn one_more_block(
  earlier: Numbering,
  numbering: Numbering,
  before: Scan,
  after: Scan,
  space: Space,
  block: BlockNumber,
  number: BlockNumber,
  marks: [Mark; block_size],
) {
  require is_all_numbered(before, earlier), numbering.continues(earlier)
  require numbering.block_number(space, block) == number
  require every page: PageNumber {
    mark = if page / block_size == number { marks[page % block_size] } else { Mark.absent }
    after.mark(page) == overlaid(before.mark(page), mark)
  }

  claim every other: Space {
    every position: PageNumber {
      is_in_block = other == space and position / block_size == block
      mark = if is_in_block { marks[position % block_size] } else { Mark.absent }
      mark_at(numbering, after, other, position)
        == overlaid(mark_at(earlier, before, other, position), mark)
    }
  }
}
