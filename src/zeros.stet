// Leaves out pages of zeros, without reading any page.
//
// Private memory that has been read, but not written, is all mapped to one page of zeros that the
// kernel keeps. Only those pages are known to be zeros. Any other that's there may hold data.
import ./kernel { Held, Kernel, Run, Targets }
import ./mappings { Mapping }
import ./scan { Mark, PageNumber, Scan }
import ./scanner
import ./untouched

spec fn shows_data(answer: [Held], mapping: Mapping, page: Int) -> Bool {
  any held in answer { held.pages.has(page) and is_data(held, mapping) }
}

// Write-protected pages that aren't in RAM are taken for untouched space, if none was in swap.
spec fn is_data(held: Held, mapping: Mapping) -> Bool {
  not held.is_zeros and (held.is_in_ram or not held.is_protected or mapping.has_swap)
}

spec fn is_inside(mapping: Mapping, page_size: Int, page: Int) -> Bool {
  page_size > 0 and mapping.start / page_size <= page < mapping.end / page_size
}

// The kernel has said that this page of this process is zeros or untouched space, or isn't there.
spec fn is_shown_empty(rank: Int, mapping: Mapping, page: Int) -> Bool {
  any Kernel.find_held(_, asked, pages) returned found {
    asked == rank
      and pages.has(page)
      and found is some(answer)
      and not shows_data(answer, mapping, page)
  }
}

// Nothing that may hold data is lost or changed, and neither is any shared or hugetlb page.
pub spec fn keeps_data(
  before: Scan,
  after: Scan,
  rank: Int,
  mapping: Mapping,
  page_size: Int,
) -> Bool {
  page_size > 0 and every page: PageNumber {
    if after.mark(page) != before.mark(page) {
      after.mark(page) is :absent
        and (is_shown_empty(rank, mapping, page) or not is_inside(mapping, page_size, page))
        and not mapping.is_shared
        and not mapping.is_hugetlb
    }
  }
}

// The kernel has been asked about this page, and has shown that it holds data, or couldn't say.
spec fn may_hold_data(rank: Int, mapping: Mapping, page: Int) -> Bool {
  any Kernel.find_held(_, asked, pages) returned found {
    asked == rank
      and pages.has(page)
      and if found is some(answer) { shows_data(answer, mapping, page) }
  }
}

// That's so of every private page that's left, so none is only ever zeros or not there.
pub spec fn has_no_zeros(found: Scan, rank: Int, mapping: Mapping, page_size: Int) -> Bool {
  page_size > 0 and every page: PageNumber {
    is_plain = not mapping.is_shared and not mapping.is_hugetlb
    if is_plain and is_inside(mapping, page_size, page) and found.mark(page) is not :absent {
      may_hold_data(rank, mapping, page)
    }
  }
}

// Takes the zeros out of what `scanner.scan_pages` has just found, and returns how many there were.
// A page that has been freed since goes too, as it may have been zeros, but isn't counted. Asking
// the kernel before that scan would take out a page that was given data in between.
pub fn leave_out(targets: Targets, rank: Size, layout: [Mapping], edit found: [Scan]) -> Int {
  require found.size == layout.size

  claim last Kernel.page_size returned page_size and every at, mapping in layout {
    keeps_data((old found)[at], found[at], rank, mapping, page_size)
      and has_no_zeros(found[at], rank, mapping, page_size)
  }

  page_size = Kernel.page_size()

  // Mappings can overlap if they merge while smaps is read, so pages are counted at the end.
  var left_out = Scan()
  for at, mapping in layout {
    if mapping.is_shared or mapping.is_hugetlb or found[at].blocks.is_empty() { continue }
    pages = Run { first: mapping.start / page_size, end: mapping.end / page_size }
    answer = targets.find_held(rank, pages) else continue
    found[at] = keep_data(found[at], answer, mapping, edit left_out)
  }

  // A process that has just ended shows no pages, and that mustn't be taken for its state.
  scanner.check_running(targets, rank)
  left_out.count(mark => mark is not :absent)
}

// Returns the pages that hold data.
fn keep_data(found: Scan, answer: [Held], mapping: Mapping, edit zeros: Scan) -> Scan {
  claim every page: PageNumber {
    result.mark(page)
      == if shows_data(answer, mapping, page) { found.mark(page) } else { Mark.absent }
  }

  var kept = Scan()
  kept.is_in_doubt = found.is_in_doubt
  for at, held in answer {
    // Zeros can be freed and write-protected after the scan.
    seems_untouched = untouched.seems_untouched(mapping, held.is_protected, held.is_in_ram)
    for next in held.pages.first..held.pages.end {
      invariant every page: PageNumber {
        is_kept = shows_data(answer[..at], mapping, page)
          or (is_data(held, mapping) and held.pages.first <= page < next)
        kept.mark(page) == if is_kept { found.mark(page) } else { Mark.absent }
      }

      mark = found.mark(next)
      if mark is :absent { continue }
      if held.is_zeros {
        zeros.set(next, mark)
      } else if seems_untouched {
        kept.is_in_doubt = true
      } else {
        kept.set(next, mark)
      }
    }
  }

  kept
}
