// Leaves out pages of zeros, without reading any page.
//
// Private memory that has been read, but not written, is all mapped to one page of zeros that the
// kernel keeps. Only those pages are known to be zeros. Any other that's there may hold data.
import ./kernel { Held, Kernel, PageRange, Targets }
import ./mappings { Mapping }
import ./scan { Mark, PageNumber, Scan }
import ./scanner { Pass }
import ./untouched

spec fn shows_data(answer: [Held], mapping: Mapping, page: Int) -> Bool {
  any held in answer { held.pages.has(page) and is_data(held, mapping) }
}

// Write-protected pages that aren't in RAM are taken for untouched space, if none was in swap.
spec fn is_data(held: Held, mapping: Mapping) -> Bool {
  not held.is_zeros and (held.is_in_ram or not held.is_protected or mapping.has_swap)
}

spec fn is_inside(mapping: Mapping, page_size: Int, page: Int) -> Bool {
  page_size > 0 and mapping.start / page_size <= page < mapping.end / page_size
}

// The kernel has said that this page of this process is zeros or untouched space, or isn't there.
spec fn is_shown_empty(rank: Int, mapping: Mapping, page: Int) -> Bool {
  any Kernel.find_held(_, asked, pages) returned reply {
    asked == rank
      and pages.has(page)
      and reply is some(answer)
      and not shows_data(answer, mapping, page)
  }
}

// Nothing that may hold data is lost or changed, and neither is any shared or hugetlb page.
pub spec fn keeps_data(
  before: Scan,
  after: Scan,
  rank: Int,
  mapping: Mapping,
  page_size: Int,
) -> Bool {
  page_size > 0 and every page: PageNumber {
    if after.mark(page) != before.mark(page) {
      after.mark(page) is :absent
        and (is_shown_empty(rank, mapping, page) or not is_inside(mapping, page_size, page))
        and not mapping.is_shared
        and not mapping.is_hugetlb
    }
  }
}

// The kernel has been asked about this page, and has shown that it holds data, or couldn't say.
spec fn may_hold_data(rank: Int, mapping: Mapping, page: Int) -> Bool {
  any Kernel.find_held(_, asked, pages) returned reply {
    asked == rank
      and pages.has(page)
      and if reply is some(answer) { shows_data(answer, mapping, page) }
  }
}

// That's so of every private page that's left, so none is only ever zeros or not there.
pub spec fn has_no_zeros(scan: Scan, rank: Int, mapping: Mapping, page_size: Int) -> Bool {
  page_size > 0 and every page: PageNumber {
    is_plain = not mapping.is_shared and not mapping.is_hugetlb
    if is_plain and is_inside(mapping, page_size, page) and scan.mark(page) is not :absent {
      may_hold_data(rank, mapping, page)
    }
  }
}

// Takes the zeros out of what `scanner.scan_pages` has just found, and counts them. A page that has
// been freed since, or now seems untouched, goes too, as it may have been zeros, but isn't counted.
// Asking the kernel before that scan would take out a page that was given data in between.
pub fn leave_out(targets: Targets, rank: Size, edit pass: Pass) {
  claim pass.pieces.size == (old pass).pieces.size
  claim last Kernel.page_size returned page_size and every at, before in (old pass).pieces {
    after = pass.pieces[at]
    after.view == before.view
      and keeps_data(before.scan, after.scan, rank, before.view.mapping, page_size)
      and has_no_zeros(after.scan, rank, before.view.mapping, page_size)
  }

  page_size = Kernel.page_size()

  // Mappings can overlap if they merge while smaps is read, so pages are counted at the end.
  var left_out = Scan()
  for edit piece in pass.pieces {
    mapping = piece.view.mapping
    if mapping.is_shared or mapping.is_hugetlb or piece.scan.blocks.is_empty() { continue }
    pages = PageRange { first: mapping.start / page_size, end: mapping.end / page_size }
    answer = targets.find_held(rank, pages) else continue
    (kept, may_lack_data) = keep_data(piece.scan, answer, mapping, edit left_out)
    piece.scan = kept
    if may_lack_data { pass.to_read_again.push(mapping) }
  }

  // A process that has just ended shows no pages, and that mustn't be taken for its state.
  scanner.check_running(targets, rank)
  pass.zero_bytes = left_out.count(mark => mark is not :absent) * page_size
}

// Returns the pages that hold data, and whether it left out one that only seemed to be untouched
// space. The pages of zeros are added to `zeros`.
fn keep_data(scan: Scan, answer: [Held], mapping: Mapping, edit zeros: Scan) -> (Scan, Bool) {
  claim every page: PageNumber {
    result.0.mark(page)
      == if shows_data(answer, mapping, page) { scan.mark(page) } else { Mark.absent }
  }

  var kept = Scan(), may_lack_data = false
  for at, held in answer {
    // Zeros can be freed and write-protected after the scan.
    seems_untouched = untouched.seems_untouched(mapping, held.is_protected and not held.is_in_ram)
    for next in held.pages.first..held.pages.end {
      invariant every page: PageNumber {
        is_kept = shows_data(answer[..at], mapping, page)
          or (is_data(held, mapping) and held.pages.first <= page < next)
        kept.mark(page) == if is_kept { scan.mark(page) } else { Mark.absent }
      }

      mark = scan.mark(next)
      if mark is :absent { continue }
      if held.is_zeros {
        zeros.set(next, mark)
      } else if seems_untouched {
        may_lack_data = true
      } else {
        kept.set(next, mark)
      }
    }
  }

  (kept, may_lack_data)
}
