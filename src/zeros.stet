// Leaves out pages of zeros, without reading any page.
//
// Private memory that has been read, but not written, is all mapped to one page of zeros that the
// kernel keeps. Only those pages are known to be zeros. Any other may hold data.
import ./kernel { Kernel, Run, Targets }
import ./mappings { Mapping }
import ./scan { Mark, PageNumber, Scan }
import ./scanner

spec fn covers(runs: [Run], page: Int) -> Bool {
  any run in runs { run.has(page) }
}

// The kernel has said that this page of this process is its page of zeros.
spec fn is_vouched_for(rank: Int, page: Int) -> Bool {
  any Kernel.find_zeros(_, asked, _) returned runs { asked == rank and covers(runs, page) }
}

// Nothing that may hold data is lost or changed, and neither is any shared or hugetlb page.
pub spec fn keeps_data(before: [Scan], after: [Scan], rank: Int, layout: [Mapping]) -> Bool {
  before.size == layout.size and after.size == layout.size and every at, mapping in layout {
    every page: PageNumber {
      if after[at].mark(page) != before[at].mark(page) {
        after[at].mark(page) is :absent
          and is_vouched_for(rank, page)
          and not mapping.is_shared
          and not mapping.is_hugetlb
      }
    }
  }
}

// The kernel has never denied that this page is zeros. That's so too if it wasn't asked.
spec fn may_be_zeros(rank: Int, page: Int) -> Bool {
  every Kernel.find_zeros(_, asked, pages) returned runs {
    if asked == rank and pages.has(page) { covers(runs, page) }
  }
}

// No private page is left that the kernel would vouch for, so the kernel has to be asked about
// each.
pub spec fn has_no_zeros(found: Scan, rank: Int, mapping: Mapping, page_size: Int) -> Bool {
  page_size > 0 and every page: PageNumber {
    is_inside = mapping.start / page_size <= page < mapping.end / page_size
    if is_inside and not mapping.is_shared and not mapping.is_hugetlb and may_be_zeros(rank, page) {
      found.mark(page) is :absent
    }
  }
}

// Takes the zeros out of what `scanner.scan_pages` has just found, and returns how many pages went.
// Asking the kernel before that scan would take out a page that was given data in between.
pub fn leave_out(targets: Targets, rank: Size, layout: [Mapping], edit found: [Scan]) -> Int {
  require found.size == layout.size

  claim keeps_data(old found, found, rank, layout)
  claim last Kernel.page_size returned page_size
    and every at, mapping in layout { has_no_zeros(found[at], rank, mapping, page_size) }

  page_size = Kernel.page_size()

  // Mappings can overlap if they merge while smaps is read, so pages are counted at the end.
  var left_out = Scan()
  for at, mapping in layout {
    invariant keeps_data(old found, found, rank, layout)

    if mapping.is_shared or mapping.is_hugetlb or found[at].blocks.is_empty() { continue }
    pages = Run { first: mapping.start / page_size, end: mapping.end / page_size }
    move_pages(targets.find_zeros(rank, pages), edit found[at], edit left_out)
  }

  // A process that has just ended shows no zeros, and they mustn't be taken for data.
  scanner.check_running(targets, rank)
  left_out.count(mark => mark is not :absent)
}

fn move_pages(runs: [Run], edit from: Scan, edit to: Scan) {
  claim every page: PageNumber {
    from.mark(page) == if covers(runs, page) { Mark.absent } else { (old from).mark(page) }
  }

  for at, run in runs {
    for next in run.first..run.end {
      invariant every page: PageNumber {
        is_moved = covers(runs[..at], page) or run.first <= page < next
        from.mark(page) == if is_moved { Mark.absent } else { (old from).mark(page) }
      }

      mark = from.mark(next)
      if mark is :absent { continue }
      from.set(next, :absent)
      to.set(next, mark)
    }
  }
}
