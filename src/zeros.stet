// Leaves out pages of zeros, without reading any page.
//
// Private memory that has been read, but not written, is all mapped to one page of zeros that the
// kernel keeps. Only those pages are known to be zeros. Any other may hold data.
import ./kernel { Kernel, Run, Targets }
import ./mappings { Mapping }
import ./scan { Scan }
import ./scanner

// Takes the zeros out of what `scanner.scan_pages` has just found, and returns how many pages went.
// Asking the kernel before that scan would take out a page that was given data in between.
pub fn leave_out(targets: Targets, rank: Size, layout: [Mapping], edit found: [Scan]) -> Int {
  require found.size == layout.size

  page_size = Kernel.page_size()

  // Mappings can overlap if they merge while smaps is read, so pages are counted at the end.
  var left_out = Scan()
  for at, mapping in layout {
    if mapping.is_shared or mapping.is_hugetlb or found[at].blocks.is_empty() { continue }
    pages = Run { first: mapping.start / page_size, end: mapping.end / page_size }
    for run in targets.find_zeros(rank, pages) { move_pages(run, edit found[at], edit left_out) }
  }

  // A process that has just ended shows no zeros, and they mustn't be taken for data.
  scanner.check_running(targets, rank)
  left_out.count(mark => mark is not :absent)
}

fn move_pages(run: Run, edit from: Scan, edit to: Scan) {
  for page in run.first..run.end {
    mark = from.mark(page)
    if mark is :absent { continue }
    from.set(page, :absent)
    to.set(page, mark)
  }
}
