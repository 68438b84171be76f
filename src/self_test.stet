// Tries the markers on pages of this tool's own. A kernel that was built without them still accepts
// the request to clear them, and then reports that nothing is ever written.
import ./kernel { Kernel, Probe, Problem, Targets }
import ./mappings { Mapping }
import ./scanner

pub type Fault = misses_writes | marks_unwritten_pages | unavailable(Problem)

const probe_pages = 48

// Returns none if the markers work.
pub fn find_fault() -> Fault? {
  try_markers() catch problem { Fault.unavailable(problem) }
}

fn try_markers() -> Fault? {
  var own = Targets.empty()
  own.open_self()
  own.lock(0)
  var probe = Probe.map(probe_pages)
  start = probe.address()
  page_size = Kernel.page_size()
  mapping = Mapping { start, end: start + probe_pages * page_size }
  for page in 0..probe_pages { probe.write(page) }

  // Some pages are written in both rounds, some in one and some in neither.
  for stride in [2, 3] {
    own.clear_markers(0)
    for page in 0..probe_pages {
      if page % stride == 0 { probe.write(page) }
    }

    scan = scanner.scan_pages(own, 0, [mapping]).pieces[0].scan
    for page in 0..probe_pages {
      mark = scan.mark(start / page_size + page)
      if page % stride == 0 and mark is not :written { return :misses_writes }
      if page % stride != 0 and mark is not :clean { return :marks_unwritten_pages }
    }
  }

  none
}

pub fn Fault.explanation(self) -> Text {
  match self {
    :misses_writes =>
      "pages that were written weren't marked (the kernel needs CONFIG_MEM_SOFT_DIRTY)"
    :marks_unwritten_pages => "pages that weren't written didn't read as clean"
    :unavailable(:missing) => "/proc has no pagemap or no clear_refs"
    :unavailable(:denied) => "access to them is denied"
    :unavailable(:busy) => "another run is watching this one"
    :unavailable(:other(reason)) => "they couldn't be tried: {reason}"
  }
}
