// Reads a process's markers back.
import ./job_scan { Piece, View }
import ./kernel { Kernel, Problem, Targets }
import ./mappings { Mapping }
import ./pagemap
import ./places
import ./scan { Mark, PageNumber, Scan, overlaid }

const entries_per_read = 1 << 14

pub fn read_layout(targets: Targets, rank: Size) -> List<Mapping> {
  read_mappings(targets, rank) catch Problem(problem) {
    // If the process has started a setuid program, it's that program's files that are denied.
    check_running(targets, rank)
    fail problem
  }
}

fn read_mappings(targets: Targets, rank: Size) -> List<Mapping> {
  var layout = mappings.parse(targets.read_smaps(rank))
  for edit mapping in layout {
    if edit mapping.source is some(source) and source.file.is_segment {
      source.file.namespace = targets.ipc_namespace(rank)
    }
  }

  layout
}

// Fails with `missing` if the memory has gone, as it usually does at an exit or an exec.
pub fn check_running(targets: Targets, rank: Size) {
  var entry = [u64(0)]
  targets.read_pagemap(rank, 0, edit entry)
}

// All that the kernel has said of this page agrees with this entry. A running process's page table
// keeps changing, but a scan asks about a page only once for each mapping that it's in.
spec fn kernel_shows(rank: Int, page: Int, entry: u64) -> Bool {
  reads_agree = every Kernel.read_pagemap(_, asked, first, entries) returned _ {
    if asked == rank and first <= page < first + entries.size { entries[page - first] == entry }
  }

  skips_agree = every Kernel.skip_unused(_, asked, first, _) returned next {
    if asked == rank and first <= page < next { not pagemap.is_in_use(entry) }
  }

  reads_agree and skips_agree
}

spec fn mark_in(mapping: Mapping, page_size: Int, page: Int, entry: u64) -> Mark {
  require page_size > 0

  // In private memory that the process can use, only a page's own entry says whether it's there.
  is_looked_at = (mapping.is_accessible and not mapping.is_shared) or not mapping.is_empty
  is_inside = mapping.start / page_size <= page < mapping.end / page_size
  if is_inside and is_looked_at { pagemap.mark_of(entry, mapping) } else { :absent }
}

// The scan has each of the mapping's pages at its position, with the mark of its own entry. None is
// passed over, and none is made up.
spec fn is_scan_of(scan: Scan, rank: Int, mapping: Mapping, page_size: Int) -> Bool {
  page_size > 0 and every position: PageNumber {
    every entry: u64 {
      page = position - places.shift_of(mapping, page_size)
      if kernel_shows(rank, page, entry) {
        scan.mark(position) == mark_in(mapping, page_size, page, entry)
      }
    }
  }
}

// What one pass over some of a process's mappings found.
pub data Pass {
  pieces: List<Piece> = [],
  to_read_again: List<Mapping> = [],  // Each lost a page that only seemed to be untouched space.
  zero_bytes: Int? = none,            // left out of the pieces, if zeros were looked for
}

// It has a piece for each of these mappings.
pub spec fn Pass.covers(self, rank: Int, layout: [Mapping]) -> Bool {
  @pieces.size == layout.size
    and every at, piece in @pieces { piece.view.rank == rank and piece.view.mapping == layout[at] }
}

pub fn scan_pages(targets: Targets, rank: Size, layout: [Mapping]) -> Pass {
  claim if succeeds { result.covers(rank, layout) }
  claim if succeeds {
    last Kernel.page_size returned page_size and every at, mapping in layout {
      is_scan_of(result.pieces[at].scan, rank, mapping, page_size)
    }
  }

  claim if succeeds {
    Kernel.read_pagemap called and not Kernel.read_pagemap failed
  }

  claim never uses Kernel.clear_markers

  page_size = Kernel.page_size()
  var pass = Pass {}, entries = List.filled(entries_per_read, u64(0))
  for done, mapping in layout {
    invariant every at in 0..done {
      is_scan_of(pass.pieces[at].scan, rank, layout[at], page_size)
    }

    (scan, may_lack_data) = scan_mapping(targets, rank, mapping, page_size, edit entries)
    pass.pieces.push(Piece { view: View { rank, mapping }, scan })
    if may_lack_data { pass.to_read_again.push(mapping) }
  }

  // smaps just stops short if the process ends. This fails then, so that part of a layout is
  // never taken for all of it.
  check_running(targets, rank)
  pass
}

// Also returns whether it left out a page that only seemed to be untouched space.
fn scan_mapping(
  targets: Targets,
  rank: Size,
  mapping: Mapping,
  page_size: Int,
  edit entries: [u64],
) -> (Scan, Bool) {
  require page_size > 0

  claim if succeeds { is_scan_of(result.0, rank, mapping, page_size) }

  // Before Linux 6.7 it takes long to go through a large reservation or file that's not in use.
  if mapping.is_empty and (mapping.is_shared or not mapping.is_accessible) {
    return (Scan(), false)
  }

  end = mapping.end / page_size
  shift = places.shift_of(mapping, page_size)
  var scan = Scan(), may_lack_data = false
  var first = targets.skip_unused(rank, mapping.start / page_size, end)
  while first < end {
    invariant mapping.start / page_size <= first <= end
    invariant every position: PageNumber {
      every entry: u64 {
        page = position - shift
        mark = if page < first { mark_in(mapping, page_size, page, entry) } else { Mark.absent }
        if kernel_shows(rank, page, entry) { scan.mark(position) == mark }
      }
    }

    count = min(entries.size, end - first)
    targets.read_pagemap(rank, first, edit entries[..count])
    if add_marks(edit scan, first + shift, entries[..count], mapping) { may_lack_data = true }
    first = targets.skip_unused(rank, first + count, end)
  }

  (scan, may_lack_data)
}

// Returns whether it left out a page that only seemed to be untouched space.
fn add_marks(edit scan: Scan, first: Size, entries: [u64], mapping: Mapping) -> Bool {
  claim every page: PageNumber {
    mark = pagemap.mark_of(entries.get(page - first) else 0, mapping)
    scan.mark(page) == overlaid((old scan).mark(page), mark)
  }

  var may_lack_data = false
  for at, entry in entries {
    invariant every page: PageNumber {
      so_far = pagemap.mark_of(entries[..at].get(page - first) else 0, mapping)
      scan.mark(page) == overlaid((old scan).mark(page), so_far)
    }

    if pagemap.seems_untouched(entry, mapping) {
      may_lack_data = true
      continue
    }

    mark = pagemap.mark_of(entry, mapping)
    if mark is not :absent { scan.set(first + at, mark) }
  }

  may_lack_data
}
