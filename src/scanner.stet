// Reads a process's markers back.
import ./kernel { Kernel, Target }
import ./mappings { Mapping }
import ./pagemap
import ./scan { Mark, PageNumber, Scan }

const entries_per_read = 1 << 14

pub fn read_layout(target: Target) -> List<Mapping> {
  smaps = target.read_smaps() catch problem {
    // If the process has started a setuid program, it's that program's smaps that is denied.
    check_running(target)
    fail problem
  }

  mappings.parse(smaps)
}

// Fails with `missing` if the memory has gone, as it usually does at an exit or an exec.
pub fn check_running(target: Target) {
  var entry = [u64(0)]
  target.read_pagemap(0, edit entry)
}

// All that the kernel has said of this page agrees with this entry. A running process's page table
// keeps changing, but a scan asks about a page only once for each mapping that it's in.
spec fn kernel_shows(page: Int, entry: u64) -> Bool {
  reads_agree = every Kernel.read_pagemap(_, first, entries) returned _ {
    if first <= page < first + entries.size { entries[page - first] == entry }
  }

  skips_agree = every Kernel.skip_unused(_, first, _) returned next {
    if first <= page < next { not pagemap.is_in_use(entry) }
  }

  reads_agree and skips_agree
}

// Mappings can overlap if they merge while smaps is read. The last one that holds a page decides.
spec fn mark_in_layout(layout: [Mapping], page_size: Int, page: Int, entry: u64) -> Mark {
  require page_size > 0

  mapping = layout.last() else return :absent
  earlier = mark_in_layout(layout[..layout.size - 1], page_size, page, entry)
  overlaid(earlier, mark_in(mapping, page_size, page, entry))
}

spec fn mark_in(mapping: Mapping, page_size: Int, page: Int, entry: u64) -> Mark {
  require page_size > 0

  // In private memory that the process can use, only a page's own entry says whether it's there.
  is_looked_at = (mapping.is_accessible and not mapping.is_shared) or not mapping.is_empty
  is_inside = mapping.start / page_size <= page < mapping.end / page_size
  if is_inside and is_looked_at { pagemap.mark_of(entry, mapping) } else { :absent }
}

spec fn overlaid(earlier: Mark, later: Mark) -> Mark {
  if later is :absent { earlier } else { later }
}

pub fn scan_pages(target: Target, layout: [Mapping]) -> Scan {
  // Each page gets the mark of its own entry. None is passed over, and none is made up.
  claim if succeeds {
    last Kernel.page_size returned page_size and every page: PageNumber {
      every entry: u64 {
        if kernel_shows(page, entry) {
          result.mark(page) == mark_in_layout(layout, page_size, page, entry)
        }
      }
    }
  }

  claim if succeeds {
    Kernel.read_pagemap called and not Kernel.read_pagemap failed
  }

  claim never uses Kernel.clear_markers

  page_size = Kernel.page_size()
  var found = Scan(), entries = List.filled(entries_per_read, u64(0))
  for done, mapping in layout {
    invariant every page: PageNumber {
      every entry: u64 {
        if kernel_shows(page, entry) {
          found.mark(page) == mark_in_layout(layout[..done], page_size, page, entry)
        }
      }
    }

    scan_mapping(target, mapping, page_size, edit entries, edit found)
  }

  // smaps just stops short if the process ends. This fails then, so that part of a layout is
  // never taken for all of it.
  check_running(target)
  found
}

fn scan_mapping(
  target: Target,
  mapping: Mapping,
  page_size: Int,
  edit entries: [u64],
  edit found: Scan,
) {
  require page_size > 0

  claim every page: PageNumber {
    every entry: u64 {
      mark = mark_in(mapping, page_size, page, entry)
      if succeeds and kernel_shows(page, entry) {
        found.mark(page) == overlaid((old found).mark(page), mark)
      }
    }
  }

  // Before Linux 6.7 it takes long to go through a large reservation or file that's not in use.
  if mapping.is_empty and (mapping.is_shared or not mapping.is_accessible) { return }
  end = mapping.end / page_size
  var first = target.skip_unused(mapping.start / page_size, end)
  while first < end {
    invariant mapping.start / page_size <= first <= end
    invariant every page: PageNumber {
      every entry: u64 {
        mark = if page < first { mark_in(mapping, page_size, page, entry) } else { Mark.absent }
        if kernel_shows(page, entry) { found.mark(page) == overlaid((old found).mark(page), mark) }
      }
    }

    count = min(entries.size, end - first)
    target.read_pagemap(first, edit entries[..count])
    add_marks(edit found, first, entries[..count], mapping)
    first = target.skip_unused(first + count, end)
  }
}

fn add_marks(edit found: Scan, first: Size, entries: [u64], mapping: Mapping) {
  claim every page: PageNumber {
    mark = pagemap.mark_of(entries.get(page - first) else 0, mapping)
    found.mark(page) == overlaid((old found).mark(page), mark)
  }

  for at, entry in entries {
    invariant every page: PageNumber {
      so_far = pagemap.mark_of(entries[..at].get(page - first) else 0, mapping)
      found.mark(page) == overlaid((old found).mark(page), so_far)
    }

    mark = pagemap.mark_of(entry, mapping)
    if mark is not :absent { found.set(first + at, mark) }
  }
}

// Returns how much a full checkpoint would save now. It leaves the markers alone.
pub fn state_bytes(target: Target) -> Int {
  found = scan_pages(target, read_layout(target))
  found.count(mark => mark is not :absent) * Kernel.page_size()
}
