// Reads a process's markers back.
import ./kernel { Kernel, Target }
import ./mappings { Mapping }
import ./pagemap
import ./scan { Scan }

const entries_per_read = 1 << 14

pub fn scan_pages(target: Target, layout: [Mapping]) -> Scan {
  page_size = Kernel.page_size()
  var found = Scan(), entries = List.filled(entries_per_read, u64(0))
  for mapping in layout {
    if mapping.is_empty { continue }
    end = mapping.end / page_size
    var first = target.skip_unused(mapping.start / page_size, end)
    while first < end {
      count = min(entries_per_read, end - first)
      target.read_pagemap(first, edit entries[..count])
      for at, entry in entries[..count] {
        mark = pagemap.mark_of(entry, mapping)
        if mark is not :absent { found.set(first + at, mark) }
      }

      first = target.skip_unused(first + count, end)
    }
  }

  // smaps just stops short if the process ends. This read fails then, so that part of a layout is
  // never taken for all of it.
  target.read_pagemap(0, edit entries[..1])
  found
}

// Returns how much a full checkpoint would save now. It leaves the markers alone.
pub fn state_bytes(target: Target) -> Int {
  found = scan_pages(target, mappings.parse(target.read_smaps()))
  found.count(mark => mark is not :absent) * Kernel.page_size()
}
