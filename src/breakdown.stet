// Splits a job's state and change between each process's private memory, and what's shared.
import ./history { History }
import ./job_scan { JobScan }
import ./scan { block_size }

// These are in pages.
pub data Part {
  peak: Int = 0,
  changed: Int = 0,  // added up over the samples
}

// There's a part for each rank, and then one for all shared memory.
pub type Breakdown { pub readonly parts: List<Part> }

pub fn Breakdown.new(processes: Size) -> Breakdown {
  Breakdown { parts: List.filled(processes + 1, Part {}) }
}

// Takes each scan, the baseline included, once the history has it.
pub fn Breakdown.add(edit self, latest: JobScan, pages: History) {
  var held = List.filled(@parts.size, 0)
  for holding in latest.holdings {
    view = latest.views[holding.view]
    part = if view.mapping.is_shared { @parts.size - 1 } else { view.rank }
    block = pages.block(holding.number)
    var count = 0, changed = 0
    for slot in 0..block_size {
      if holding.slots.has(slot) and block[slot] is some(page) {
        count += 1
        changed += Int(page.changes > 0 and page.last_change == pages.samples)
      }
    }

    held[part] += count
    @parts[part].changed += changed
  }

  for at, count in held { @parts[at].peak = max(@parts[at].peak, count) }
}
