// Combines the scans of a job's mappings into one, which has each page once.
import ./mappings { Mapping }
import ./places { Numbering }
import ./scan { BlockNumber, Scan, Slots }

// A mapping of one of the job's processes.
pub data View { rank: Size, mapping: Mapping }

// The pages of one block that a view has, and that no earlier view does.
pub data Holding {
  view: Size,
  block: BlockNumber,   // in the view's space
  number: BlockNumber,  // in the job
  slots: Slots,
}

pub type JobScan {
  pub readonly numbering: Numbering,
  pub readonly scan: Scan = Scan(),  // by the job's numbers
  pub readonly views: List<View> = [],
  pub readonly holdings: List<Holding> = [],  // by view, and then by address
}

// Scans can be compared only if each starts from the numbering that the one before ended with.
pub fn JobScan.new(numbering: Numbering) -> JobScan { JobScan { numbering } }

// Adds what `scanner.scan_pages` found in each of a process's mappings.
pub fn JobScan.add_process(edit self, rank: Size, layout: [Mapping], found: [Scan]) {
  require found.size == layout.size

  for at, mapping in layout { @add_view(View { rank, mapping }, found[at]) }
}

fn JobScan.add_view(edit self, view: View, found: Scan) {
  space = places.space_of(view.rank, view.mapping)
  @views.push(view)
  for block, marks in found.blocks {
    number = @numbering.add(space, block)
    slots = @scan.overlay(number, marks)
    if not slots.is_empty() {
      @holdings.push(Holding { view: @views.size - 1, block, number, slots })
    }
  }
}
