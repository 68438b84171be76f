// Combines the page sets of all the samples so far.
//
// The sets themselves aren't kept. A page is in the union of the last few exactly if its latest
// change is among them, so one record for each page answers for intervals of every length.
import ./scan { Mark, Scan, block_size }

// Samples are numbered from 1. A page that hasn't changed since the baseline has 0 in both fields.
pub data Page { last_change: u32, changes: u32 }

type Block = [Page?; block_size]

// Holds the pages that the latest scan found. One that has gone is forgotten.
pub type History { pub readonly samples: u32 = 0, blocks: Map<Int, Block> = Map() }

// The markers in the baseline are ignored, since nobody knows when they were last cleared.
pub fn History.new(baseline: Scan) -> History {
  var history = History {}
  history.record(baseline)
  history
}

pub fn History.add(edit self, scan: Scan) {
  @samples += 1
  @record(scan)
}

fn History.record(edit self, scan: Scan) {
  sample = @samples
  @blocks.retain((number, _) => scan.blocks.has(number))
  for number, marks in scan.blocks {
    edit block = @blocks.get_or_insert_by(number, empty_block)
    for slot in 0..block_size { block[slot] = after_sample(block[slot], marks[slot], sample) }
  }
}

fn empty_block() -> Block { [none; block_size] }

fn after_sample(before: Page?, mark: Mark, sample: u32) -> Page? {
  if mark is :absent { return none }
  if sample == 0 { return Page { last_change: 0, changes: 0 } }
  page = before else return Page { last_change: sample, changes: 1 }
  if mark is :clean { page } else { Page { last_change: sample, changes: page.changes + 1 } }
}

pub fn History.page(self, number: Size) -> Page? {
  block = try @blocks.get(number / block_size)
  block[number % block_size]
}

// Item s is the number of pages that changed in sample s or later. Item 0 counts every page.
pub fn History.changed_since(self) -> List<Int> {
  var counts = List.filled(Int(@samples) + 1, 0)
  for _, block in @blocks {
    for slot in block {
      if slot is some(page) { counts[page.last_change] += 1 }
    }
  }

  for sample in reverse 0..Int(@samples) { counts[sample] += counts[sample + 1] }
  counts
}

// Visits the pages in the order of their addresses.
pub fn History.each_page(self, visit: fn(Int, Page)) {
  for number in @blocks.keys().sorted() {
    for slot, held in @blocks[number] {
      if held is some(page) { visit(number * block_size + slot, page) }
    }
  }
}
