// Combines the page sets of all the samples so far.
//
// The sets themselves aren't kept. A page is in the union of the last few exactly if its latest
// change is among them, so one record for each page answers for intervals of every length.
part proofs/history

import ./change
import ./scan { BlockNumber, Mark, PageNumber, Scan, block_size, page_limit }

// Samples are numbered from 1. A page that hasn't changed since the baseline has 0 in each number.
pub data Page {
  arrival: u32,  // the sample in which it was newly mapped
  last_change: u32,
  changes: u32,
  is_untracked: Bool,
}

pub type Block = [Page?; block_size]
type Blocks = Map<BlockNumber, Block>

// Holds the pages that the latest scan found. One that has gone is forgotten.
pub type History {
  pub readonly samples: u32 = 0,
  blocks: Blocks,
  pub readonly scans: ProofOnly<List<Scan>>,
}
  claim @scans.size == @samples + 1
  claim every number: PageNumber { sums_up(page_in(@blocks, number), @scans, number) }

// A page's record says all that the scans would say of it, if they had been kept.
pub spec fn sums_up(held: Page?, scans: [Scan], number: PageNumber) -> Bool {
  page = held else return not change.is_held(scans, number)
  change.is_held(scans, number)
    and page.is_untracked == (scans[scans.size - 1].mark(number) is :untracked)
    and page.changes == change.times_changed(scans, number)
    and page.last_change < scans.size
    and every first in 1..scans.size {
      (page.last_change >= first) == change.has_changed_since(scans, first, number)
    }
}

// The markers in the baseline are ignored, since nobody knows when they were last cleared.
pub fn History.new(baseline: Scan) -> History {
  claim result.samples == 0 and identical(result.scans, [baseline])
  claim every number: PageNumber {
    (result.page(number) is none) == (baseline.mark(number) is :absent)
  }

  claim every number: PageNumber { not is_changed_since(result.page(number), 1) }

  var blocks = Blocks()
  record(edit blocks, baseline, 0)
  History { blocks, scans: proof_only([baseline]) }
}

pub fn History.add(edit self, scan: Scan) {
  claim @samples == old @samples + 1 and identical(@scans, old @scans + [scan])
  claim every number: PageNumber { (@page(number) is none) == (scan.mark(number) is :absent) }

  // Each interval's pages are the union of those that it had and those that changed in this sample,
  // less any that have gone. A page that's new or was untracked has changed, whatever its mark.
  claim every number: PageNumber {
    every first in 1..=Int(@samples) {
      is_changed_since(@page(number), first)
        == (scan.mark(number) is not :absent
          and (is_changed_since((old self).page(number), first)
            or scan.mark(number) is :written | :untracked
            or (old self).page(number)?.is_untracked != false))
    }
  }

  @samples += 1
  record(edit @blocks, scan, @samples)
  @scans = proof_only(@scans + [scan])
}

fn record(edit blocks: Blocks, scan: Scan, sample: u32) {
  claim every key: BlockNumber { blocks.has(key) == scan.blocks.has(key) }
  claim every number: PageNumber {
    follows(page_in(old blocks, number), page_in(blocks, number), scan.mark(number), sample)
  }

  blocks.retain((number, _) => scan.blocks.has(number))
  for number, marks in scan.blocks {
    invariant every key: BlockNumber {
      if not scan.blocks.has(key) {
        not blocks.has(key)
      } else if _rest.has(key) {
        blocks.get(key) == (old blocks).get(key)
      } else {
        blocks.has(key)
          and block_follows((old blocks).get(key), blocks[key], scan.blocks[key], sample)
      }
    }

    update_block(edit blocks.get_or_insert_by(number, empty_block), marks, sample)
  }
}

fn update_block(edit block: Block, marks: [Mark; block_size], sample: u32) {
  claim every slot in 0..block_size { follows((old block)[slot], block[slot], marks[slot], sample) }

  for slot in 0..block_size { block[slot] = after_sample(block[slot], marks[slot], sample) }
}

spec fn block_follows(
  before: Block?,
  after: Block,
  marks: [Mark; block_size],
  sample: u32,
) -> Bool {
  every slot in 0..block_size {
    follows(
      if before is some(block) { block[slot] } else { none },
      after[slot],
      marks[slot],
      sample,
    )
  }
}

spec fn follows(before: Page?, after: Page?, mark: Mark, sample: Int) -> Bool {
  page = after else return mark is :absent
  if mark is :clean and sample > 0 and before is some(earlier) and not earlier.is_untracked {
    return page == earlier
  }

  mark is not :absent
    and page.is_untracked == (mark is :untracked)
    and page.last_change == sample
    and page.changes == if sample == 0 { 0 } else { (before?.changes else 0) + 1 }
}

spec fn is_changed_since(held: Page?, first: Int) -> Bool {
  held is some(page) and page.last_change >= first
}

fn empty_block() -> Block { [none; block_size] }

fn after_sample(before: Page?, mark: Mark, sample: u32) -> Page? {
  if mark is :absent { return none }
  is_untracked = mark is :untracked
  if sample == 0 {
    return Page { arrival: 0, last_change: 0, changes: 0, is_untracked }
  }

  page = before else return Page { arrival: sample, last_change: sample, changes: 1, is_untracked }
  if not page.is_changed_by(mark) { return page }
  Page { ..page, last_change: sample, changes: page.changes + 1, is_untracked }
}

fn Page.is_changed_by(self, mark: Mark) -> Bool {
  match mark {
    :absent => false
    // It may have been written unseen after the last scan, before tracked memory took its place.
    :clean => @is_untracked
    :written | :untracked => true
  }
}

pub fn History.page(self, number: PageNumber) -> Page? { page_in(@blocks, number) }

fn page_in(blocks: Blocks, number: PageNumber) -> Page? {
  block = try blocks.get(number / block_size)
  block[number % block_size]
}

// Item s is the number of pages that changed in sample s or later. Item 0 counts every page.
pub fn History.changed_since(self) -> List<Int> {
  // Each page counts once, however often it was written.
  claim result.size == @samples + 1
  claim result[0] == change.pages_held(@scans) by { blocks_count_pages(self, 0) }
  claim every first in 1..result.size {
    result[first] == change.pages_changed_since(@scans, first)
  } by {
    blocks_count_pages(self, first)
  }

  var counts = @count_by_last_change()
  spec separate = counts
  for sample in reverse 0..Int(@samples) {
    invariant every at in 0..counts.size {
      counts[at] == if at < sample { separate[at] } else { separate[at..].sum() }
    }

    counts[sample] += counts[sample + 1]
  }

  counts
}

fn History.count_by_last_change(self) -> List<Int> {
  claim result.size == @samples + 1
  claim every first in 0..result.size {
    result[first..].sum()
      == @blocks.values().sum(block => block.count(held => is_changed_since(held, first)))
  }

  var counts = List.filled(Int(@samples) + 1, 0)
  for _, block in @blocks {
    invariant counts.size == @samples + 1

    tally(edit counts, block)
  }

  counts
}

fn tally(edit counts: [Int], block: Block) {
  claim every first in 0..counts.size {
    counts[first..].sum()
      == (old counts)[first..].sum() + block.count(held => is_changed_since(held, first))
  }

  for at, slot in block {
    invariant every first in 0..counts.size {
      counts[first..].sum()
        == (old counts)[first..].sum() + block[..at].count(held => is_changed_since(held, first))
    }

    if slot is some(page) { counts[page.last_change] += 1 }
  }
}

// Counts the pages that are there and have changed. An old page has been there since the baseline,
// and any other is new. Item s of each list is for sample s.
pub data Ages {
  first_writes: Int = 0,  // the old pages that hadn't changed until the latest sample
  old_by_last_change: List<Int>,
  new_by_last_change: List<Int>,
  new_by_arrival: List<Int>,
}

pub fn History.ages(self) -> Ages {
  empty = List.filled(Int(@samples) + 1, 0)
  var ages = Ages { old_by_last_change: empty, new_by_last_change: empty, new_by_arrival: empty }
  for _, block in @blocks {
    for slot in block {
      page = slot else continue
      if page.arrival > 0 {
        ages.new_by_arrival[page.arrival] += 1
        ages.new_by_last_change[page.last_change] += 1
      } else if page.changes > 0 {
        ages.old_by_last_change[page.last_change] += 1
        if page.changes == 1 and page.last_change == @samples { ages.first_writes += 1 }
      }
    }
  }

  ages
}

pub fn History.block(self, number: BlockNumber) -> read Block {
  claim every slot, held in result { sums_up(held, @scans, number * block_size + slot) }

  @blocks[number]
}
