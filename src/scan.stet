// What one pass over a mapping, or a whole job, found. places.stet says how pages are numbered.

// An address space is mostly empty, so pages are kept in blocks, and empty blocks are left out.
pub const block_size = 64

// An address has 64 bits, and a page at least 4 KiB.
pub const page_limit = 1 << 52

pub type PageNumber = Int where 0 <= it < page_limit
pub type BlockNumber = Int where 0 <= it < page_limit / block_size

pub type Mark =
  | absent  // A checkpoint wouldn't have to hold this page.
  | clean   // It hasn't been written since the markers were cleared.
  | written
  | untracked  // It could have been written without its marker being set.

pub type Scan { pub readonly blocks: Map<BlockNumber, [Mark; block_size]> = Map() }

pub fn Scan.new() -> Scan { Scan {} }

pub fn Scan.mark(self, page: PageNumber) -> Mark {
  marks = @blocks.get(page / block_size) else return :absent
  marks[page % block_size]
}

pub fn Scan.set(edit self, page: PageNumber, mark: Mark) {
  claim every other: PageNumber {
    @mark(other) == if other == page { mark } else { (old self).mark(other) }
  }

  edit marks = @blocks.get_or_insert_by(page / block_size, () => [Mark.absent; block_size])
  marks[page % block_size] = mark
}

pub spec fn overlaid(earlier: Mark, later: Mark) -> Mark {
  if later is :absent { earlier } else { later }
}

// Some of a block's pages, with a bit for each.
pub type Slots { bits: u64 }

pub fn Slots.has(self, slot: Int) -> Bool {
  require 0 <= slot < block_size

  ((@bits >> slot) & 1) == 1
}

pub fn Slots.is_empty(self) -> Bool {
  claim if result {
    every slot in 0..block_size { not @has(slot) }
  }

  @bits == 0
}

// Sets each of a block's marks that isn't absent, and returns the pages that weren't there before.
pub fn Scan.overlay(edit self, number: BlockNumber, later: [Mark; block_size]) -> Slots {
  claim every page: PageNumber {
    mark = if page / block_size == number { later[page % block_size] } else { Mark.absent }
    @mark(page) == overlaid((old self).mark(page), mark)
  }

  claim every slot in 0..block_size {
    was_absent = (old self).mark(number * block_size + slot) is :absent
    result.has(slot) == (was_absent and later[slot] is not :absent)
  }

  edit marks = @blocks.get_or_insert_by(number, () => [Mark.absent; block_size])
  spec earlier = marks
  var bits: u64 = 0
  for slot in 0..block_size {
    invariant every at in 0..block_size {
      marks[at] == if at < slot { overlaid(earlier[at], later[at]) } else { earlier[at] }
    }

    invariant every at in 0..block_size {
      has_bit(bits, at) == (at < slot and earlier[at] is :absent and later[at] is not :absent)
    }

    is_new = marks[slot] is :absent and later[slot] is not :absent
    bits |= if is_new { u64(1) <<% slot } else { 0 }
    marks[slot] = if later[slot] is :absent { marks[slot] } else { later[slot] }
  }

  Slots { bits }
}

pub fn Scan.count(self, is_counted: fn(Mark) -> Bool) -> Int {
  var total = 0
  for _, marks in @blocks { total += marks.count(is_counted) }
  total
}
