// Says which pages of a job are the same, and numbers them as if one process held them all. A
// process's rank is its position among those that were given.
import ./mappings { File, Mapping }
import ./scan { BlockNumber, PageNumber, block_size, page_limit }

// Two pages are the same if they have the same position in the same space. That's a page's offset
// in a file, and otherwise its address, divided by the page size.
pub type Space =
  | private(rank: Size)
  | file(File)
  | unplaced(rank: Size)  // It's shared, but nothing shows with whom.

pub fn space_of(rank: Size, mapping: Mapping) -> Space {
  if not mapping.is_shared { return :private(rank) }
  if mapping.source is some(source) { :file(source.file) } else { :unplaced(rank) }
}

// Returns how much greater a page's position is than its address divided by the page size.
pub fn shift_of(mapping: Mapping, page_size: Int) -> Int {
  require page_size > 0

  if mapping.is_shared and mapping.source is some(source) {
    source.offset / page_size - mapping.start / page_size
  } else {
    0
  }
}

// A space is numbered a zone at a time. Zones are large, since none is ever forgotten.
const blocks_per_zone = 1 << 14

data Zone { space: Space, index: Int }

pub type Numbering { zones: Set<Zone> = Set() }

pub fn Numbering.new() -> Numbering { Numbering {} }

// Returns the job's number for a block of a space, which is the same each time.
pub fn Numbering.add(edit self, space: Space, block: BlockNumber) -> BlockNumber {
  claim @block_number(space, block) == result and @continues(old self)

  @zones.add(Zone { space, index: block / blocks_per_zone })
  @block_number(space, block) else panic("its zone has just been added")
}

pub fn Numbering.block_number(self, space: Space, block: BlockNumber) -> BlockNumber? {
  zone = try @zones.position(Zone { space, index: block / blocks_per_zone })
  zone * blocks_per_zone + block % blocks_per_zone
}

pub spec fn Numbering.number(self, space: Space, position: PageNumber) -> PageNumber? {
  block = @block_number(space, position / block_size) else return none
  block * block_size + position % block_size
}

pub spec fn Numbering.has_given(self, number: BlockNumber) -> Bool {
  number / blocks_per_zone < @zones.size
}

// Every block that had a number still has that one, and no other block has been given it.
pub spec fn Numbering.continues(self, earlier: Numbering) -> Bool {
  @zones.size >= earlier.zones.size and every space: Space {
    every block: BlockNumber {
      if earlier.block_number(space, block) is some(number) {
        @block_number(space, block) == number
      } else {
        if @block_number(space, block) is some(number) { not earlier.has_given(number) }
      }
    }
  }
}

// The page of a mapping that's at this address divided by the page size.
pub data MappedPage { rank: Size, mapping: Mapping, page: PageNumber }

// This is the rule in the owner's words. It uses none of the code above.
spec fn is_same_page(one: MappedPage, other: MappedPage, page_size: Int) -> Bool {
  require page_size > 0

  if one.mapping.is_shared != other.mapping.is_shared { return false }
  is_same_address = one.rank == other.rank and one.page == other.page
  if not one.mapping.is_shared { return is_same_address }
  match (one.mapping.source, other.mapping.source) {
    (some(ours), some(theirs)) => ours.file == theirs.file
      and ours.offset / page_size + (one.page - one.mapping.start / page_size)
        == theirs.offset / page_size + (other.page - other.mapping.start / page_size)
    (none, none) => is_same_address
    else => false
  }
}

// The job's number for the page at this address divided by the page size, if it has been given one.
pub spec fn Numbering.number_at(
  self,
  rank: Size,
  mapping: Mapping,
  page: Int,
  page_size: Int,
) -> PageNumber? {
  require page_size > 0

  position = page + shift_of(mapping, page_size)
  if 0 <= position < page_limit { @number(space_of(rank, mapping), position) } else { none }
}

// A page has one number however many processes hold it, and two pages never have the same one.
pub proof fn same_number_means_same_page(
  numbering: Numbering,
  one: MappedPage,
  other: MappedPage,
  page_size: Int,
) {
  require page_size > 0

  claim if numbering.number_at(one.rank, one.mapping, one.page, page_size) is some(number) {
    (numbering.number_at(other.rank, other.mapping, other.page, page_size) == number)
      == is_same_page(one, other, page_size)
  }
}
