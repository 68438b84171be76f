// Says which pages of a job are the same, and numbers them as if one process held them all. A
// process's rank is its position among those that were given.
import ./mappings { File, Mapping }
import ./scan { BlockNumber, PageNumber, block_size }

// Two pages are the same if they have the same position in the same space. That's a page's offset
// in a file, and otherwise its address, divided by the page size.
pub type Space =
  | private(rank: Size)
  | file(File)
  | unplaced(rank: Size)  // It's shared, but nothing shows with whom.

pub fn space_of(rank: Size, mapping: Mapping) -> Space {
  if not mapping.is_shared { return :private(rank) }
  if mapping.source is some(source) { :file(source.file) } else { :unplaced(rank) }
}

// Returns how much greater a page's position is than its address divided by the page size.
pub fn shift_of(mapping: Mapping, page_size: Int) -> Int {
  require page_size > 0

  if mapping.is_shared and mapping.source is some(source) {
    source.offset / page_size - mapping.start / page_size
  } else {
    0
  }
}

// A space is numbered a zone at a time. Zones are large, since none is ever forgotten.
const blocks_per_zone = 1 << 14

data Zone { space: Space, index: Int }

pub type Numbering { zones: Set<Zone> = Set() }

pub fn Numbering.new() -> Numbering { Numbering {} }

// Returns the job's number for a block of a space, which is the same each time.
pub fn Numbering.add(edit self, space: Space, block: BlockNumber) -> BlockNumber {
  @zones.add(Zone { space, index: block / blocks_per_zone })
  @block_number(space, block) else panic("its zone has just been added")
}

pub fn Numbering.block_number(self, space: Space, block: BlockNumber) -> BlockNumber? {
  zone = try @zones.position(Zone { space, index: block / blocks_per_zone })
  zone * blocks_per_zone + block % blocks_per_zone
}

pub spec fn Numbering.number(self, space: Space, position: PageNumber) -> PageNumber? {
  block = @block_number(space, position / block_size) else return none
  block * block_size + position % block_size
}
