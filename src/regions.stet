// Separates memory that's constantly rewritten from memory that's stable.
import ./history { History }
import ./mappings { Mapping }

pub table Activity | title: Str {
  constant         | "Constantly rewritten"
  occasional       | "Sometimes rewritten"
  stable           | "Stable"
}

// Constant means in nine samples out of ten, so that a pause to write output doesn't matter.
pub fn activity_of(changes: u32, samples: u32) -> Activity {
  if changes == 0 { return :stable }
  if Int(changes) * 10 >= Int(samples) * 9 { :constant } else { :occasional }
}

// A run of neighboring pages with the same activity, inside one mapping.
pub data Region { start: Int, end: Int, activity: Activity, mapping: Size }

pub fn Region.bytes(self) -> Int { @end - @start }

pub data Group { bytes: Int = 0, count: Int = 0, largest: List<Region> = [] }

// Returns a group for each of `Activity.all`. There may be as many regions as pages, so each group
// keeps only its `kept` largest. The layout has to be the one of the history's latest scan.
pub fn find(pages: History, layout: [Mapping], page_size: Int, kept: Size) -> List<Group> {
  var groups = Activity.all.map(_ => Group {}), mapping = 0
  var open: Region? = none
  pages.each_page((number, page) => {
    start = number * page_size
    while layout[mapping].end <= start { mapping += 1 }
    next = Region {
      start,
      end: start + page_size,
      activity: activity_of(page.changes, pages.samples),
      mapping,
    }

    if open is some(region) and region.continues_in(next) {
      open = Region { ..region, end: next.end }
    } else {
      if open is some(region) { groups[Int(region.activity)].add(region, kept) }
      open = next
    }
  })

  if open is some(region) { groups[Int(region.activity)].add(region, kept) }
  groups
}

fn Region.continues_in(self, next: Region) -> Bool {
  @end == next.start and @activity == next.activity and @mapping == next.mapping
}

fn Group.add(edit self, region: Region, kept: Size) {
  @bytes += region.bytes()
  @count += 1
  @largest.insert(@largest.partition_point(other => other.bytes() >= region.bytes()), region)
  @largest.truncate(kept)
}
