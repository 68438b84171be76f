// Separates memory that's constantly rewritten from memory that's stable.
part proofs/regions

import ./change
import ./history { History }
import ./job_scan { Holding, JobScan }
import ./places
import ./scan { BlockNumber, PageNumber, Scan, block_size, page_limit }

pub table Activity | title: Str {
  constant         | "Constantly rewritten"
  occasional       | "Sometimes rewritten"
  stable           | "Stable"
}

// Constant means in nine samples out of ten, so that a pause to write output doesn't matter.
pub fn activity_of(changes: u32, samples: u32) -> Activity {
  if changes == 0 { return :stable }
  if Int(changes) * 10 >= Int(samples) * 9 { :constant } else { :occasional }
}

pub spec fn has_activity(scans: [Scan], page: Int, activity: Activity) -> Bool {
  if not (0 <= page < page_limit and change.is_held(scans, page)) { return false }
  times = change.times_changed(scans, page)
  samples = scans.size - 1
  match activity {
    :constant => times > 0 and times * 10 >= samples * 9
    :occasional => times > 0 and times * 10 < samples * 9
    :stable => times == 0
  }
}

// A stable page was there all along, and its marker could have shown a write, but never did.
pub proof fn stable_means_always_clean(scans: [Scan], page: PageNumber) {
  require scans.size >= 2

  spec is_always_clean = every sample in 1..scans.size { scans[sample].mark(page) is :clean }
  claim has_activity(scans, page, :stable)
    == (scans[0].mark(page) is :clean | :written and is_always_clean)

  if scans.size > 2 { stable_means_always_clean(scans[..scans.size - 1], page) }
}

// Neighboring pages with the same activity, inside one of a job scan's views.
pub data Region { start: Int, end: Int, activity: Activity, view: Size }

pub fn Region.bytes(self) -> Int { @end - @start }

pub data Group { bytes: Int = 0, count: Int = 0, largest: List<Region> = [] }

// An address in one view.
pub data Spot { view: Size, address: Int }

pub spec fn Region.has(self, spot: Spot) -> Bool {
  @view == spot.view and @start <= spot.address < @end
}

pub spec fn Group.lists(self, spot: Spot) -> Bool {
  any region in @largest { region.has(spot) }
}

// The group's size is that of all the pages with this activity, and it lists no others.
pub spec fn Group.sums_up(
  self,
  scans: [Scan],
  latest: JobScan,
  page_size: Int,
  activity: Activity,
) -> Bool {
  page_size > 0
    and @bytes == page_size * change.count_pages(page => has_activity(scans, page, activity))
    and every spot: Spot {
      if @lists(spot) { has_activity_at(scans, latest, page_size, spot, activity) }
    }
}

pub spec fn has_activity_at(
  scans: [Scan],
  latest: JobScan,
  page_size: Int,
  spot: Spot,
  activity: Activity,
) -> Bool {
  require page_size > 0

  view = latest.views.get(spot.view) else return false
  page = spot.address.floor_div(page_size)
  latest.numbering.number_at(view.rank, view.mapping, page, page_size) is some(number)
    and has_activity(scans, number, activity)
}

// Returns a group for each of `Activity.all`. There may be as many regions as pages, so each group
// keeps only its `kept` largest. Those of one size stay in the order of their views and addresses.
pub fn find(pages: History, latest: JobScan, page_size: Int, kept: Size) -> List<Group> {
  require page_size > 0
  proved require identical(pages.scans[pages.samples], latest.scan)

  claim result.size == Activity.all.size
  claim every activity: Activity {
    result[Int(activity)].sums_up(pages.scans, latest, page_size, activity)
  }

  var found = Tally { kept }
  for at, holding in latest.holdings {
    invariant found.has_pages_of(latest, at, pages.scans, page_size)

    shift = places.shift_of(latest.views[holding.view].mapping, page_size)
    spec earlier = found
    for slot, held in pages.block(holding.number) {
      invariant found.has_gained(earlier, holding, slot, pages.scans, page_size)
      invariant found.lists_truly(latest, pages.scans, page_size)

      spec before = found
      if holding.slots.has(slot) and held is some(page) {
        start = (holding.block * block_size + slot - shift) * page_size
        activity = activity_of(page.changes, pages.samples)
        region = Region { start, end: start + page_size, activity, view: holding.view }
        found.add(region)
        proof one_more_listed(before, found, latest, holding, slot, pages.scans, page_size, region)
      }
    }
  }

  proof holdings_count_pages(latest.holdings, pages.scans)
  found.close()
  var groups = found.groups
  for edit group in groups { group.keep_largest(kept) }
  groups
}

// The regions so far. The last one stays open, since the next page may continue it.
type Tally {
  kept: Size,
  groups: List<Group> = Activity.all.map(_ => Group {}),
  open: Region? = none,
}
  claim @groups.size == Activity.all.size

fn Tally.add(edit self, next: Region) {
  claim @follows(old self, next)

  if @open is some(region) and region.continues_in(next) {
    @open = Region { ..region, end: next.end }
  } else {
    @close()
    @open = next
  }
}

fn Tally.close(edit self) {
  claim @open is none
    and @follows(old self, Region { start: 0, end: 0, activity: :stable, view: 0 })

  if @open.take() is some(region) { @groups[Int(region.activity)].add(region, @kept) }
}

fn Region.continues_in(self, next: Region) -> Bool {
  @end == next.start and @activity == next.activity and @view == next.view
}

fn Group.add(edit self, region: Region, kept: Size) {
  claim @bytes == old @bytes + region.end - region.start
  claim every spot: Spot {
    if @lists(spot) { (old self).lists(spot) or region.has(spot) }
  }

  @bytes += region.bytes()
  @count += 1
  @largest.push(region)

  // Sorting for each region would take too long if many are kept.
  if @largest.size > 2 * kept { @keep_largest(kept) }
}

fn Group.keep_largest(edit self, kept: Size) {
  claim @bytes == old @bytes
  claim every spot: Spot {
    if @lists(spot) { (old self).lists(spot) }
  }

  @largest.sort_by(region => -region.bytes())
  @largest.truncate(kept)
}
