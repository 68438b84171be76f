part of regions

spec fn Tally.bytes(self, activity: Activity) -> Int {
  closed = @groups[Int(activity)].bytes
  if @open is some(region) and region.activity == activity {
    closed + region.end - region.start
  } else {
    closed
  }
}

spec fn Tally.lists(self, activity: Activity, spot: Spot) -> Bool {
  @groups[Int(activity)].lists(spot)
    or (@open is some(region) and region.activity == activity and region.has(spot))
}

// It has gained this region's addresses, with its activity, and no others.
spec fn Tally.follows(self, before: Tally, added: Region) -> Bool {
  every activity: Activity {
    gain = if activity == added.activity { added.end - added.start } else { 0 }
    @bytes(activity) == before.bytes(activity) + gain and every spot: Spot {
      if @lists(activity, spot) {
        before.lists(activity, spot) or (activity == added.activity and added.has(spot))
      }
    }
  }
}

// How many of a holding's pages before this slot have the activity.
spec fn count_in(holding: Holding, end: Int, scans: [Scan], activity: Activity) -> Int {
  first = holding.number * block_size
  range_list(first, first + end)
    .count(page => holding.has(page) and has_activity(scans, page, activity))
}

spec fn count_in_all(holdings: [Holding], scans: [Scan], activity: Activity) -> Int {
  holdings.sum(holding => count_in(holding, block_size, scans, activity))
}

spec fn Tally.lists_truly(self, latest: JobScan, scans: [Scan], page_size: Int) -> Bool {
  page_size > 0 and every activity: Activity {
    every spot: Spot {
      if @lists(activity, spot) { has_activity_at(scans, latest, page_size, spot, activity) }
    }
  }
}

spec fn Tally.has_pages_of(
  self,
  latest: JobScan,
  done: Int,
  scans: [Scan],
  page_size: Int,
) -> Bool {
  0 <= done <= latest.holdings.size
    and @lists_truly(latest, scans, page_size)
    and every activity: Activity {
      @bytes(activity) == page_size * count_in_all(latest.holdings[..done], scans, activity)
    }
}

spec fn Tally.has_gained(
  self,
  earlier: Tally,
  holding: Holding,
  end: Int,
  scans: [Scan],
  page_size: Int,
) -> Bool {
  every activity: Activity {
    @bytes(activity)
      == earlier.bytes(activity) + page_size * count_in(holding, end, scans, activity)
  }
}

proof fn one_more_listed(
  before: Tally,
  after: Tally,
  latest: JobScan,
  holding: Holding,
  slot: Int,
  scans: [Scan],
  page_size: Int,
  added: Region,
) {
  require 0 <= slot < block_size, job_scan.is_numbered(holding, latest.views, latest.numbering)
  require before.lists_truly(latest, scans, page_size), after.follows(before, added)
  require has_activity(scans, holding.number * block_size + slot, added.activity)

  spec shift = places.shift_of(latest.views[holding.view].mapping, page_size)
  spec page = holding.block * block_size + slot - shift

  require added.view == holding.view
  require added.start == page * page_size, added.end == added.start + page_size

  claim after.lists_truly(latest, scans, page_size)

  prove every spot: Spot {
    if added.has(spot) { spot.address.floor_div(page_size) == page }
  }
}

// Going through the holdings meets each of the last scan's pages once.
proof fn holdings_count_pages(holdings: [Holding], scans: [Scan]) {
  require scans.size > 0, job_scan.holds_each_once(holdings, scans[scans.size - 1])

  claim every activity: Activity {
    count_in_all(holdings, scans, activity)
      == change.count_pages(page => has_activity(scans, page, activity))
  } by {
    holdings_add_up(holdings, scans, activity)
  }
}

spec fn times_held(holdings: [Holding], scans: [Scan], activity: Activity, page: Int) -> Int {
  if has_activity(scans, page, activity) { holdings.count(holding => holding.has(page)) } else { 0 }
}

proof fn holdings_add_up(holdings: [Holding], scans: [Scan], activity: Activity) {
  claim count_in_all(holdings, scans, activity)
    == range_list(0, page_limit).sum(page => times_held(holdings, scans, activity, page))

  if holdings.last() is some(last) {
    holdings_add_up(holdings[..holdings.size - 1], scans, activity)
    prove count_in(last, block_size, scans, activity) == range_list(0, page_limit)
      .count(page => last.has(page) and has_activity(scans, page, activity))
  }
}
