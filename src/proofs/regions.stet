part of regions

spec fn Tally.bytes(self, activity: Activity) -> Int {
  closed = @groups[Int(activity)].bytes
  if @open is some(region) and region.activity == activity {
    closed + region.end - region.start
  } else {
    closed
  }
}

spec fn Tally.lists(self, activity: Activity, address: Int) -> Bool {
  @groups[Int(activity)].lists(address)
    or (@open is some(region)
      and region.activity == activity
      and region.start <= address < region.end)
}

// It has gained these addresses, with this activity, and no others.
spec fn Tally.follows(self, before: Tally, start: Int, end: Int, added: Activity) -> Bool {
  every activity: Activity {
    gain = if activity == added { end - start } else { 0 }
    @bytes(activity) == before.bytes(activity) + gain and every address: Int {
      if @lists(activity, address) {
        before.lists(activity, address) or (activity == added and start <= address < end)
      }
    }
  }
}

spec fn count_below(limit: Int, scans: [Scan], activity: Activity) -> Int {
  range_list(0, limit).count(page => has_activity(scans, page, activity))
}

spec fn Tally.has_pages_below(self, limit: Int, scans: [Scan], page_size: Int) -> Bool {
  page_size > 0 and every activity: Activity {
    @bytes(activity) == page_size * count_below(limit, scans, activity) and every address: Int {
      if @lists(activity, address) { has_activity(scans, address.floor_div(page_size), activity) }
    }
  }
}

proof fn skip_gap(found: Tally, scans: [Scan], page_size: Int, from: Int, to: Int) {
  require 0 <= from <= to <= page_limit, found.has_pages_below(from, scans, page_size)
  require every page in from..to { not change.is_held(scans, page) }

  claim found.has_pages_below(to, scans, page_size)
}

proof fn one_more_page(
  before: Tally,
  after: Tally,
  scans: [Scan],
  page_size: Int,
  page: Int,
  added: Activity,
) {
  require before.has_pages_below(page, scans, page_size), has_activity(scans, page, added)
  require after.follows(before, page * page_size, page * page_size + page_size, added)

  claim after.has_pages_below(page + 1, scans, page_size)
}
