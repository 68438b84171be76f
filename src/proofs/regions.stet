part of regions

spec fn Tally.bytes(self, activity: Activity) -> Int {
  closed = @groups[Int(activity)].bytes
  if @open is some(region) and region.activity == activity {
    closed + region.end - region.start
  } else {
    closed
  }
}

spec fn Tally.lists(self, activity: Activity, spot: Spot) -> Bool {
  @groups[Int(activity)].lists(spot)
    or (@open is some(region) and region.activity == activity and region.has(spot))
}

// It has gained this region's addresses, with its activity, and no others.
spec fn Tally.follows(self, before: Tally, added: Region) -> Bool {
  every activity: Activity {
    gain = if activity == added.activity { added.end - added.start } else { 0 }
    @bytes(activity) == before.bytes(activity) + gain and every spot: Spot {
      if @lists(activity, spot) {
        before.lists(activity, spot) or (activity == added.activity and added.has(spot))
      }
    }
  }
}
