part of curve

// `Curve.add_stretches` keeps a curve true to the scans, if it's given their counts.
proof fn sums_up_one_more(before: Curve, after: Curve, scans: [Scan], scan: Scan) {
  spec all = scans + [scan]

  require before.sums_up(scans), after.by_length.size == scans.size
  require after.peak_pages == max(before.peak_pages, change.pages_held(all))
  require every at, stretches in after.by_length {
    earlier = before.by_length.get(at) else Stretches {}
    stretches.follows(
      earlier,
      change.pages_changed_since(all, scans.size - at),
      change.pages_held(all),
    )
  }

  claim after.sums_up(all)

  prove every at, stretches in after.by_length {
    stretches.sums_up(
      change.changed_in_stretches(all, at + 1),
      change.held_after_stretches(all, at + 1),
    )
  } by {
    one_more_stretch(scans, scan, at + 1)
  }
}

proof fn one_more_stretch(scans: [Scan], scan: Scan, samples: Int) {
  require 1 <= samples <= scans.size

  spec all = scans + [scan]
  claim change.changed_in_stretches(all, samples)
    == change.changed_in_stretches(scans, samples)
      + [change.pages_changed_since(all, all.size - samples)]
  claim change.held_after_stretches(all, samples)
    == change.held_after_stretches(scans, samples) + [change.pages_held(all)]
}
