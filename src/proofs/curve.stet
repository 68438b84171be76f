part of curve

// `Curve.add` keeps a curve true to the scans, if it's given their counts.
pub proof fn sums_up_one_more(before: Curve, after: Curve, scans: [Scan], scan: Scan) {
  spec all = scans + [scan]

  require before.sums_up(scans), after.by_length.size == scans.size
  require after.peak_pages() == max(before.peak_pages(), change.pages_held(all))
  require every at, windows in after.by_length {
    earlier = before.by_length.get(at) else Windows {}
    windows.follows(
      earlier,
      change.pages_changed_since(all, scans.size - at),
      change.pages_held(all),
    )
  }

  claim after.sums_up(all)

  prove every at, windows in after.by_length {
    windows.sums_up(change.changed_in_runs(all, at + 1), change.held_after_runs(all, at + 1))
  } by {
    one_more_run(scans, scan, at + 1)
  }
}

proof fn one_more_run(scans: [Scan], scan: Scan, samples: Int) {
  require 1 <= samples <= scans.size

  spec all = scans + [scan]
  claim change.changed_in_runs(all, samples)
    == change.changed_in_runs(scans, samples)
      + [change.pages_changed_since(all, all.size - samples)]
  claim change.held_after_runs(all, samples)
    == change.held_after_runs(scans, samples) + [change.pages_held(all)]
}
