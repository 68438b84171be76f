// How the part of the state that changes grows with the time between two saves.
part proofs/curve

import ./change
import ./history { History }
import ./scan { Scan }
import ./spread { Spread }
import ./units

// A stretch is some consecutive samples. These are totals over the stretches of one length, which
// overlap. Each counts the pages that were there at its end, as a checkpoint taken then would.
pub data Stretches { count: Int = 0, changed: Int = 0, held: Int = 0, most_changed: Int = 0 }

pub fn Stretches.mean_changed(self) -> Int { @changed.ceil_div(@count) }

pub fn Stretches.share(self) -> F64 {
  if @held == 0 { 0.0 } else { F64(@changed) / F64(@held) }
}

spec fn Stretches.sums_up(self, changed: [Int], held: [Int]) -> Bool {
  @count == changed.size
    and @changed == changed.sum()
    and @held == held.sum()
    and is_largest(@most_changed, changed)
}

spec fn Stretches.follows(self, before: Stretches, changed: Int, held: Int) -> Bool {
  @count == before.count + 1
    and @changed == before.changed + changed
    and @held == before.held + held
    and @most_changed == max(before.most_changed, changed)
}

spec fn is_largest(most: Int, counts: [Int]) -> Bool {
  counts.has(most) and every count in counts { count <= most }
}

pub type Curve {
  pub readonly peak_pages: Int,
  by_length: List<Stretches> = [],      // Item 0 is for stretches of one sample.
  most_changed: Int = 0,                // in a stretch of any length
  sample_lengths: List<Duration> = [],  // from shortest to longest
  spread: Spread = Spread(),
}

pub fn Curve.new(baseline: History) -> Curve {
  require baseline.samples == 0

  claim result.sums_up(baseline.scans)

  Curve { peak_pages: baseline.changed_since()[0] }
}

pub fn Curve.samples(self) -> Size { @by_length.size }

// The curve counts every stretch of these scans' samples once, and knows their largest state.
pub spec fn Curve.sums_up(self, scans: [Scan]) -> Bool {
  if scans.size != @by_length.size + 1 { return false }
  has_stretches = every at, stretches in @by_length {
    stretches.sums_up(
      change.changed_in_stretches(scans, at + 1),
      change.held_after_stretches(scans, at + 1),
    )
  }

  states = [change.pages_held(scans[..1])] + change.held_after_stretches(scans, 1)
  has_stretches and is_largest(@peak_pages, states)
}

// Adds the history's latest sample.
pub fn Curve.add(edit self, pages: History, length: Duration) {
  require pages.samples == @samples() + 1, length > 0s

  spec earlier_scans = pages.scans[..pages.samples]
  claim if (old self).sums_up(earlier_scans) { @sums_up(pages.scans) } by {
    sums_up_one_more(old self, self, earlier_scans, pages.scans[pages.samples])
  }

  @add_stretches(pages.changed_since())
  @spread.add(pages.ages())
  @sample_lengths.insert(@sample_lengths.partition_point(other => other <= length), length)
}

fn Curve.add_stretches(edit self, changed_since: [Int]) {
  require changed_since.size == @samples() + 2

  claim @peak_pages == max(old @peak_pages, changed_since[0])

  // One more stretch of each length ends with this sample.
  claim @by_length.size == old @by_length.size + 1
  claim every at, stretches in @by_length {
    earlier = (old @by_length).get(at) else Stretches {}
    stretches.follows(earlier, changed_since[@by_length.size - at], changed_since[0])
  }

  @peak_pages = max(@peak_pages, changed_since[0])

  // No stretch has more change than the one from the baseline to its end.
  @most_changed = max(@most_changed, changed_since[1])
  @by_length.push(Stretches {})
  latest = @samples()
  for at in 0..latest {
    changed = changed_since[latest - at]
    edit stretches = @by_length[at]
    stretches.count += 1
    stretches.changed += changed
    stretches.held += changed_since[0]
    stretches.most_changed = max(stretches.most_changed, changed)
  }
}

pub fn Curve.stretches(self, samples: Int) -> Stretches {
  require 1 <= samples <= @samples()

  @by_length[samples - 1]
}

// This is the median. A mean would let one stall of this tool stretch every interval, and so make
// the simulation look slower to change than it is.
pub fn Curve.sample_length(self) -> Duration {
  require @samples() > 0

  @sample_lengths[(@sample_lengths.size - 1) / 2]
}

// The longest interval whose change was measured.
pub fn Curve.span(self) -> Duration { @sample_length() * @samples() }

// A row of the report's table of change. Its sizes are in pages.
pub data Row { samples: Int, length: Duration, changed: Int, share: F64, most_changed: Int }

// The row has the mean of its stretches, rounded up, and the largest of them.
pub spec fn Row.sums_up(self, scans: [Scan]) -> Bool {
  if not (1 <= @samples < scans.size) { return false }
  stretches = change.changed_in_stretches(scans, @samples)
  (@changed - 1) * stretches.size < stretches.sum() <= @changed * stretches.size
    and is_largest(@most_changed, stretches)
}

// Has rows for 1, 2, 4 samples and so on, and lastly for all of them.
pub fn Curve.rows(self) -> List<Row> {
  claim result[0].samples == 1 and result[result.size - 1].samples == @samples()
  claim every row in result { @has_row(row) }

  var rows = List<Row>(), samples = 1
  while samples < @samples() {
    rows.push(@row(samples))
    samples *= 2
  }

  rows.push(@row(@samples()))
  rows
}

fn Curve.row(self, samples: Int) -> Row {
  claim result.samples == samples and @has_row(result)

  stretches = @stretches(samples)
  Row {
    samples,
    length: @sample_length() * samples,
    changed: stretches.mean_changed(),
    share: stretches.share(),
    most_changed: stretches.most_changed,
  }
}

pub spec fn Curve.has_row(self, row: Row) -> Bool {
  every scans: List<Scan> {
    if @sums_up(scans) { row.sums_up(scans) }
  }
}

// The most that the table shows as changed in this interval or a shorter one.
pub fn Curve.pages_shown_within(self, interval: Duration) -> Int {
  claim every row in @rows() {
    is_labeled_so = units.length(row.length) == units.length(interval)
    if row.length <= interval or is_labeled_so { result >= row.changed }
  }

  var pages = 0
  for row in @rows() {
    // Samples run a little late, so the row that's labeled 10 min may be just over that.
    if row.length <= interval or units.length(row.length) == units.length(interval) {
      pages = max(pages, row.changed)
    }
  }

  pages
}

// What to assume about intervals that are longer than the watch was.
pub type Outlook = keeps_growing | levels_off

// Estimates how many pages of the largest state change in an interval of any length.
pub fn Curve.pages_over(self, interval: Duration, outlook: Outlook = :keeps_growing) -> F64 {
  samples = interval.float_seconds() / @sample_length().float_seconds()

  if interval >= @span() {
    further = match outlook {
      :keeps_growing => @spread.pages_per_sample() * (samples - F64(@samples()))
      :levels_off => 0.0
    }

    return min(F64(@most_changed) + further, F64(@peak_pages))
  }

  // All of a sample's writes may have come in its first instant, so no less is assumed.
  if samples <= 1.0 { return @pages_in(1) }
  below = interval / @sample_length()
  @pages_in(below) + (samples - F64(below)) * (@pages_in(below + 1) - @pages_in(below))
}

// Long stretches are few, and may all end while some memory is freed. So a share isn't taken to
// fall as they get longer, nor to stand for more pages than were ever seen to change.
fn Curve.pages_in(self, samples: Int) -> F64 {
  var share = 0.0
  for stretches in @by_length[..samples] { share = max(share, stretches.share()) }
  min(share * F64(@peak_pages), F64(@most_changed))
}
