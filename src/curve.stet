// How the part of the state that changes grows with the time between two saves.
part proofs/curve

import ./change
import ./history { NewPages }
import ./scan { Scan }
import ./units

// A stretch is some consecutive samples. These are totals over the stretches of one length, which
// overlap. Each counts the pages that were there at its end, as a checkpoint taken then would.
pub data Stretches {
  count: Int = 0,
  changed: Int = 0,
  held: Int = 0,
  most_changed: Int = 0,

  // These are of pages that were newly mapped before the stretch, and lasted through it.
  new_just_before: Int = 0,  // They came in the sample before it, so none counts twice.
  new_and_unchanged: Int = 0,
}

pub fn Stretches.mean_changed(self) -> Int { @changed.ceil_div(@count) }

pub fn Stretches.share(self) -> F64 {
  if @held == 0 { 0.0 } else { F64(@changed) / F64(@held) }
}

spec fn Stretches.sums_up(self, changed: [Int], held: [Int]) -> Bool {
  @count == changed.size
    and @changed == changed.sum()
    and @held == held.sum()
    and is_largest(@most_changed, changed)
}

spec fn Stretches.follows(self, before: Stretches, changed: Int, held: Int) -> Bool {
  @count == before.count + 1
    and @changed == before.changed + changed
    and @held == before.held + held
    and @most_changed == max(before.most_changed, changed)
}

spec fn is_largest(most: Int, counts: [Int]) -> Bool {
  counts.has(most) and every count in counts { count <= most }
}

// How things stood at the end of one sample, in pages.
data Totals {
  changed: Int = 0,       // since the baseline, and still there
  first_writes: Int = 0,  // so far, to pages that had been there since the baseline
  arrivals: Int = 0,      // newly mapped so far, even if they've gone since
  peak: Int = 0,          // the largest state so far
}

pub type Curve {
  by_length: List<Stretches> = [],      // Item 0 is for stretches of one sample.
  sample_lengths: List<Duration> = [],  // from shortest to longest
  totals: List<Totals>,                 // Item 0 is for the baseline.
}
  claim @totals.size == @by_length.size + 1

pub fn Curve.new(baseline_pages: Int) -> Curve {
  Curve { totals: [Totals { peak: baseline_pages }] }
}

pub fn Curve.samples(self) -> Size { @by_length.size }
pub fn Curve.peak_pages(self) -> Int { @totals[@samples()].peak }

// The curve counts every stretch of these scans' samples once, and knows their largest state.
pub spec fn Curve.sums_up(self, scans: [Scan]) -> Bool {
  if scans.size != @by_length.size + 1 { return false }
  has_stretches = every at, stretches in @by_length {
    stretches.sums_up(
      change.changed_in_stretches(scans, at + 1),
      change.held_after_stretches(scans, at + 1),
    )
  }

  states = [change.pages_held(scans[..1])] + change.held_after_stretches(scans, 1)
  has_stretches and is_largest(@peak_pages(), states)
}

// Takes what the history counts for each sample.
pub fn Curve.add(
  edit self,
  changed_since: [Int],
  first_writes: Int,
  new_pages: NewPages,
  length: Duration,
) {
  require changed_since.size == @samples() + 2, length > 0s

  claim @peak_pages() == max((old self).peak_pages(), changed_since[0])

  // One more stretch of each length ends with this sample.
  claim @by_length.size == old @by_length.size + 1
  claim every at, stretches in @by_length {
    earlier = (old @by_length).get(at) else Stretches {}
    stretches.follows(earlier, changed_since[@by_length.size - at], changed_since[0])
  }

  before = @totals[@samples()]
  @totals.push(Totals {
    changed: changed_since[1],
    first_writes: before.first_writes + first_writes,
    arrivals: before.arrivals + new_pages.by_arrival[@samples() + 1],
    peak: max(before.peak, changed_since[0]),
  })

  @sample_lengths.insert(@sample_lengths.partition_point(other => other <= length), length)
  @by_length.push(Stretches {})
  latest = @samples()
  var unchanged = new_pages.by_last_change.sum()
  for at in 0..latest {
    unchanged -= new_pages.by_last_change[latest - at]
    changed = changed_since[latest - at]
    edit stretches = @by_length[at]
    stretches.count += 1
    stretches.changed += changed
    stretches.held += changed_since[0]
    stretches.most_changed = max(stretches.most_changed, changed)
    stretches.new_just_before += new_pages.by_arrival[latest - at - 1]
    stretches.new_and_unchanged += unchanged
  }
}

pub fn Curve.stretches(self, samples: Int) -> Stretches {
  require 1 <= samples <= @samples()

  @by_length[samples - 1]
}

// This is the median. A mean would let one stall of this tool stretch every interval, and so make
// the simulation look slower to change than it is.
pub fn Curve.sample_length(self) -> Duration {
  require @samples() > 0

  @sample_lengths[(@sample_lengths.size - 1) / 2]
}

// The longest interval whose change was measured.
pub fn Curve.span(self) -> Duration { @sample_length() * @samples() }

// A row of the report's table of change. Its sizes are in pages.
pub data Row { samples: Int, length: Duration, changed: Int, share: F64, most_changed: Int }

// The row has the mean of its stretches, rounded up, and the largest of them.
pub spec fn Row.sums_up(self, scans: [Scan]) -> Bool {
  if not (1 <= @samples < scans.size) { return false }
  stretches = change.changed_in_stretches(scans, @samples)
  (@changed - 1) * stretches.size < stretches.sum() <= @changed * stretches.size
    and is_largest(@most_changed, stretches)
}

// Has rows for 1, 2, 4 samples and so on, and lastly for all of them.
pub fn Curve.rows(self) -> List<Row> {
  claim result[0].samples == 1 and result[result.size - 1].samples == @samples()
  claim every row in result { @has_row(row) }

  var rows = List<Row>(), samples = 1
  while samples < @samples() {
    rows.push(@row(samples))
    samples *= 2
  }

  rows.push(@row(@samples()))
  rows
}

fn Curve.row(self, samples: Int) -> Row {
  claim result.samples == samples and @has_row(result)

  stretches = @stretches(samples)
  Row {
    samples,
    length: @sample_length() * samples,
    changed: stretches.mean_changed(),
    share: stretches.share(),
    most_changed: stretches.most_changed,
  }
}

pub spec fn Curve.has_row(self, row: Row) -> Bool {
  every scans: List<Scan> {
    if @sums_up(scans) { row.sums_up(scans) }
  }
}

// The most that the table shows as changed in this interval or a shorter one.
pub fn Curve.pages_shown_within(self, interval: Duration) -> Int {
  claim every row in @rows() {
    is_labeled_so = units.length(row.length) == units.length(interval)
    if row.length <= interval or is_labeled_so { result >= row.changed }
  }

  var pages = 0
  for row in @rows() {
    // Samples stretch a little late, so the row that's labeled 10 min may be just over that.
    if row.length <= interval or units.length(row.length) == units.length(interval) {
      pages = max(pages, row.changed)
    }
  }

  pages
}

// What to assume about intervals that are longer than the watch was.
pub type Outlook = keeps_growing | levels_off

// Estimates how many pages of the largest state change in an interval of any length.
pub fn Curve.pages_over(self, interval: Duration, outlook: Outlook = :keeps_growing) -> F64 {
  samples = interval.float_seconds() / @sample_length().float_seconds()

  if interval >= @span() {
    further = match outlook {
      :keeps_growing => @spread_per_sample() * (samples - F64(@samples()))
      :levels_off => 0.0
    }

    return min(F64(@most_changed()) + further, F64(@peak_pages()))
  }

  // All of a sample's writes may have come in its first instant, so no less is assumed.
  if samples <= 1.0 { return @pages_in(1) }
  below = interval / @sample_length()
  @pages_in(below) + (samples - F64(below)) * (@pages_in(below + 1) - @pages_in(below))
}

// Long stretches are few, and may all end while some memory is freed. So a share isn't taken to
// fall as they get longer, nor to stand for more pages than were ever seen to change.
fn Curve.pages_in(self, samples: Int) -> F64 {
  var share = 0.0
  for stretches in @by_length[..samples] { share = max(share, stretches.share()) }
  min(share * F64(@peak_pages()), F64(@most_changed()))
}

// The most that changed in any stretch. None has more than the one from the baseline to its end.
fn Curve.most_changed(self) -> Int {
  @totals.map(totals => totals.changed).max() else panic("the baseline has totals")
}

// Change is spreading if a stretch of half the watch misses some of it. This is what such a stretch
// misses on average, for each sample that it leaves out. Real change tends to level off, as the
// same pages are written again, so going on at this rate errs toward too much.
fn Curve.spread_per_sample(self) -> F64 {
  all = @samples()
  if all == 1 { return F64(@most_changed()) }
  half = all / 2
  ends = @totals[half..]
  stretches = @stretches(half)
  changed_before = ends.sum(end => end.changed) - stretches.changed
  written_after = ends.sum(end => @totals[all].first_writes - end.first_writes)
  left_out = F64(ends.size * (all - half))

  // Of new data, `changed_before` has only what came before a stretch and wasn't written again. So
  // that part is raised to the data's steady rate.
  new_data = max(F64(stretches.new_and_unchanged) / left_out, @new_data_per_sample(half))
  F64(changed_before + written_after - stretches.new_and_unchanged) / left_out + new_data
}

// New data is steady if it comes in both halves of the watch, so this is the slower half's rate.
// The first half's has to last through a stretch of `half` samples, which a cycle's scratch
// doesn't.
fn Curve.new_data_per_sample(self, half: Int) -> F64 {
  all = @samples()
  early = F64(@stretches(half).new_just_before) / F64(all - half)
  late = F64(@totals[all].arrivals - @totals[all - half].arrivals) / F64(half)
  min(early, late)
}
