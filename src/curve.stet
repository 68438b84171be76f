// How the part of the state that changes grows with the time between two saves.

// Totals over every run of a given number of consecutive samples. The runs overlap. Each counts the
// pages that were there at its end, as a checkpoint taken then would.
pub data Windows { count: Int = 0, changed: Int = 0, held: Int = 0, most_changed: Int = 0 }

pub fn Windows.mean_changed(self) -> Int { @changed.ceil_div(@count) }

pub fn Windows.share(self) -> F64 {
  if @held == 0 { 0.0 } else { F64(@changed) / F64(@held) }
}

pub type Curve {
  by_length: List<Windows> = [],        // Item 0 is for runs of one sample.
  sample_lengths: List<Duration> = [],  // from shortest to longest
  pub readonly peak_pages: Int = 0,
}

pub fn Curve.new() -> Curve { Curve {} }
pub fn Curve.samples(self) -> Size { @by_length.size }

// Takes what `History.changed_since` returns after each sample.
pub fn Curve.add(edit self, changed_since: [Int], length: Duration) {
  require changed_since.size == @samples() + 2, length > 0s

  @sample_lengths.insert(@sample_lengths.partition_point(other => other <= length), length)
  @peak_pages = max(@peak_pages, changed_since[0])
  @by_length.push(Windows {})
  latest = @samples()
  for at in 0..latest {
    changed = changed_since[latest - at]
    edit windows = @by_length[at]
    windows.count += 1
    windows.changed += changed
    windows.held += changed_since[0]
    windows.most_changed = max(windows.most_changed, changed)
  }
}

pub fn Curve.windows(self, samples: Int) -> Windows {
  require 1 <= samples <= @samples()

  @by_length[samples - 1]
}

// This is the median. A mean would let one stall of this tool stretch every interval, and so make
// the simulation look slower to change than it is.
pub fn Curve.sample_length(self) -> Duration {
  require @samples() > 0

  @sample_lengths[(@sample_lengths.size - 1) / 2]
}

// The longest interval whose change was measured.
pub fn Curve.span(self) -> Duration { @sample_length() * @samples() }

// What to assume about intervals that are longer than the watch was.
pub type Outlook = keeps_growing | levels_off

// Estimates how many pages of the largest state change in an interval of any length.
pub fn Curve.pages_over(self, interval: Duration, outlook: Outlook = :keeps_growing) -> F64 {
  samples = interval.float_seconds() / @sample_length().float_seconds()

  // All of a sample's writes may have come in its first instant, so no less is assumed.
  if samples <= 1.0 { return @pages_in(1) }
  if interval >= @span() {
    return match outlook {
      :keeps_growing => @extrapolate(samples)
      :levels_off => @pages_in(@samples())
    }
  }

  below = interval / @sample_length()
  @pages_in(below) + (samples - F64(below)) * (@pages_in(below + 1) - @pages_in(below))
}

// Goes on at the rate of the curve's second half. Real change tends to level off, as the same pages
// are written again, so this errs toward too much.
fn Curve.extrapolate(self, samples: F64) -> F64 {
  all = @samples()
  half = all / 2
  slope = max(@pages_in(all) - @pages_in(half), 0.0) / F64(all - half)
  min(@pages_in(all) + slope * (samples - F64(all)), F64(@peak_pages))
}

fn Curve.pages_in(self, samples: Int) -> F64 {
  if samples == 0 { 0.0 } else { @windows(samples).share() * F64(@peak_pages) }
}
