import ./helpers { PageState, curve_of, scan_of }

test "every stretch of samples is counted" {
  curve = curve_of(["....", "ww..", "w...", "w.ww"], 10s)
  expect curve.stretches(1) == Stretches { count: 3, changed: 6, held: 12, most_changed: 3 }
  expect curve.stretches(2) == Stretches { count: 2, changed: 5, held: 8, most_changed: 3 }
  expect curve.stretches(3) == Stretches { count: 1, changed: 4, held: 4, most_changed: 4 }
}

test "rewriting the same pages adds nothing, however long the interval" {
  curve = curve_of(["....", "w...", "w...", "w..."], 10s)
  expect curve.pages_over(each(1s, 10s, 25s, 30s, 100h)) == 1.0
}

test "a sweep through memory grows until it has covered everything" {
  curve = curve_of(["........", "w.......", ".w......", "..w.....", "...w...."], 10s)
  expect [1s, 10s, 25s, 40s, 60s, 1h].map(interval => curve.pages_over(interval))
    == [1.0, 1.0, 2.5, 4.0, 6.0, 8.0]
}

test "one sample doesn't show that change levels off" {
  expect curve_of(["....", "w..."], 10s).pages_over(30s) == 3.0
}

test "a falling curve isn't extrapolated downward" {
  expect curve_of(["....", "ww  ", "....", "...."], 10s).pages_over(1h) == 4.0
  expect curve_of(["....", "w.ww", "w.  "], 10s).pages_over(1h) == 3.0
}

test "the longest intervals inside the watch don't follow what's freed at its end" {
  interval = each(30s, 35s)

  // A third of the state changes in a sample, on average, though none does in the longest
  // stretches.
  expect curve_of(["....", "..ww", "..ww", "..", ".."], 10s).pages_over(interval) == 4.0 / 3.0

  // All of the state changes in the longest stretches, but by then it's only two pages.
  expect curve_of(["....", "..ww", "..ww", "  ww", "  ww"], 10s).pages_over(interval) == 2.0
}

test "a row counts for the interval that it's labeled with" {
  curve = curve_of(["....", "w...", ".www"], 10_001ms)
  expect [5s, 10s, 15s, 20s].map(interval => curve.pages_shown_within(interval)) == [0, 2, 2, 4]
}

test "a state that grows steadily goes on changing at that rate" {
  pictures = List.filled_by(9, sample => ".".repeat(100 + sample))
  expect curve_of(pictures.map(picture => picture[..]), 1s).pages_over(1m) == 60.0
}

test "steady growth isn't forgotten when it's freed as the run winds up" {
  pictures = List.filled_by(33, sample => ".".repeat(100 + sample % 32))
  expect curve_of(pictures, 1s).pages_over(48s) == 31.0 + 15.0
}

test "an array that's allocated once, and then always rewritten, isn't taken to keep coming" {
  arrival = each(1..=8)
  pictures = List.filled_by(9, sample => if sample < arrival { "...." } else { "....ww" })
  expect curve_of(pictures, 1s).pages_over(1h) == 2.0
}

test "frames that last for no more than half of the watch aren't taken to pile up" {
  pictures = List.filled_by(9, sample => ".".repeat(100) + " ".repeat(sample) + "....")
  expect curve_of(pictures, 1s).pages_over(1h) == 4.0
}

test "new data that comes in large steps is planned by the half of the watch that has fewer" {
  pictures = List.filled_by(33, sample => ".".repeat(100 + sample / 10))
  expect curve_of(pictures, 1s).pages_over(48s) == 3.0 + 1.0
}

test "freeing stable pages isn't change" {
  expect curve_of(["....", "w...", "w...", "w...", "w"], 1s).pages_over(1h) == 1.0
}

test "scratch that's caught a little fuller each time isn't spreading" {
  pictures = ["....", "....w", "....", "....ww", "....", "....www", "....", "....wwww", "...."]
  expect curve_of(pictures, 1s).pages_over(1h) == 4.0
}

test "scratch that's mapped somewhere new each time isn't spreading" {
  pictures = ["....", "....w", "....", ".... w", "....", "....  w", "....", "....   w", "...."]
  expect curve_of(pictures, 1s).pages_over(1h) == 1.0
}

test "a sweep isn't forgotten when its memory is freed as the run winds up" {
  expect curve_of(["......", "w.....", ".w....", "..w...", ""], 1s).pages_over(1h) == 6.0
}

type Writes = List<[Bool; 12]> where 2 <= it.size <= 12

test "with fixed pages, change goes on as it grew from half the watch to all" (writes: Writes) {
  stable = ".".repeat(24)
  pictures = ([[false; 12]] + writes).map(sample => {
    stable + sample.map(is_written => if is_written { "w" } else { "." }).join("")
  })

  curve = curve_of(pictures.map(picture => picture[..]), 1s)
  all = writes.size
  half = all / 2
  in_all = F64(curve.stretches(all).changed)
  in_half = F64(curve.stretches(half).changed) / F64(curve.stretches(half).count)
  expect (curve.pages_over(1s * (2 * all - half)) - (2.0 * in_all - in_half)).abs() < 1e-9
}

type Few = Int where 0 <= it <= 3
type Period = Int where 1 <= it <= 4
type Rounds = Int where 2 <= it <= 5

// A simulation that adds `size` pages once in each period, and sweeps through its tables too. It's
// watched for twice `rounds` periods.
data Stream {
  size: Few,
  period: Period,
  phase: Few,
  rounds: Rounds,
  rewrites: u8,  // A new page is written again in this many samples.
  frees_oldest: Bool,
  swept: Few,  // in each sample
}

fn Stream.samples(self) -> Int { 2 * @rounds * @period }
fn Stream.rate(self) -> F64 { F64(@size) / F64(@period) + F64(@swept) }

fn Stream.added_by(self, sample: Int) -> Int {
  (max(sample, 0) + @phase % @period) / @period * @size
}

fn Stream.picture(self, sample: Int) -> Text {
  tables = (".".repeat(max(sample - 1, 0) * @swept) + "w".repeat(@swept)).pad_end(400, '.')
  added = @added_by(sample)
  settled = @added_by(sample - @rewrites - 1)
  oldest = " ".repeat(if @frees_oldest { added } else { 0 }).pad_end(40, '.')
  tables + oldest + (".".repeat(settled) + "w".repeat(added - settled)).pad_end(40)
}

// How many pages the plan adds for each sample beyond the watch. The scratch is repeated.
fn planned_rate(stream: Stream, scratch: [[Scratch; 3]]) -> F64 {
  pictures = List.filled_by(stream.samples() + 1, sample => {
    others = scratch[sample % scratch.size].map(page => page.letter.repeat(8))
    stream.picture(sample) + others.join("")
  })

  curve = curve_of(pictures, 1s)
  curve.pages_over(curve.span() + 1s) - curve.pages_over(curve.span())
}

type Scratch = PageState where it is :unmapped | :left | :written
type Steps = List<[Scratch; 3]> where 1 <= it.size <= 41

test "steady new data goes on at its whole rate, whatever is freed" (stream: Stream, steps: Steps) {
  expect planned_rate(stream, steps) > stream.rate() - 1e-9
}

test "it goes on at just that rate beside scratch that repeats" (stream: Stream, steps: Steps) {
  cycle = steps.first_items(stream.samples() / 4)
  expect (planned_rate(stream, cycle) - stream.rate()).abs() < 1e-9
}

test "no state means no change" { expect curve_of(["", ""], 1s).pages_over(1h) == 0.0 }

// The same one of four pages is written in each sample.
fn curve_with_lengths(lengths: [Duration]) -> Curve {
  var pages = History(scan_of("....")), curve = Curve(pages)
  for length in lengths {
    pages.add(scan_of("w..."))
    curve.add(pages, length)
  }

  curve
}

test "one stalled sample doesn't stretch the others" {
  expect curve_with_lengths([10s, 5h]).span() == 20s
  expect curve_with_lengths([10s, 5h, 10s]).span() == 30s
}

test "a sample's length is the median, in whatever order they came" {
  expect curve_with_lengths(each([1s, 2s, 9s], [9s, 1s, 2s], [2s, 9s, 1s])).sample_length() == 2s
}
