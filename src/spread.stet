// How fast change is still spreading, to plan for intervals that are longer than the watch.
//
// It's spreading if a stretch of half the watch misses some of it. NOTES.md has the rule, whose two
// parts are for old pages, which have been there since the baseline, and for new ones.
import ./history { Ages }

// The pages that changed for the first time in one sample, even if they've gone since.
data FirstChanges { old_pages: Int, new_pages: Int }

// These are totals over the stretches of one length, of pages that lasted through the stretch.
data Misses {
  old_pages: Int = 0,         // They changed before the stretch, and not in it.
  new_pages: Int = 0,         // They came before it, and didn't change in it.
  lasting_arrivals: Int = 0,  // They came in the sample before it, so none counts twice.
}

pub type Spread {
  by_sample: List<FirstChanges> = [],  // Item 0 is for the first sample.
  by_length: List<Misses> = [],        // Item 0 is for stretches of one sample.
}

pub fn Spread.new() -> Spread { Spread {} }

fn Spread.samples(self) -> Size { @by_sample.size }

pub fn Spread.add(edit self, ages: Ages) {
  latest = @samples() + 1
  arrivals = ages.new_by_arrival[latest]
  @by_sample.push(FirstChanges { old_pages: ages.first_writes, new_pages: arrivals })
  @by_length.push(Misses {})

  // A stretch from each sample ends with this one.
  var old_pages = 0, new_pages = 0
  for first in 1..=latest {
    old_pages += ages.old_by_last_change[first - 1]
    new_pages += ages.new_by_last_change[first - 1]
    edit misses = @by_length[latest - first]
    misses.old_pages += old_pages
    misses.new_pages += new_pages
    misses.lasting_arrivals += ages.new_by_arrival[first - 1]
  }
}

// This is what a stretch of half the watch misses on average, for each sample that it leaves out.
// Real change tends to level off, as the same pages are written again, so going on at this rate
// errs toward too much.
pub fn Spread.pages_per_sample(self) -> F64 {
  all = @samples()

  // One sample can't show that any change levels off.
  if all == 1 {
    return F64(@by_sample[0].old_pages + @by_sample[0].new_pages)
  }

  half = all / 2
  stretches = all - half + 1
  samples_left_out = F64(stretches * (all - half))
  missed = @by_length[half - 1]
  old_rate = F64(missed.old_pages + @old_pages_changed_after(half)) / samples_left_out
  new_rate = F64(missed.new_pages) / samples_left_out
  old_rate + max(new_rate, @steady_arrival_rate(half))
}

// The old pages that first changed after a stretch, added up over the stretches of this length.
fn Spread.old_pages_changed_after(self, length: Int) -> Int {
  var total = 0
  for at, changes in @by_sample[length..] {
    stretches_before = at + 1
    total += changes.old_pages * stretches_before
  }

  total
}

// New data is steady if it comes in both halves of the watch, so this is the slower half's rate.
// The first half's has to last through a stretch of `half`, which a cycle's scratch doesn't.
fn Spread.steady_arrival_rate(self, half: Int) -> F64 {
  early = F64(@by_length[half - 1].lasting_arrivals) / F64(@samples() - half)
  late = F64(@by_sample.last_items(half).sum(changes => changes.new_pages)) / F64(half)
  min(early, late)
}
