// Defines change, for the claims about what's counted. None of this runs.
//
// `scans` is the baseline, and then one scan for each sample, so sample s ends with `scans[s]`.
import ./scan { PageNumber, Scan, page_limit }

// A page that's there has changed, unless its marker was watched from one scan to the next, and
// stayed clear. So a new page has changed, whatever its mark.
pub spec fn is_changed(before: Scan, after: Scan, page: PageNumber) -> Bool {
  is_unchanged = before.mark(page) is :clean | :written and after.mark(page) is :clean
  after.mark(page) is not :absent and not is_unchanged
}

pub spec fn is_held(scans: [Scan], page: PageNumber) -> Bool {
  scans.last() is some(latest) and latest.mark(page) is not :absent
}

pub spec fn has_changed_since(scans: [Scan], first: Int, page: PageNumber) -> Bool {
  is_held(scans, page) and any sample in 1..scans.size {
    sample >= first and is_changed(scans[sample - 1], scans[sample], page)
  }
}

// The number of samples in which a page has changed, since it was last absent.
pub spec fn times_changed(scans: [Scan], page: PageNumber) -> Int {
  claim result >= 0

  if scans.size < 2 or not is_held(scans, page) { return 0 }
  latest = scans.size - 1
  times_changed(scans[..latest], page) + Int(is_changed(scans[latest - 1], scans[latest], page))
}

// This goes through the page numbers, so no page can count twice.
pub spec fn count_pages(is_counted: fn(PageNumber) -> Bool) -> Int {
  range_list(0, page_limit).count(page => is_counted(page))
}

pub spec fn pages_held(scans: [Scan]) -> Int {
  opaque

  count_pages(page => is_held(scans, page))
}

pub spec fn pages_changed_since(scans: [Scan], first: Int) -> Int {
  opaque

  claim result >= 0

  count_pages(page => has_changed_since(scans, first, page))
}

// How many pages changed in each stretch of this many consecutive samples.
pub spec fn changed_in_stretches(scans: [Scan], samples: Int) -> [Int] {
  require samples > 0

  range_list(samples, scans.size).map(end => pages_changed_since(scans[..=end], end - samples + 1))
}

// How many pages were there at the end of each such stretch.
pub spec fn held_after_stretches(scans: [Scan], samples: Int) -> [Int] {
  require samples > 0

  range_list(samples, scans.size).map(end => pages_held(scans[..=end]))
}
