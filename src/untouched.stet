// Tells untouched space from data, in memory that's write-protected by userfaultfd.
//
// The kernel shows such space as pages in swap. Where it hides their location, all that gives them
// away is that smaps showed no swap in their mapping. But a page of data looks the same if it has
// gone to swap since, or while the kernel moves it. So a page that only seems to be untouched is
// left out, and its mapping is then read a second time.
import ./mappings { Mapping }

// This is for a page whose location the kernel didn't give.
pub fn seems_untouched(mapping: Mapping, is_protected_and_swapped: Bool) -> Bool {
  is_protected_and_swapped and not mapping.has_swap
}
