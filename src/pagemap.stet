// Interprets the entries of /proc/PID/pagemap. See the kernel's admin-guide/mm/pagemap.rst.
import ./mappings { Mapping }
import ./scan { Mark }
import ./untouched

pub const soft_dirty: u64 = 1 << 55       // This is the page-written marker.
pub const write_protected: u64 = 1 << 57  // by userfaultfd
pub const guard_page: u64 = 1 << 58
pub const file_page: u64 = 1 << 61
pub const swapped: u64 = 1 << 62
pub const present: u64 = 1 << 63

// These bits say where a page is. They're 0 unless this tool has CAP_SYS_ADMIN.
const location: u64 = (1 << 55) - 1

// Untouched space that's write-protected claims to be swapped, to a place that no real page has.
const untouched_location: u64 = 0x3f

// The claims number the bits as the kernel's guide does, so that they check the constants too.
spec fn has_bit(entry: u64, bit: Int) -> Bool {
  require 0 <= bit < 64

  ((entry >> bit) & 1) == 1
}

// The page is in RAM or in swap.
pub spec fn is_in_use(entry: u64) -> Bool { has_bit(entry, 63) or has_bit(entry, 62) }

fn is_protected_and_swapped(entry: u64) -> Bool {
  (entry & (present | swapped | file_page | write_protected)) == (swapped | write_protected)
}

fn is_surely_untouched(entry: u64) -> Bool {
  is_protected_and_swapped(entry) and (entry & location) == untouched_location
}

pub fn seems_untouched(entry: u64, mapping: Mapping) -> Bool {
  (entry & location) == 0 and untouched.seems_untouched(mapping, is_protected_and_swapped(entry))
}

pub fn mark_of(entry: u64, mapping: Mapping) -> Mark {
  spec is_guard = has_bit(entry, 58)
  spec is_unmodified_file = has_bit(entry, 61) and not mapping.is_shared
  spec place = entry % (1 << 55)
  spec is_untouched = has_bit(entry, 57)
    and not has_bit(entry, 63)
    and not has_bit(entry, 61)
    and (place == 0x3f or (place == 0 and not mapping.has_swap))
  spec is_held = is_in_use(entry) and not is_guard and not is_unmodified_file and not is_untouched

  // A marker is set only by a write through this process's own page table. That's the only way to
  // write to private memory, but no entry can show that it's the only way to a shared page.
  spec is_tracked = not mapping.is_shared and not mapping.is_hugetlb

  // Of the pages in the page table, those that a checkpoint would have to hold are found.
  claim (result is not :absent) == is_held

  // Its marker decides, if that would have shown every write. Otherwise it's untracked.
  claim (result is :clean) == (is_held and is_tracked and not has_bit(entry, 55))
  claim (result is :written) == (is_held and is_tracked and has_bit(entry, 55))

  // A guard page claims to be swapped, but has no contents.
  if (entry & (present | swapped)) == 0 or (entry & guard_page) != 0 { return :absent }

  if is_surely_untouched(entry) or seems_untouched(entry, mapping) { return :absent }

  // In a private mapping, a page stops being the file's when it's first written.
  if (entry & file_page) != 0 and not mapping.is_shared { return :absent }

  // The kernel keeps no markers for hugetlb pages.
  if mapping.is_hugetlb { return :untracked }

  // Another process, a device or a write to the file can change it, and none sets this marker.
  if mapping.is_shared { return :untracked }
  if (entry & soft_dirty) != 0 { :written } else { :clean }
}
