// Interprets the entries of /proc/PID/pagemap. See the kernel's admin-guide/mm/pagemap.rst.
import ./mappings { Mapping }
import ./scan { Mark }

pub const soft_dirty: u64 = 1 << 55  // This is the page-written marker.
pub const exclusive: u64 = 1 << 56
pub const guard_page: u64 = 1 << 58
pub const file_page: u64 = 1 << 61
pub const swapped: u64 = 1 << 62
pub const present: u64 = 1 << 63

pub fn mark_of(entry: u64, mapping: Mapping) -> Mark {
  // A page is only called clean if its marker is clear, and would have shown a write.
  claim if result is :clean {
    (entry & soft_dirty) == 0
      and not mapping.is_hugetlb
      and (not mapping.is_shared or ((entry & exclusive) != 0 and not mapping.is_device))
  }

  // A guard page claims to be swapped, but has no contents.
  if (entry & (present | swapped)) == 0 or (entry & guard_page) != 0 { return :absent }

  // In a private mapping, a page stops being the file's when it's first written.
  if (entry & file_page) != 0 and not mapping.is_shared { return :absent }

  // The kernel keeps no markers for hugetlb pages.
  if mapping.is_hugetlb { return :untracked }

  // A write by another process sets only that process's marker, and a device's sets none.
  if mapping.is_shared and ((entry & exclusive) == 0 or mapping.is_device) { return :untracked }
  if (entry & soft_dirty) != 0 { :written } else { :clean }
}
