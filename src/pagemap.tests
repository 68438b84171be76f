const private_memory = Mapping { start: 0, end: 4096 }
const shared_memory = Mapping { start: 0, end: 4096, is_shared: true }
const huge_memory = Mapping { start: 0, end: 4096, is_hugetlb: true }
const device_memory = Mapping { start: 0, end: 4096, is_shared: true, is_device: true }
const memory_in_swap = Mapping { start: 0, end: 4096, has_swap: true }

// The entries are written out, so that a wrong constant can't agree with itself.
test mark_of {
  0x8180_0000_0001_2345, private_memory => :written
  0x8100_0000_0001_2345, private_memory => :clean
  0x8000_0000_0001_2345, private_memory => :clean    // copy-on-write, after a fork
  0x4080_0000_0000_0020, private_memory => :written  // in swap
  0x4000_0000_0000_0020, private_memory => :clean
  0x0080_0000_0000_0000, private_memory => :absent  // reserved, and never touched
  0x4200_0000_0000_003f, memory_in_swap => :absent  // the same, but write-protected
  0x4280_0000_0000_0000, private_memory => :absent  // That's how an ordinary user sees it.
  0x4200_0000_0000_0000, shared_memory  => :absent
  0x4200_0000_0000_0000, memory_in_swap => :clean  // It may be in swap.
  0x4200_0000_0000_0020, private_memory => :clean  // It has just gone there.
  0x4000_0000_0000_0000, private_memory => :clean
  0x8200_0000_0000_003f, private_memory => :clean
  0x6200_0000_0000_0000, shared_memory  => :untracked  // The kernel is moving it.
  0x4400_0000_0000_0000, private_memory => :absent     // a guard page
  0xa180_0000_0001_2345, private_memory => :absent     // an unmodified page of a file
  0xa180_0000_0001_2345, shared_memory  => :untracked
  0xa100_0000_0001_2345, shared_memory  => :untracked  // Nothing else maps it just now.
  0xa000_0000_0001_2345, shared_memory  => :untracked
  0x8100_0000_0001_2345, huge_memory    => :untracked
  0x0000_0000_0000_0000, huge_memory    => :absent
  0xa100_0000_0001_2345, device_memory  => :untracked
}
