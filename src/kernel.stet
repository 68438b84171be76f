// All that the tool asks of Linux. kernel.c answers the port, because Stet's own file calls don't
// open pagemap or clear_refs. No operation returns the contents of memory.

pub type Pid = Int where 1 <= it <= 0x7fff_ffff

pub type Problem =
  | missing  // The process has ended, or never was, or the kernel doesn't have the file.
  | denied
  | busy  // Another run of this tool is clearing the same markers.
  | other(Text)

// Some processes, whose ranks count from 0 in the order that they were opened. Each stays the same
// process, even if its ID is used again. Its pagemap is that of the memory that it had when it was
// opened, and the other files follow it into any program that it starts.
pub foreign type Targets

// Pages of this tool's own, in a mapping that has nothing else, for the self-test to write to.
pub foreign type Probe

// The pages from `first` up to `end`, which isn't one of them.
pub data PageRange { first: Size, end: Size }

pub spec fn PageRange.has(self, page: Int) -> Bool { @first <= page < @end }

// Pages that are in RAM, or claim to be in swap.
pub data Held {
  pages: PageRange,
  is_zeros: Bool,  // They're mapped to the kernel's own page of zeros, which can't be written.
  is_in_ram: Bool,
  is_protected: Bool,  // against writes, by userfaultfd
}

pub port Kernel {
  page_size() readonly -> Int
    guarded claim 4096 <= result <= 1 << 20

  Targets.empty() -> Targets
  Targets.open(edit self, pid: Pid) fails Problem
  Targets.open_self(edit self) fails Problem
  Targets.read_smaps(self, rank: Size) readonly -> List<u8> fails Problem
  Targets.read_stat(self, rank: Size) readonly -> List<u8> fails Problem

  // Tells the process's IPC namespace from any other. It's 0 if the kernel shows none.
  Targets.ipc_namespace(self, rank: Size) readonly -> u64 fails Problem

  // Returns a page before which none is in RAM or in swap. Before Linux 6.7 that's just `first`.
  Targets.skip_unused(self, rank: Size, first: Size, end: Size) readonly -> Size
    require first <= end
    guarded claim first <= result <= end

  // Fills all of `entries`, with one for each page.
  Targets.read_pagemap(self, rank: Size, first_page: Size, edit entries: [u64]) fails Problem

  // Returns all of these pages that are held, in order, or none if the kernel can't say, as before
  // Linux 6.7. Whether a page is there, and whether it's zeros, are as of one instant.
  Targets.find_held(self, rank: Size, pages: PageRange) readonly -> List<Held>?

  // Keeps other runs from clearing the markers until the targets are closed. It may be called
  // again.
  Targets.lock(edit self, rank: Size) fails Problem

  // The process has to be locked.
  Targets.clear_markers(edit self, rank: Size) fails Problem

  Probe.map(pages: Size) -> Probe fails Problem
  Probe.address(self) readonly -> Size
  Probe.write(edit self, page: Size)
}
