// All that the tool asks of Linux. kernel.c answers the port, because Stet's own file calls don't
// open pagemap or clear_refs. No operation returns the contents of memory.

pub type Pid = Int where 1 <= it <= 0x7fff_ffff

pub type Problem =
  | missing  // The process has ended, or never was, or the kernel doesn't have the file.
  | denied
  | busy  // Another run of this tool is clearing the same markers.
  | other(Text)

// One process, even if its ID is used again. Its pagemap is that of the memory that it had when it
// was opened, and the other files follow it into any program that it starts.
pub foreign type Target

// Pages of this tool's own, in a mapping that has nothing else, for the self-test to write to.
pub foreign type Probe

pub port Kernel {
  page_size() readonly -> Int
    guarded claim 4096 <= result <= 1 << 20

  Target.open(pid: Pid) -> Target fails Problem
  Target.open_self() -> Target fails Problem
  Target.read_smaps(self) readonly -> List<u8> fails Problem
  Target.read_stat(self) readonly -> List<u8> fails Problem

  // Returns a page before which none is in RAM or in swap. Before Linux 6.7 that's just `first`.
  Target.skip_unused(self, first: Size, end: Size) readonly -> Size
    require first <= end
    guarded claim first <= result <= end

  // Fills all of `entries`, with one for each page.
  Target.read_pagemap(self, first_page: Size, edit entries: [u64]) fails Problem
  Target.clear_markers(edit self) fails Problem

  Probe.map(pages: Size) -> Probe fails Problem
  Probe.address(self) readonly -> Size
  Probe.write(edit self, page: Size)
}
