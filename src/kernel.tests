import ./pagemap

pub type Markers = working | never_set | never_cleared | cleared_once | set_in_pairs | forbidden

const page_bytes = 1 << 20
const probe_page = 1 << 20
const own_handle = 1

pub shared type FakeKernel {
  pub markers: Markers = :working,
  probe: List<Bool> = [],
  own_clears: Int = 0,
}

pub fn FakeKernel.new() -> FakeKernel { FakeKernel {} }

pub FakeKernel is Kernel {
  fn page_size(self) -> Int { page_bytes }
  fn open(self, _pid: Pid) -> Target { fail Problem.missing }
  fn open_self(self) -> Target { Target { number: own_handle } }
  fn read_smaps(self, _target: Target) -> List<u8> { [] }

  fn read_pagemap(self, _target: Target, first_page: Size, edit entries: [u64]) {
    for at in 0..entries.size {
      is_marked = @probe.get(first_page + at - probe_page) == true
      entries[at] = pagemap.present | (if is_marked { pagemap.soft_dirty } else { 0 })
    }
  }

  fn clear_markers(edit self, edit _target: Target) fails Problem {
    if @markers is :forbidden { fail Problem.denied }
    @own_clears += 1
    if @markers is :never_cleared or (@markers is :cleared_once and @own_clears > 1) { return }
    for edit is_marked in @probe { is_marked = false }
  }

  fn map(edit self, pages: Size) -> Probe {
    @probe = List.filled(pages, false)
    Probe { number: 1 }
  }

  fn address(self, _probe: Probe) -> Size { probe_page * page_bytes }

  fn write(edit self, edit _probe: Probe, page: Size) {
    @probe[page] = @markers is not :never_set
    if @markers is :set_in_pairs { @probe[page ^ 1] = true }
  }
}
