import sim
import ./pagemap

pub type Markers =
  | working
  | never_set
  | never_cleared
  | cleared_once
  | set_in_pairs
  | forbidden
  | blank
  | blank_unless_written

// What becomes of the simulation after its last step. The addresses are those in stat.
pub table Fate                 | keeps_memory: Bool | addresses: Str {
  exits                        | false              | "0 0 0"
  starts_program               | false              | "4096 8192 69632"
  starts_setuid_program        | false              | "1 1 0"
  starts_program_beside_helper | true               | "4096 8192 69632"
  ends_main_thread             | true               | "0 0 0"
  denies_access                | true               | "1 1 0"
}

const page_bytes = 1 << 20
const probe_page = 1 << 20
const heap_page = 16

// Has one simulation, which takes a step each time that its smaps is read, until there are none
// left. A step is a picture of its heap, in pages of 1 MiB: `w` is written, `.` is left alone, `?`
// is in a shared mapping, and a space is unmapped.
pub shared type FakeKernel {
  pub markers: Markers = :working,
  pub steps: List<Text> = [],
  pub layouts: List<Text> = [],  // smaps for the first steps, in place of the heap's
  pub scan_ms: Size = 0,
  pub extra_smaps: Text = "",
  pub fate: Fate = :exits,
  pub simulation_clears: Int = 0,
  heap: List<u64> = [],
  is_simulation_open: Bool = false,  // Until it is, calls are about the tool itself.
  is_past_steps: Bool = false,
  probe: List<Bool> = [],
  own_clears: Int = 0,
}

pub fn FakeKernel.new() -> FakeKernel { FakeKernel {} }

fn entry_after(before: u64, letter: u8) -> u64 {
  match letter {
    'w' => pagemap.present | pagemap.soft_dirty
    '.' => pagemap.present | (before & pagemap.soft_dirty)
    '?' => pagemap.present
    else => 0
  }
}

fn smaps_of(picture: Str) -> Text {
  var text = "", page = heap_page
  for run in picture.bytes.chunks_by(letter => letter == '?') {
    range = "{(page * page_bytes).hex(1)}-{((page + run.size) * page_bytes).hex(1)}"
    (permissions, flags) = if run[0] == '?' { ("rw-s", "rd wr sh") } else { ("rw-p", "rd wr") }
    text += "{range} {permissions} 0 00:00 0 [heap]\nRss: 4 kB\nVmFlags: {flags}\n"
    page += run.size
  }

  text
}

pub FakeKernel is Kernel {
  fn page_size(self) -> Int { page_bytes }

  fn open(edit self, pid: Pid) -> Target fails Problem {
    if pid == 1 { fail Problem.denied }
    if pid != 42 { fail Problem.missing }
    @is_simulation_open = true
    Target { number: 2 }
  }

  fn open_self(self) -> Target { Target { number: 1 } }

  fn read_smaps(edit self, _target: Target) -> List<u8> fails Problem {
    @is_past_steps = @steps.is_empty()
    if @is_past_steps {
      return match @fate {
        :exits | :ends_main_thread => []
        :starts_program | :starts_program_beside_helper => smaps_of("..").into_bytes()
        :starts_setuid_program | :denies_access => fail Problem.denied
      }
    }

    picture = @steps.remove(0)
    @heap = List.filled_by(picture.size, at => entry_after(@heap.get(at) else 0, picture[at]))
    if not @layouts.is_empty() { return @layouts.remove(0).into_bytes() }
    concat([smaps_of(picture), @extra_smaps])
  }

  fn read_stat(self, _target: Target) -> List<u8> {
    addresses = if @is_past_steps { @fate.addresses } else { "4096 8192 65536" }
    concat(["42 (sim) S{" 0".repeat(22)} {addresses}{" 0".repeat(9)} 17{" 0".repeat(14)}\n"])
  }

  fn skip_unused(self, _target: Target, first: Size, _end: Size) -> Size { first }

  fn read_pagemap(self, _target: Target, first_page: Size, edit entries: [u64]) fails Problem {
    if @is_past_steps and not @fate.keeps_memory { fail Problem.missing }
    for at in 0..entries.size {
      is_marked = @probe.get(first_page + at - probe_page) == true
      entries[at] = if @is_simulation_open {
        @heap.get(first_page + at - heap_page) else 0
      } else if @markers is :blank or (@markers is :blank_unless_written and not is_marked) {
        0
      } else {
        entry_after(0, if is_marked { 'w' } else { '.' })
      }
    }
  }

  fn clear_markers(edit self, edit _target: Target) fails Problem {
    if @is_simulation_open {
      if @scan_ms > 0 { Sim.delay(@scan_ms) }
      @simulation_clears += 1
      for edit entry in @heap { entry &= ~pagemap.soft_dirty }
      return
    }

    if @markers is :forbidden { fail Problem.denied }
    @own_clears += 1
    if @markers is :never_cleared or (@markers is :cleared_once and @own_clears > 1) { return }
    for edit is_marked in @probe { is_marked = false }
  }

  fn map(edit self, pages: Size) -> Probe {
    @probe = List.filled(pages, false)
    Probe { number: 1 }
  }

  fn address(self, _probe: Probe) -> Size { probe_page * page_bytes }

  fn write(edit self, edit _probe: Probe, page: Size) {
    @probe[page] = @markers is not :never_set
    if @markers is :set_in_pairs { @probe[page ^ 1] = true }
  }
}
