import sim
import ./pagemap

pub type Markers =
  | working
  | never_set
  | never_cleared
  | cleared_once
  | set_in_pairs
  | forbidden
  | blank
  | blank_unless_written

// What becomes of the simulation after its last step. The addresses are those in stat.
pub table Fate                 | keeps_memory: Bool | addresses: Str {
  exits                        | false              | "0 0 0"
  starts_program               | false              | "4096 8192 69632"
  starts_setuid_program        | false              | "1 1 0"
  starts_program_beside_helper | true               | "4096 8192 69632"
  ends_main_thread             | true               | "0 0 0"
  denies_access                | true               | "1 1 0"
}

const mebibyte = 1 << 20
const probe_page = 1 << 20
const first_page = 16
const own_pid = 0

// One mapping of a process. It starts at page `at`, which is 16 or more, and `offset` pages into
// any file. helpers.tests says what a picture's letters mean.
pub data Array {
  at: Int = first_page,
  picture: Text,
  name: Text = "",
  inode: Int = 0,
  offset: Int = 0,
  is_accessible: Bool = true,
  flags: Text = "",           // smaps has these after "rd wr". It's shared if they include "sh".
  sizes: Text = "Rss: 4 kB",  // smaps has these lines before the one on swap.
}

fn Array.smaps(self, page_bytes: Int) -> Text {
  range = "{(@at * page_bytes).hex(1)}-{((@at + @picture.size) * page_bytes).hex(1)}"
  access = if @is_accessible { "rw-" } else { "---" }
  sharing = if @flags.contains("sh") { "s" } else { "p" }
  """
    {range} {access}{sharing} {(@offset * page_bytes).hex(1)} 00:01 {@inode} {@name}
    {@sizes}
    Swap: {@picture.count("s") * page_bytes / 1024} kB
    VmFlags: rd wr {@flags}

    """
}

// A process's memory, in the order of the addresses.
pub data Snapshot {
  arrays: List<Array>,
  later: List<Snapshot> = [],  // One takes its place after each of the kernel's answers.
}

pub fn snapshot_of(arrays: [Array]) -> Snapshot { Snapshot { arrays } }

// An array that overlaps the one before it takes its place.
fn Snapshot.picture(self) -> Text {
  var picture = ""
  for array in @arrays {
    start = array.at - first_page
    picture = picture.first_bytes(start).pad_end(start) + array.picture
  }

  picture
}

// It takes a step each time that its markers are cleared, until there are none left.
pub data FakeProcess {
  steps: List<Snapshot>,
  scan_ms: Size = 0,
  ipc_namespace: u64 = 1,
  is_thread: Bool = false,
  is_busy: Bool = false,           // Another run has its lock.
  exits_after_scan: Bool = false,  // before the kernel is asked for its zeros
  is_locked: Bool = false,
  is_past_steps: Bool = false,
  heap: List<u64> = [],
}

fn FakeProcess.load_heap(edit self) {
  picture = @steps[0].picture()
  @heap = List.filled_by(picture.size, at => entry_after(@heap.get(at) else 0, picture[at]))
}

// The process keeps running while it's read.
fn FakeProcess.run_on(edit self) {
  if @steps.first()?.later is some([next, ..]) {
    @steps[0] = Snapshot { ..next, later: @steps[0].later[1..] }
    @load_heap()
  }
}

// Has the processes that a test adds. Access to process 1 is denied.
pub shared type FakeKernel {
  pub page_bytes: Int = mebibyte,  // Addresses and sizes in a picture shrink with it.
  pub markers: Markers = :working,
  pub processes: Map<Int, FakeProcess> = Map(),
  pub fate: Fate = :exits,
  pub can_find_zeros: Bool = true,
  pub is_privileged: Bool = false,  // Only then does an entry say where its page is.
  pub simulation_clears: Int = 0,   // of all the processes
  opened: List<Int> = [],           // the IDs of the latest targets
  probe: List<Bool> = [],
  own_clears: Int = 0,
}

pub fn FakeKernel.new() -> FakeKernel { FakeKernel {} }

fn entry_after(before: u64, letter: u8) -> u64 {
  match letter {
    'w' => pagemap.present | pagemap.soft_dirty
    '.' | '0' => pagemap.present | (before & pagemap.soft_dirty)
    '?' => pagemap.present
    'p' => 0x4200_0000_0000_003f
    's' => 0x4200_0000_0000_0020
    'm' => 0x4200_0000_0246_8abd
    else => 0
  }
}

pub FakeKernel is Kernel {
  fn page_size(self) -> Int { @page_bytes }

  fn empty(edit self) -> Targets {
    @opened = []
    Targets { number: 1 }
  }

  fn open(edit self, edit _targets: Targets, pid: Pid) fails Problem {
    if pid == 1 { fail Problem.denied }
    if not @processes.has(pid) { fail Problem.missing }
    @opened.push(pid)
  }

  fn open_self(edit self, edit _targets: Targets) { @opened.push(own_pid) }

  fn read_smaps(edit self, _targets: Targets, rank: Size) -> List<u8> fails Problem {
    edit process = @processes[@opened[rank]]
    process.is_past_steps = process.steps.is_empty()
    if process.is_past_steps {
      return match @fate {
        :exits | :ends_main_thread => []
        :starts_program | :starts_program_beside_helper =>
          Array { picture: ".." }.smaps(@page_bytes).into_bytes()
        :starts_setuid_program | :denies_access => fail Problem.denied
      }
    }

    process.load_heap()
    smaps = process.steps[0].arrays.map(array => array.smaps(@page_bytes)).join("")
    process.run_on()
    smaps.into_bytes()
  }

  fn read_stat(self, _targets: Targets, rank: Size) -> List<u8> {
    process = @processes[@opened[rank]]
    addresses = if process.is_past_steps { @fate.addresses } else { "4096 8192 65536" }
    signal = if process.is_thread { -1 } else { 17 }
    concat(["42 (sim) S{" 0".repeat(22)} {addresses}{" 0".repeat(9)} {signal}{" 0".repeat(14)}\n"])
  }

  fn ipc_namespace(self, _targets: Targets, rank: Size) -> u64 {
    @processes[@opened[rank]].ipc_namespace
  }

  fn skip_unused(self, _targets: Targets, _rank: Size, first: Size, _end: Size) -> Size { first }

  fn read_pagemap(edit self, _targets: Targets, rank: Size, first: Size, edit entries: [u64])
      fails Problem {
    if edit @processes.get(@opened[rank]) is some(process) {
      if process.is_past_steps and not @fate.keeps_memory { fail Problem.missing }
      for at in 0..entries.size {
        entries[at] = process.heap.get(first + at - first_page) else 0
        if not @is_privileged { entries[at] &= 0xff80_0000_0000_0000 }
      }

      process.run_on()
      return
    }

    for at in 0..entries.size {
      is_marked = @probe.get(first + at - probe_page) == true
      is_blank = @markers is :blank or (@markers is :blank_unless_written and not is_marked)
      entries[at] = if is_blank {
        0
      } else {
        entry_after(0, if is_marked { 'w' } else { '.' })
      }
    }
  }

  fn find_held(edit self, _targets: Targets, rank: Size, pages: PageRange) -> List<Held>? {
    edit process = @processes[@opened[rank]]
    if process.exits_after_scan { process.is_past_steps = true }
    if not @can_find_zeros { return none }
    if process.is_past_steps { return some([]) }
    var answer = List<Held>(), page = first_page
    for letters in process.steps[0].picture().bytes.chunks_by(letter => letter) {
      range = PageRange { first: max(page, pages.first), end: min(page + letters.size, pages.end) }
      if letters[0] != ' ' and range.first < range.end {
        is_protected = letters[0] is 'p' | 's' | 'm'
        answer.push(Held {
          pages: range,
          is_zeros: letters[0] == '0',
          is_in_ram: not is_protected,
          is_protected,
        })
      }

      page += letters.size
    }

    process.run_on()
    answer
  }

  fn lock(edit self, edit _targets: Targets, rank: Size) fails Problem {
    edit process = @processes.get(@opened[rank]) else return
    if process.is_busy { fail Problem.busy }
    process.is_locked = true
  }

  fn clear_markers(edit self, edit _targets: Targets, rank: Size) fails Problem {
    if edit @processes.get(@opened[rank]) is some(process) {
      if not process.is_locked { fail Problem.other("it isn't locked") }
      if process.scan_ms > 0 { Sim.delay(process.scan_ms) }
      for edit entry in process.heap { entry &= ~pagemap.soft_dirty }
      _ = process.steps.remove(0)
      @simulation_clears += 1
      return
    }

    if @markers is :forbidden { fail Problem.denied }
    @own_clears += 1
    if @markers is :never_cleared or (@markers is :cleared_once and @own_clears > 1) { return }
    for edit is_marked in @probe { is_marked = false }
  }

  fn map(edit self, pages: Size) -> Probe {
    @probe = List.filled(pages, false)
    Probe { number: 1 }
  }

  fn address(self, _probe: Probe) -> Size { probe_page * @page_bytes }

  fn write(edit self, edit _probe: Probe, page: Size) {
    @probe[page] = @markers is not :never_set
    if @markers is :set_in_pairs { @probe[page ^ 1] = true }
  }
}
