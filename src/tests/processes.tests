// Builds the fake processes that several topics use. A page is 1 MiB unless a test changes that.
import ../helpers { PageState }
import ../kernel { Array, FakeProcess, Kernel, Snapshot, snapshot_of }
import ../main

with main

// These are the processes' IDs.
pub const a = 4101
pub const b = 4102
pub const c = 4103
pub const d = 4104

pub fn tables(mib: Int) -> Array { Array { picture: ".".repeat(mib) } }
pub fn rewritten(mib: Int) -> Array { Array { at: 1024, picture: "w".repeat(mib) } }
pub fn matrix(picture: Str) -> Array { Array { at: 2048, picture } }
pub fn empty_matrix(mib: Int) -> Array { matrix("0".repeat(mib)) }

pub fn shared_view(at: Int, mib: Int, inode: Int, offset: Int = 0, name: Str = "/window") -> Array {
  Array { at, picture: "?".repeat(mib), name, inode, offset, flags: "sh" }
}

pub fn gpu_view(at: Int, mib: Int) -> Array {
  Array { ..shared_view(at, mib, inode: 7, name: "/dev/gpu"), flags: "sh io" }
}

// None of its pages is in the page table.
pub const gpu = Array { at: 1280, picture: " ", name: "/dev/gpu", flags: "io", sizes: "" }

// Its untracked pages are in shared mappings of their own, which have no file.
fn heap(picture: Str) -> List<Array> {
  var arrays = List<Array>(), at = 16
  for letters in picture.bytes.chunks_by(letter => letter == '?') {
    flags = if letters[0] == '?' { "sh" } else { "" }
    arrays.push(Array { at, picture: letters.utf8_lossy(), name: "[heap]", flags })
    at += letters.size
  }

  arrays
}

pub fn one_mapping(picture: Str) -> Snapshot { snapshot_of([Array { picture }]) }

pub fn sweep(pages: Int, per_sample: Int, sample: Int) -> Text {
  (".".repeat(max(sample - 1, 0) * per_sample) + "w".repeat(per_sample)).pad_end(pages, '.')
}

// Sizes are in MiB. Each sample writes the next `swept` of the tables, and all of the scratch,
// which is gone at the multiples of `period`.
pub fn with_scratch(
  tables: Int,
  scratch: Int,
  period: Int,
  samples: Int,
  swept: Int = 0,
) -> List<Text> {
  List.filled_by(samples + 1, sample => {
    sweep(tables, swept, sample) + "w".repeat(if sample % period == 0 { 0 } else { scratch })
  })
}

// It stays like this for a baseline and 32 samples.
pub fn steady(arrays: [Array]) -> FakeProcess {
  FakeProcess { steps: List.filled(33, snapshot_of(arrays)) }
}

// The first picture is the baseline. The other arrays stay as they are.
pub fn with_heap(pictures: List<Text>, others: [Array] = []) -> FakeProcess {
  FakeProcess { steps: pictures.map(picture => snapshot_of(heap(picture) + others)) }
}

// Two pages are always rewritten, a sweep passes over four, and one is mapped late.
pub const simulation: List<Text> = [
  "wwwwwwwww", "www......", "ww.w.....", "ww..w.....", "ww...w....",
]

// It has 256 MiB of tables, and an array of 16 MiB that's rewritten in every sample.
pub fn small_simulation() -> FakeProcess { steady([tables(256), rewritten(16)]) }

pub fn start_uneven_job() {
  Kernel.processes[a] = steady([tables(768), rewritten(16)])
  for pid in [b, c, d] { Kernel.processes[pid] = steady([tables(16), rewritten(64)]) }
}

pub fn start_job_with_segment() {
  for rank, pid in [a, b, c, d] {
    segment = shared_view(1100 + 100 * rank, 256, inode: 0, name: "/SYSV00000000 (deleted)")
    Kernel.processes[pid] = steady([tables(256), rewritten(16), segment])
  }
}

// These are for generated processes, which have six pages.
pub type Touch = PageState where it is :unmapped | :left | :written | :untracked
pub type Step = [Touch; 6]
pub type Steps = List<Step> where 2 <= it.size <= 40
pub type Blank = PageState where it is :unmapped | :zeros | :untouched

// What four pages that never hold data are like after each of the kernel's answers, in a baseline
// and two samples. A page of data follows each.
pub type Flicker = [[[Blank; 4]; 8]; 3]

pub fn flickering(flicker: Flicker, zeros: Str = "0") -> FakeProcess {
  steps = flicker.map(moments => {
    later = moments.map(
      pages => one_mapping(pages.map(page => "{page.letter}.").join("").replace("0", zeros))
    )
    Snapshot { ..later[0], later: later[1..] }
  })

  FakeProcess { steps }
}
