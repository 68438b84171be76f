// These tests run the real main against a fake kernel.
import sim
import ./helpers { picture_of }
import ./kernel { Array, FakeProcess, Kernel, Markers, Snapshot, snapshot_of }
import ./tests/processes {
  Flicker, Steps, a, b, c, d, empty_matrix, flickering, gpu, gpu_view, matrix, one_mapping,
  rewritten, shared_view, small_simulation, start_uneven_job, steady, sweep, tables, with_heap,
}
import ./tests/reports {
  amount, each_save, notes_of, nothing_changed, only_shared_changed, report_on, row_of, rows_of,
  slow_disk, usual_disk, zero_options, zeros_note,
}

with main

test "says when the numbers may mislead" {
  (process, note) = each(
    (with_heap(["..", ".."]), "Nothing changed at all"),
    (with_heap(["..", "?."]), "1.0 MiB is shared or hugetlb"),
    (with_heap(["..", "w."], [gpu]), "The process uses /dev/gpu"),
  )

  Kernel.processes[a] = process
  expect run("watch {a} --for 10s") == 0
  expect Stdout.out.contains("Note: {note}")
}

test "refuses a bad command line" {
  expect run(each("watch", "watch 0", "watch {a} --every 0s", "watch {a} --every 1m --for 10s"))
    == 2
}

test "refuses a machine that's half described, or impossible" {
  options = each(
    "--disk-speed 1GB",
    "--failure-every 2d",
    "--disk-speed 0 --failure-every 2d",
    "--disk-speed 10Gb/s --failure-every 2d",
    "--disk-speed 1GB --failure-every 0s",
    "--fixed-cost=-1s",
  )

  expect run("watch {a} {options}") == 2
}

test "an ID can't be given twice" {
  start_uneven_job()
  expect run("watch {a} {b} {each("4101", "4102", "04101")}") == 2 and Kernel.simulation_clears == 0
}

test "the warning about scans goes by the worst process, and the rest by the whole sample" {
  sim.set_max_delay(0s)
  (scan_ms, length, warning) = each(
    ([40, 40, 40, 40], "1 s", none),
    ([40, 100, 40, 40], "1 s", some("10.0%")),
    ([300, 300, 600, 300], "3 s", some("20.0%")),
  )

  start_uneven_job()
  for rank, pid in [a, b, c, d] { Kernel.processes[pid].scan_ms = Size(scan_ms[rank]) }
  text = report_on([a, b, c, d], "", seconds: 6)
  expect text.contains("samples of {length}.")
  expect text.cut_text("Scans took ").1?.first_bytes(5) == warning
}

// It has 256 MiB of tables, an array of 16 MiB, and a matrix that's pictured for each sample.
fn with_matrix(picture_in: fn(Int) -> Text) -> FakeProcess {
  FakeProcess {
    steps: List.filled_by(33, sample => {
      snapshot_of([tables(256), rewritten(16), matrix(picture_in(sample))])
    }),
  }
}

test "an empty matrix is in no size, table, region or plan" {
  Kernel.processes[a] = steady([rewritten(64), empty_matrix(960)])
  text = report_on([a], zero_options)
  expect text.contains("was at most 64.0 MiB") and text.contains("Stable: 0 B in 0 regions")
  expect rows_of(text, "Between saves").all(row => row[1..3] == ["64.0 MiB", "100.0%"])
  expect rows_of(text, "Style")[0] == ["full", "20 min", "64.0 MiB", "64.0 MiB", "2.5 h"]
  expect text.contains("Recommended: save everything every 20 min.")
  expect text.ends_with("\n\nNote: Up to 960.0 MiB of zeros is left out.\n")
}

test "without --skip-zeros, an empty matrix is stable state" {
  Kernel.processes[a] = steady([rewritten(64), empty_matrix(960)])
  text = report_on([a])
  expect text.contains("was at most 1.0 GiB") and text.contains("Stable: 960.0 MiB")
  expect text.contains("save only the changes every 30 min") and not text.contains("Note")
  expect Kernel.find_held never called
}

test "a page of zeros is newly mapped once it holds data" {
  Kernel.processes[a] = with_matrix(sample => {
    (if sample == 0 { "0" } else if sample == 1 { "w" } else { "." }).repeat(128) + "0".repeat(384)
  })

  text = report_on([a], zero_options)
  changes = rows_of(text, "Between saves")
  expect text.contains("was at most 400.0 MiB")
  expect changes[0][..2] == ["1 s", "20.0 MiB"] and changes[5][..2] == ["32 s", "144.0 MiB"]
  expect text.contains("Constantly rewritten: 16.0 MiB")
  expect text.contains("Sometimes rewritten: 128.0 MiB") and text.contains("Stable: 256.0 MiB")
  expect text.ends_with(zeros_note(512))
}

test "a page that goes back to zeros is freed" {
  Kernel.processes[a] = with_matrix(sample => (if sample < 17 { "." } else { "0" }).repeat(512))
  text = report_on([a], zero_options)
  expect text.contains("was at most 784.0 MiB") and text.contains("Stable: 256.0 MiB in 1 region")
  expect rows_of(text, "Between saves").all(row => row[1] == "16.0 MiB")
  expect text.ends_with(zeros_note(512))
}

test "a sweep that fills an empty matrix is taken to keep spreading" {
  Kernel.processes[a] =
    with_matrix(sample => sweep(2 * sample, 2 * min(sample, 1), sample).pad_end(512, '0'))
  text = report_on([a], zero_options)
  expect text.contains("was at most 336.0 MiB") and each_save(text) == 336.0
}

// The fake's entries are all as they'd be after a fork, when none is the process's alone.
test "tables that are never written aren't taken for zeros" {
  Kernel.processes[a] = steady([tables(960), rewritten(64)])
  text = report_on([a], zero_options)
  expect text.contains("was at most 1.0 GiB") and text.contains("Stable: 960.0 MiB")
  expect text.contains("save only the changes every 30 min") and text.contains("wins back 5.9 h")
  expect text.ends_with(zeros_note(0))
}

test "zeros count if the kernel can't say where they are" {
  Kernel.processes[a] = steady([rewritten(64), empty_matrix(960)])
  Kernel.can_find_zeros = false
  text = report_on([a], zero_options)
  expect text.contains("was at most 1.0 GiB") and text.contains("Stable: 960.0 MiB")
  expect text.ends_with(zeros_note(0))
}

test "shared and hugetlb pages count even if they're zeros" {
  Kernel.processes[a] = steady([Array { picture: "00", flags: each("sh", "ht", "sh ht") }])
  text = report_on([a], "--skip-zeros", seconds: 2)
  expect text.contains("was at most 2.0 MiB") and text.contains("Constantly rewritten: 2.0 MiB")
  expect text.ends_with(zeros_note(0))
}

fn start_job_with_matrices() {
  segment = Array {
    ..shared_view(1100, 0, 0, 0, "/SYSV00000000 (deleted)"),
    picture: "0".repeat(128),
  }

  Kernel.processes[a] = steady([tables(256), rewritten(16), segment, empty_matrix(512)])
  Kernel.processes[b] = steady([tables(256), rewritten(16), segment, empty_matrix(256)])
}

test "each rank's zeros are left out, but not those of a segment" {
  start_job_with_matrices()
  text = report_on([a, b], zero_options)
  expect text.contains("was at most 672.0 MiB")
  expect rows_of(text, "Between saves").all(row => row[1..3] == ["160.0 MiB", "23.8%"])
  expect rows_of(text, "Process")
    == [row_of("4101", 272, 16), row_of("4102", 272, 16), row_of("shared", 128, 128)]
  expect text.contains("save only the changes every 30 min") and text.contains("wins back 3.1 h")
  expect text.ends_with("It counts as changed.{zeros_note(768)}")
}

test "broken markers give a size and a full plan without the zeros" {
  Kernel.processes[a] = steady([rewritten(64), empty_matrix(960)])
  Kernel.markers = :never_set
  expect run("watch {a} --every 1s --for 32s {zero_options}") == 3 and Kernel.simulation_clears == 0
  text = Stdout.out.utf8_lossy()
  expect text.contains("no estimate of change") and text.contains("is now 64.0 MiB")
  expect rows_of(text, "Style") == [["full", "20 min", "64.0 MiB", "64.0 MiB", "2.5 h"]]
  expect text.ends_with("2.5 h\n{zeros_note(960)}")
}

test "with broken markers, the note on a job's zeros follows whatever else is said" {
  (options, before) = each(
    ("", "is now 672.0 MiB."),
    ("--disk-speed 1kB --failure-every 1m", "Saving takes too long."),
  )

  start_job_with_matrices()
  Kernel.markers = :never_set
  expect run("watch {a} {b} --skip-zeros {options}") == 3
  expect Stdout.out.ends_with("{before}\n{zeros_note(768)}")
}

test "the note on zeros comes after all the others" {
  Kernel.processes[a] = FakeProcess { ..with_heap(["0.", "0."], [gpu]), scan_ms: 500 }
  expect run("watch {a} --skip-zeros --every 1s") == 0
  expect Stdout.out.utf8_lossy().count("Note: ") == 5 and Stdout.out.ends_with(zeros_note(1))
}

test "the note on zeros has the job's most in one whole sample, and not a sum of each rank's" {
  Kernel.processes[a] = with_matrix(sample => ["000", "0ww", "00.", "000000"][min(sample, 3)])
  Kernel.processes[b] = with_matrix(sample => if sample == 0 { ".." } else { "00" })
  Kernel.processes[b].steps.truncate(3)
  expect report_on([a, b], zero_options).ends_with(zeros_note(4))
}

test "zeros count once in the note if smaps lists their mapping twice" {
  Kernel.processes[a] =
    steady([Array { picture: "00", sizes: "Rss: 0 kB" }, Array { picture: "000w" }])
  text = report_on([a], "--skip-zeros", seconds: 1)
  expect text.contains("was at most 1.0 MiB") and text.ends_with(zeros_note(3))
}

test "zeros that wouldn't have counted anyway aren't in the note" {
  hidden = Array { picture: "00", is_accessible: false, sizes: "Rss: 0 kB" }
  Kernel.processes[a] = steady([hidden, Array { at: 18, picture: "0w" }])
  expect report_on([a], "--skip-zeros", seconds: 1).ends_with(zeros_note(1))
}

test "a process that ends before its zeros are found doesn't have them counted as data" {
  Kernel.processes[a] = FakeProcess { ..steady([empty_matrix(8)]), exits_after_scan: true }
  Kernel.markers = each(Markers.working, Markers.never_set)
  expect run("watch {a} --every 1s --for 32s {zero_options}") == 1
    and not Stdout.out.contains("MiB")
  expect Log.lines.any(line => line.contains("process 4101 isn't running"))
}

// In each sample, the matrix has the first picture for this many of the kernel's answers.
fn with_changing_matrix(first: Str, answers: Int, then: Str) -> FakeProcess {
  arrays = ".".repeat(256) + "w".repeat(16)
  (before, after) = (one_mapping(arrays + first), one_mapping(arrays + then))
  later = List.filled(answers - 1, before) + [after]
  FakeProcess { steps: List.filled(33, Snapshot { ..before, later }) }
}

test "an empty matrix isn't data, at whatever moment it's freed" {
  Kernel.processes[a] = with_changing_matrix("0".repeat(960), each(1..=5), " ".repeat(960))
  text = report_on([a], zero_options)
  expect text.contains("was at most 272.0 MiB")
  expect rows_of(text, "Between saves").all(row => row[1] == "16.0 MiB" and row[3] == "16.0 MiB")
  expect text.contains("save only the changes every 15 min") and text.contains("wins back 3.1 h")
  expect text.ends_with(zeros_note(0)) or text.ends_with(zeros_note(960))
}

test "with broken markers, an empty matrix isn't data, at whatever moment it's freed" {
  Kernel.processes[a] = with_changing_matrix("0".repeat(960), each(1..=5), " ".repeat(960))
  Kernel.markers = :never_set
  expect run("watch {a} --every 1s --for 32s {zero_options}") == 3
    and Stdout.out.contains("is now 272.0 MiB")
}

test "data that's freed during a sample isn't in the note on zeros" {
  Kernel.processes[a] = with_changing_matrix("w".repeat(960), each(1..=5), " ".repeat(960))
  expect report_on([a], zero_options).ends_with(zeros_note(0))
}

test "just the pages of data count, however the others flicker while they're read" (ways: Flicker) {
  Kernel.processes[a] = flickering(ways)
  Kernel.is_privileged = each(false, true)
  text = report_on([a], "--skip-zeros", seconds: 2)
  expect text.contains("was at most 4.0 MiB") and text.contains("Stable: 4.0 MiB in 4 regions")
  expect rows_of(text, "Between saves").all(row => row[3] == "0 B")
}

test "one shared page doesn't hide that a process is suspended" {
  Kernel.page_bytes = 4096
  Kernel.processes[a] = with_heap(List.filled(33, ".".repeat(512 << 8) + "?"))
  text = report_on([a])
  expect rows_of(text, "Between saves").all(row => row[1] == "4.0 KiB")
  expect text.contains("wins back 4.9 h")
  expect notes_of(text) == [
    only_shared_changed,
    "Note: 4.0 KiB is shared or hugetlb memory, where markers miss writes. It counts as changed.",
  ]
}

test "with no shared page, nothing changed at all" {
  Kernel.processes[a] = steady([tables(512)])
  expect notes_of(report_on([a])) == [nothing_changed]
}

test "one write to a private page of any rank shows that the job is running" {
  Kernel.processes[a] = steady([tables(512), shared_view(1024, 1, inode: 7)])
  Kernel.processes[b] = steady([tables(1)])
  Kernel.processes[b].steps[9] = one_mapping("w")
  expect not report_on([a, b]).contains("Nothing changed")
}

table Unseen    | flags: Str {
  shared_memory | "sh"
  hugetlb       | "ht"
  both          | "sh ht"
}

// A private page in a baseline and two samples. Only a write or a new page is a change.
table Story | pictures: [Str; 3] | is_change: Bool {
  idle      | [".", ".", "."]    | false
  prepared  | ["w", ".", "."]    | false
  freed     | [".", ".", " "]    | false
  written   | [".", "w", "."]    | true
  mapped    | [" ", " ", "."]    | true
}

// It has that private page, and at times one whose writes can't be seen.
data Rank { story: Story, unseen: Unseen, is_held: [Bool; 3] }

test "a job is doubted just if none of its private pages changed" (ranks: [Rank; 2]) {
  for pid, rank in Map.of_pairs([(a, ranks[0]), (b, ranks[1])]) {
    steps = List.filled_by(3, at => {
      own = Array { picture: rank.story.pictures[at] }
      picture = if rank.is_held[at] { "?" } else { " " }
      snapshot_of([own, Array { at: 17, picture, inode: 7, flags: rank.unseen.flags }])
    })

    Kernel.processes[pid] = FakeProcess { steps }
  }

  doubts = notes_of(report_on([a, b], "", seconds: 2)).filter(note => note.contains("Nothing"))
  if ranks.any(rank => rank.story.is_change) {
    expect doubts == []
  } else if ranks.any(rank => rank.is_held[1..].has(true)) {
    expect doubts == [only_shared_changed]
  } else {
    expect doubts == [nothing_changed]
  }
}

const burst_note = "Note: A burst may only seem to spread, if it came once or was partly missed. Raise --every and --for."

// A list of 128 MiB is rewritten every 7 s. The first two times, the markers miss `missed` MiB of
// it.
fn with_burst(missed: Int) -> List<Text> {
  List.filled_by(33, sample => {
    seen = if sample % 7 != 0 { 0 } else if sample <= 14 { 128 - missed } else { 128 }
    ".".repeat(1024) + "w".repeat(48) + "w".repeat(seen).pad_start(128, '.')
  })
}

test "a burst that was partly missed keeps its plan, and gets a note" {
  Kernel.processes[a] = with_heap(with_burst(missed: 32))
  text = report_on([a], slow_disk)
  expect rows_of(text, "Between saves").all(row => row[3] == "176.0 MiB")
  expect text.contains("Recommended: save everything every 3 h.") and text.contains("That matters")
  expect text.ends_with("\n\n{burst_note}\n")
}

test "a burst that's seen whole each time gets no note" {
  Kernel.processes[a] = with_heap(with_burst(missed: 0))
  text = report_on([a], slow_disk)
  expect text.contains("save only the changes every 1.5 h") and each_save(text) == 176.0
  expect notes_of(text) == []
}

test "the note on a burst comes after that on scans, and before that on zeros" {
  Kernel.processes[a] = FakeProcess { ..with_heap(with_burst(missed: 32)), scan_ms: 100 }
  text = report_on([a], "--skip-zeros {slow_disk}")
  expect text.ends_with("meanwhile. Raise --every.\n{burst_note}{zeros_note(0)}")
}

// Beside a hot array of 1 GiB, sizes that differ by a few pages are printed alike.
test "the note on a burst follows from the table and the doubt, as they're printed" (steps: Steps) {
  sim.set_max_delay(0s)  // Each sample is then exactly a second.
  fixed = each(".".repeat(64), ".".repeat(3072) + "w".repeat(1024))
  options = each("", slow_disk, "--disk-speed 1GB --failure-every 2m")
  Kernel.processes[a] = with_heap(steps.map(step => fixed + picture_of(step)))
  text = report_on([a], options)
  rows = rows_of(text, "Between saves")
  longest = rows[rows.size - 1]
  is_level = rows.any(row => amount(row[0]) <= amount(longest[0]) / 2.0 and row[3] == longest[3])
  expect text.contains(burst_note) == (text.contains("That matters") and is_level)
}

test "rows that differ by less than is printed count as the same for the note on a burst" {
  steps = List.filled_by(33, sample => sweep(4096, 1, sample) + "w".repeat(1024))
  Kernel.processes[a] = with_heap(steps)
  text = report_on([a])
  expect rows_of(text, "Between saves").all(row => row[3] == "1.0 GiB")
  expect text.ends_with("{burst_note}\n")
}

test "untouched space isn't state once it's write-protected" {
  Kernel.processes[a] = steady([Array { picture: ".".repeat(64).pad_end(16 << 10, 'p') }])
  Kernel.is_privileged = each(false, true)
  Kernel.can_find_zeros = each(true, false)
  (markers, exit_code) = each((Markers.working, u8(0)), (Markers.never_set, u8(3)))
  Kernel.markers = markers
  options = each(usual_disk, zero_options)
  expect run("watch {a} --every 1s --for 32s {options}") == exit_code
  text = Stdout.out.utf8_lossy()
  expect rows_of(text, "Style")[0] == ["full", "20 min", "64.0 MiB", "64.0 MiB", "2.5 h"]
  if options == zero_options { expect text.ends_with(zeros_note(0)) }
}

test "write-protected pages in swap are state" {
  Kernel.processes[a] = steady([Array { picture: ".".repeat(32) + "s".repeat(32) }])
  Kernel.is_privileged = each(false, true)
  text = report_on([a], each(usual_disk, zero_options))
  expect text.contains("was at most 64.0 MiB") and text.contains("Stable: 64.0 MiB in 1 region")
}

test "without --skip-zeros, untouched space doesn't count however it flickers" (ways: Flicker) {
  Kernel.processes[a] = flickering(ways, zeros: "p")
  Kernel.is_privileged = each(false, true)
  text = report_on([a], "", seconds: 2)
  expect text.contains("was at most 4.0 MiB") and text.contains("Stable: 4.0 MiB in 4 regions")
}

type Answer = Int where 0 <= it <= 10

// A page of data is away from RAM between two of the kernel's answers, or for just one.
type Trip = to_swap(Answer, Answer) | moved(Answer)

fn Trip.letter(self, answer: Int) -> Str {
  match self {
    :to_swap(from, to) if from <= answer < to => "s"
    :moved(at) if answer == at => "m"
    else => "."
  }
}

test "a written page is never left out, whenever it leaves RAM" (trips: [[Trip; 3]; 3]) {
  steps = trips.map(pages => {
    moments = List.filled_by(12, at => one_mapping(pages.map(trip => trip.letter(at)).join("")))
    Snapshot { ..moments[0], later: moments[1..] }
  })

  Kernel.processes[a] = FakeProcess { steps }
  Kernel.is_privileged = each(false, true)
  text = report_on([a], each("", "--skip-zeros"), seconds: 2)
  expect text.contains("was at most 3.0 MiB") and text.contains("Stable: 3.0 MiB")
}

test "untouched space counts only in a mapping with swap, and if entries don't say where pages are" {
  Kernel.processes[a] = steady([Array { picture: ".spp" }, matrix(".pppppppp")])
  (is_privileged, size) = each((false, "5.0 MiB"), (true, "3.0 MiB"))
  Kernel.is_privileged = is_privileged
  expect report_on([a], each(usual_disk, zero_options)).contains("was at most {size}")
}

// Its one mapping has 64 MiB of tables, 32 MiB that it has only read, and then untouched space.
fn partly_touched() -> FakeProcess {
  steady([Array { picture: ".".repeat(64) + "0".repeat(32) + "p".repeat(160) }])
}

test "refuses a negative number of regions" {
  Kernel.processes[a] = small_simulation()
  expect run("watch {a} --every 1s --for 2400ms --regions=-1") == 2 and Stdout.out == ""
}

test "a mapping that's read twice has its data and its zeros counted once" {
  (option, size, end) = each(("--skip-zeros", "64.0 MiB", zeros_note(32)), ("", "96.0 MiB", "\n"))
  Kernel.processes[a] = partly_touched()
  text = report_on([a], option, seconds: 4)
  expect text.contains("was at most {size}") and text.contains("Stable: {size} in 1 region")
  expect text.ends_with("{nothing_changed}{end}")
}

test "with broken markers, a mapping that's read twice still counts once" {
  Kernel.processes[a] = partly_touched()
  Kernel.markers = :never_set
  expect run("watch {a} --every 1s --for 4s --skip-zeros") == 3
  expect Stdout.out.ends_with("is now 64.0 MiB.\n{zeros_note(32)}")
}

test "a rank that's read twice counts once in its job" {
  Kernel.processes[a] = partly_touched()
  Kernel.processes[b] = small_simulation()
  text = report_on([a, b], "--skip-zeros", seconds: 4)
  expect text.contains("was at most 336.0 MiB") and text.contains("Stable: 320.0 MiB in 2 regions")
  expect rows_of(text, "Between saves").all(row => row[1..3] == ["16.0 MiB", "4.8%"])
  expect rows_of(text, "Process") == [row_of("4101", 64, 0), row_of("4102", 272, 16)]
  expect text.ends_with(zeros_note(32))
}

test "a disk's speed can be in MB, MB/s, bytes or MiB" {
  (speed, lost) =
    each(("8MB", "4.9 h"), ("8MB/s", "4.9 h"), ("8000000", "4.9 h"), ("8MiB", "4.8 h"))
  Kernel.processes[a] = small_simulation()
  Kernel.markers = :never_set
  expect run("watch {a} --failure-every 1d --disk-speed {speed}") == 3
  expect rows_of(Stdout.out.utf8_lossy(), "Style")
    == [["full", "45 min", "272.0 MiB", "272.0 MiB", lost]]
}

test "the notes on an exit, no change, shared memory, a device and zeros come in that order" {
  steps = List.filled(3, snapshot_of([tables(256), gpu_view(1024, 2)]))
  Kernel.processes[a] = FakeProcess { steps }
  expect notes_of(report_on([a], "--skip-zeros", seconds: 4)) == [
    "Note: The process ended, or started another program, during the watch.",
    only_shared_changed,
    "Note: 2.0 MiB is shared or hugetlb memory, where markers miss writes. It counts as changed.",
    "Note: The process uses /dev/gpu. A device's own memory, and its writes, aren't seen.",
    "Note: Up to 0 B of zeros is left out.",
  ]
}
