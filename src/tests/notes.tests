// When each note is printed, and in what order. zeros.tests has the size in the note on zeros.
import sim
import ../helpers { picture_of }
import ../kernel { Array, FakeProcess, Kernel, snapshot_of }
import ../main { run }
import ./processes {
  Steps, a, b, c, d, gpu, gpu_view, one_mapping, shared_view, start_uneven_job, steady, sweep,
  tables, with_heap,
}
import ./reports {
  amount, each_save, notes_of, nothing_changed, only_shared_changed, report_on, rows_of, slow_disk,
  zeros_note,
}

with main

test "says when the numbers may mislead" {
  (process, note) = each(
    (with_heap(["..", ".."]), "Nothing changed at all"),
    (with_heap(["..", "?."]), "1.0 MiB is shared or hugetlb"),
    (with_heap(["..", "w."], [gpu]), "The process uses /dev/gpu"),
  )

  Kernel.processes[a] = process
  expect run("watch {a} --for 10s") == 0
  expect Stdout.out.contains("Note: {note}")
}

test "the notes on an exit, no change, shared memory, a device and zeros come in that order" {
  steps = List.filled(3, snapshot_of([tables(256), gpu_view(1024, 2)]))
  Kernel.processes[a] = FakeProcess { steps }
  expect notes_of(report_on([a], "--skip-zeros", seconds: 4)) == [
    "Note: The process ended, or started another program, during the watch.",
    only_shared_changed,
    "Note: 2.0 MiB is shared or hugetlb memory, where markers miss writes. It counts as changed.",
    "Note: The process uses /dev/gpu. A device's own memory, and its writes, aren't seen.",
    "Note: Up to 0 B of zeros is left out.",
  ]
}

test "the note on zeros comes after all the others" {
  Kernel.processes[a] = FakeProcess { ..with_heap(["0.", "0."], [gpu]), scan_ms: 500 }
  expect run("watch {a} --skip-zeros --every 1s") == 0
  expect Stdout.out.utf8_lossy().count("Note: ") == 5 and Stdout.out.ends_with(zeros_note(1))
}

test "with no shared page, nothing changed at all" {
  Kernel.processes[a] = steady([tables(512)])
  expect notes_of(report_on([a])) == [nothing_changed]
}

test "one shared page doesn't hide that a process is suspended" {
  Kernel.page_bytes = 4096
  Kernel.processes[a] = with_heap(List.filled(33, ".".repeat(512 << 8) + "?"))
  text = report_on([a])
  expect rows_of(text, "Between saves").all(row => row[1] == "4.0 KiB")
  expect text.contains("wins back 4.9 h")
  expect notes_of(text) == [
    only_shared_changed,
    "Note: 4.0 KiB is shared or hugetlb memory, where markers miss writes. It counts as changed.",
  ]
}

test "one write to a private page of any rank shows that the job is running" {
  Kernel.processes[a] = steady([tables(512), shared_view(1024, 1, inode: 7)])
  Kernel.processes[b] = steady([tables(1)])
  Kernel.processes[b].steps[9] = one_mapping("w")
  expect not report_on([a, b]).contains("Nothing changed")
}

table Unseen    | flags: Str {
  shared_memory | "sh"
  hugetlb       | "ht"
  both          | "sh ht"
}

// A private page in a baseline and two samples. Only a write or a new page is a change.
table Story | pictures: [Str; 3] | is_change: Bool {
  idle      | [".", ".", "."]    | false
  prepared  | ["w", ".", "."]    | false
  freed     | [".", ".", " "]    | false
  written   | [".", "w", "."]    | true
  mapped    | [" ", " ", "."]    | true
}

// It has that private page, and at times one whose writes can't be seen.
data Rank { story: Story, unseen: Unseen, is_held: [Bool; 3] }

test "a job is doubted just if none of its private pages changed" (ranks: [Rank; 2]) {
  for pid, rank in Map.of_pairs([(a, ranks[0]), (b, ranks[1])]) {
    steps = List.filled_by(3, at => {
      own = Array { picture: rank.story.pictures[at] }
      picture = if rank.is_held[at] { "?" } else { " " }
      snapshot_of([own, Array { at: 17, picture, inode: 7, flags: rank.unseen.flags }])
    })

    Kernel.processes[pid] = FakeProcess { steps }
  }

  doubts = notes_of(report_on([a, b], "", seconds: 2)).filter(note => note.contains("Nothing"))
  if ranks.any(rank => rank.story.is_change) {
    expect doubts == []
  } else if ranks.any(rank => rank.is_held[1..].has(true)) {
    expect doubts == [only_shared_changed]
  } else {
    expect doubts == [nothing_changed]
  }
}

test "the warning about scans goes by the worst process, and the rest by the whole sample" {
  sim.set_max_delay(0s)
  (scan_ms, length, warning) = each(
    ([40, 40, 40, 40], "1 s", none),
    ([40, 100, 40, 40], "1 s", some("10.0%")),
    ([300, 300, 600, 300], "3 s", some("20.0%")),
  )

  start_uneven_job()
  for rank, pid in [a, b, c, d] { Kernel.processes[pid].scan_ms = Size(scan_ms[rank]) }
  text = report_on([a, b, c, d], "", seconds: 6)
  expect text.contains("samples of {length}.")
  expect text.cut_text("Scans took ").1?.first_bytes(5) == warning
}

const burst_note = "Note: A burst may only seem to spread, if it came once or was partly missed. Raise --every and --for."

// A list of 128 MiB is rewritten every 7 s. The first two times, the markers miss `missed` MiB of
// it.
fn with_burst(missed: Int) -> List<Text> {
  List.filled_by(33, sample => {
    seen = if sample % 7 != 0 { 0 } else if sample <= 14 { 128 - missed } else { 128 }
    ".".repeat(1024) + "w".repeat(48) + "w".repeat(seen).pad_start(128, '.')
  })
}

test "a burst that was partly missed keeps its plan, and gets a note" {
  Kernel.processes[a] = with_heap(with_burst(missed: 32))
  text = report_on([a], slow_disk)
  expect rows_of(text, "Between saves").all(row => row[3] == "176.0 MiB")
  expect text.contains("Recommended: save everything every 3 h.") and text.contains("That matters")
  expect text.ends_with("\n\n{burst_note}\n")
}

test "a burst that's seen whole each time gets no note" {
  Kernel.processes[a] = with_heap(with_burst(missed: 0))
  text = report_on([a], slow_disk)
  expect text.contains("save only the changes every 1.5 h") and each_save(text) == 176.0
  expect notes_of(text) == []
}

test "the note on a burst comes after that on scans, and before that on zeros" {
  Kernel.processes[a] = FakeProcess { ..with_heap(with_burst(missed: 32)), scan_ms: 100 }
  text = report_on([a], "--skip-zeros {slow_disk}")
  expect text.ends_with("meanwhile. Raise --every.\n{burst_note}{zeros_note(0)}")
}

// Beside a hot array of 1 GiB, sizes that differ by a few pages are printed alike.
test "the note on a burst follows from the table and the doubt, as they're printed" (steps: Steps) {
  sim.set_max_delay(0s)  // Each sample is then exactly a second.
  fixed = each(".".repeat(64), ".".repeat(3072) + "w".repeat(1024))
  options = each("", slow_disk, "--disk-speed 1GB --failure-every 2m")
  Kernel.processes[a] = with_heap(steps.map(step => fixed + picture_of(step)))
  text = report_on([a], options)
  rows = rows_of(text, "Between saves")
  longest = rows[rows.size - 1]
  is_level = rows.any(row => amount(row[0]) <= amount(longest[0]) / 2.0 and row[3] == longest[3])
  expect text.contains(burst_note) == (text.contains("That matters") and is_level)
}

test "rows that differ by less than is printed count as the same for the note on a burst" {
  steps = List.filled_by(33, sample => sweep(4096, 1, sample) + "w".repeat(1024))
  Kernel.processes[a] = with_heap(steps)
  text = report_on([a])
  expect rows_of(text, "Between saves").all(row => row[3] == "1.0 GiB")
  expect text.ends_with("{burst_note}\n")
}
