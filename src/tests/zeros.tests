// What --skip-zeros leaves out (rule 15).
import ../kernel { Array, FakeProcess, Kernel, Markers, Snapshot, snapshot_of }
import ../main { run }
import ./processes {
  Flicker, a, b, empty_matrix, flickering, matrix, one_mapping, rewritten, shared_view, steady,
  sweep, tables,
}
import ./reports { each_save, report_on, row_of, rows_of, zero_options, zeros_note }

with main

test "an empty matrix is in no size, table, region or plan" {
  Kernel.processes[a] = steady([rewritten(64), empty_matrix(960)])
  text = report_on([a], zero_options)
  expect text.contains("was at most 64.0 MiB") and text.contains("Stable: 0 B in 0 regions")
  expect rows_of(text, "Between saves").all(row => row[1..3] == ["64.0 MiB", "100.0%"])
  expect rows_of(text, "Style")[0] == ["full", "20 min", "64.0 MiB", "64.0 MiB", "2.5 h"]
  expect text.contains("Recommended: save everything every 20 min.")
  expect text.ends_with("\n\nNote: Up to 960.0 MiB of zeros is left out.\n")
}

test "without --skip-zeros, an empty matrix is stable state" {
  Kernel.processes[a] = steady([rewritten(64), empty_matrix(960)])
  text = report_on([a])
  expect text.contains("was at most 1.0 GiB") and text.contains("Stable: 960.0 MiB")
  expect text.contains("save only the changes every 30 min") and not text.contains("Note")
  expect Kernel.find_held never called
}

// It has 256 MiB of tables, an array of 16 MiB, and a matrix that's pictured for each sample.
fn with_matrix(picture_in: fn(Int) -> Text) -> FakeProcess {
  FakeProcess {
    steps: List.filled_by(33, sample => {
      snapshot_of([tables(256), rewritten(16), matrix(picture_in(sample))])
    }),
  }
}

test "a page of zeros is newly mapped once it holds data" {
  Kernel.processes[a] = with_matrix(sample => {
    (if sample == 0 { "0" } else if sample == 1 { "w" } else { "." }).repeat(128) + "0".repeat(384)
  })

  text = report_on([a], zero_options)
  changes = rows_of(text, "Between saves")
  expect text.contains("was at most 400.0 MiB")
  expect changes[0][..2] == ["1 s", "20.0 MiB"] and changes[5][..2] == ["32 s", "144.0 MiB"]
  expect text.contains("Constantly rewritten: 16.0 MiB")
  expect text.contains("Sometimes rewritten: 128.0 MiB") and text.contains("Stable: 256.0 MiB")
  expect text.ends_with(zeros_note(512))
}

test "a page that goes back to zeros is freed" {
  Kernel.processes[a] = with_matrix(sample => (if sample < 17 { "." } else { "0" }).repeat(512))
  text = report_on([a], zero_options)
  expect text.contains("was at most 784.0 MiB") and text.contains("Stable: 256.0 MiB in 1 region")
  expect rows_of(text, "Between saves").all(row => row[1] == "16.0 MiB")
  expect text.ends_with(zeros_note(512))
}

test "a sweep that fills an empty matrix is taken to keep spreading" {
  Kernel.processes[a] =
    with_matrix(sample => sweep(2 * sample, 2 * min(sample, 1), sample).pad_end(512, '0'))
  text = report_on([a], zero_options)
  expect text.contains("was at most 336.0 MiB") and each_save(text) == 336.0
}

// The fake's entries are all as they'd be after a fork, when none is the process's alone.
test "tables that are never written aren't taken for zeros" {
  Kernel.processes[a] = steady([tables(960), rewritten(64)])
  text = report_on([a], zero_options)
  expect text.contains("was at most 1.0 GiB") and text.contains("Stable: 960.0 MiB")
  expect text.contains("save only the changes every 30 min") and text.contains("wins back 5.9 h")
  expect text.ends_with(zeros_note(0))
}

test "zeros count if the kernel can't say where they are" {
  Kernel.processes[a] = steady([rewritten(64), empty_matrix(960)])
  Kernel.can_find_zeros = false
  text = report_on([a], zero_options)
  expect text.contains("was at most 1.0 GiB") and text.contains("Stable: 960.0 MiB")
  expect text.ends_with(zeros_note(0))
}

test "shared and hugetlb pages count even if they're zeros" {
  Kernel.processes[a] = steady([Array { picture: "00", flags: each("sh", "ht", "sh ht") }])
  text = report_on([a], "--skip-zeros", seconds: 2)
  expect text.contains("was at most 2.0 MiB") and text.contains("Constantly rewritten: 2.0 MiB")
  expect text.ends_with(zeros_note(0))
}

fn start_job_with_matrices() {
  segment = Array {
    ..shared_view(1100, 0, 0, 0, "/SYSV00000000 (deleted)"),
    picture: "0".repeat(128),
  }

  Kernel.processes[a] = steady([tables(256), rewritten(16), segment, empty_matrix(512)])
  Kernel.processes[b] = steady([tables(256), rewritten(16), segment, empty_matrix(256)])
}

test "each rank's zeros are left out, but not those of a segment" {
  start_job_with_matrices()
  text = report_on([a, b], zero_options)
  expect text.contains("was at most 672.0 MiB")
  expect rows_of(text, "Between saves").all(row => row[1..3] == ["160.0 MiB", "23.8%"])
  expect rows_of(text, "Process")
    == [row_of("4101", 272, 16), row_of("4102", 272, 16), row_of("shared", 128, 128)]
  expect text.contains("save only the changes every 30 min") and text.contains("wins back 3.1 h")
  expect text.ends_with("It counts as changed.{zeros_note(768)}")
}

test "broken markers give a size and a full plan without the zeros" {
  Kernel.processes[a] = steady([rewritten(64), empty_matrix(960)])
  Kernel.markers = :never_set
  expect run("watch {a} --every 1s --for 32s {zero_options}") == 3 and Kernel.simulation_clears == 0
  text = Stdout.out.utf8_lossy()
  expect text.contains("no estimate of change") and text.contains("is now 64.0 MiB")
  expect rows_of(text, "Style") == [["full", "20 min", "64.0 MiB", "64.0 MiB", "2.5 h"]]
  expect text.ends_with("2.5 h\n{zeros_note(960)}")
}

test "a process that ends before its zeros are found doesn't have them counted as data" {
  Kernel.processes[a] = FakeProcess { ..steady([empty_matrix(8)]), exits_after_scan: true }
  Kernel.markers = each(Markers.working, Markers.never_set)
  expect run("watch {a} --every 1s --for 32s {zero_options}") == 1
    and not Stdout.out.contains("MiB")
  expect Log.lines.any(line => line.contains("process 4101 isn't running"))
}

// In each sample, the matrix has the first picture for this many of the kernel's answers.
fn with_changing_matrix(first: Str, answers: Int, then: Str) -> FakeProcess {
  arrays = ".".repeat(256) + "w".repeat(16)
  (before, after) = (one_mapping(arrays + first), one_mapping(arrays + then))
  later = List.filled(answers - 1, before) + [after]
  FakeProcess { steps: List.filled(33, Snapshot { ..before, later }) }
}

test "an empty matrix isn't data, at whatever moment it's freed" {
  Kernel.processes[a] = with_changing_matrix("0".repeat(960), each(1..=5), " ".repeat(960))
  text = report_on([a], zero_options)
  expect text.contains("was at most 272.0 MiB")
  expect rows_of(text, "Between saves").all(row => row[1] == "16.0 MiB" and row[3] == "16.0 MiB")
  expect text.contains("save only the changes every 15 min") and text.contains("wins back 3.1 h")
  expect text.ends_with(zeros_note(0)) or text.ends_with(zeros_note(960))
}

test "with broken markers, an empty matrix isn't data, at whatever moment it's freed" {
  Kernel.processes[a] = with_changing_matrix("0".repeat(960), each(1..=5), " ".repeat(960))
  Kernel.markers = :never_set
  expect run("watch {a} --every 1s --for 32s {zero_options}") == 3
    and Stdout.out.contains("is now 272.0 MiB")
}

test "just the pages of data count, however the others flicker while they're read" (ways: Flicker) {
  Kernel.processes[a] = flickering(ways)
  Kernel.is_privileged = each(false, true)
  text = report_on([a], "--skip-zeros", seconds: 2)
  expect text.contains("was at most 4.0 MiB") and text.contains("Stable: 4.0 MiB in 4 regions")
  expect rows_of(text, "Between saves").all(row => row[3] == "0 B")
}

test "the note on zeros has the job's most in one whole sample, and not a sum of each rank's" {
  Kernel.processes[a] = with_matrix(sample => ["000", "0ww", "00.", "000000"][min(sample, 3)])
  Kernel.processes[b] = with_matrix(sample => if sample == 0 { ".." } else { "00" })
  Kernel.processes[b].steps.truncate(3)
  expect report_on([a, b], zero_options).ends_with(zeros_note(4))
}

test "zeros count once in the note if smaps lists their mapping twice" {
  Kernel.processes[a] =
    steady([Array { picture: "00", sizes: "Rss: 0 kB" }, Array { picture: "000w" }])
  text = report_on([a], "--skip-zeros", seconds: 1)
  expect text.contains("was at most 1.0 MiB") and text.ends_with(zeros_note(3))
}

test "zeros that wouldn't have counted anyway aren't in the note" {
  hidden = Array { picture: "00", is_accessible: false, sizes: "Rss: 0 kB" }
  Kernel.processes[a] = steady([hidden, Array { at: 18, picture: "0w" }])
  expect report_on([a], "--skip-zeros", seconds: 1).ends_with(zeros_note(1))
}

test "data that's freed during a sample isn't in the note on zeros" {
  Kernel.processes[a] = with_changing_matrix("w".repeat(960), each(1..=5), " ".repeat(960))
  expect report_on([a], zero_options).ends_with(zeros_note(0))
}

test "with broken markers, the note on a job's zeros follows whatever else is said" {
  (options, before) = each(
    ("", "is now 672.0 MiB."),
    ("--disk-speed 1kB --failure-every 1m", "Saving takes too long."),
  )

  start_job_with_matrices()
  Kernel.markers = :never_set
  expect run("watch {a} {b} --skip-zeros {options}") == 3
  expect Stdout.out.ends_with("{before}\n{zeros_note(768)}")
}
