// How a watch is refused, paced and ended (rules 7, 13 and 14).
import sim
import ../kernel { Array, FakeProcess, Fate, Kernel, snapshot_of }
import ../main { run }
import ./processes {
  a, b, c, d, rewritten, simulation, small_simulation, start_uneven_job, steady, tables, with_heap,
}
import ./reports { report_on, row_of, rows_of, usual_disk }

with main

test "a process that another run has locked is refused, and its markers are left alone" {
  Kernel.processes[7] = FakeProcess { steps: [snapshot_of([])], is_busy: true }
  expect run("watch 7") == 1 and Kernel.simulation_clears == 0
  expect Log.lines.any(line => line.contains("another run is already watching process 7"))
}

test "a thread's ID is refused" {
  Kernel.processes[a] = FakeProcess { ..small_simulation(), is_thread: true }
  expect run("watch {a}") == 1 and Log.lines.any(line => line.contains("4101 is a thread"))
}

test "one process that's refused refuses the job, before any markers are cleared" {
  start_uneven_job()
  Kernel.processes[5] = FakeProcess { ..steady([tables(1)]), is_busy: true }
  Kernel.processes[6] = FakeProcess { ..steady([tables(1)]), is_thread: true }
  Kernel.processes[8] = FakeProcess { steps: [] }
  Kernel.processes[9] = steady([Array { picture: ".", sizes: "x-y rw-p" }])
  (pid, message) = each(
    (1, "access to process 1 is denied"),
    (5, "another run is already watching process 5"),
    (6, "6 is a thread"),
    (7, "process 7 isn't running"),
    (8, "process 8 isn't running"),
    (9, "smaps for process 9: x-y"),
  )

  pids = each("{pid} {a} {b}", "{a} {pid} {b}", "{a} {b} {pid}")
  expect run("watch {pids}") == 1 and Stdout.out == "" and Kernel.simulation_clears == 0
  expect Log.lines.any(line => line.contains(message))
}

test "a watch ends with the sample that ends closest to its length" {
  (total, samples) = each(("2400ms", 2), ("2600ms", 3))
  Kernel.processes[a] = small_simulation()
  expect run("watch {a} --every 1s --for {total}") == 0
  text = Stdout.out.utf8_lossy()
  expect text.contains("for {samples} s, in {samples} samples of 1 s")
  rows = rows_of(text, "Between saves")
  expect rows.size == samples
  for at, row in rows { expect row == ["{at + 1} s", "16.0 MiB", "5.9%", "16.0 MiB"] }
}

test "a scan's time counts toward its sample, and a slow one is followed by as long a rest" {
  sim.set_max_delay(0s)
  (scan_ms, summary) = each((2000, "in 4 samples of 10 s"), (10_000, "in 2 samples of 20 s"))
  Kernel.processes[a] = FakeProcess { ..with_heap(simulation), scan_ms }
  expect run("watch {a} --for 40s") == 0
  expect Stdout.out.contains(summary) and Stdout.out.contains("Raise --every")
}

test "Ctrl-C reports the samples so far" {
  Kernel.processes[a] = with_heap(simulation)
  Signals.after(25s, each(:int, :term))
  expect run("watch {a}") == 0
  expect Stdout.out.contains("in 2 samples")
    and Stdout.out.contains("Note: The watch was interrupted")
}

test "a process that ends is reported up to its last whole sample" {
  Kernel.processes[a] = with_heap(simulation)
  expect run("watch {a}") == 0
  expect Stdout.out.contains("in 4 samples") and Stdout.out.contains("70.0%")
  expect Stdout.out.contains("Note: The process ended")
}

test "a process that starts a setuid program is reported up to then" {
  Kernel.processes[a] = with_heap(simulation)
  Kernel.fate = :starts_setuid_program
  expect run("watch {a}") == 0
  expect Stdout.out.contains("in 4 samples") and Stdout.out.contains("started another program")
}

test "a sample that one rank doesn't last through is left out for all" {
  start_uneven_job()
  Kernel.processes[a].steps[6] = snapshot_of([Array { picture: "w".repeat(768) }, rewritten(16)])
  Kernel.processes[c].steps.truncate(6)
  Kernel.fate = each(Fate.all.filter(fate => fate is not :denies_access))
  text = report_on([a, b, c, d])
  expect text.contains("in 5 samples") and text.contains("Stable: 816.0 MiB")
  expect rows_of(text, "Between saves").all(row => row[1] == "208.0 MiB")
  expect rows_of(text, "Process")[0] == row_of("4101", 784, 16)
  expect text.contains("Note: Process 4103 ended, or started another program")
}

test "a process that's still running isn't said to have ended when access is lost" {
  Kernel.processes[a] = with_heap(simulation)
  Kernel.fate = :denies_access
  expect run("watch {a}") == 1 and Stdout.out == ""
  expect Log.lines.any(line => line.contains("access to process 4101 is denied"))
}

test "there's no report without a sample" {
  (command_line, message) = each(
    ("watch {a} --every 1s", "process 4101 ended before the first sample"),
    ("watch {a}", "interrupted before the first sample"),
    ("watch 7", "process 7 isn't running"),
    ("watch 1", "access to process 1 is denied"),
  )

  Kernel.processes[a] = with_heap(["ww"])
  Signals.after(5s, :int)
  expect run(command_line) == 1 and Stdout.out == ""
  expect Log.lines.any(line => line.contains(message))
}

test "there's no report if a rank ends before the first sample, or access to it is lost" {
  (steps, fate, message) = each(
    (1, Fate.exits, "process 4103 ended before the first sample"),
    (6, Fate.denies_access, "access to process 4103 is denied"),
  )

  start_uneven_job()
  Kernel.processes[c].steps.truncate(steps)
  Kernel.fate = fate
  expect run("watch {a} {b} {c} {d} --every 1s --for 32s {usual_disk}") == 1 and Stdout.out == ""
  expect Log.lines.any(line => line.contains(message))
}
