// The self-test, and the report that's given if it fails (rule 4).
import ../kernel { FakeProcess, Kernel, Markers }
import ../main { run }
import ./processes {
  a, b, c, d, small_simulation, start_job_with_segment, start_uneven_job, with_heap,
}
import ./reports { crawling_disk, rows_of, usual_disk }

with main

test "the self-test passes markers that work" {
  expect run("self-test") == 0 and Stdout.out == "The page-written markers work.\n"
}

test "the self-test catches each way for the markers to be broken" {
  (markers, reason) = each(
    (Markers.never_set, "weren't marked"),
    (Markers.blank, "weren't marked"),
    (Markers.blank_unless_written, "didn't read as clean"),
    (Markers.never_cleared, "didn't read as clean"),
    (Markers.cleared_once, "didn't read as clean"),
    (Markers.set_in_pairs, "didn't read as clean"),
    (Markers.forbidden, "denied"),
  )

  Kernel.markers = markers
  expect run("self-test") == 3 and Stdout.out.contains(reason)
}

test "broken markers give no estimate of change" {
  Kernel.markers = each(Markers.all.filter(markers => markers is not :working))
  Kernel.processes[a] = with_heap(["..", "w.", "w."])
  expect run("watch {a} --for 20s") == 3
  expect Stdout.out.contains("no estimate of change") and not Stdout.out.contains("%")
  expect Kernel.simulation_clears == 0
}

test "broken markers still allow a plan for full checkpoints" {
  Kernel.markers = :forbidden
  Kernel.processes[a] = with_heap([".........."])
  expect run("watch {a} {crawling_disk}") == 3
  expect Stdout.out == """
    The page-written markers don't work here: access to them is denied.
    So no estimate of change is made.
    The state, which a full checkpoint saves, is now 10.0 MiB.

    Style  Best interval  Each save   On disk  Lost per week
    full             4 h   10.0 MiB  10.0 MiB         13.3 h

    """
}

test "without markers, the state still has every kind of page" {
  Kernel.markers = :never_set
  Kernel.processes[a] = with_heap(["w. ?"])
  expect run("watch {a} --disk-speed 1kB --failure-every 1m") == 3
  expect Stdout.out.contains("is now 3.0 MiB") and Stdout.out.contains("Almost no work")
}

test "broken markers still give the job's size and a full plan" {
  start_job_with_segment()
  Kernel.markers = :never_set
  expect run("watch {a} {b} {c} {d} --every 1s --for 32s {usual_disk}") == 3
    and Kernel.simulation_clears == 0
  text = Stdout.out.utf8_lossy()
  expect text.contains("no estimate of change") and text.contains("is now 1.3 GiB")
  expect rows_of(text, "Style") == [["full", "1.5 h", "1.3 GiB", "1.3 GiB", "10.9 h"]]
}

test "with broken markers, a thread's ID alone gives its process's size" {
  Kernel.processes[a] = FakeProcess { ..small_simulation(), is_thread: each(false, true) }
  Kernel.markers = :never_set
  expect run("watch {a}") == 3 and Stdout.out.contains("is now 272.0 MiB")
}

test "broken markers don't let a thread's ID add its process's size again" {
  start_uneven_job()
  Kernel.processes[b].is_thread = true
  Kernel.markers = :never_set
  expect run("watch {a} {b}") == 1 and not Stdout.out.contains("is now")
  expect Log.lines.any(line => line.contains("4102 is a thread"))
}
