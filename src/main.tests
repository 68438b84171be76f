// The command line. tests/ has a file for each of the whole tool's other topics.
import ./kernel { Kernel }
import ./tests/processes { a, b, small_simulation, start_uneven_job }
import ./tests/reports { rows_of }

with main

test "refuses a bad command line" {
  expect run(each("watch", "watch 0", "watch {a} --every 0s", "watch {a} --every 1m --for 10s"))
    == 2
}

test "refuses a machine that's half described, or impossible" {
  options = each(
    "--disk-speed 1GB",
    "--failure-every 2d",
    "--disk-speed 0 --failure-every 2d",
    "--disk-speed 10Gb/s --failure-every 2d",
    "--disk-speed 1GB --failure-every 0s",
    "--fixed-cost=-1s",
  )

  expect run("watch {a} {options}") == 2
}

test "refuses a negative number of regions" {
  Kernel.processes[a] = small_simulation()
  expect run("watch {a} --every 1s --for 2400ms --regions=-1") == 2 and Stdout.out == ""
}

test "an ID can't be given twice" {
  start_uneven_job()
  expect run("watch {a} {b} {each("4101", "4102", "04101")}") == 2 and Kernel.simulation_clears == 0
}

test "a disk's speed can be in MB, MB/s, bytes or MiB" {
  (speed, lost) =
    each(("8MB", "4.9 h"), ("8MB/s", "4.9 h"), ("8000000", "4.9 h"), ("8MiB", "4.8 h"))
  Kernel.processes[a] = small_simulation()
  Kernel.markers = :never_set
  expect run("watch {a} --failure-every 1d --disk-speed {speed}") == 3
  expect rows_of(Stdout.out.utf8_lossy(), "Style")
    == [["full", "45 min", "272.0 MiB", "272.0 MiB", lost]]
}
