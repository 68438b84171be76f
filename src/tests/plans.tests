// The two plans, and which is recommended (rules 6 and 11).
import ../helpers { picture_of }
import ../kernel { Kernel }
import ../main { run }
import ./processes { Steps, a, simulation, with_heap, with_scratch }
import ./reports { amount, crawling_disk, each_save, machines, report_on, rows_of, slow_disk }

with main

test "recommends saving the changes when the same few pages are rewritten" {
  Kernel.processes[a] = with_heap(List.filled(5, "w........."))
  expect run("watch {a} --for 40s {crawling_disk}") == 0
  expect Stdout.out.ends_with("""
    Style        Best interval  Each save   On disk  Lost per week
    full                   4 h   10.0 MiB  10.0 MiB         13.3 h
    incremental          1.5 h    1.0 MiB  29.0 MiB          5.9 h

    Recommended: save only the changes every 1.5 h, and everything once in 20 saves.
    That wins back 7.3 h a week.
    The change over 1.5 h is extrapolated. Watch for longer to measure it.

    """)
}

test "an array that's never freed is all that each save writes" {
  Kernel.processes[a] = with_heap(List.filled(33, ".".repeat(256) + "w".repeat(64)))
  text = report_on([a], slow_disk)
  expect each_save(text) == 64.0
  expect text.contains("save only the changes every 45 min") and text.contains("wins back 4.5 h")
}

test "recommends saving everything when the change keeps spreading" {
  Kernel.processes[a] = with_heap(simulation)
  expect run("watch {a} --for 40s {crawling_disk}") == 0
  expect Stdout.out.contains("Recommended: save everything every 4 h.")
}

test "recommends nothing if no plan would get work done" {
  Kernel.processes[a] = with_heap(simulation)
  expect run("watch {a} --for 40s --disk-speed 1kB --failure-every 1m") == 0
  expect Stdout.out.contains("Almost no work") and not Stdout.out.contains("Recommended")
}

test "a fast disk isn't blamed when the fixed cost is what's too long" {
  Kernel.processes[a] = with_heap(simulation)
  expect run("watch {a} --for 40s --disk-speed 1TB --failure-every 1m --fixed-cost 1h") == 0
  expect Stdout.out.contains("Almost no work") and not Stdout.out.contains("disk is too slow")
}

// By Young's rule, the interval is the root of twice the cost times the time between failures.
test "the fixed cost sets the interval when writing takes no time" {
  (cost, interval) = each(("2s", "10 min"), ("75s", "1 h"))
  Kernel.processes[a] = with_heap(["w", "w"])
  text = report_on([a], "--disk-speed 1TB --failure-every 1d --fixed-cost {cost}")
  expect rows_of(text, "Style")[0][1] == interval
}

test "an array that's freed in the first sample is still part of the largest state" {
  Kernel.processes[a] = with_heap([".".repeat(256), "w", "w"])
  text = report_on([a], slow_disk)
  expect text.contains("was at most 256.0 MiB") and rows_of(text, "Style")[0][2] == "256.0 MiB"
}

test "an array that's freed as the run winds up still has to be saved" {
  var steps = List.filled(32, ".".repeat(256) + "w".repeat(64))
  steps.push(".".repeat(256))
  Kernel.processes[a] = with_heap(steps)
  text = report_on([a], slow_disk)
  expect rows_of(text, "Between saves")[0][1] == "62.0 MiB"
  expect 62.0 <= each_save(text) <= 64.0
}

test "scratch that's gone at the last sample still has to be saved" {
  Kernel.processes[a] = with_heap(with_scratch(tables: 256, scratch: 256, period: 4, samples: 32))
  text = report_on([a], slow_disk)
  changes = rows_of(text, "Between saves")
  expect changes[0][..2] == ["1 s", "192.0 MiB"] and changes[5][..2] == ["32 s", "0 B"]
  expect rows_of(text, "Style")[0] == ["full", "2 h", "512.0 MiB", "512.0 MiB", "13.4 h"]
  expect 192.0 <= each_save(text) <= 256.0
  expect text.contains("Recommended: save only the changes")
}

test "a state that's nearly all scratch is saved in full" {
  Kernel.processes[a] = with_heap(with_scratch(tables: 8, scratch: 504, period: 8, samples: 32))
  text = report_on([a], slow_disk)
  expect 441.0 <= each_save(text) <= 504.0
  expect text.contains("Recommended: save everything every 2 h.")
}

test "a save is never less than what changed in a shorter time" (steps: Steps) {
  Kernel.processes[a] = with_heap(steps.map(picture_of))
  text = report_on([a], each(machines))
  interval = amount(rows_of(text, "Style")[1][1])
  for row in rows_of(text, "Between saves") {
    if amount(row[0]) <= interval { expect each_save(text) >= amount(row[1]) }
  }
}
