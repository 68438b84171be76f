// What counts as changed, in the table and the regions (rules 1 and 2).
import ../kernel { Array, FakeProcess, Kernel, snapshot_of }
import ../main { run }
import ./processes { a, one_mapping, simulation, small_simulation, tables, with_heap }

with main

test "reports the change over each interval, and where it is" {
  Kernel.processes[a] = with_heap(simulation)
  expect run("watch {a} --for 40s") == 0
  expect Stdout.out == """
    Watched process 4101 for 40 s, in 4 samples of 10 s.
    Its state, which a full checkpoint saves, was at most 10.0 MiB.

    Between saves  Changed  Of the state  At most
             10 s  4.0 MiB         34.2%  4.0 MiB
             20 s  5.0 MiB         48.3%  5.0 MiB
             40 s  7.0 MiB         70.0%  7.0 MiB

    Constantly rewritten: 2.0 MiB in 1 region
         2.0 MiB  000001000000-000001200000  [heap]
    Sometimes rewritten: 5.0 MiB in 2 regions
         4.0 MiB  000001200000-000001600000  [heap]
         1.0 MiB  000001900000-000001a00000  [heap]
    Stable: 3.0 MiB in 1 region
         3.0 MiB  000001600000-000001900000  [heap]

    """
}

test "--regions 0 gives the totals and no addresses" {
  Kernel.processes[a] = small_simulation()
  expect run("watch {a} --every 1s --for 2400ms --regions 0") == 0
  expect Stdout.out.ends_with("""

    Constantly rewritten: 16.0 MiB in 1 region
    Sometimes rewritten: 0 B in 0 regions
    Stable: 256.0 MiB in 1 region

    """)
}

test "a mapping that's made during the watch has changed, and is listed by its own name" {
  late = Array { at: 17, picture: "..", name: "/late\u{1b}[2J", inode: 7 }
  Kernel.processes[a] = FakeProcess {
    steps: [snapshot_of([tables(1)]), snapshot_of([tables(1), late])],
  }

  expect run("watch {a} --for 10s") == 0
  expect Stdout.out.contains(
    "rewritten: 2.0 MiB in 1 region\n     2.0 MiB  000001100000-000001300000  /late"
  )
  expect Stdout.out.ends_with("000001000000-000001100000  [anonymous]\n")
  expect not Stdout.out.has(0x1b)
}

// smaps leaves a page that has only been read out of Rss, since it's the kernel's page of zeros.
test "the first write to an array of zeros changes just its own page" {
  only_read = snapshot_of([Array { picture: "....", sizes: "Rss: 0 kB" }])
  Kernel.processes[a] = FakeProcess { steps: [only_read, one_mapping("w...")] }
  expect run("watch {a} --for 10s") == 0
  expect Stdout.out.contains("rewritten: 1.0 MiB") and Stdout.out.contains("Stable: 3.0 MiB")
}
