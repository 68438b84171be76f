// Shared memory is never stable, and each of its pages counts once (rules 5 and 12).
import ../kernel { Array, FakeProcess, Kernel, snapshot_of }
import ../main { run }
import ./processes {
  a, b, c, d, gpu_view, shared_view, start_job_with_segment, steady, tables, with_heap,
}
import ./reports { report_on, row_of, rows_of }

with main

test "no kind of memory whose markers miss writes is called stable" {
  (sizes, flags, picture) = each(
    ("Private_Hugetlb: 2048 kB", "ht", ".."),
    ("Shared_Hugetlb: 2048 kB", "sh ht", ".."),
    ("Rss: 2048 kB", "sh io", ".."),
    ("Rss: 2048 kB", "sh pf", ".."),
    ("Rss: 2048 kB", "sh", "??"),
    ("Rss: 2048 kB", "sh", ".."),
  )

  Kernel.processes[a] = steady([Array { picture, sizes, flags }])
  expect run("watch {a} --for 20s") == 0
  expect Stdout.out.contains("Constantly rewritten: 2.0 MiB") and Stdout.out.contains("Stable: 0 B")
}

test "memory that was shared as the watch began isn't stable" {
  Kernel.processes[a] = with_heap(["??.", "...", "..."])
  expect run("watch {a} --for 20s") == 0
  expect Stdout.out.contains("Sometimes rewritten: 2.0 MiB")
  expect Stdout.out.contains("Stable: 1.0 MiB")
  expect Stdout.out.contains("Note: 2.0 MiB is shared")
}

test "a shared page that's mapped twice counts once, and is listed at its first address" {
  first = Array { ..shared_view(16, 3, inode: 7), picture: "? ?" }
  Kernel.processes[a] = steady([first, shared_view(19, 3, inode: 7, offset: 1)])
  expect run("watch {a} --for 10s") == 0
  expect Stdout.out.contains("was at most 4.0 MiB")
    and Stdout.out.contains("Note: 4.0 MiB is shared")
  expect Stdout.out.contains("""
    Constantly rewritten: 4.0 MiB in 4 regions
         1.0 MiB  000001000000-000001100000  /window
         1.0 MiB  000001200000-000001300000  /window
         1.0 MiB  000001300000-000001400000  /window
    """)
}

test "a shared page is the same page after its mapping moves" {
  steps = [16, 16, 17].map(at => snapshot_of([shared_view(at, 1, inode: 7)]))
  Kernel.processes[a] = FakeProcess { steps }
  expect run("watch {a} --for 20s") == 0
  expect Stdout.out.contains("Constantly rewritten: 1.0 MiB")
}

test "a segment that four ranks hold at four addresses counts once" {
  start_job_with_segment()
  text = report_on([a, b, c, d])
  expect text.contains("was at most 1.3 GiB") and text.contains("Note: 256.0 MiB is shared")
  expect rows_of(text, "Between saves").all(row => row[1..3] == ["320.0 MiB", "23.8%"])
  expect text.contains("""
    320.0 MiB

    Process  State at most  Changed per sample
       4101      272.0 MiB            16.0 MiB
       4102      272.0 MiB            16.0 MiB
       4103      272.0 MiB            16.0 MiB
       4104      272.0 MiB            16.0 MiB
     shared      256.0 MiB           256.0 MiB

    Constantly rewritten: 320.0 MiB in 5 regions
       256.0 MiB  4101  000044c00000-000054c00000  /SYSV00000000 (deleted)
        16.0 MiB  4101  000040000000-000041000000  [anonymous]
        16.0 MiB  4102  000040000000-000041000000  [anonymous]
    Sometimes rewritten: 0 B in 0 regions
    Stable: 1.0 GiB in 4 regions
    """)
  expect text.contains("save only the changes every 45 min") and text.contains("wins back 4.1 h")
}

test "a segment in another container is another segment, though a file is the same file" {
  (name, size) = each(("/SYSV00000000 (deleted)", "8.0 MiB"), ("/dev/shm/window", "4.0 MiB"))
  for pid in [a, b, c] {
    Kernel.processes[pid] = steady([shared_view(16, 4, inode: 7, name: name)])
  }

  Kernel.processes[b].ipc_namespace = 2
  expect report_on([a, b, c]).contains("was at most {size}")
}

test "a shared page is listed under the first process given, and a name doesn't make it the same" {
  Kernel.processes[a] = steady([tables(8), shared_view(256, 48, inode: 7)])
  Kernel.processes[b] = steady([tables(8), shared_view(512, 48, inode: 7, offset: 16)])
  Kernel.processes[c] = steady([tables(8), shared_view(256, 16, inode: 8)])
  (pids, first, second) = each(
    ([a, b, c], "4101  000010000000-000013000000", "4102  000022000000-000023000000"),
    ([b, a, c], "4102  000020000000-000023000000", "4101  000010000000-000011000000"),
  )

  text = report_on(pids)
  expect text.contains("was at most 104.0 MiB")
  expect rows_of(text, "Process")
    == pids.map(pid => row_of("{pid}", 8, 0)) + [row_of("shared", 80, 80)]
  expect text.contains("""
    Constantly rewritten: 80.0 MiB in 3 regions
        48.0 MiB  {first}  /window
        16.0 MiB  {second}  /window
        16.0 MiB  4103  000010000000-000011000000  /window
    """)
}

// Pages are numbered 2^20 at a time, and an offset can have 63 bits.
test "a view can be anywhere in its file" {
  offset = each(1 << 20, (1 << 43) - 8)
  Kernel.processes[a] = steady([shared_view(16, 4, inode: 7, offset: offset - 2)])
  Kernel.processes[b] =
    steady([shared_view(16, 3, inode: 7, offset: offset), shared_view(32, 2, inode: 7)])
  expect report_on([a, b]).contains("""
    Constantly rewritten: 7.0 MiB in 3 regions
         4.0 MiB  4101  000001000000-000001400000  /window
         2.0 MiB  4102  000002000000-000002200000  /window
         1.0 MiB  4102  000001200000-000001300000  /window
    """)
}

test "a device's pages count for each process, and the note names the first that has one" {
  Kernel.processes[a] = steady([tables(1)])
  for pid in [b, c] { Kernel.processes[pid] = steady([gpu_view(16, 2)]) }
  text = report_on([a, c, b])
  expect text.contains("was at most 5.0 MiB") and text.contains("Note: Process 4103 uses /dev/gpu.")
  expect rows_of(text, "Process")[1..]
    == [row_of("4103", 0, 0), row_of("4102", 0, 0), row_of("shared", 4, 4)]
}
