// Several processes are reported as one job.
import ../kernel { FakeProcess, Kernel, snapshot_of }
import ../main
import ./processes { a, b, c, d, rewritten, shared_view, start_uneven_job, steady, tables }
import ./reports { report_on, row_of, rows_of }

with main

test "a job's plan is for all of its ranks, however uneven" {
  start_uneven_job()
  text = report_on([a, b, c, d])
  expect text.starts_with("""
    Watched 4 processes for 32 s, in 32 samples of 1 s.
    Their state, which a full checkpoint saves, was at most 1.0 GiB.
    """)
  expect rows_of(text, "Between saves").all(row => row[1..3] == ["208.0 MiB", "20.3%"])
  expect rows_of(text, "Process") == [
    ["4101", "784.0 MiB", "16.0 MiB"],
    ["4102", "80.0 MiB", "64.0 MiB"],
    ["4103", "80.0 MiB", "64.0 MiB"],
    ["4104", "80.0 MiB", "64.0 MiB"],
  ]

  [full, incremental] = rows_of(text, "Style") else panic("there are two plans")
  expect full[1] == "1.5 h" and full[4] == "9.5 h" and incremental[2] == "208.0 MiB"
  expect text.contains("save only the changes every 45 min") and text.contains("wins back 4.1 h")
}

test "the largest state and change are the job's, and not a sum of each rank's" {
  for rank, pid in [a, b] {
    steps = List.filled_by(33, sample => {
      snapshot_of(if sample % 2 == rank { [tables(256)] } else { [tables(256), rewritten(256)] })
    })

    Kernel.processes[pid] = FakeProcess { steps }
  }

  text = report_on([a, b])
  expect text.contains("was at most 768.0 MiB")
  expect rows_of(text, "Process") == [row_of("4101", 512, 128), row_of("4102", 512, 128)]
  expect rows_of(text, "Between saves").all(row => row[1] == "256.0 MiB" and row[3] == "256.0 MiB")
  expect text.contains("save only the changes every 45 min") and text.contains("wins back 2.5 h")
}

test "256 processes each get a row" {
  pids = List.filled_by(256, rank => 900 + rank)
  for pid in pids {
    Kernel.processes[pid] = steady([tables(2), shared_view(32, 3, inode: 7)])
  }

  text = report_on(pids, "", seconds: 2)
  expect rows_of(text, "Process")
    == pids.map(pid => row_of("{pid}", 2, 0)) + [row_of("shared", 3, 3)]
  expect text.contains("was at most 515.0 MiB") and text.contains("\n     3.0 MiB   900  0000")
}
