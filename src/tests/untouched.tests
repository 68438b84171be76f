// Write-protected space that was never touched isn't state, but data in swap is (rules 2 and 16).
import ../kernel { Array, FakeProcess, Kernel, Markers, Snapshot }
import ../main { run }
import ./processes { Flicker, a, b, flickering, matrix, one_mapping, small_simulation, steady }
import ./reports {
  nothing_changed, report_on, row_of, rows_of, usual_disk, zero_options, zeros_note,
}

with main

test "untouched space isn't state once it's write-protected" {
  Kernel.processes[a] = steady([Array { picture: ".".repeat(64).pad_end(16 << 10, 'p') }])
  Kernel.is_privileged = each(false, true)
  Kernel.can_find_zeros = each(true, false)
  (markers, exit_code) = each((Markers.working, u8(0)), (Markers.never_set, u8(3)))
  Kernel.markers = markers
  options = each(usual_disk, zero_options)
  expect run("watch {a} --every 1s --for 32s {options}") == exit_code
  text = Stdout.out.utf8_lossy()
  expect rows_of(text, "Style")[0] == ["full", "20 min", "64.0 MiB", "64.0 MiB", "2.5 h"]
  if options == zero_options { expect text.ends_with(zeros_note(0)) }
}

test "without --skip-zeros, untouched space doesn't count however it flickers" (ways: Flicker) {
  Kernel.processes[a] = flickering(ways, zeros: "p")
  Kernel.is_privileged = each(false, true)
  text = report_on([a], "", seconds: 2)
  expect text.contains("was at most 4.0 MiB") and text.contains("Stable: 4.0 MiB in 4 regions")
}

test "write-protected pages in swap are state" {
  Kernel.processes[a] = steady([Array { picture: ".".repeat(32) + "s".repeat(32) }])
  Kernel.is_privileged = each(false, true)
  text = report_on([a], each(usual_disk, zero_options))
  expect text.contains("was at most 64.0 MiB") and text.contains("Stable: 64.0 MiB in 1 region")
}

test "untouched space counts only in a mapping with swap, and if entries don't say where pages are" {
  Kernel.processes[a] = steady([Array { picture: ".spp" }, matrix(".pppppppp")])
  (is_privileged, size) = each((false, "5.0 MiB"), (true, "3.0 MiB"))
  Kernel.is_privileged = is_privileged
  expect report_on([a], each(usual_disk, zero_options)).contains("was at most {size}")
}

type Answer = Int where 0 <= it <= 10

// A page of data is away from RAM between two of the kernel's answers, or for just one.
type Trip = to_swap(Answer, Answer) | moved(Answer)

fn Trip.letter(self, answer: Int) -> Str {
  match self {
    :to_swap(from, to) if from <= answer < to => "s"
    :moved(at) if answer == at => "m"
    else => "."
  }
}

test "a written page is never left out, whenever it leaves RAM" (trips: [[Trip; 3]; 3]) {
  steps = trips.map(pages => {
    moments = List.filled_by(12, at => one_mapping(pages.map(trip => trip.letter(at)).join("")))
    Snapshot { ..moments[0], later: moments[1..] }
  })

  Kernel.processes[a] = FakeProcess { steps }
  Kernel.is_privileged = each(false, true)
  text = report_on([a], each("", "--skip-zeros"), seconds: 2)
  expect text.contains("was at most 3.0 MiB") and text.contains("Stable: 3.0 MiB")
}

// Its one mapping has 64 MiB of tables, 32 MiB that it has only read, and then untouched space.
fn partly_touched() -> FakeProcess {
  steady([Array { picture: ".".repeat(64) + "0".repeat(32) + "p".repeat(160) }])
}

test "a mapping that's read twice has its data and its zeros counted once" {
  (option, size, end) = each(("--skip-zeros", "64.0 MiB", zeros_note(32)), ("", "96.0 MiB", "\n"))
  Kernel.processes[a] = partly_touched()
  text = report_on([a], option, seconds: 4)
  expect text.contains("was at most {size}") and text.contains("Stable: {size} in 1 region")
  expect text.ends_with("{nothing_changed}{end}")
}

test "with broken markers, a mapping that's read twice still counts once" {
  Kernel.processes[a] = partly_touched()
  Kernel.markers = :never_set
  expect run("watch {a} --every 1s --for 4s --skip-zeros") == 3
  expect Stdout.out.ends_with("is now 64.0 MiB.\n{zeros_note(32)}")
}

test "a rank that's read twice counts once in its job" {
  Kernel.processes[a] = partly_touched()
  Kernel.processes[b] = small_simulation()
  text = report_on([a, b], "--skip-zeros", seconds: 4)
  expect text.contains("was at most 336.0 MiB") and text.contains("Stable: 320.0 MiB in 2 regions")
  expect rows_of(text, "Between saves").all(row => row[1..3] == ["16.0 MiB", "4.8%"])
  expect rows_of(text, "Process") == [row_of("4101", 64, 0), row_of("4102", 272, 16)]
  expect text.ends_with(zeros_note(32))
}
