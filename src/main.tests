// These tests run the real main against a fake kernel.
import sockets { FakeSignals }
import system { FakeEnv, FakeLog, FakeStdout }
import unix { FakeStderr }
import ./kernel { FakeKernel, Kernel, Markers }

with Kernel = FakeKernel.new(),
  Signals = FakeSignals.new(),
  Stderr = FakeStderr.new(),
  Env = FakeEnv.new(),
  Log = FakeLog.new(),
  Stdout, Console = FakeStdout.new()

fn run(command_line: Str) -> u8 {
  Env.arguments = command_line.words().map(word => "{word}")
  main()
}

test "the self-test passes markers that work" {
  expect run("self-test") == 0 and Stdout.out == "The page-written markers work.\n"
}

test "the self-test catches each way for the markers to be broken" {
  (markers, reason) = each(
    (Markers.never_set, "weren't marked"),
    (Markers.never_cleared, "didn't read as clean"),
    (Markers.cleared_once, "didn't read as clean"),
    (Markers.set_in_pairs, "didn't read as clean"),
    (Markers.forbidden, "denied"),
  )

  Kernel.markers = markers
  expect run("self-test") == 3 and Stdout.out.contains(reason)
}

test "broken markers give no estimate of change" {
  Kernel.markers = each(Markers.all.filter(markers => markers is not :working))
  Kernel.steps = ["..", "w.", "w."]
  expect run("watch 42 --for 20s") == 3
  expect Stdout.out.contains("no estimate of change") and not Stdout.out.contains("%")
  expect Kernel.simulation_clears == 0
}

// Two pages are always rewritten, a sweep passes over four, and one is mapped late.
const simulation: List<Text> = ["wwwwwwwww", "www......", "ww.w.....", "ww..w.....", "ww...w...."]

test "reports the change over each interval, and where it is" {
  Kernel.steps = simulation
  expect run("watch 42 --for 40s") == 0
  expect Stdout.out == """
    Watched process 42 for 40 s, in 4 samples of 10 s.
    Its state, which a full checkpoint saves, was at most 10.0 MiB.

    Between saves  Changed  Of the state  At most
             10 s  4.0 MiB         34.2%  4.0 MiB
             20 s  5.0 MiB         48.3%  5.0 MiB
             40 s  7.0 MiB         70.0%  7.0 MiB

    Constantly rewritten: 2.0 MiB in 1 region
         2.0 MiB  000001000000-000001200000  [heap]
    Sometimes rewritten: 5.0 MiB in 2 regions
         4.0 MiB  000001200000-000001600000  [heap]
         1.0 MiB  000001900000-000001a00000  [heap]
    Stable: 3.0 MiB in 1 region
         3.0 MiB  000001600000-000001900000  [heap]

    """
}

test "a process that ends is reported up to its last whole sample" {
  Kernel.steps = simulation
  expect run("watch 42") == 0
  expect Stdout.out.contains("in 4 samples") and Stdout.out.contains("70.0%")
  expect Stdout.out.contains("Note: The process ended")
}

test "Ctrl-C reports the samples so far" {
  Kernel.steps = simulation
  Signals.after(25s, each(:int, :term))
  expect run("watch 42") == 0
  expect Stdout.out.contains("in 2 samples")
    and Stdout.out.contains("Note: The watch was interrupted")
}

test "there's no report without a sample" {
  (command_line, message) = each(
    ("watch 42 --every 1s", "process 42 ended before the first sample"),
    ("watch 42", "interrupted before the first sample"),
    ("watch 7", "process 7 isn't running"),
    ("watch 1", "access to process 1 is denied"),
  )

  Kernel.steps = ["ww"]
  Signals.after(5s, :int)
  expect run(command_line) == 1 and Stdout.out == ""
  expect Log.lines.any(line => line.contains(message))
}

test "says when the numbers may mislead" {
  (step, smaps, note) = each(
    ("..", "", "Nothing changed at all"),
    ("?.", "", "1.0 MiB is shared or hugetlb"),
    ("w.", "20000000-20100000 rw-s 0 0:0 0 /dev/gpu\nVmFlags: wr io", "The process uses /dev/gpu"),
  )

  Kernel.steps = ["..", step]
  Kernel.extra_smaps = smaps
  expect run("watch 42 --for 10s") == 0
  expect Stdout.out.contains("Note: {note}")
}

test "refuses a bad command line" {
  expect run(each("watch", "watch 0", "watch 42 --every 0s", "watch 42 --every 1m --for 10s")) == 2
}

test "refuses a machine that's half described, or impossible" {
  options = each(
    "--disk-speed 1GB",
    "--failure-every 2d",
    "--disk-speed 0 --failure-every 2d",
    "--disk-speed 10Gb/s --failure-every 2d",
    "--disk-speed 1GB --failure-every 0s",
    "--fixed-cost=-1s",
  )

  expect run("watch 42 {options}") == 2
}

const slow_disk = "--disk-speed 20kB/s --failure-every 2d"

test "recommends saving the changes when the same few pages are rewritten" {
  Kernel.steps = List.filled(5, "w.........")
  expect run("watch 42 --for 40s {slow_disk}") == 0
  expect Stdout.out.ends_with("""
    Style        Best interval  Each save   On disk  Lost per week
    full                   4 h   10.0 MiB  10.0 MiB         13.3 h
    incremental          1.5 h    1.0 MiB  29.0 MiB          5.9 h

    Recommended: save only the changes every 1.5 h, and everything once in 20 saves.
    That wins back 7.3 h a week.
    The change over 1.5 h is extrapolated. Watch for longer to measure it.

    """)
}

test "recommends saving everything when the change keeps spreading" {
  Kernel.steps = simulation
  expect run("watch 42 --for 40s {slow_disk}") == 0
  expect Stdout.out.contains("Recommended: save everything every 4 h.")
}

test "says when the style rests on extrapolating a single burst" {
  Kernel.steps = ["..........", "ww........", "w.........", "w........."]
  expect run("watch 42 --for 30s {slow_disk}") == 0
  expect Stdout.out.contains("Recommended: save everything")
  expect Stdout.out.contains("That matters: if the change levels off")
}

test "recommends nothing if no plan would get work done" {
  Kernel.steps = simulation
  expect run("watch 42 --for 40s --disk-speed 1kB --failure-every 1m") == 0
  expect Stdout.out.contains("Almost no work") and not Stdout.out.contains("Recommended")
}

test "broken markers still allow a plan for full checkpoints" {
  Kernel.markers = :forbidden
  Kernel.steps = [".........."]
  expect run("watch 42 {slow_disk}") == 3
  expect Stdout.out == """
    The page-written markers don't work here: access to them is denied.
    So no estimate of change is made.
    The state, which a full checkpoint saves, is now 10.0 MiB.

    Style  Best interval  Each save   On disk  Lost per week
    full             4 h   10.0 MiB  10.0 MiB         13.3 h

    """
}
