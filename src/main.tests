// These tests run the real main against a fake kernel.
import system { FakeEnv, FakeLog, FakeStdout }
import ./kernel { FakeKernel, Kernel, Markers }

with Kernel = FakeKernel.new(),
  Env = FakeEnv.new(),
  Log = FakeLog.new(),
  Stdout, Console = FakeStdout.new()

fn run(command_line: Str) -> u8 {
  Env.arguments = command_line.words().map(word => "{word}")
  main()
}

test "the self-test passes markers that work" {
  expect run("self-test") == 0 and Stdout.out == "The page-written markers work.\n"
}

test "the self-test catches each way for the markers to be broken" {
  (markers, reason) = each(
    (Markers.never_set, "weren't marked"),
    (Markers.never_cleared, "didn't read as clean"),
    (Markers.cleared_once, "didn't read as clean"),
    (Markers.set_in_pairs, "didn't read as clean"),
    (Markers.forbidden, "denied"),
  )

  Kernel.markers = markers
  expect run("self-test") == 3 and Stdout.out.contains(reason)
}
