// Runs the real main against a fake kernel. A file of tests gets these fakes by `with main`.
import sockets { FakeSignals }
import system { FakeEnv, FakeLog, FakeStdout }
import unix { FakeStderr }
import ./kernel { FakeKernel, Kernel }

with Kernel = FakeKernel.new(),
  Signals = FakeSignals.new(),
  Stderr = FakeStderr.new(),
  Env = FakeEnv.new(),
  Log = FakeLog.new(),
  Stdout, Console = FakeStdout.new()

pub fn run(command_line: Str) -> u8 {
  Env.arguments = command_line.words().map(word => "{word}")
  main()
}
