import cli
import ./self_test

// Measures which memory pages a simulation rewrites, to plan its checkpoints.
type Action =
  | self_test  // check that this kernel's page-written markers work

Action is cli.Cli

const exit_no_markers: u8 = 3

fn run_self_test() -> u8 {
  if self_test.find_fault() is some(fault) {
    Console.print("The page-written markers don't work here: {fault.explanation()}.")
    return exit_no_markers
  }

  Console.print("The page-written markers work.")
  0
}

fn main() -> u8 {
  action = cli.read<Action>("pagechurn") catch e { return cli.report(e) }
  match action {
    :self_test => run_self_test()
  }
}
