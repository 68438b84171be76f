// Tells which program a process is running, by /proc/PID/stat. An open pagemap can't tell, since it
// answers for as long as any thread or helper keeps the old memory alive.
import ./kernel { Problem, Targets }
import ./scanner

// The addresses are where the kernel put the program as it started it.
pub data Program {
  code_start: u64,
  code_end: u64,
  stack_start: u64,
  is_by_thread: Bool,  // It was looked up by a thread's ID, and not by its process's.
}

// Fails with `missing` if the process's main thread has ended.
pub fn identify(targets: Targets, rank: Size) -> Program {
  found =
    parse(targets.read_stat(rank)) else fail Problem.other("its stat file can't be understood")
  if found.code_start == 0 { fail Problem.missing }

  // This is what the kernel shows to someone who may not look.
  if found.code_start == 1 {
    scanner.check_running(targets, rank)
    fail Problem.denied
  }

  found
}

fn parse(stat: [u8]) -> Program? {
  Program {
    code_start: try field(stat, 26).to_u64(),
    code_end: try field(stat, 27).to_u64(),
    stack_start: try field(stat, 28).to_u64(),
    is_by_thread: (try field(stat, 38).to_int()) == -1,  // A thread has no exit signal.
  }
}

// Fields are numbered as in proc(5). The second is a name in parentheses, which can have any bytes.
fn field(stat: [u8], number: Int) -> [u8] {
  (_, some(rest)) = stat.cut_last(')') else return ""
  rest.words().get(number - 3) else ""
}
