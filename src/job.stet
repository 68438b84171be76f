// The processes that are watched together. A failure here names the process that caused it.
import ./job_scan { JobScan }
import ./kernel { Kernel, Pid, Problem, Targets }
import ./mappings { Malformed }
import ./places { Numbering }
import ./process
import ./program { Program }

pub type Pids = List<Pid> where it.size > 0, are_distinct(it), "has an ID twice"

fn are_distinct(pids: [Pid]) -> Bool {
  every later in 0..pids.size {
    every earlier in 0..later { pids[earlier] != pids[later] }
  }
}

// A process's rank is its position in `pids`.
pub type Job { pub readonly pids: Pids, pub readonly skips_zeros: Bool, pub targets: Targets }

pub type Cause = problem(Problem) | thread | malformed(line: Text)
pub data Failure { pid: Pid, cause: Cause }

pub fn naming<T>(pid: Pid, action: fn() -> T fails Problem | Malformed) -> T {
  action() catch failure {
    match failure {
      Problem(problem) => fail Failure { pid, cause: :problem(problem) }
      Malformed(bad) => fail Failure { pid, cause: :malformed(bad.line) }
    }
  }
}

pub fn Job.open(pids: Pids, skips_zeros: Bool) -> Job {
  claim if succeeds { result.pids == pids and Kernel.open never failed }
  claim if succeeds { Kernel.open.calls.map(call => call.args.pid) == pids }

  var targets = Targets.empty()
  for pid in pids { naming(pid, () => targets.open(pid)) }
  Job { pids, skips_zeros, targets }
}

// Returns the program that each process is running.
pub fn Job.identify(self) -> List<Program> {
  claim if succeeds { result.size == @pids.size }

  var programs = List<Program>()
  for rank, pid in @pids {
    running = naming(pid, () => program.identify(@targets, rank))
    if running.is_by_thread { fail Failure { pid, cause: :thread } }
    programs.push(running)
  }

  programs
}

pub data State {
  bytes: Int,
  zero_bytes: Int?,  // left out, if zeros were looked for
}

// Returns how much a full checkpoint would save now. It leaves the markers alone.
pub fn Job.state(self) -> State {
  // A thread's ID beside its process's would count their memory twice.
  if @pids.size > 1 { _ = @identify() }
  var whole = JobScan(Numbering())
  for rank, pid in @pids {
    reading = naming(pid, () => process.read_pages(@targets, rank, @skips_zeros))
    whole.add(reading.pieces, reading.zero_bytes)
  }

  pages = whole.scan.count(mark => mark is not :absent)
  State { bytes: pages * Kernel.page_size(), zero_bytes: whole.zero_bytes }
}
