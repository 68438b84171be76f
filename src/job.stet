// The processes that are watched together. A failure here names the process that caused it.
import ./job_scan { JobScan }
import ./kernel { Kernel, Pid, Problem, Targets }
import ./mappings { Malformed, Mapping }
import ./places { Numbering }
import ./program { Program }
import ./scan { Scan }
import ./scanner
import ./zeros

pub type Pids = List<Pid> where it.size > 0, are_distinct(it), "has an ID twice"

fn are_distinct(pids: [Pid]) -> Bool {
  every later in 0..pids.size {
    every earlier in 0..later { pids[earlier] != pids[later] }
  }
}

// A process's rank is its position in `pids`.
pub type Job { pub readonly pids: Pids, pub readonly skips_zeros: Bool, pub targets: Targets }

pub type Cause = problem(Problem) | thread | malformed(line: Text)
pub data Failure { pid: Pid, cause: Cause }

pub fn naming<T>(pid: Pid, action: fn() -> T fails Problem | Malformed) -> T {
  action() catch failure {
    match failure {
      Problem(problem) => fail Failure { pid, cause: :problem(problem) }
      Malformed(bad) => fail Failure { pid, cause: :malformed(bad.line) }
    }
  }
}

pub fn Job.open(pids: Pids, skips_zeros: Bool) -> Job {
  claim if succeeds { result.pids == pids and Kernel.open never failed }
  claim if succeeds { Kernel.open.calls.map(call => call.args.pid) == pids }

  var targets = Targets.empty()
  for pid in pids { naming(pid, () => targets.open(pid)) }
  Job { pids, skips_zeros, targets }
}

// Returns the program that each process is running.
pub fn Job.identify(self) -> List<Program> {
  claim if succeeds { result.size == @pids.size }

  var programs = List<Program>()
  for rank, pid in @pids {
    found = naming(pid, () => program.identify(@targets, rank))
    if found.is_by_thread { fail Failure { pid, cause: :thread } }
    programs.push(found)
  }

  programs
}

// What was found in some of a process's mappings. There's a scan for each.
pub data Findings {
  layout: List<Mapping>,
  scans: List<Scan>,
  zero_pages: Int,  // left out of the scans
}

spec fn passes() -> [Findings] { Job.read_once.calls.filter_map(call => call.result) }

// Data that's away from RAM for a moment can seem to be untouched space. So a mapping that's in
// doubt is read again, smaps first. It's then listed twice, and has the pages of both scans.
pub fn Job.read_pages(self, rank: Size, layout: [Mapping]) -> Findings {
  claim before Job.read_once(_, asked, _) { asked == rank }
  claim if succeeds {
    result.layout.starts_with(layout)
      and result.layout == passes().flat_map(pass => pass.layout)
      and identical(result.scans, passes().flat_map(pass => pass.scans))
  }

  var found = @read_once(rank, layout), doubted = List<Mapping>()
  for at, mapping in layout {
    if found.scans[at].is_in_doubt { doubted.push(mapping) }
  }

  if doubted.is_empty() { return found }
  latest = scanner.read_layout(@targets, rank)
  again = @read_once(rank, latest.filter(mapping => doubted.any(other => mapping.overlaps(other))))
  found.layout += again.layout
  found.scans += again.scans
  found
}

fn Job.read_once(self, rank: Size, layout: [Mapping]) -> Findings {
  claim if succeeds { result.layout == layout and result.scans.size == layout.size }
  claim if succeeds {
    any scanner.scan_pages(_, scanned, given) returned scans {
      scanned == rank
        and given == layout
        and if @skips_zeros {
          last Kernel.page_size returned page_size and every at, mapping in layout {
            zeros.keeps_data(scans[at], result.scans[at], rank, mapping, page_size)
              and zeros.has_no_zeros(result.scans[at], rank, mapping, page_size)
          }
        } else {
          identical(scans, result.scans)
        }
    }
  }

  claim before Kernel.find_held(_, _, _) { scanner.scan_pages(rank: rank) returned _ }

  var scans = scanner.scan_pages(@targets, rank, layout), zero_pages = 0
  if @skips_zeros {
    zero_pages = zeros.leave_out(@targets, rank, layout, edit scans)
  }

  Findings { layout, scans, zero_pages }
}

pub data State {
  bytes: Int,
  zero_bytes: Int?,  // These are left out. It's none if the job doesn't skip zeros.
}

// Returns how much a full checkpoint would save now. It leaves the markers alone.
pub fn Job.state(self) -> State {
  // A thread's ID beside its process's would count their memory twice.
  if @pids.size > 1 { _ = @identify() }
  var found = JobScan(Numbering()), zero_pages = 0
  for rank, pid in @pids {
    naming(pid, () => {
      pages = @read_pages(rank, scanner.read_layout(@targets, rank))
      found.add_process(rank, pages.layout, pages.scans)
      zero_pages += pages.zero_pages
    })
  }

  page_size = Kernel.page_size()
  State {
    bytes: found.scan.count(mark => mark is not :absent) * page_size,
    zero_bytes: if @skips_zeros { zero_pages * page_size } else { none },
  }
}
