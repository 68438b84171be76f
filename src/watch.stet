// Samples a running job: clears its markers, waits, and reads them back.
import sockets { SignalQueue }
import ./job { Job }
import ./job_scan { JobScan }
import ./kernel { Kernel, Problem }
import ./measurement { Measurement }
import ./places { Numbering }
import ./process { Reading }
import ./program { Program }
import ./scan { Scan }
import ./scanner

pub data Schedule { sample_length: Duration, total: Duration }

data Sample {
  whole: JobScan,
  started: MonotonicTime,
  cleared: MonotonicTime,  // the last process's markers

  // A write is missed if it falls between its page's read and the clear.
  blind_times: List<Duration>,
}

spec fn readings() -> [Reading] { read_and_lock.calls.filter_map(call => call.result) }

spec fn scans_taken() -> [Scan] {
  take_sample.calls.filter_map(call => call.result?.whole.scan)
}

spec fn is_admitted(rank: Int) -> Bool {
  any read_and_lock(_, asked, _) returned _ { asked == rank }
}

// If it ends early, the measurement may have no samples.
pub fn measure(edit watched: Job, schedule: Schedule, stop: SignalQueue) -> Measurement {
  // Every sample that's taken is counted, once and in order, and nothing else clears the markers.
  claim if succeeds { identical(result.history.scans, scans_taken()) }
  claim never uses Kernel.clear_markers except [take_sample]

  // Each ID has its own lock against a second run, so all runs have to use the same one.
  claim before take_sample(_, sampled, _) {
    every running in sampled { not running.is_by_thread }
  }

  // Every sample has all of the job's processes, and numbers their pages as the one before did.
  claim if succeeds { result.pids == (old watched).pids }
  claim before take_sample(_, sampled, _) { sampled.size == (old watched).pids.size }
  claim before take_sample(_, _, numbering) {
    not take_sample called
      or (last take_sample returned previous and identical(previous.whole.numbering, numbering))
  }

  // No markers are cleared until every process has been identified, read and locked.
  claim before Kernel.clear_markers(_, _) {
    every rank in 0..(old watched).pids.size { is_admitted(rank) }
  }

  programs = admit(edit watched)
  baseline = take_sample(edit watched, programs, Numbering())
  var work = baseline.cleared - baseline.started, last_cleared = baseline.cleared
  var measured = Measurement(watched.pids, Kernel.page_size(), take baseline.whole)

  // This stops at the sample that ends closest to the total.
  while measured.elapsed + schedule.sample_length / 2 < schedule.total {
    invariant identical(measured.history.scans, scans_taken())

    if stop.next(wait: rest_after(work, schedule.sample_length)) is not none {
      measured.ending = :interrupted
      break
    }

    numbering = measured.latest.numbering
    sample = take_sample(edit watched, programs, numbering) catch failure {
      if failure.cause is not :problem(:missing) { fail failure }
      measured.ending = :process_ended(failure.pid)
      break
    }

    measured.add(take sample.whole, sample.cleared - last_cleared, sample.blind_times)
    work = Clock.monotonic() - sample.started
    last_cleared = sample.cleared
  }

  measured
}

// Whatever refuses a process has to do so before any markers are cleared. Returns the program that
// each is running.
fn admit(edit watched: Job) -> List<Program> {
  programs = watched.identify()

  // The baseline reads the first process before it clears any, so only the others need a trial.
  for rank in 1..programs.size {
    invariant every earlier in 1..rank { is_admitted(earlier) }

    _ = read_and_lock(edit watched, rank, programs[rank])
  }

  programs
}

// Scanning locks a process's memory map, so it never takes more than half of the time.
fn rest_after(work: Duration, sample_length: Duration) -> Duration {
  max(sample_length - work, work)
}

// Each process is cleared as soon as it has been read, so that it doesn't wait for the others.
fn take_sample(edit watched: Job, programs: [Program], numbering: Numbering) -> Sample {
  // Another program's markers are left alone, and so it never gives a sample.
  claim before Kernel.clear_markers(_, rank) {
    last program.identify(_, asked) returned running
      and asked == rank
      and programs.get(rank) == running
  }

  // The markers are read, and only then cleared.
  claim before Kernel.clear_markers(_, _) { is_admitted(0) }
  claim before Kernel.clear_markers(_, rank) { Kernel.lock(rank: rank) returned _ }
  claim before Kernel.clear_markers(_, rank) {
    last scanner.scan_pages(_, scanned, _) returned _ and scanned == rank
  }

  claim before scanner.scan_pages(_, rank, _) { not Kernel.clear_markers(rank: rank) called }
  claim before process.read_pages(_, rank, _) { not process.read_pages(rank: rank) called }
  claim if succeeds {
    every rank in 0..programs.size { Kernel.clear_markers(rank: rank) returned _ }
  }

  // The sample has what was read in each process, and nothing else.
  claim if succeeds {
    readings().map(reading => Int(reading.rank)) == range_list(0, programs.size)
      and identical(result.whole.pieces, readings().flat_map(reading => reading.pieces))
  }

  claim if succeeds { result.whole.numbering.continues(numbering) }

  started = Clock.monotonic()
  var whole = JobScan(numbering), blind_times = List<Duration>(), cleared = started
  for rank, running in programs {
    invariant readings().map(reading => Int(reading.rank)) == range_list(0, rank)
    invariant identical(whole.pieces, readings().flat_map(reading => reading.pieces))
    invariant rank == 0 or is_admitted(0)
    invariant whole.numbering.continues(numbering)

    reading = read_and_lock(edit watched, rank, running)
    job.naming(watched.pids[rank], () => watched.targets.clear_markers(rank))
    cleared = Clock.monotonic()
    blind_times.push(cleared - reading.scans_began)
    whole.add(reading.pieces, reading.zero_bytes)
  }

  Sample { whole, started, cleared, blind_times }
}

// Once this has succeeded, the process's markers may be cleared.
fn read_and_lock(edit watched: Job, rank: Size, running: Program) -> Reading {
  claim if succeeds { result.rank == rank and Kernel.lock(rank: rank) returned _ }
  claim if succeeds {
    any process.read_pages(_, asked, skips_zeros) returned reading {
      asked == rank and skips_zeros == watched.skips_zeros and identical(reading, result)
    }
  }

  job.naming(watched.pids[rank], () => {
    reading = process.read_pages(watched.targets, rank, watched.skips_zeros)
    watched.targets.lock(rank)
    if program.identify(watched.targets, rank) != running { fail Problem.missing }
    reading
  })
}
