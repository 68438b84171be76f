// Samples a running process: clears its markers, waits, and reads them back.
import sockets { SignalQueue }
import ./curve { Curve }
import ./history { History }
import ./job_scan { JobScan }
import ./kernel { Kernel, Problem, Targets }
import ./places { Numbering }
import ./program { Program }
import ./scan { Scan }
import ./scanner

pub data Schedule { sample_length: Duration, total: Duration }
pub data NotAProcess {}
pub type Ending = finished | interrupted | process_ended

pub type Measurement {
  pub readonly history: History,
  pub readonly curve: Curve,
  pub readonly page_size: Int,
  pub readonly latest: JobScan,
  pub readonly peak_untracked_pages: Int,
  pub readonly elapsed: Duration = 0s,
  pub readonly blind_time: Duration = 0s,
  pub readonly ending: Ending = :finished,
}
  claim @curve.sums_up(@history.scans)
  claim identical(@history.scans[@history.samples], @latest.scan)

pub fn Measurement.peak_bytes(self) -> Int { @curve.peak_pages() * @page_size }

data Sample {
  found: JobScan,
  started: MonotonicTime,
  // A write is missed if it falls between its page's read and the clear.
  blind_from: MonotonicTime,
  cleared: MonotonicTime,
}

spec fn scans_taken() -> [Scan] {
  take_sample.calls.filter_map(call => call.result?.found.scan)
}

// If it ends early, the measurement may have no samples.
pub fn measure(edit targets: Targets, schedule: Schedule, stop: SignalQueue) -> Measurement {
  // Every sample that's taken is counted, once and in order, and nothing else clears the markers.
  claim if succeeds { identical(result.history.scans, scans_taken()) }
  claim never uses Kernel.clear_markers except [take_sample]

  // Each ID has its own lock against a second run, so all runs have to use the same one.
  claim before take_sample(_, _, sampled, _) { not sampled.is_by_thread }

  watched = program.identify(targets, 0)
  if watched.is_by_thread { fail NotAProcess {} }
  baseline = take_sample(edit targets, 0, watched, Numbering())
  var work = baseline.cleared - baseline.started, last_cleared = baseline.cleared
  history = History(baseline.found.scan)
  var measurement = Measurement {
    curve: Curve(history.changed_since()[0]),
    history,
    page_size: Kernel.page_size(),
    peak_untracked_pages: baseline.found.scan.count(mark => mark is :untracked),
    latest: take baseline.found,
  }

  // This stops at the sample that ends closest to the total.
  while measurement.elapsed + schedule.sample_length / 2 < schedule.total {
    invariant identical(measurement.history.scans, scans_taken())

    if stop.next(wait: rest_after(work, schedule.sample_length)) is not none {
      measurement.ending = :interrupted
      break
    }

    sample = take_sample(
      edit targets,
      0,
      watched,
      measurement.latest.numbering,
    ) catch Problem(:missing) {
      measurement.ending = :process_ended
      break
    }

    (started, cleared) = (sample.started, sample.cleared)
    measurement.add(sample, cleared - last_cleared)
    work = Clock.monotonic() - started
    last_cleared = cleared
  }

  measurement
}

// Scanning locks the process's memory map, so it never takes more than half of the time.
fn rest_after(work: Duration, sample_length: Duration) -> Duration {
  max(sample_length - work, work)
}

fn take_sample(
  edit targets: Targets,
  rank: Size,
  watched: Program,
  numbering: Numbering,
) -> Sample {
  // Another program's markers are left alone, and so it never gives a sample.
  claim before Kernel.clear_markers(_, _) {
    last program.identify returned found and found == watched
  }

  // The markers are read, and only then cleared.
  claim before Kernel.clear_markers(_, cleared) { Kernel.lock(rank: cleared) returned _ }
  claim before Kernel.clear_markers(_, _) { scanner.scan_pages returned _ }
  claim scanner.scan_pages.calls.size <= 1
  claim if succeeds { Kernel.clear_markers returned _ }
  claim if succeeds {
    any scanner.scan_pages(_, _, layout) returned scans {
      any JobScan.add_process(job, _, added, marks) returned _ {
        added == layout and identical(marks, scans) and identical(job, result.found)
      }
    }
  }

  started = Clock.monotonic()
  layout = scanner.read_layout(targets, rank)
  blind_from = Clock.monotonic()
  scans = scanner.scan_pages(targets, rank, layout)
  targets.lock(rank)
  if program.identify(targets, rank) != watched { fail Problem.missing }
  targets.clear_markers(rank)
  cleared = Clock.monotonic()
  var found = JobScan(numbering)
  found.add_process(rank, layout, scans)
  Sample { found, started, blind_from, cleared }
}

fn Measurement.add(edit self, take sample: Sample, length: Duration) {
  claim identical(@history.scans, old @history.scans + [sample.found.scan])

  scan = sample.found.scan
  first_writes = @history.count_first_writes(scan)
  @history.add(scan)
  @curve.add(@history.changed_since(), first_writes, length)
  proof curve.sums_up_one_more(old @curve, @curve, old @history.scans, scan)
  @peak_untracked_pages = max(@peak_untracked_pages, scan.count(mark => mark is :untracked))
  @elapsed += length
  @blind_time += sample.cleared - sample.blind_from
  @latest = take sample.found
}
