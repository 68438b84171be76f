// All that a watch has found out, from its baseline and its samples.
import ./breakdown { Breakdown }
import ./curve { Curve }
import ./history { History }
import ./job { Pids }
import ./job_scan { JobScan }
import ./kernel { Pid }

pub type Ending = finished | interrupted | process_ended(Pid)

pub type Measurement {
  pub readonly pids: Pids,
  pub readonly page_size: Int,
  pub readonly latest: JobScan,
  pub readonly history: History,
  pub readonly curve: Curve,
  pub readonly breakdown: Breakdown,
  pub readonly peak_untracked_pages: Int = 0,
  pub readonly peak_zero_bytes: Int? = none,  // left out, if zeros were looked for
  untracked_changes: Int = 0,                 // in pages, added up over the samples
  blind_times: List<Duration>,                // by rank
  pub readonly elapsed: Duration = 0s,
  pub ending: Ending = :finished,
}
  claim @curve.sums_up(@history.scans)
  claim identical(@history.scans[@history.samples], @latest.scan)

pub fn Measurement.new(pids: Pids, page_size: Int, take baseline: JobScan) -> Measurement {
  claim result.pids == pids and identical(result.latest, baseline)
  claim identical(result.history.scans, [baseline.scan])

  history = History(baseline.scan)
  var measured = Measurement {
    pids,
    page_size,
    latest: baseline,
    curve: Curve(history),
    history,
    breakdown: Breakdown(pids.size),
    blind_times: List.filled(pids.size, 0s),
  }

  measured.count_latest()
  measured
}

pub fn Measurement.add(edit self, take sample: JobScan, length: Duration, blind_times: [Duration]) {
  claim identical(@history.scans, old @history.scans + [sample.scan])
  claim identical(@latest, sample)

  @history.add(sample.scan)
  @curve.add(@history, length)
  @latest = sample
  @count_latest()
  @elapsed += length
  for rank, blind_time in blind_times { @blind_times[rank] += blind_time }
}

// The history has to have the latest scan already.
fn Measurement.count_latest(edit self) {
  @breakdown.add(@latest, @history)
  untracked = @latest.scan.count(mark => mark is :untracked)
  if @history.samples > 0 { @untracked_changes += untracked }
  @peak_untracked_pages = max(@peak_untracked_pages, untracked)
  @peak_zero_bytes = @latest.zero_bytes.map(bytes => max(bytes, @peak_zero_bytes else 0))
}

pub fn Measurement.peak_bytes(self) -> Int { @curve.peak_pages * @page_size }

// Every untracked page counts as changed, so any more change is outside shared and hugetlb memory.
pub fn Measurement.has_tracked_change(self) -> Bool {
  @curve.stretches(1).changed > @untracked_changes
}

pub fn Measurement.worst_blind_time(self) -> Duration {
  @blind_times.max() else panic("a job has a process")
}
