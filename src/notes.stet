// Decides which notes end a report, to say why its numbers may be off. report.stet words them.
import ./advice { Comparison }
import ./job_scan { View }
import ./kernel { Pid }
import ./measurement { Measurement }
import ./units

pub type Note =
  | interrupted
  | process_ended(Pid)
  | nothing_changed
  | only_untracked_changed
  | untracked_memory(bytes: Int)
  | device(View)
  | slow_scans(share: F64)
  | possible_burst
  | zeros(bytes: Int)

// They're in the order that they're printed.
pub fn find(measured: Measurement, comparison: Comparison?) -> List<Note> {
  var notes = List<Note>()
  match measured.ending {
    :finished => {}
    :interrupted => notes.push(:interrupted)
    :process_ended(pid) => notes.push(:process_ended(pid))
  }

  if measured.curve.stretches(1).changed == 0 {
    notes.push(:nothing_changed)
  } else if not measured.has_tracked_change() {
    notes.push(:only_untracked_changed)
  }

  if measured.peak_untracked_pages > 0 {
    notes.push(:untracked_memory(measured.peak_untracked_pages * measured.page_size))
  }

  if measured.latest.views.first_where(view => view.mapping.is_device) is some(device) {
    notes.push(:device(device))
  }

  blind_time = measured.worst_blind_time()
  if blind_time * 20 > measured.elapsed {
    notes.push(:slow_scans(blind_time.float_seconds() / measured.elapsed.float_seconds()))
  }

  if comparison?.saving_if_level is not none and peaks_within_half(measured) {
    notes.push(:possible_burst)
  }

  if measured.peak_zero_bytes is some(bytes) { notes.push(:zeros(bytes)) }
  notes
}

// Some row of half the samples or fewer prints the same "At most" as the last row.
fn peaks_within_half(measured: Measurement) -> Bool {
  rows = measured.curve.rows()
  last = rows[rows.size - 1]
  most = units.size(last.most_changed * measured.page_size)
  rows.any(row => {
    row.samples * 2 <= last.samples and units.size(row.most_changed * measured.page_size) == most
  })
}
