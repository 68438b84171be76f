// Words a measurement. Neither a report nor one of its sections ends with a newline.
import printf
import unicode
import ./advice { Comparison, Machine, Plan }
import ./curve { Row }
import ./job { State }
import ./mappings { Mapping }
import ./measurement { Measurement }
import ./notes { Note }
import ./regions { Activity, Group }
import ./units

pub fn whole(measured: Measurement, listed: Size, machine: Machine?) -> Text {
  spec changes = "{summary(measured)}\n\n{change_table(measured)}"
  spec regions_text = region_list(measured, listed)
  spec findings = if measured.pids.size == 1 {
    "{changes}\n\n{regions_text}"
  } else {
    "{changes}\n\n{process_table(measured)}\n\n{regions_text}"
  }

  claim result.starts_with(findings)
  claim if machine is some(given) {
    plans = advice.compare(given, measured.curve, measured.page_size)
    result.starts_with("{findings}\n\n{comparison_text(plans, measured.curve.span())}")
  }

  var text = summary(measured)
  text += "\n\n{change_table(measured)}"
  if measured.pids.size > 1 { text += "\n\n{process_table(measured)}" }
  text += "\n\n{region_list(measured, listed)}"
  comparison = machine.map(given => advice.compare(given, measured.curve, measured.page_size))
  if comparison is some(plans) {
    text += "\n\n{comparison_text(plans, measured.curve.span())}"
  }

  lines = notes.find(measured, comparison).map(note => "Note: {note_text(note, measured)}")
  if not lines.is_empty() { text += "\n\n{lines.join("\n")}" }
  text
}

fn summary(measured: Measurement) -> Text {
  samples = measured.curve.samples().with_noun("sample", "samples")
  sample_length = units.length(measured.curve.sample_length())
  state = units.size(measured.peak_bytes())
  (watched, whose) = match measured.pids {
    [pid] => ("process {pid}", "Its")
    else => ("{measured.pids.size} processes", "Their")
  }

  """
    Watched {watched} for {units.length(measured.elapsed)}, in {samples} of {sample_length}.
    {whose} state, which a full checkpoint saves, was at most {state}.
    """
}

fn change_table(measured: Measurement) -> Text {
  // Below its heading, each line shows a row that's true of the scans.
  spec rows = measured.curve.rows()
  claim any unicode.format_table(lines, _) returned table {
    result == table.trim_end() and lines.size == rows.size + 1 and every at, row in rows {
      row.sums_up(measured.history.scans) and lines[at + 1] == row_cells(row, measured.page_size)
    }
  }

  var lines: List<List<Text>> = [["Between saves", "Changed", "Of the state", "At most"]]
  lines += measured.curve.rows().map(row => row_cells(row, measured.page_size))
  unicode.format_table(lines, [:right, :right, :right, :right]).trim_end()
}

fn row_cells(row: Row, page_size: Int) -> List<Text> {
  [
    units.length(row.length),
    units.size(row.changed * page_size),
    units.percent(row.share),
    units.size(row.most_changed * page_size),
  ]
}

fn process_table(measured: Measurement) -> Text {
  var lines: List<List<Text>> = [["Process", "State at most", "Changed per sample"]]
  for rank, part in measured.breakdown.parts {
    is_shared = rank == measured.pids.size
    if is_shared and part.peak == 0 { continue }
    lines.push([
      if is_shared { "shared" } else { "{measured.pids[rank]}" },
      units.size(part.peak * measured.page_size),
      units.size(part.changed.ceil_div(measured.curve.samples()) * measured.page_size),
    ])
  }

  unicode.format_table(lines, [:right, :right, :right]).trim_end()
}

fn region_list(measured: Measurement, listed: Size) -> Text {
  // What's under each title is true of the scans.
  claim before group_text(activity, group, _) {
    group.sums_up(measured.history.scans, measured.latest, measured.page_size, activity)
  }

  groups = regions.find(measured.history, measured.latest, measured.page_size, listed)
  parts = Activity.all.map(activity => group_text(activity, groups[Int(activity)], measured))
  parts.join("\n")
}

fn group_text(activity: Activity, group: Group, measured: Measurement) -> Text {
  count = group.count.with_noun("region", "regions")
  var text = "{activity.title}: {units.size(group.bytes)} in {count}"
  width = "{measured.pids.max() else panic("a job has a process")}".size
  for region in group.largest {
    size = units.size(region.bytes()).pad_start(12)
    view = measured.latest.views[region.view]
    owner = if measured.pids.size == 1 {
      ""
    } else {
      "{measured.pids[view.rank]}  ".pad_start(width + 2)
    }

    name = name_of(view.mapping)
    text += "\n{size}  {owner}{region.start.hex(12)}-{region.end.hex(12)}  {name}"
  }

  text
}

fn name_of(mapping: Mapping) -> Text {
  if mapping.name == "" { "[anonymous]" } else { printf.replace_control_chars(mapping.name) }
}

fn comparison_text(comparison: Comparison, span: Duration) -> Text {
  proved require comparison.full.style is :full and comparison.incremental.style is :incremental

  // The table and the advice are about the same two plans.
  spec table = plan_table([comparison.full, comparison.incremental])
  claim result.starts_with("{table}\n\n{recommendation(comparison.full, comparison.incremental)}")

  Comparison { full, incremental, saving_if_level } = comparison
  var text = "{plan_table([full, incremental])}\n\n{recommendation(full, incremental)}"
  if incremental.interval > span {
    text += extrapolation_warning(units.length(incremental.interval))
  } else if saving_if_level is not none {
    text += extrapolation_warning("more than {units.length(span)}")
  }

  if saving_if_level is some(time) {
    saving = units.length(time)
    text += "\nThat matters: if the change levels off, saving only it would win back {saving} a week."
  }

  text
}

fn extrapolation_warning(interval: Str) -> Text {
  "\nThe change over {interval} is extrapolated. Watch for longer to measure it."
}

const hopeless = "Almost no work would get done between failures. Saving takes too long."

fn recommendation(full: Plan, incremental: Plan) -> Text {
  proved require full.style is :full and incremental.style is :incremental

  // It gives the chosen plan's style and interval, unless that would lose over 99% of the time.
  spec plan = advice.choose(full, incremental)
  spec saved = if plan.style is :full { "everything" } else { "only the changes" }
  claim if plan.lost_per_week > 168h * 99 / 100 {
    result == hopeless
  } else {
    result.starts_with("Recommended: save {saved} every {units.length(plan.interval)}")
  }

  // Nobody is told to save only the changes when full checkpoints would lose less time.
  claim if result.starts_with("Recommended: save only") {
    incremental.lost_per_week < full.lost_per_week
  }

  chosen = advice.choose(full, incremental)
  if chosen.is_hopeless() { return hopeless }
  interval = units.length(chosen.interval)
  match chosen.style {
    :full => """
      Recommended: save everything every {interval}.
      Saving only the changes wouldn't win back even {units.length(advice.worthwhile_saving)} a week.
      """
    :incremental => """
      Recommended: save only the changes every {interval}, and everything once in {advice.full_every} saves.
      That wins back {units.length(full.lost_per_week - incremental.lost_per_week)} a week.
      """
  }
}

// This needs no markers.
pub fn full_only(state: State, machine: Machine?) -> Text {
  claim before plan_table(plans) {
    machine is some(given) and plans == [advice.best_full(given, state.bytes)]
  }

  var text = "The state, which a full checkpoint saves, is now {units.size(state.bytes)}."
  if machine is some(given) {
    full = advice.best_full(given, state.bytes)
    text += "\n\n{plan_table([full])}"
    if full.is_hopeless() { text += "\n\n{hopeless}" }
  }

  if state.zero_bytes is some(bytes) { text += "\n\nNote: {zeros_left_out(bytes)}" }
  text
}

fn zeros_left_out(bytes: Int) -> Text { "Up to {units.size(bytes)} of zeros is left out." }

fn plan_table(plans: [Plan]) -> Text {
  var rows: List<List<Text>> = [["Style", "Best interval", "Each save", "On disk", "Lost per week"]]
  for plan in plans {
    rows.push([
      plan.style.name,
      units.length(plan.interval),
      units.size(plan.bytes_per_save),
      units.size(plan.disk_bytes),
      units.length(plan.lost_per_week),
    ])
  }

  unicode.format_table(rows, [:left, :right, :right, :right, :right]).trim_end()
}

fn note_text(note: Note, measured: Measurement) -> Text {
  check_it = "Check that this is the simulation, and that it's running."
  match note {
    :interrupted => "The watch was interrupted."
    :process_ended(pid) =>
      "{subject(measured, pid)} ended, or started another program, during the watch."
    :nothing_changed => "Nothing changed at all. {check_it}"
    :only_untracked_changed => "Nothing changed outside shared and hugetlb memory. {check_it}"
    :untracked_memory(bytes) => "{units.size(bytes)} is shared or hugetlb memory, where markers miss writes. It counts as changed."
    :device(view) => {
      user = subject(measured, measured.pids[view.rank])
      "{user} uses {name_of(view.mapping)}. A device's own memory, and its writes, aren't seen."
    }
    :slow_scans(share) =>
      "Scans took {units.percent(share)} of the time, and can miss writes meanwhile. Raise --every."
    :possible_burst => "A burst may only seem to spread, if it came once or was partly missed. Raise --every and --for."
    :zeros(bytes) => zeros_left_out(bytes)
  }
}

fn subject(measured: Measurement, pid: Int) -> Text {
  if measured.pids.size == 1 { "The process" } else { "Process {pid}" }
}
