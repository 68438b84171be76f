// Compares reports with plain models, which share no code with the tool (rules 1, 2, 5, 8, 12, 13
// and 15). The first is of one process, and the second of a job.
import sim
import ../helpers { PageState, picture_of }
import ../kernel { Array, FakeProcess, Fate, Kernel, Snapshot, snapshot_of }
import ../main { run }
import ./processes { Step, Steps, a, b, c, shared_view, with_heap }
import ./reports { report_on, row_of, rows_of, size_text, slow_disk, zeros_note }

with main

fn is_changed(steps: [Step], sample: Int, page: Int) -> Bool {
  (before, now) = (steps[sample - 1][page], steps[sample][page])
  now is :written | :untracked or (now is :left and before is :unmapped | :untracked)
}

fn model_row(steps: [Step], length: Int) -> List<Text> {
  var counts = List<Int>(), held = 0
  for end in length..steps.size {
    var union = Set<Int>()
    for page, touch in steps[end] {
      if touch is :unmapped { continue }
      held += 1
      for sample in end - length + 1..=end {
        if is_changed(steps, sample, page) { union.add(page) }
      }
    }

    counts.push(union.size)
  }

  row_text(length, counts, held)
}

fn row_text(length: Int, counts: [Int], held: Int) -> List<Text> {
  share = F64(counts.sum()) / F64(max(held, 1))
  [
    "{length} s",
    size_text(counts.sum().ceil_div(counts.size)),
    "{(share * 100.0).to_fixed(1)}%",
    size_text(counts.max() else panic("there's a stretch of this length")),
  ]
}

fn model_title(steps: [Step], page: Int) -> Text? {
  if steps[steps.size - 1][page] is :unmapped { return none }
  var changes = 0
  for sample in 1..steps.size {
    // A shared page and a private one are different pages, even at one address.
    is_replaced = (steps[sample][page] is :untracked) != (steps[sample - 1][page] is :untracked)
    if steps[sample][page] is :unmapped or is_replaced { changes = 0 }
    if is_changed(steps, sample, page) { changes += 1 }
  }

  title_of(changes, steps.size - 1)
}

fn title_of(changes: Int, samples: Int) -> Text {
  if changes == 0 { return "Stable" }
  is_constant = samples - changes <= samples / 10
  if is_constant { "Constantly rewritten" } else { "Sometimes rewritten" }
}

// Lists the two largest regions. The fake's heap starts at 16 MiB, and its untracked pages are in
// mappings of their own.
fn model_regions(steps: [Step], title: Str) -> Text {
  last = steps[steps.size - 1]
  regions =
    [0, 1, 2, 3, 4, 5].chunks_by(page => (model_title(steps, page), last[page] is :untracked))
  titled = regions.filter(pages => model_title(steps, pages[0]) == title)
  found = titled.map(pages => (pages[0], pages.size))
  count = if found.size == 1 { "1 region" } else { "{found.size} regions" }
  var text = "{title}: {size_text(found.sum(((_, size)) => size))} in {count}\n"
  for (first, size) in found.sorted_by(((_, pages)) => -pages).first_items(2) {
    (start, end) = ((16 + first) << 20, (16 + first + size) << 20)
    text += "     {size_text(size)}  {start.hex(12)}-{end.hex(12)}  [heap]\n"
  }

  text
}

test "the printed table agrees with plain sets" (steps: Steps) {
  sim.set_max_delay(0s)  // Each sample is then exactly a second.
  Kernel.processes[a] = with_heap(steps.map(picture_of))
  text = report_on([a], slow_disk)
  samples = steps.size - 1
  lengths = [1, 2, 4, 8, 16, 32].filter(length => length < samples) + [samples]
  expect rows_of(text, "Between saves") == lengths.map(length => model_row(steps, length))

  sizes = steps.map(step => step.count(touch => touch is not :unmapped))
  expect text.contains("was at most {size_text(sizes.sorted()[samples])}.")
}

test "however the program ends, the report has its samples and no others" (steps: Steps) {
  sim.set_max_delay(0s)  // Each sample is then exactly a second.
  Kernel.processes[a] = with_heap(steps.map(picture_of))
  Kernel.fate = each(Fate.all.filter(fate => fate is not :denies_access))
  expect run("watch {a} --every 1s --for 1m") == 0
  text = Stdout.out.utf8_lossy()
  expect rows_of(text, "Between saves").last() == model_row(steps, steps.size - 1)
  expect text.contains("Note: The process ended") and Kernel.simulation_clears == steps.size
}

test "the printed regions agree with each page's own story" (steps: Steps) {
  Kernel.processes[a] = with_heap(steps.map(picture_of))
  text = report_on([a], "--regions 2")
  titles = ["Constantly rewritten", "Sometimes rewritten", "Stable"]
  expected = titles.map(title => model_regions(steps, title)).join("")
  expect text.split_text("\n\n").list()[2].trim_end() == expected.trim_end()
}

// The model of a job gives each page a name, and keeps sets of those.
type Offset = Int where 0 <= it <= 2

// The files have one name, and the segment has the first file's number.
table Backing  | inode: Int | path: Str {
  one_file     | 7          | "/window"
  another_file | 8          | "/window"
  segment      | 7          | "/SYSV00000000 (deleted)"
  device       | 9          | "/dev/gpu"
}

data Window { backing: Backing, offset: Offset, held: [Bool; 3], is_zeros: Bool }

type OwnPage = PageState where it is :unmapped | :left | :written | :zeros

// `own` is at 16 MiB, and the windows follow it.
data Memory { own: [OwnPage; 3], windows: [Window; 2] }

type JobStep = [Memory; 3]
type JobSteps = List<JobStep> where 2 <= it.size <= 12

fn fake_memory(memory: Memory) -> Snapshot {
  var arrays: List<Array> = [Array { picture: picture_of(memory.own) }]
  for at, window in memory.windows {
    letter = if window.is_zeros { "0" } else { "?" }
    picture = window.held.map(is_held => if is_held { letter } else { " " }).join("")
    backing = window.backing
    arrays.push(Array {
      ..shared_view(19 + 3 * at, 0, backing.inode, window.offset, backing.path),
      picture,
    })
  }

  snapshot_of(arrays)
}

const model_pids = [c, a, b]

// Its address is in MiB. `row` is its title in the table of processes.
data ModelPage { id: Text, row: Text, pid: Int, address: Int, path: Text, is_written: Bool }

// They're in the order of the processes, and then of the addresses.
fn model_pages(step: JobStep, skips_zeros: Bool) -> List<ModelPage> {
  var pages = List<ModelPage>()
  for rank, memory in step {
    pid = model_pids[rank]
    for at, page in memory.own {
      if page is :unmapped or (page is :zeros and skips_zeros) { continue }
      id = "{pid} {at}"
      pages.push(ModelPage {
        id,
        row: "{pid}",
        pid,
        address: 16 + at,
        path: "[anonymous]",
        is_written: page is :written,
      })
    }

    for address in 19..25 {
      (window, at) = (memory.windows[(address - 19) / 3], (address - 19) % 3)
      id = if window.backing is :device {
        "{pid} device {address}"
      } else {
        "{window.backing} {window.offset + at}"
      }

      if window.held[at] and not pages.any(page => page.id == id) {
        path = window.backing.path
        pages.push(ModelPage { id, row: "shared", pid, address, path, is_written: true })
      }
    }
  }

  pages
}

fn has_id(pages: [ModelPage], id: Str) -> Bool { pages.any(page => page.id == id) }

fn changed_in(scans: [List<ModelPage>], sample: Int) -> List<ModelPage> {
  scans[sample].filter(page => page.is_written or not has_id(scans[sample - 1], page.id))
}

fn model_job_row(scans: [List<ModelPage>], length: Int) -> List<Text> {
  var counts = List<Int>(), held = 0
  for end in length..scans.size {
    var union = List<ModelPage>()
    for sample in end - length + 1..=end { union += changed_in(scans, sample) }
    counts.push(scans[end].count(page => has_id(union, page.id)))
    held += scans[end].size
  }

  row_text(length, counts, held)
}

fn model_process_rows(scans: [List<ModelPage>]) -> List<List<Text>> {
  var rows = List<List<Text>>()
  for title in model_pids.map(pid => "{pid}") + ["shared"] {
    var peak = 0, changed = 0
    for sample, pages in scans {
      peak = max(peak, pages.count(page => page.row == title))
      if sample > 0 {
        changed += changed_in(scans, sample).count(page => page.row == title)
      }
    }

    if title != "shared" or peak > 0 {
      rows.push(row_of(title, peak, changed.ceil_div(scans.size - 1)))
    }
  }

  rows
}

fn model_job_regions(scans: [List<ModelPage>], title: Str) -> Text {
  var regions = List<List<ModelPage>>()
  for page in scans[scans.size - 1] {
    var changes = 0
    for sample in 1..scans.size {
      if not has_id(scans[sample], page.id) { changes = 0 }
      if has_id(changed_in(scans, sample), page.id) { changes += 1 }
    }

    if title_of(changes, scans.size - 1) != title { continue }
    before = regions.last()?.last()
    is_next = before?.pid == page.pid and before?.address == page.address - 1
    if not is_next or page.address is 19 | 22 { regions.push([]) }
    regions[regions.size - 1].push(page)
  }

  count = if regions.size == 1 { "1 region" } else { "{regions.size} regions" }
  var text = "{title}: {size_text(regions.sum(pages => pages.size))} in {count}\n"
  for pages in regions.sorted_by(found => -found.size).first_items(5) {
    (start, end) = (pages[0].address << 20, (pages[0].address + pages.size) << 20)
    range = "{start.hex(12)}-{end.hex(12)}"
    text += "     {size_text(pages.size)}  {pages[0].pid}  {range}  {pages[0].path}\n"
  }

  text
}

test "a job's report agrees with plain sets, up to when a rank ends" (steps: JobSteps, ending: u8) {
  sim.set_max_delay(0s)  // Each sample is then exactly a second.
  for rank, pid in model_pids {
    Kernel.processes[pid] = FakeProcess { steps: steps.map(step => fake_memory(step[rank])) }
  }

  // The others go on for a sample that has all their pages written.
  ended = model_pids[ending % 3]
  for pid in model_pids.filter(other => other != ended) {
    Kernel.processes[pid].steps.push(snapshot_of([Array { picture: "w".repeat(20) }]))
  }

  (skips_zeros, option) = each((false, ""), (true, "--skip-zeros"))
  text = report_on(model_pids, "--regions 5 {option}", seconds: 60)
  scans = steps.map(step => model_pages(step, skips_zeros))
  samples = steps.size - 1
  expect text.contains("was at most {size_text(scans.map(pages => pages.size).sorted()[samples])}.")
  lengths = [1, 2, 4, 8].filter(length => length < samples) + [samples]
  expect rows_of(text, "Between saves") == lengths.map(length => model_job_row(scans, length))
  expect rows_of(text, "Process") == model_process_rows(scans)
  titles = ["Constantly rewritten", "Sometimes rewritten", "Stable"]
  expected = titles.map(title => model_job_regions(scans, title)).join("")
  expect text.split_text("\n\n").list()[3].trim_end() == expected.trim_end()
  expect text.contains("Note: Process {ended} ended")

  taken_off = steps.map(step => model_pages(step, false).size - model_pages(step, true).size)
  if skips_zeros {
    expect text.ends_with(zeros_note(taken_off.sorted()[samples]))
  } else {
    expect not text.contains("zeros")
  }
}
