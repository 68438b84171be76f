// What's planned for intervals that are longer than the watch (rules 9 and 10).
import sim
import ../helpers { picture_of }
import ../kernel { Array, FakeProcess, Kernel, Snapshot, snapshot_of }
import ../main { run }
import ./processes { Step, Steps, a, one_mapping, sweep, tables, with_heap, with_scratch }
import ./reports { amount, crawling_disk, each_save, machines, report_on, rows_of, slow_disk }

with main

test "scratch that's there at the last sample isn't taken to spread" {
  Kernel.processes[a] =
    with_heap(with_scratch(tables: 256, scratch: 256, period: 4, samples: each(29, 30, 31)))
  text = report_on([a], slow_disk)
  expect rows_of(text, "Between saves")[5][1] == "256.0 MiB"
  expect each_save(text) == 256.0
  expect text.contains("save only the changes every 1.5 h") and text.contains("wins back 1.1 h")
}

type Cycle = List<Step> where 1 <= it.size <= 8

test "a cycle never needs more saved than was seen to change" (cycle: Cycle, stop: u8) {
  samples = 4 * cycle.size + Int(stop) % (2 * cycle.size)
  steps = List.filled_by(samples + 1, sample => "......" + picture_of(cycle[sample % cycle.size]))
  Kernel.processes[a] = with_heap(steps)
  text = report_on([a], each(machines))
  expect rows_of(text, "Between saves").any(row => each_save(text) <= amount(row[3]))
}

test "scratch doesn't hide a sweep through the tables" {
  steps = with_scratch(tables: 256, scratch: 256, period: 4, samples: each(31, 32), swept: 2)
  Kernel.processes[a] = with_heap(steps)
  expect report_on([a], slow_disk).contains("Recommended: save everything every 2 h.")
}

test "a sweep goes on at its own speed, whatever comes and goes beside it" (scratch: Steps) {
  sim.set_max_delay(0s)  // A page in each sample is then exactly 1 MiB a second.
  steps = List.filled_by(scratch.size, at => sweep(200, 1, at) + picture_of(scratch[at]).repeat(9))
  Kernel.processes[a] = with_heap(steps)
  text = report_on([a], each(machines))
  interval = amount(rows_of(text, "Style")[1][1])
  expect each_save(text) >= min(interval, 200.0)
}

// By each sample, this many frames have been replaced by new ones at the next addresses. A frame is
// one page.
fn frames(count: Int, replaced: fn(Int) -> Int) -> List<Text> {
  List.filled_by(33, sample => " ".repeat(replaced(sample)) + ".".repeat(count))
}

fn mapping_for_each_page(picture: Str) -> Snapshot {
  pages = List.filled_by(picture.size, at => Array { at: 16 + at, picture: picture[at..=at] })
  snapshot_of(pages.filter(page => page.picture != " "))
}

test "frames that replace the oldest are planned at their whole rate" {
  pictures = frames(1024, sample => sample / 2)
  steps = each(pictures.map(one_mapping), pictures.map(mapping_for_each_page))
  Kernel.processes[a] = FakeProcess { steps }
  text = report_on([a])
  expect rows_of(text, "Between saves")[5] == ["32 s", "16.0 MiB", "1.6%", "16.0 MiB"]
  expect rows_of(text, "Style")[0] == ["full", "1.5 h", "1.0 GiB", "1.0 GiB", "9.5 h"]
  expect text.contains("Recommended: save everything every 1.5 h.") and not text.contains("Note")
}

test "small frames are planned alike, whether they're new or rewritten in place" {
  sim.set_max_delay(0s)  // Each sample is then exactly a second.
  Kernel.page_bytes = 256 << 10
  steps = each(List.filled_by(33, sample => sweep(4096, 1, sample)), frames(4096, sample => sample))
  Kernel.processes[a] = with_heap(steps)
  text = report_on([a])
  expect each_save(text) == 225.0
  expect text.contains("save only the changes every 15 min") and text.contains("wins back 1.5 h")
}

test "scratch that's freed doesn't hide a state's growth" {
  scratch = each(0, 32)
  Kernel.processes[a] = FakeProcess {
    steps: List.filled_by(33, sample => {
      held = Array {
        at: 2048,
        picture: ".".repeat(if sample < 4 { scratch } else { 0 }).pad_end(32),
      }

      snapshot_of([tables(1024 + sample / 2), held])
    }),
  }

  expect report_on([a]).contains("Recommended: save everything every 1.5 h.")
}

test "a plan that's inside the watch isn't called extrapolated" {
  Kernel.processes[a] = with_heap(List.filled(33, "w..."))
  text = report_on([a], "--disk-speed 100MB --failure-every 20s")
  expect amount(rows_of(text, "Style")[1][1]) < 32.0 and not text.contains("extrapolated")
}

test "says when the style rests on extrapolating a single burst" {
  Kernel.processes[a] = with_heap(["..........", "ww........", "w.........", "w........."])
  expect run("watch {a} --for 30s {crawling_disk}") == 0
  expect Stdout.out.contains("Recommended: save everything")
  expect Stdout.out.contains("That matters: if the change levels off")
}

test "says to watch for longer when the style rests on that, though the plan is inside the watch" {
  steps = List.filled_by(9, sample => sweep(64, 1, sample))
  Kernel.processes[a] = with_heap(steps)
  text = report_on([a], "--disk-speed 2MB --failure-every 2m")
  expect amount(rows_of(text, "Style")[1][1]) < 8.0
  expect text.contains("is extrapolated. Watch for longer to measure it.\nThat matters")
}

type Samples = Int where 4 <= it <= 16

test "a report that casts doubt on its advice says how to settle it" (samples: Samples) {
  steps = List.filled_by(samples + 1, sample => sweep(64, 1, sample))
  Kernel.processes[a] = with_heap(steps)
  text = report_on([a], "--disk-speed {each(1, 2, 5)}MB --failure-every {each(1, 2, 5, 60)}m")
  if text.contains("if the change levels off") { expect text.contains("Watch for longer") }
}
