// Runs a watch, and takes its report apart.
import ../kernel { Kernel }
import ../main { run }

with main

pub const usual_disk = "--disk-speed 8MB --failure-every 1d"
pub const slow_disk = "--disk-speed 2MB --failure-every 1d"
pub const crawling_disk = "--disk-speed 20kB/s --failure-every 2d"
pub const zero_options = "--skip-zeros {usual_disk}"

// Their best intervals run from a second to hours, so some are inside a watch and some beyond it.
pub const machines: List<Text> = [
  "--disk-speed 1GB --failure-every 2s",
  "--disk-speed 100MB --failure-every 20s",
  "--disk-speed 10MB --failure-every 2m",
  "--disk-speed 10MB --failure-every 1h",
  "--disk-speed 20kB --failure-every 2d",
]

// Takes a sample each second. Unless it's told how long, it goes through the first process's steps.
pub fn report_on(pids: [Int], options: Str = usual_disk, seconds: Int? = none) -> Text {
  ids = pids.map(pid => "{pid}").join(" ")
  length = seconds else (Kernel.processes[pids[0]].steps.size - 1)
  expect run("watch {ids} --every 1s --for {length}s {options}") == 0
  Stdout.out.utf8_lossy()
}

// Returns the cells of each row of the table whose first column has this title.
pub fn rows_of(text: Str, title: Str) -> List<List<Text>> {
  section = text.split_text("\n\n").first_where(part => part.starts_with(title))
    else panic("the report has that table")
  section.lines()[1..].map(line => {
    line.split_text("  ").filter(cell => not cell.is_blank()).map(cell => "{cell.trim()}")
  })
}

// A printed size is returned in MiB, and a printed time in seconds.
pub fn amount(cell: Str) -> F64 {
  (number, some(unit)) = cell.cut(' ') else panic("an amount has a unit")
  (number.to_float() else panic("an amount has a number")) * scale_of(unit)
}

fn scale_of(unit: Str) -> F64 {
  match unit {
    "B" => 1.0 / 1024.0 / 1024.0
    "KiB" => 1.0 / 1024.0
    "MiB" | "s" => 1.0
    "min" => 60.0
    "h" => 3600.0
    else => panic("no test prints this unit")
  }
}

pub fn each_save(text: Str) -> F64 { amount(rows_of(text, "Style")[1][2]) }

pub fn notes_of(text: Str) -> List<Text> {
  text.lines().filter(line => line.starts_with("Note: ")).map(line => "{line}")
}

pub fn size_text(pages: Int) -> Text {
  if pages == 0 { "0 B" } else { "{pages}.0 MiB" }
}

pub fn row_of(title: Str, peak: Int, changed: Int) -> List<Text> {
  [title, size_text(peak), size_text(changed)]
}

pub fn zeros_note(mib: Int) -> Text { "\nNote: Up to {size_text(mib)} of zeros is left out.\n" }

pub const nothing_changed =
  "Note: Nothing changed at all. Check that this is the simulation, and that it's running."

pub const only_shared_changed = "Note: Nothing changed outside shared and hugetlb memory. Check that this is the simulation, and that it's running."
