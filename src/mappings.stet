// Parses /proc/PID/smaps, which lists a process's mappings and what kind each is.

// A file or a shared segment. Its name isn't part of it, since two can have the same name, and one
// can have several.
pub data File {
  device: Text,
  inode: u64,

  // A System V segment's ID stands in for its inode, so a file on its device can have that number.
  is_segment: Bool = false,
  // Each container can number its own segments. smaps doesn't show whose it is.
  namespace: u64 = 0,
}

// Where a mapping's first byte is in its file.
pub data Source { file: File, offset: Int } where offset >= 0

pub data Mapping {
  start: Size,
  end: Size,
  name: Text = "",
  is_accessible: Bool = true,
  is_empty: Bool = true,  // It takes no RAM or swap, though it may map the kernel's page of zeros.
  has_swap: Bool = false,
  is_shared: Bool = false,
  is_hugetlb: Bool = false,
  is_device: Bool = false,  // The process writes to a device through it, such as a GPU.
  source: Source? = none,   // It's a shared view of this, and any other view has the same pages.
} where start < end

pub fn Mapping.overlaps(self, other: Mapping) -> Bool { @start < other.end and other.start < @end }

pub data Malformed { line: Text }

pub fn parse(smaps: [u8]) -> List<Mapping> {
  var found = List<Mapping>()
  for line in smaps.split('\n') {
    (first, some(rest)) = line.cut(' ') else continue

    // The kernel's half of the address space comes last, and has only [vsyscall].
    if first.size == 33 and first.starts_with("ffff") { break }
    if first.ends_with(":") {
      if found.is_empty() { fail Malformed { line: line.utf8_lossy() } }
      found[found.size - 1].read_field(first, rest)
    } else {
      found.push(parse_heading(first, rest) else fail Malformed { line: line.utf8_lossy() })
    }
  }

  found
}

// `rest` has the permissions, the offset, the device and the inode, and then any name.
fn parse_heading(range: [u8], rest: [u8]) -> Mapping? {
  (low, high) = range.cut('-')
  start = try parse_address(low)
  end = try parse_address(try high)
  if start >= end { return none }

  var name = rest
  for _ in 0..4 { name = name[name.find_or_end(' ')..].trim_start() }
  Mapping {
    start,
    end,
    name: name.utf8_lossy(),
    is_accessible: not rest.starts_with("---"),
    source: parse_source(rest, name),
  }
}

fn parse_source(rest: [u8], name: [u8]) -> Source? {
  [permissions, offset, device, inode, ..] = rest.words().list() else return none
  if not permissions.ends_with("s") or not is_file_name(name) { return none }
  is_segment = name.starts_with("/SYSV") and name.size == "/SYSV00000000 (deleted)".size
  file = File { device: device.utf8_lossy(), inode: try inode.to_u64(), is_segment }
  if file.inode == 0 and not is_segment { return none }
  Source { file, offset: try offset.parse_digits(16) }
}

// A device can give each mapping its own pages, at the same inode and offset. So can the kernel's
// other objects, such as anon_inode:[perf_event].
fn is_file_name(name: [u8]) -> Bool {
  if name.starts_with("/dev/") {
    // The last of these is shared anonymous memory, as is [anon_shmem:NAME].
    name.starts_with("/dev/shm/")
      or name.starts_with("/dev/hugepages")
      or name == "/dev/zero (deleted)"
  } else {
    name.starts_with("/") or name.starts_with("[anon_shmem:")
  }
}

fn parse_address(digits: [u8]) -> Size? { Size.of(try digits.parse_digits(16)) }

fn Mapping.read_field(edit self, key: [u8], value: [u8]) {
  match key {
    "Rss:" | "Swap:" | "Shared_Hugetlb:" | "Private_Hugetlb:" => {
      if value.trim() == "0 kB" { return }
      @is_empty = false
      if key == "Swap:" { @has_swap = true }
    }
    "VmFlags:" => {
      @is_shared = has_flag(value, "sh")
      @is_hugetlb = has_flag(value, "ht")
      @is_device = has_flag(value, "wr") and (has_flag(value, "io") or has_flag(value, "pf"))
      if not @is_shared or is_filled_by_driver(value) { @source = none }
    }
    else => {}
  }
}

// This tells a device that isn't in /dev. Of real files, only hugetlb ones can't be expanded.
fn is_filled_by_driver(flags: [u8]) -> Bool {
  has_flag(flags, "io")
    or has_flag(flags, "pf")
    or has_flag(flags, "mm")
    or (has_flag(flags, "de") and not has_flag(flags, "ht"))
}

fn has_flag(flags: [u8], flag: [u8]) -> Bool { flags.words().any(word => word == flag) }
