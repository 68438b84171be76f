// Parses /proc/PID/smaps, which lists a process's mappings and what kind each is.

pub data Mapping {
  start: Size,
  end: Size,
  name: Text = "",
  is_accessible: Bool = true,
  is_empty: Bool = true,  // It takes no RAM or swap, though it may map the kernel's page of zeros.
  is_shared: Bool = false,
  is_hugetlb: Bool = false,
  is_device: Bool = false,  // The process writes to a device through it, such as a GPU.
} where start < end

pub data Malformed { line: Text }

pub fn parse(smaps: [u8]) -> List<Mapping> {
  var found = List<Mapping>()
  for line in smaps.split('\n') {
    (first, some(rest)) = line.cut(' ') else continue

    // The kernel's half of the address space comes last, and has only [vsyscall].
    if first.size == 33 and first.starts_with("ffff") { break }
    if first.ends_with(":") {
      if found.is_empty() { fail Malformed { line: line.utf8_lossy() } }
      found[found.size - 1].read_field(first, rest)
    } else {
      found.push(parse_heading(first, rest) else fail Malformed { line: line.utf8_lossy() })
    }
  }

  found
}

// `rest` has the permissions, the offset, the device and the inode, and then any name.
fn parse_heading(range: [u8], rest: [u8]) -> Mapping? {
  (low, high) = range.cut('-')
  start = try parse_address(low)
  end = try parse_address(try high)
  if start >= end { return none }

  var name = rest
  for _ in 0..4 { name = name[name.find_or_end(' ')..].trim_start() }
  Mapping { start, end, name: name.utf8_lossy(), is_accessible: not rest.starts_with("---") }
}

fn parse_address(digits: [u8]) -> Size? { Size.of(try digits.parse_digits(16)) }

fn Mapping.read_field(edit self, key: [u8], value: [u8]) {
  match key {
    "Rss:" | "Swap:" | "Shared_Hugetlb:" | "Private_Hugetlb:" => {
      if value.trim() != "0 kB" { @is_empty = false }
    }
    "VmFlags:" => {
      @is_shared = has_flag(value, "sh")
      @is_hugetlb = has_flag(value, "ht")
      @is_device = has_flag(value, "wr") and (has_flag(value, "io") or has_flag(value, "pf"))
    }
    else => {}
  }
}

fn has_flag(flags: [u8], flag: [u8]) -> Bool { flags.words().any(word => word == flag) }
