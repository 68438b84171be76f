const smaps = """
  55d0a0000000-55d0a0002000 rw-p 00002000 fe:00 1234                       /opt/my sim (deleted)
  Size:                  8 kB
  Rss:                   0 kB
  Swap:                  8 kB
  VmFlags: rd wr mr mw me ac
  7f0000000000-7f1000000000 ---p 00000000 00:00 0
  Rss:                   0 kB
  Swap:                  0 kB
  VmFlags: mr mw me nr sd
  7f2000000000-7f2000200000 rw-s 00000000 00:0f 77                         /anon_hugepage
  Rss:                   0 kB
  Shared_Hugetlb:     2048 kB
  VmFlags: rd wr sh mr mw me ms de ht
  7f3000000000-7f3000001000 -w-s 00000000 00:05 9                          /dev/nvidia0
  VmFlags: wr sh mr mw me ms pf io
  7f4000000000-7f4000004000 r--p 00000000 00:00 0                          [vvar]
  VmFlags: rd mr pf io de dd
  ffffffffff600000-ffffffffff601000 --xp 00000000 00:00 0                  [vsyscall]
  Rss:                   4 kB
  VmFlags: ex
  """

test "reads each kind of mapping" {
  expect parse(smaps) == [
    Mapping {
      start: 0x55d0a0000000,
      end: 0x55d0a0002000,
      name: "/opt/my sim (deleted)",
      is_empty: false,
      has_swap: true,
    },
    Mapping { start: 0x7f0000000000, end: 0x7f1000000000, is_accessible: false },
    Mapping {
      start: 0x7f2000000000,
      end: 0x7f2000200000,
      name: "/anon_hugepage",
      is_empty: false,
      is_shared: true,
      is_hugetlb: true,
      source: Source { file: File { device: "00:0f", inode: 77 }, offset: 0 },
    },
    Mapping {
      start: 0x7f3000000000,
      end: 0x7f3000001000,
      name: "/dev/nvidia0",
      is_shared: true,
      is_device: true,
    },
    Mapping { start: 0x7f4000000000, end: 0x7f4000004000, name: "[vvar]" },
  ]
}

test "a file's name needn't be UTF-8" {
  expect parse(concat(["1000-2000 rw-p 0 00:00 1 /a", [0xff]]))[0].name == "/a\u{fffd}"
}

test "refuses what isn't a list of mappings" {
  expect parse(each("Rss: 4 kB", "2000-1000 rw-p", "1000 rw-p", "x-y rw-p")) fails Malformed { .. }
}

fn source_of(heading: Str, flags: Str = "sh") -> Source? {
  parse("1000-2000 {heading}\nVmFlags: rd wr {flags}\n")[0].source
}

test "a shared mapping's source is its device, inode and offset, whatever its name" {
  name = each(
    "/scratch/integrals",
    "/dev/shm/window (deleted)",
    "/dev/hugepages/window",
    "/dev/zero (deleted)",
    "/memfd:window (deleted)",
    "[anon_shmem:window]",
  )

  file = File { device: "103:02", inode: u64.max_value() }
  expect source_of("rw-s 7ffffffffffff000 103:02 18446744073709551615 {name}")
    == Source { file, offset: 0x7fff_ffff_ffff_f000 }
}

test "a System V segment isn't the file that has its number, and that can be 0" {
  id = each(u64(0), 45)
  segment = source_of("rw-s 0 00:01 {id} /SYSV0000162e (deleted)")
  expect segment?.file == File { device: "00:01", inode: id, is_segment: true }
  expect segment != source_of("rw-s 0 00:01 {id} /memfd:window (deleted)")
}

test "there's no source where nothing shows whose pages they are" {
  (heading, flags) = each(
    ("rw-p 0 fe:00 9 /scratch/integrals", ""),
    ("r--s 0 fe:00 9 /scratch/integrals", "ms"),
    ("rw-s 0 00:00 0 /scratch/integrals", "sh"),
    ("rw-s 0 00:05 9 /dev/infiniband/uverbs0", "sh"),
    ("rw-s 0 00:05 9 /dev/sg0 (deleted)", "sh"),
    ("rw-s 0 00:0e 9 anon_inode:[perf_event]", "sh"),
    ("rw-s 0 00:08 9 socket:[9]", "sh"),
    ("rw-s 0 fe:00 9 /jail/gpu", "sh io"),
    ("rw-s 0 fe:00 9 /jail/gpu", "sh pf"),
    ("rw-s 0 fe:00 9 /jail/gpu", "sh mm"),
    ("rw-s 0 fe:00 9 /jail/gpu", "sh de"),
    ("rw-s 8000000000000000 fe:00 9 /jail/gpu", "sh"),
  )

  expect source_of(heading, flags) is none
}
