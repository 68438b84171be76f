import ./curve { Curve }
import ./history { History }
import ./scan { Mark, Scan }

// Makes a scan from a picture, with a character for each page: `w` is written, `.` is clean, `?`
// is untracked and a space is absent.
pub fn scan_of(picture: Str) -> Scan {
  var found = Scan()
  for page, letter in picture.bytes {
    if letter != ' ' { found.set(page, mark_of(letter)) }
  }

  found
}

table mark_of(letter: u8) -> Mark {
  'w'  => :written
  '?'  => :untracked
  else => :clean
}

// The first picture is the baseline.
pub fn curve_of(pictures: [Str], sample_length: Duration) -> Curve {
  var pages = History(scan_of(pictures[0])), change = Curve(pages.changed_since()[0])
  for picture in pictures[1..] {
    next = scan_of(picture)
    first_writes = pages.count_first_writes(next)
    pages.add(next)
    change.add(pages.changed_since(), first_writes, pages.count_new_pages(), sample_length)
  }

  change
}
