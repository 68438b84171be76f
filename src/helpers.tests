import ./curve { Curve }
import ./history { History }
import ./scan { Mark, Scan }

// Tests draw memory as a picture, which has a letter for each page. The process has write-protected
// the last three kinds.
pub table PageState | letter: Str {
  unmapped          | " "
  left              | "."  // It holds data, and isn't written in this sample.
  written           | "w"
  untracked         | "?"  // It's in a shared mapping.
  zeros             | "0"  // It's the kernel's page of zeros.
  untouched         | "p"
  in_swap           | "s"
  moving            | "m"  // The kernel is moving its data.
}

pub fn picture_of(pages: [PageState]) -> Text { pages.map(page => page.letter).join("") }

pub fn scan_of(picture: Str) -> Scan {
  var found = Scan()
  for page, letter in picture.bytes {
    mark = mark_of(letter)
    if mark is not :absent { found.set(page, mark) }
  }

  found
}

table mark_of(letter: u8) -> Mark {
  ' '  => :absent
  'w'  => :written
  '?'  => :untracked
  else => :clean
}

// The first picture is the baseline.
pub fn curve_of(pictures: [Str], sample_length: Duration) -> Curve {
  var pages = History(scan_of(pictures[0])), change = Curve(pages)
  for picture in pictures[1..] {
    pages.add(scan_of(picture))
    change.add(pages, sample_length)
  }

  change
}
