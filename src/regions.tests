import ./helpers { scan_of }
import ./job_scan { Piece, View }
import ./mappings { Mapping }
import ./places { Numbering }

test activity_of {
  0, 10 => :stable
  1, 10 => :occasional
  8, 10 => :occasional
  9, 10 => :constant
  1, 1  => :constant
}

// Pages are one byte long here. The first picture is the baseline.
fn groups_of(pictures: [Str], bounds: [(Size, Size)], kept: Size) -> List<Group> {
  layout = bounds.map(((start, end)) => Mapping { start, end })
  var latest = job_scan_of(pictures[0], layout, Numbering()), pages = History(latest.scan)
  for picture in pictures[1..] {
    latest = job_scan_of(picture, layout, latest.numbering)
    pages.add(latest.scan)
  }

  find(pages, latest, 1, kept)
}

fn job_scan_of(picture: Str, layout: [Mapping], numbering: Numbering) -> JobScan {
  pieces = layout.map(mapping => Piece {
    view: View { rank: 0, mapping },
    scan: scan_of(" ".repeat(mapping.start) + picture.first_bytes(mapping.end)[mapping.start..]),
  })

  var whole = JobScan(numbering)
  whole.add(pieces, zero_bytes: none)
  whole
}

fn Group.ranges(self) -> List<(Int, Int)> { @largest.map(region => (region.start, region.end)) }

test "one mapping is split by how often its pages change" {
  groups = groups_of([".........", "ww.w..www", "ww....www"], [(0, 9)], 5)
  expect groups[Int(Activity.constant)].ranges() == [(6, 9), (0, 2)]
  expect groups[Int(Activity.occasional)].ranges() == [(3, 4)]
  expect groups[Int(Activity.stable)].ranges() == [(4, 6), (2, 3)]
}

test "a region ends at a gap, and at the end of its mapping" {
  groups = groups_of([".. ....", ".. ...."], [(0, 4), (4, 9)], 5)
  expect groups[Int(Activity.stable)].ranges() == [(4, 7), (0, 2), (3, 4)]
}

test "a region runs on into the next block, even if that was mapped first" {
  pictures = [" ".repeat(64) + "..", " ".repeat(62) + "wwww"]
  groups = groups_of(pictures.map(picture => picture[..]), [(0, 99)], 5)
  expect groups[Int(Activity.constant)].ranges() == [(62, 66)]
}

test "regions that aren't listed still count in the totals" {
  stable = groups_of([". .. ...", ". .. ..."], [(0, 9)], each(0, 1))[Int(Activity.stable)]
  expect stable.bytes == 6 and stable.count == 3 and stable.largest.size <= 1
}

// This is about speed too, since it runs out of time if each region moves the others.
test "any number of the largest regions can be listed, from half a million" {
  picture = ". .. ".repeat(250_000)
  kept = each(3, 200_000, 500_000)
  stable = groups_of([picture, picture], [(0, picture.size)], kept)[Int(Activity.stable)]
  pairs = List.filled_by(250_000, at => (5 * at + 2, 5 * at + 4))
  singles = List.filled_by(250_000, at => (5 * at, 5 * at + 1))
  expect stable.ranges() == (pairs + singles)[..kept]
}

// smaps can list such mappings if they merge while it's being read.
test "mappings that overlap don't count a page twice" {
  expect groups_of(["......", "......"], [(2, 4), (0, 6)], 5).sum(group => group.bytes) == 6
}

test "untracked memory isn't stable" {
  expect groups_of(["??", "??"], [(0, 2)], 5)[Int(Activity.stable)].bytes == 0
}
