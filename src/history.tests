import ./helpers { scan_of }

// The first picture is the baseline.
fn history_of(pictures: [Str]) -> History {
  var history = History(scan_of(pictures[0]))
  for picture in pictures[1..] { history.add(scan_of(picture)) }
  history
}

fn counts_after(pictures: [Str]) -> List<Int> { history_of(pictures).changed_since() }

test "a page written in several samples counts once" {
  expect counts_after(["....", "ww..", "w...", "w.w."]) == [4, 3, 2, 2]
}

test "a newly mapped page counts as changed, even with a clean marker" {
  expect counts_after(["..", "....", "...."]) == [4, 2, 0]
}

test "a page that goes and comes back is new" {
  expect counts_after(["..", ". ", ".."]) == [2, 1, 1]
  expect counts_after(["..", "", ".."]) == [2, 2, 2]
}

test "a page that has gone isn't counted" { expect counts_after(["..", "ww", ". "]) == [1, 1, 0] }
test "the baseline's markers are ignored" { expect counts_after(["ww", ".."]) == [2, 0] }
test "an untracked page always counts" { expect counts_after(["?.", "?.", "?."]) == [2, 1, 1] }

test "a page counts in the sample in which it stops being shared, and not after that" {
  expect counts_after(["?.", "..", ".."]) == [2, 1, 0]
  expect history_of(["?.", ".."]).ages().first_writes == 1
}

test "a first write is to a page that had been there, unchanged, since the baseline" {
  expect history_of(["...... ", "....w  ", "w?. www"]).ages().first_writes == 2
}

// These are at the edges of blocks, and near the top of a 57-bit address space.
const model_pages: [Size; 5] = [0, 63, 64, 65, 1 << 44]

test "agrees with the union of plain sets" (baseline: [Mark; 5], samples: List<[Mark; 5]>) {
  var history = History(sparse_scan(baseline)), previous = baseline, sets = List<Set<Int>>()
  for marks in samples {
    var changed = Set<Int>()
    for at, mark in marks {
      was_unseen = previous[at] is :absent | :untracked and mark is not :absent
      if was_unseen or mark is :written | :untracked { changed.add(at) }
    }

    sets.push(changed)
    previous = marks
    history.add(sparse_scan(marks))

    var expected: List<Int> = [marks.count(mark => mark is not :absent)]
    for first in 0..sets.size {
      var union = Set<Int>()
      for set in sets[first..] { union.add_all(set) }
      expected.push(union.count(at => marks[at] is not :absent))
    }

    expect history.changed_since() == expected
  }
}

fn sparse_scan(marks: [Mark; 5]) -> Scan {
  var found = Scan()
  for at, mark in marks {
    if mark is not :absent { found.set(model_pages[at], mark) }
  }

  found
}
