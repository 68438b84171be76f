import ./helpers { scan_of }
import ./history { History }

// The first picture is the baseline.
fn spread_of(pictures: [Str]) -> Spread {
  var pages = History(scan_of(pictures[0])), spread = Spread()
  for picture in pictures[1..] {
    pages.add(scan_of(picture))
    spread.add(pages.ages())
  }

  spread
}

test "a stretch misses the old pages that changed only before or after it" {
  spread = spread_of(["....", "ww..", "w...", "w.ww"])
  expect spread.by_length == [Misses { old_pages: 2 }, Misses { old_pages: 1 }, Misses {}]
  expect [1, 2, 3].map(length => spread.old_pages_changed_after(length)) == [4, 2, 0]
}

test "a stretch misses the new pages that it held unchanged" {
  spread = spread_of([".", ".www", ".w. ", ".w. "])
  expect spread.by_length[0] == Misses { new_pages: 2, lasting_arrivals: 2 }
}
