import ./helpers { curve_of }

test "every run of samples is counted" {
  curve = curve_of(["....", "ww..", "w...", "w.ww"], 10s)
  expect curve.windows(1) == Windows { count: 3, changed: 6, held: 12, most_changed: 3 }
  expect curve.windows(2) == Windows { count: 2, changed: 5, held: 8, most_changed: 3 }
  expect curve.windows(3) == Windows { count: 1, changed: 4, held: 4, most_changed: 4 }
}

test "rewriting the same pages adds nothing, however long the interval" {
  curve = curve_of(["....", "w...", "w...", "w..."], 10s)
  expect curve.pages_over(each(1s, 10s, 25s, 30s, 100h)) == 1.0
}

test "a sweep through memory grows until it has covered everything" {
  curve = curve_of(["........", "w.......", ".w......", "..w.....", "...w...."], 10s)
  expect [1s, 10s, 25s, 40s, 60s, 1h].map(interval => curve.pages_over(interval))
    == [1.0, 1.0, 2.5, 4.0, 6.0, 8.0]
}

test "one sample doesn't show that change levels off" {
  expect curve_of(["....", "w..."], 10s).pages_over(30s) == 3.0
}

test "a falling curve isn't extrapolated downward" {
  expect curve_of(["....", "ww  ", "....", "...."], 10s).pages_over(1h) == 4.0
  expect curve_of(["....", "w.ww", "w.  "], 10s).pages_over(1h) == 2.0
}

test "no state means no change" { expect curve_of(["", ""], 1s).pages_over(1h) == 0.0 }

test "one stalled sample doesn't stretch the others" {
  var curve = Curve()
  curve.add([4, 1], 10s)
  curve.add([4, 1, 1], 5h)
  curve.add([4, 1, 1, 1], 10s)
  expect curve.span() == 30s
}
