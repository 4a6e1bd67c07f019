test "no values have no median, and one has no spread" {
  expect summarize([], 0.1) == Summary { count: 0, median: none, spread: none }
  expect summarize([2.54], 0.1) == Summary { count: 1, median: 2.5, spread: none }
}

test "the quartiles are those of the textbook" {
  expect summarize([7, 15, 36, 39, 40, 41], 0.5) == Summary { count: 6, median: 37.5, spread: 25 }
  expect summarize([49, 6, 47, 7, 43, 15, 42, 36, 41, 39, 40], 1)
    == Summary { count: 11, median: 40, spread: 28 }
}

test "a summary is rounded once, from the exact values" {
  // Rounding these first would give 1.05, and then 1.0.
  expect summarize([1.04, 1.14], 0.1).median == 1.1
  expect summarize([0, 0.000000001], 0.000000001).median == 0
  expect summarize([0.000000001, 0.000000002], 0.000000001).median == 0.000000002
}

test "the widest values fit" {
  expect summarize([1_000_000_000, -1_000_000_000], each(0.000000001, 1_000_000_000))
    == Summary { count: 2, median: 0, spread: 2_000_000_000 }
}

test "at least half of the values are on each side of the median" (
  values: List<Value>,
  step: Step,
) {
  median = summarize(values, step).median else return
  expect 2 * values.count(value => (value - median) * 2 <= step) >= values.size
  expect 2 * values.count(value => (median - value) * 2 <= step) >= values.size
}
