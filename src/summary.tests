// Medians, spreads and offsets, including ties and the widest values.

test "no values have no median, and one has no spread" {
  expect summarize([], 0.1) == Summary { count: 0, median: none, spread: none }
  expect summarize([2.54], 0.1) == Summary { count: 1, median: 2.5, spread: none }
}

test "the quartiles are those of the textbook" {
  expect summarize([7, 15, 36, 39, 40, 41], 0.5) == Summary { count: 6, median: 37.5, spread: 25 }
  expect summarize([49, 6, 47, 7, 43, 15, 42, 36, 41, 39, 40], 1)
    == Summary { count: 11, median: 40, spread: 28 }
}

test "a summary is rounded once, from the exact values" {
  // Rounding these first would give 1.05, and then 1.0.
  expect summarize([1.04, 1.14], 0.1).median == 1.1
  expect summarize([0, 0.000000001], 0.000000001).median == 0
  expect summarize([0.000000001, 0.000000002], 0.000000001).median == 0.000000002
}

test "the widest values fit" {
  expect summarize([1_000_000_000, -1_000_000_000], each(0.000000001, 1_000_000_000))
    == Summary { count: 2, median: 0, spread: 2_000_000_000 }
}

test "at least half of the values are on each side of the median" (
  values: List<Value>,
  step: Step,
) {
  median = summarize(values, step).median else return
  expect 2 * values.count(value => (value - median) * 2 <= step) >= values.size
  expect 2 * values.count(value => (median - value) * 2 <= step) >= values.size
}

test "medians are summarized unrounded, even where one needs a tenth decimal place" {
  expect summarize_medians([[2, 3], [3]], 1) == Summary { count: 2, median: 3, spread: 0 }
  expect summarize_medians([[0.000000002, 0.000000003], [0.000000003]], 0.000000001)
    == Summary { count: 2, median: 0.000000003, spread: 0 }
}

test "a list's median counts once, and an empty list not at all" {
  expect summarize_medians([[9, 90, 9, 0, 9], [], [1], [2]], 1)
    == Summary { count: 3, median: 2, spread: 8 }
  expect summarize_medians([[]], 1) == Summary { count: 0, median: none, spread: none }
}

test "the widest medians fit" {
  expect summarize_medians([[1_000_000_000], [-1_000_000_000]], each(0.000000001, 1_000_000_000))
    == Summary { count: 2, median: 0, spread: 2_000_000_000 }
}

test "the medians of single values have the same summary as the values" (
  values: List<Value>,
  step: Step,
) {
  expect summarize_medians(values.map(value => List.filled(1, value)), step)
    == summarize(values, step)
}

test "an offset is rounded once, from the exact medians, and a tie goes to the even step" {
  expect median_offsets([[2, 3], [3], [7], [4.5], [1.5]], [7, 2, 4.5, 3, 3], 1) == [0, 0, 4, 2, -2]

  // Rounding the medians first would give 1, and then 0.
  expect median_offsets([[0.6]], [0.4], 1) == [0]
  expect median_offsets([[1.4]], [0.6], 1) == [1]

  // Each of these medians needs a tenth decimal place.
  expect median_offsets([[0.000000001, 0.000000002]], [0, 0.000000001], 0.000000001)
    == [0.000000001]
}

test "there's no offset without values" {
  expect median_offsets([[], [2]], [1], 1) == [none, 1]
  expect median_offsets([[], [2]], [], 1) == [none, none]
}

test "the widest offsets fit" {
  step: Step = each(0.000000001, 1_000_000_000)
  expect median_offsets([[-1_000_000_000]], [1_000_000_000], step) == [-2_000_000_000]
  expect median_offsets([[1_000_000_000]], [-1_000_000_000], step) == [2_000_000_000]
}

test "reading high is shown just as reading low is" (
  one: List<Value>,
  other: List<Value>,
  step: Step,
) {
  expect median_offsets([one], other, step)[0]
    == median_offsets([other], one, step)[0].map(offset => -offset)
}
