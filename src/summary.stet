// The median and the spread of some values. Both are worked out exactly, and rounded once.
import ./quantity { Number, Step, Value }

// A median needs one value, and a spread needs two.
pub data Summary { count: Size, median: Number?, spread: Number? }

// The spread is the interquartile range: the median of the upper half less that of the lower half.
// If there's a middle value, it's in neither half.
pub fn summarize(values: [Value], step: Step) -> Summary {
  claim result.count == values.size
  claim (result.median is not none) == (values.size >= 1)
  claim (result.spread is not none) == (values.size >= 2)
  claim if result.median is some(median) {
    quantity.is_nearest(median, twice_rank(values, values.size - 1), step)
  }

  claim if result.spread is some(spread) {
    lower = values.size / 2 - 1
    upper = 2 * (values.size - 1) - lower
    quantity.is_nearest(spread, twice_rank(values, upper) - twice_rank(values, lower), step)
  }

  // A spread is never negative.
  claim if result.spread is some(spread) { spread >= 0 }

  sorted = values.sorted()
  count = sorted.size
  if count == 0 { return Summary { count, median: none, spread: none } }

  median = quantity.round_half_of(twice_median(sorted), step)
  if count == 1 { return Summary { count, median, spread: none } }

  half = count / 2
  twice_spread = twice_median(sorted[count - half..]) - twice_median(sorted[..half])
  Summary { count, median, spread: quantity.round_half_of(twice_spread, step) }
}

// Twice the value at the position `twice_position / 2` in order, which may be between two values.
spec fn twice_rank(values: [Value], twice_position: Int) -> Int {
  sorted = values.sorted()
  sorted[twice_position / 2].units + sorted[(twice_position + 1) / 2].units
}

// Halving this could need one more decimal place than a Number has.
fn twice_median(sorted: [Value]) -> Number {
  require not sorted.is_empty()

  sorted[(sorted.size - 1) / 2] + sorted[sorted.size / 2]
}
