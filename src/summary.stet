// Medians, spreads and differences between medians. Each is worked out exactly, and rounded once.
import ./quantity { Number, Step, Value }

// A median needs one value, and a spread needs two.
pub data Summary { count: Size, median: Number?, spread: Number? }

pub fn summarize(values: [Value], step: Step) -> Summary {
  claim result.describes(values, 1, step)

  summarize_scaled(values, 1, step)
}

// Summarizes the lists' exact medians. An empty list has none, and is left out.
pub fn summarize_medians(lists: [List<Value>], step: Step) -> Summary {
  claim result.describes(twice_medians(lists), 2, step)

  summarize_scaled(twice_medians(lists), 2, step)
}

// How far each list's median is above the median of `all`. If either has no values, that's none.
pub fn median_offsets(lists: [List<Value>], all: [Value], step: Step) -> List<Number?> {
  claim result.size == lists.size
  claim every i in 0..lists.size { is_offset(result[i], lists[i], all, step) }

  if all.is_empty() { return List.filled(lists.size, none) }
  twice_center = twice_median(all)
  lists.map(values => {
    if values.is_empty() { return none }
    quantity.round_quotient(twice_median(values) - twice_center, 2, step)
  })
}

// Whether `offset` is the step nearest to the exact median of `values` less that of `all`.
pub spec fn is_offset(offset: Number?, values: [Value], all: [Value], step: Step) -> Bool {
  (offset is not none) == (values.size > 0 and all.size > 0)
    and if offset is some(rounded) {
      twice_offset = twice_rank(values, values.size - 1) - twice_rank(all, all.size - 1)
      quantity.is_nearest(rounded, twice_offset, 2, step)
    }
}

fn twice_medians(lists: [List<Value>]) -> List<Number> {
  spec filled = lists.filter(values => values.size > 0)
  claim result.size == filled.size
  claim every i in 0..filled.size { result[i].units == twice_rank(filled[i], filled[i].size - 1) }

  lists.filter(values => not values.is_empty()).map(values => twice_median(values))
}

fn twice_median(values: [Number]) -> Number {
  require not values.is_empty()
  claim result.units == twice_rank(values, values.size - 1)

  twice_middle(values.sorted())
}

// Each number is `scale` times the one that it stands for.
//
// The spread is the interquartile range: the median of the upper half less that of the lower half.
// If there's a middle value, it's in neither half.
fn summarize_scaled(numbers: [Number], scale: Int, step: Step) -> Summary {
  require scale > 0
  claim result.describes(numbers, scale, step)

  sorted = numbers.sorted()
  count = sorted.size
  if count == 0 { return Summary { count, median: none, spread: none } }

  median = quantity.round_quotient(twice_middle(sorted), 2 * scale, step)
  if count == 1 { return Summary { count, median, spread: none } }

  half = count / 2
  twice_spread = twice_middle(sorted[count - half..]) - twice_middle(sorted[..half])
  Summary { count, median, spread: quantity.round_quotient(twice_spread, 2 * scale, step) }
}

// Whether this is the right summary of the numbers, once each is divided by `scale`.
spec fn Summary.describes(self, numbers: [Number], scale: Int, step: Step) -> Bool {
  lower = numbers.size / 2 - 1
  upper = 2 * (numbers.size - 1) - lower
  @count == numbers.size
    and (@median is not none) == (numbers.size >= 1)
    and (@spread is not none) == (numbers.size >= 2)
    and (if @median is some(median) {
      quantity.is_nearest(median, twice_rank(numbers, numbers.size - 1), 2 * scale, step)
    })
    and if @spread is some(spread) {
      twice_spread = twice_rank(numbers, upper) - twice_rank(numbers, lower)
      quantity.is_nearest(spread, twice_spread, 2 * scale, step) and spread >= 0
    }
}

// Twice the value at the position `twice_position / 2` in order, which may be between two values.
spec fn twice_rank(values: [Number], twice_position: Int) -> Int {
  sorted = values.sorted()
  sorted[twice_position / 2].units + sorted[(twice_position + 1) / 2].units
}

// Halving this could need one more decimal place than a Number has.
fn twice_middle(sorted: [Number]) -> Number {
  require not sorted.is_empty()

  sorted[(sorted.size - 1) / 2] + sorted[sorted.size / 2]
}
