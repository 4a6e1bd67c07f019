// Exact decimal numbers, for what instruments measure.

pub type Number = Decimal(9)

pub type Value = Number where -1_000_000_000 <= it <= 1_000_000_000

// The smallest difference that an experiment's instruments can show, such as 0.05 for a burette.
pub type Step = Number where 0 < it <= 1_000_000_000

pub fn exact_text(number: Number) -> Text { number.text().without_trailing_zeros() }

// Whether `rounded` is a multiple of `step`, and none is nearer to `units / divisor`. If another is
// just as near, `rounded` has to be the even multiple.
pub spec fn is_nearest(rounded: Number, units: Int, divisor: Int, step: Step) -> Bool {
  gap = 2 * (divisor * rounded.units - units)
  tie = divisor * step.units
  rounded.units % step.units == 0
    and -tie <= gap <= tie
    and (-tie < gap < tie or (rounded.units / step.units) % 2 == 0)
}

pub fn round(value: Value, step: Step) -> Number {
  claim is_nearest(result, value.units, 1, step)

  round_quotient(value, 1, step)
}

// Rounds `number / divisor` to a multiple of `step`. A tie goes to the even multiple, as chemists
// round.
pub fn round_quotient(number: Number, divisor: Int, step: Step) -> Number {
  require divisor > 0
  claim is_nearest(result, number.units, divisor, step)

  steps = number.units.mul_div(1, divisor * step.units, :half_even) else panic("a step is positive")
  Number.units(steps * step.units)
}

// Writes a multiple of `step` with as many places as the step has, since 2.50 says more than 2.5.
pub fn text_at(number: Number, step: Step) -> Text {
  (whole, fraction) = number.text().cut('.')
  places = (exact_text(step).cut('.').1 else "").size
  if places == 0 {
    whole
  } else {
    "{whole}.{(fraction else panic("a Number has places"))[..places]}"
  }
}
