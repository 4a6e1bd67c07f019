// Exact decimal numbers, for what instruments measure.

pub type Number = Decimal(9)

pub type Value = Number where -1_000_000_000 <= it <= 1_000_000_000

// The smallest difference that an experiment's instruments can show, such as 0.05 for a burette.
pub type Step = Number where 0 < it <= 1_000_000_000

pub fn exact_text(number: Number) -> Text { number.text().without_trailing_zeros() }

// Whether `rounded` is a multiple of `step`, and none is nearer to half of `twice_units`. If
// another is just as near, `rounded` has to be the even multiple.
pub spec fn is_nearest(rounded: Number, twice_units: Int, step: Step) -> Bool {
  gap = 2 * rounded.units - twice_units
  rounded.units % step.units == 0
    and -step.units <= gap <= step.units
    and (-step.units < gap < step.units or (rounded.units / step.units) % 2 == 0)
}

pub fn round(value: Value, step: Step) -> Number {
  claim is_nearest(result, 2 * value.units, step)

  round_half_of(value * 2, step)
}

// Rounds `twice / 2` to a multiple of `step`. A tie goes to the even multiple, as chemists round.
pub fn round_half_of(twice: Number, step: Step) -> Number {
  claim is_nearest(result, twice.units, step)

  steps = twice.units.mul_div(1, 2 * step.units, :half_even) else panic("a step is positive")
  Number.units(steps * step.units)
}

// Writes a multiple of `step` with as many places as the step has, since 2.50 says more than 2.5.
pub fn text_at(number: Number, step: Step) -> Text {
  (whole, fraction) = number.text().cut('.')
  places = (exact_text(step).cut('.').1 else "").size
  if places == 0 {
    whole
  } else {
    "{whole}.{(fraction else panic("a Number has places"))[..places]}"
  }
}
