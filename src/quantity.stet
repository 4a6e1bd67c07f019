// Exact decimal numbers, for what instruments measure.

pub type Number = Decimal(9)

pub type Value = Number where -1_000_000_000 <= it <= 1_000_000_000

// The smallest difference that an experiment's instruments can show, such as 0.05 for a burette.
pub type Step = Number where 0 < it <= 1_000_000_000

pub fn exact_text(number: Number) -> Text { number.text().without_trailing_zeros() }
