// Rounding a value to a step, and writing it.

fn shown(value: Value, step: Step) -> Text { text_at(round(value, step), step) }

test "a value is shown to the nearest step, with the step's places" {
  expect shown(0.99823, 0.001) == "0.998"
  expect shown(24.37, 0.05) == "24.35"
  expect shown(2.5, 0.01) == "2.50"
  expect shown(1234, 10) == "1230"
  expect shown(-57.26, 0.1) == "-57.3"
  expect shown(-0.04, 0.1) == "0.0"
}

test "a tie goes to the even step" {
  expect shown(2.25, 0.1) == "2.2"
  expect shown(2.35, 0.1) == "2.4"
  expect shown(-2.25, 0.1) == "-2.2"
}

test "what's shown reads back as the rounded value" (value: Value, step: Step) {
  expect Number.read(shown(value, step)) == round(value, step)
}
