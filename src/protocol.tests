// Where a correction's value ends and its reason begins.

// Returns the value that a CORRECT would commit, or none if the line is refused.
fn corrected_value(line: Str) -> Value? {
  request = parse_request(line) catch _ { return none }
  :group(:correct(_, _, value, _)) = request else panic("{line} isn't a correction")
  value
}

test "however a number is spaced out, a correction never commits just its first part" (
  value: Value,
) {
  plain = quantity.exact_text(value)
  var spellings = List<Text>()

  // A space slips in anywhere, or goes round a times sign.
  for whole in [plain, "{plain}e0", "{plain}E+1"] {
    for at in 1..whole.size { spellings.push("{whole[..at]} {whole[at..]}") }
  }

  for times in ["x", "X", "×", "*"] {
    for gap in ["", " ", "\t"] { spellings.push("{plain} {times}{gap}10^1") }
  }

  for spelling in spellings {
    expect corrected_value("CORRECT a 1 {spelling} misread") is none
  }

  expect corrected_value("CORRECT a 1 {plain} misread") == value
}

test "any other reason is taken, whatever its later words are" {
  first = each("misread", "xylene", "XX", "**", "×-axis", "mL", "é", "½", "-")
  rest = each("", " by 1 mark", " x 10")
  expect parse_request("CORRECT a 1 2.4 {first}{rest}")
    == :group(:correct("a", 1, 2.4, Reason("{first}{rest}")))
}
