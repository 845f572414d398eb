fn described(degree: Size, ratio: Int) -> Text {
  total = running_total(degree, Fraction.from_int(ratio))
  "{total.numerators} / {total.denominator}"
}

test "the textbook formulas come out" {
  expect described(0, 1) == "[1, 0] / 1"
  expect described(2, 1) == "[2, 3, 1, 0] / 6"
  expect described(4, 1) == "[12, 30, 20, 0, -2, 0] / 60"
  expect described(1, 2) == "[2, -2] / 1"
}

// running_total checks each formula, and panics if it's wrong.
test "there's a formula for every degree and ratio" (degree: u8, top: i8, bottom: i8) {
  ratio = Fraction.of(whole(top), whole(bottom)) else Fraction.from_int(1)
  if not ratio.is_zero() { _ = running_total(Int(degree) % 32, ratio) }
}

test "the check refuses a formula that's slightly wrong" {
  one = Fraction.from_int(1)
  var total = running_total(3, one)
  expect not is_running_total(total, 2, one)
  at = each(0..4)
  total.numerators[at] = total.numerators[at].add_int(1)
  expect not is_running_total(total, 3, one)
}
