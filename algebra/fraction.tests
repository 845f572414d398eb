fn fraction(top: Int, bottom: Int) -> Fraction {
  Fraction.of(whole(top), whole(bottom)) else panic("the tests don't divide by zero")
}

test "a fraction is in lowest terms, with its sign on top" {
  expect "{fraction(6, -4)}" == "-3/2"
  expect "{fraction(-6, -3)}" == "2"
  expect fraction(0, -7) == Fraction.from_int(0)
  expect Fraction.of(whole(1), whole(0)) is none
}

test "arithmetic agrees with cross-multiplying" (a: i16, b: i16, c: i16, d: i16) {
  if b == 0 or d == 0 { return }
  expect fraction(a, b).add(fraction(c, d)) == fraction(Int(a) * d + Int(c) * b, Int(b) * d)
  expect fraction(a, b).sub(fraction(c, d)) == fraction(Int(a) * d - Int(c) * b, Int(b) * d)
  expect fraction(a, b).mul(fraction(c, d)) == fraction(Int(a) * c, Int(b) * d)
  expect fraction(a, b).floor() == whole(Int(a).floor_div(b))
  expect fraction(a, b).reciprocal() == Fraction.of(whole(b), whole(a))
}

test "only a whole number that fits becomes an Int" {
  expect fraction(8, 2).to_int() == 4
  expect fraction(7, 2).to_int() is none
  expect fraction(Int.max_value(), 1).add(fraction(1, 1)).to_int() is none
}

test "powers are exact, and may be negative" {
  expect fraction(-2, 3).power(whole(3), 99) == fraction(-8, 27)
  expect fraction(-2, 3).power(whole(-3), 99) == fraction(-27, 8)
  expect fraction(0, 1).power(whole(0), 99) == fraction(1, 1)
  expect fraction(0, 1).power(whole(-1), 99) fails :division_by_zero
}

test "a huge exponent is refused unless the answer is small" {
  huge = whole(10).pow(30)
  expect fraction(-1, 1).power(huge, 0) == fraction(1, 1)
  expect fraction(-1, 1).power(huge.add_int(1).neg(), 0) == fraction(-1, 1)
  expect fraction(0, 1).power(huge, 0) == fraction(0, 1)
  expect fraction(1, 2).power(huge, 99) fails :too_large
  expect fraction(2, 1).power(whole(100), 99) fails :too_large
}
