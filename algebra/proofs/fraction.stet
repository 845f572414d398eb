part of fraction

// The library's claims use a power of its own.
proof fn same_power(a: Int, n: Int) { claim big.power(a, n) == a.power(n) }

proof fn raise_parts(a: Fraction, n: Int) {
  require n >= 0

  (top, bottom) = (big.power(a.numerator.value(), n), big.power(a.denominator.value(), n))
  claim a.value().power(n) == over(top, bottom)
  claim if is_gcd_right() { in_lowest_terms(top, bottom) }

  same_power(a.numerator.value(), n)
  ratio.raise_fraction(a.numerator.value(), a.denominator.value(), n)
  if is_gcd_right() {
    coprime.raised(a.numerator.value(), a.denominator.value(), n)
  }
}

// A number of more than `growth` bits gains at least that many each time that it's multiplied in.
proof fn grows_by(a: Fraction, growth: Int, n: Int, limit: Int) {
  require n >= 0, limit >= 0
  require growth + 1
    == max(big.bit_size(a.numerator.magnitude.value()), big.bit_size(a.denominator.value()))
  claim growth >= 0
  claim if growth == 0 { a.height() == 1 }
  claim if growth * n > limit { a.height().power(n) > Int(2).power(limit) }

  big.bit_size_lower_bound(a.denominator.value())
  if a.numerator.value() != 0 { big.bit_size_lower_bound(a.numerator.magnitude.value()) }
  same_power(2, growth)
  power_grows_with_base(Int(2).power(growth), a.height(), n)
  power_of_power(2, growth, n)
  if growth * n > limit { power_grows_with_exponent(2, limit + 1, growth * n) }
}

// The powers of 0, 1 and -1 only depend on whether the exponent is odd.
proof fn small_power(a: Fraction, n: Int) {
  require a.height() == 1, n > 0
  claim a.value().power(n) == if n % 2 == 1 { a.value() } else { a.value().times(a.value()) }

  top = a.numerator.value()
  small_whole_power(top, n)
}

proof fn small_whole_power(a: Int, n: Int) {
  require -1 <= a <= 1, n > 0
  claim a.power(n) == if n % 2 == 1 { a } else { a * a }
}
