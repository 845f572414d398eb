type Part = Int where 1 <= it <= 36
type Step = Int where -3 <= it <= 3

data Base { top: Part, bottom: Part, is_negative: Bool }

fn Base.to_fraction(self) -> Fraction {
  Fraction.of(whole(if @is_negative { -@top } else { @top }), whole(@bottom)) else panic("not zero")
}

fn power_of(base: Fraction, exponent: Int) -> Factored {
  Factored.of(base).raised(whole(exponent)) else panic("the base isn't zero")
}

// The first three exponents are on both sides of where a power stops being worked out at once.
test "huge powers cancel, however their bases overlap" (a: Base, b: Base, c: Base, step: Step) {
  set_time_limit(120s)
  n = each(small_bits / 4, small_bits / 2, small_bits, 1_000_000_000_001)
  (x, y, z) = (a.to_fraction(), b.to_fraction(), c.to_fraction())
  var product = power_of(x.mul(y), n)
  product.multiply(power_of(y.mul(z).mul(z), -n))
  product.multiply(power_of(z, 2 * n))
  product.multiply(power_of(x, step - n))
  expect product.worked_out(1 << 24) == x.power(whole(step), 100)
}

test "a base may be a high power of another" {
  three = Fraction.from_int(3)
  var product = power_of(three.power(whole(100_000), 100_000), 1_000_000_000)
  product.multiply(power_of(three, 2 - 100_000 * 1_000_000_000))
  expect product.worked_out(100) == Fraction.from_int(9)
}

test "terms cancel when a large coefficient makes up for their exponents" {
  two = Fraction.from_int(2)
  var term = Factored.of(two.power(whole(500_000), 500_000).neg()), sum = FactoredSum()
  term.multiply(power_of(two, 1_000_000_000_000))
  sum.add(term)
  sum.add(Factored.of(two))
  sum.add(power_of(two, 1_000_000_500_000))
  expect sum.worked_out(100) == two
}
