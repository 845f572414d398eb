// Facts about common divisors, for proofs.

// The greatest common divisor of a and b. It goes into them `a_part` and `b_part` times, and it's
// `x*a + y*b`, so every other common divisor divides it.
pub spec data Divisor { value: Int, x: Int, y: Int, a_part: Int, b_part: Int }

pub spec fn euclid(a: Int, b: Int) -> Divisor {
  opaque

  require b >= 0
  decreases b

  claim result.value >= 0, if b > 0 { result.value > 0 }
  claim result.x * a + result.y * b == result.value
  claim result.a_part * result.value == a and result.b_part * result.value == b

  if b == 0 {
    sign = if a < 0 { -1 } else { 1 }
    return Divisor { value: sign * a, x: sign, y: 0, a_part: sign, b_part: 0 }
  }

  times = a.floor_div(b)
  next = euclid(b, a - times * b)
  Divisor {
    value: next.value,
    x: next.y,
    y: next.x - times * next.y,
    a_part: times * next.a_part + next.b_part,
    b_part: next.a_part,
  }
}

pub spec fn in_lowest_terms(top: Int, bottom: Int) -> Bool {
  opaque

  bottom > 0 and euclid(top, bottom).value == 1
}

proof fn by_multiples(top: Int, bottom: Int, x: Int, y: Int) {
  require bottom > 0, x * top + y * bottom == 1
  claim in_lowest_terms(top, bottom)

  common = euclid(top, bottom)
  prove (x * common.a_part + y * common.b_part) * common.value == 1
}

// Dividing by the greatest common divisor leaves lowest terms.
pub proof fn after_canceling(top: Int, bottom: Int, new_top: Int, new_bottom: Int) {
  require bottom > 0
  require new_top * euclid(top, bottom).value == top
  require new_bottom * euclid(top, bottom).value == bottom
  claim in_lowest_terms(new_top, new_bottom)

  common = euclid(top, bottom)
  by_multiples(new_top, new_bottom, common.x, common.y)
}

// A number can be written in lowest terms in only one way.
pub proof fn is_unique(a: Int, b: Int, c: Int, d: Int) {
  require in_lowest_terms(a, b), in_lowest_terms(c, d), a * d == c * b
  claim a == c and b == d

  (left, right) = (euclid(a, b), euclid(c, d))
  prove d == b * (left.x * c + left.y * d)
  prove b == d * (right.x * a + right.y * b)
  prove b <= d and d <= b
}

pub proof fn whole_number(n: Int) { claim in_lowest_terms(n, 1) }

pub proof fn negated(top: Int, bottom: Int) {
  require in_lowest_terms(top, bottom)
  claim in_lowest_terms(-top, bottom)

  by_multiples(-top, bottom, -euclid(top, bottom).x, euclid(top, bottom).y)
}

pub proof fn flipped(top: Int, bottom: Int) {
  require in_lowest_terms(top, bottom), top != 0
  claim if top > 0 { in_lowest_terms(bottom, top) } else { in_lowest_terms(-bottom, -top) }

  common = euclid(top, bottom)
  if top > 0 {
    by_multiples(bottom, top, common.y, common.x)
  } else {
    by_multiples(-bottom, -top, -common.y, -common.x)
  }
}

pub proof fn raised(top: Int, bottom: Int, n: Int) {
  require in_lowest_terms(top, bottom), n >= 0
  claim in_lowest_terms(top.power(n), bottom.power(n))

  common = euclid(top, bottom)
  once = for_power(top, bottom, common.x, common.y, n)
  twice = for_power(bottom, top.power(n), once.1, once.0, n)
  by_multiples(top.power(n), bottom.power(n), twice.1, twice.0)
}

// Given multiples of a and b that add up to 1, returns such multiples of a^n and b.
spec fn for_power(a: Int, b: Int, x: Int, y: Int, n: Int) -> (Int, Int) {
  require x * a + y * b == 1
  decreases n
  claim result.0 * a.power(n) + result.1 * b == 1

  if n <= 0 { return (1, 0) }
  (p, q) = for_power(a, b, x, y, n - 1)
  (p * x, q + p * y * a.power(n - 1))
}
