// The laws of arithmetic. The prover applies those that have an `about` by itself.

part of ratio

pub proof fn sum_commutes(a: Ratio, b: Ratio) {
  about a.plus(b)
  claim a.plus(b) == b.plus(a)
  claim if b == exactly(0) { a.plus(b) == a }
}

pub proof fn product_commutes(a: Ratio, b: Ratio) {
  about a.times(b)
  claim a.times(b) == b.times(a)
  claim if b == exactly(1) { a.times(b) == a }
  claim (a.times(b) == exactly(0)) == (a == exactly(0) or b == exactly(0)) by {
    own_parts(a)
    own_parts(b)
    sign_of(a.top, a.bottom)
    sign_of(b.top, b.bottom)
    sign_of(a.top * b.top, a.bottom * b.bottom)
  }
}

pub proof fn regroup_sum(a: Ratio, b: Ratio, c: Ratio) {
  about a.plus(b).plus(c)
  claim a.plus(b).plus(c) == a.plus(b.plus(c))

  own_parts(a)
  add_fractions(a.top * b.bottom + b.top * a.bottom, a.bottom * b.bottom, c.top, c.bottom)
  add_fractions(a.top, a.bottom, b.top * c.bottom + c.top * b.bottom, b.bottom * c.bottom)
}

pub proof fn regroup_product(a: Ratio, b: Ratio, c: Ratio) {
  about a.times(b).times(c)
  claim a.times(b).times(c) == a.times(b.times(c))

  own_parts(c)
  multiply_fractions(a.top * b.top, a.bottom * b.bottom, c.top, c.bottom)
  multiply_fractions(a.top, a.bottom, b.top * c.top, b.bottom * c.bottom)
}

pub proof fn distribute(a: Ratio, b: Ratio, c: Ratio) {
  claim a.plus(b).times(c) == a.times(c).plus(b.times(c))

  own_parts(c)
  (top, bottom) = (a.top * b.bottom + b.top * a.bottom, a.bottom * b.bottom)
  multiply_fractions(top, bottom, c.top, c.bottom)
  add_fractions(a.top * c.top, a.bottom * c.bottom, b.top * c.top, b.bottom * c.bottom)
  cross_multiply(
    top * c.top,
    bottom * c.bottom,
    top * c.top * c.bottom,
    bottom * c.bottom * c.bottom,
  )
}

pub proof fn wholes_add(a: Ratio, b: Ratio) {
  about a.plus(b)
  claim if a.bottom == 1 and b.bottom == 1 { a.plus(b) == exactly(a.top + b.top) }
}

pub proof fn wholes_negate(a: Ratio) {
  about a.neg()
  claim if a.bottom == 1 { a.neg() == exactly(-a.top) }
}

pub proof fn multiply_wholes(a: Int, b: Int) {
  claim exactly(a).times(exactly(b)) == exactly(a * b)
}

pub proof fn cancel(a: Ratio, b: Ratio) {
  claim b.minus(b) == exactly(0)
  claim a.plus(b).minus(b) == a and a.minus(b).plus(b) == a

  distribute(exactly(1), exactly(-1), b)
  regroup_sum(a, b, b.neg())
}

pub proof fn powers_add(a: Ratio, m: Int, n: Int) {
  require a != exactly(0) or (m >= 0 and n >= 0)
  claim a.power(m + n) == a.power(m).times(a.power(n))

  // Each power is a quotient of two that aren't negative.
  (m_up, m_down, n_up, n_down) = (max(m, 0), max(-m, 0), max(n, 0), max(-n, 0))
  power_as_quotient(a, m_up, m_down)
  power_as_quotient(a, n_up, n_down)
  power_as_quotient(a, m_up + n_up, m_down + n_down)
  power_of_sum(a.top, m_up, n_up)
  power_of_sum(a.top, m_down, n_down)
  power_of_sum(a.bottom, m_up, n_up)
  power_of_sum(a.bottom, m_down, n_down)
  multiply_fractions(
    a.top.power(m_up) * a.bottom.power(m_down),
    a.bottom.power(m_up) * a.top.power(m_down),
    a.top.power(n_up) * a.bottom.power(n_down),
    a.bottom.power(n_up) * a.top.power(n_down),
  )
}

proof fn power_as_quotient(a: Ratio, up: Int, down: Int) {
  require up >= 0, down >= 0, a != exactly(0) or down == 0

  (top, bottom) = (a.top.power(up) * a.bottom.power(down), a.bottom.power(up) * a.top.power(down))
  claim bottom != 0 and a.power(up - down) == over(top, bottom)

  sign_of(a.top, a.bottom)
  power_of_nonzero(a.top, down)
  if up >= down {
    power_of_sum(a.top, up - down, down)
    power_of_sum(a.bottom, up - down, down)
    cross_multiply(a.top.power(up - down), a.bottom.power(up - down), top, bottom)
  } else {
    power_of_sum(a.top, down - up, up)
    power_of_sum(a.bottom, down - up, up)
    cross_multiply(a.bottom.power(down - up), a.top.power(down - up), top, bottom)
  }
}

pub proof fn simple_powers(a: Ratio, n: Int) {
  about a.power(n)
  claim if n == 0 or a == exactly(1) { a.power(n) == exactly(1) }

  claim if n == 1 { a.power(n) == a } by { own_parts(a) }
}

pub proof fn power_of_one(n: Int) { claim Int(1).power(n) == 1 }

pub proof fn power_is_nonzero(a: Ratio, n: Int) {
  require a != exactly(0)
  claim a.power(n) != exactly(0)

  powers_add(a, n, -n)
}

pub proof fn bases_multiply(a: Ratio, b: Ratio, n: Int) {
  require n >= 0 or (a != exactly(0) and b != exactly(0))
  decreases max(n, -n)
  claim a.times(b).power(n) == a.power(n).times(b.power(n))

  if n != 0 {
    step = if n > 0 { 1 } else { -1 }
    bases_multiply(a, b, n - step)
    powers_add(a, n - step, step)
    powers_add(b, n - step, step)
    powers_add(a.times(b), n - step, step)
    if n < 0 { inverse_of_product(a, b) }
    swap_factors(a.power(n - step), b.power(n - step), a.power(step), b.power(step))
  }
}

proof fn inverse_of_product(a: Ratio, b: Ratio) {
  require a != exactly(0), b != exactly(0)
  claim a.times(b).power(-1) == a.power(-1).times(b.power(-1))

  powers_add(a, 1, -1)
  powers_add(b, 1, -1)
  powers_add(a.times(b), -1, 1)
  regroup_product(a.times(b).power(-1), a.times(b), a.power(-1).times(b.power(-1)))
}

pub proof fn swap_factors(a: Ratio, b: Ratio, c: Ratio, d: Ratio) {
  claim a.times(b).times(c.times(d)) == a.times(c).times(b.times(d))
}

pub proof fn swap_terms(a: Ratio, b: Ratio, c: Ratio, d: Ratio) {
  claim a.plus(b).plus(c.plus(d)) == a.plus(c).plus(b.plus(d))
}

pub proof fn powers_multiply(a: Ratio, m: Int, n: Int) {
  require a != exactly(0) or m == 0 or (m >= 0 and n >= 0)
  decreases max(n, -n)
  claim a.power(m).power(n) == a.power(m * n)

  if m == 0 { return }
  if n > 0 {
    powers_multiply(a, m, n - 1)
    powers_add(a.power(m), n - 1, 1)
    powers_add(a, m * (n - 1), m)
  } else if n < 0 {
    powers_multiply(a, m, n + 1)
    powers_add(a.power(m), n, 1)
    powers_add(a, m, -m)
    regroup_product(a.power(m).power(n), a.power(m), a.power(-m))
    regroup_product(a.power(m * n), a.power(m), a.power(-m))
  }
}

pub proof fn floor_of_fraction(top: Int, bottom: Int) {
  require bottom > 0
  claim over(top, bottom).floor() == top.floor_div(bottom)

  x = over(top, bottom)
  rounding.keeps_order(top, bottom, x.top, x.bottom)
  rounding.keeps_order(x.top, x.bottom, top, bottom)
}

pub proof fn divide_wholes(top: Int, bottom: Int) {
  require bottom != 0
  claim exactly(top).times(exactly(bottom).power(-1)) == over(top, bottom)

  own_parts(exactly(top))
  multiply_fractions(top, 1, 1, bottom)
}

pub proof fn power_of_zero(n: Int) {
  require n > 0
  claim exactly(0).power(n) == exactly(0)

  powers_add(exactly(0), n - 1, 1)
}

pub proof fn subtract_sums(a: Ratio, b: Ratio, c: Ratio, d: Ratio) {
  claim a.plus(b).minus(c.plus(d)) == a.minus(c).plus(b.minus(d))

  distribute(c, d, exactly(-1))
  swap_terms(a, b, c.neg(), d.neg())
}

pub proof fn whole_power(a: Int, n: Int) {
  require n >= 0
  claim exactly(a).power(n) == exactly(a.power(n))

  power_of_one(n)
}

pub proof fn sign_of_floor(a: Ratio) { claim (a.floor() >= 0) == (a.top >= 0) }
