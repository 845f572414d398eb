// The rational numbers that claims are about. None of this runs.

part proofs/laws, proofs/order

import ./coprime { euclid, in_lowest_terms }
import ./rounding

pub spec type Ratio { pub readonly top: Int, pub readonly bottom: Int }
  claim @bottom > 0 and in_lowest_terms(@top, @bottom)

// Dividing by zero gives zero, so a claim has to say if it matters that that doesn't happen.
pub spec fn over(top: Int, bottom: Int) -> Ratio {
  opaque

  claim if bottom != 0 { result.top * bottom == top * result.bottom } else { result.top == 0 }

  (a, b) = if bottom > 0 { (top, bottom) } else if bottom < 0 { (-top, -bottom) } else { (0, 1) }
  common = euclid(a, b)
  coprime.after_canceling(a, b, common.a_part, common.b_part)
  Ratio { top: common.a_part, bottom: common.b_part }
}

pub spec fn exactly(n: Int) -> Ratio {
  opaque

  claim result.top == n and result.bottom == 1

  coprime.whole_number(n)
  Ratio { top: n, bottom: 1 }
}

pub spec fn Ratio.plus(self, other: Ratio) -> Ratio {
  opaque

  over(@top * other.bottom + other.top * @bottom, @bottom * other.bottom)
}

pub spec fn Ratio.times(self, other: Ratio) -> Ratio {
  opaque

  over(@top * other.top, @bottom * other.bottom)
}

pub spec fn Ratio.neg(self) -> Ratio { @times(exactly(-1)) }

pub spec fn Ratio.minus(self, other: Ratio) -> Ratio { @plus(other.neg()) }

pub spec fn Ratio.reciprocal(self) -> Ratio {
  opaque

  over(@bottom, @top)
}

pub spec fn Ratio.power(self, n: Int) -> Ratio {
  opaque

  if n >= 0 {
    over(@top.power(n), @bottom.power(n))
  } else {
    over(@bottom.power(-n), @top.power(-n))
  }
}

pub spec fn Ratio.floor(self) -> Int {
  opaque

  claim if @bottom == 1 { result == @top }

  @top.floor_div(@bottom)
}

pub spec fn Ratio.ceil(self) -> Int { -@neg().floor() }

pub spec fn Ratio.mod(self, other: Ratio) -> Ratio {
  @minus(other.times(exactly(@times(other.reciprocal()).floor())))
}

pub spec fn Ratio.is_at_most(self, other: Ratio) -> Bool { other.minus(self).top >= 0 }

pub spec fn Ratio.min(self, other: Ratio) -> Ratio {
  if @is_at_most(other) { self } else { other }
}

pub spec fn Ratio.max(self, other: Ratio) -> Ratio {
  if other.is_at_most(self) { self } else { other }
}

pub spec fn Ratio.is_whole(self) -> Bool { self == exactly(@floor()) }

pub proof fn cross_multiply(a: Int, b: Int, c: Int, d: Int) {
  require b != 0, d != 0
  claim (over(a, b) == over(c, d)) == (a * d == c * b)

  (x, y) = (over(a, b), over(c, d))
  if a * d == c * b { coprime.is_unique(x.top, x.bottom, y.top, y.bottom) }
}

pub proof fn own_parts(a: Ratio) { claim over(a.top, a.bottom) == a }

pub proof fn sign_of(a: Int, b: Int) {
  require b > 0
  claim (over(a, b) == exactly(0)) == (a == 0)
  claim (over(a, b).top < 0) == (a < 0)
}

pub proof fn add_fractions(a: Int, b: Int, c: Int, d: Int) {
  require b != 0, d != 0
  claim over(a, b).plus(over(c, d)) == over(a * d + c * b, b * d)

  (x, y) = (over(a, b), over(c, d))
  cross_multiply(x.top * y.bottom + y.top * x.bottom, x.bottom * y.bottom, a * d + c * b, b * d)
}

pub proof fn multiply_fractions(a: Int, b: Int, c: Int, d: Int) {
  require b != 0, d != 0
  claim over(a, b).times(over(c, d)) == over(a * c, b * d)

  (x, y) = (over(a, b), over(c, d))
  cross_multiply(x.top * y.top, x.bottom * y.bottom, a * c, b * d)
}

pub proof fn power_of_nonzero(a: Int, n: Int) { claim (a.power(n) == 0) == (a == 0 and n > 0) }

pub proof fn flip_fraction(a: Int, b: Int) {
  require a != 0, b != 0
  claim over(a, b).reciprocal() == over(b, a) and over(b, a) == over(-b, -a)

  cross_multiply(over(a, b).bottom, over(a, b).top, b, a)
}

pub proof fn raise_fraction(a: Int, b: Int, n: Int) {
  require b > 0, n >= 0
  claim over(a, b).power(n) == over(a.power(n), b.power(n))

  x = over(a, b)
  power_of_product(x.top, b, n)
  power_of_product(a, x.bottom, n)
  cross_multiply(x.top.power(n), x.bottom.power(n), a.power(n), b.power(n))
}

pub proof fn power_of_reciprocal(a: Ratio, n: Int) {
  require n >= 0
  claim a.power(-n) == a.reciprocal().power(n)

  x = a.reciprocal()
  power_of_product(x.top, a.top, n)
  power_of_product(a.bottom, x.bottom, n)
  if a.top != 0 or n == 0 {
    cross_multiply(x.top.power(n), x.bottom.power(n), a.bottom.power(n), a.top.power(n))
  } else {
    cross_multiply(x.top.power(n), x.bottom.power(n), 0, 1)
  }
}
