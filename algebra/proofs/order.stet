// The laws of comparing.

part of ratio

pub proof fn compare(a: Ratio, b: Ratio) {
  claim a.is_at_most(b) or b.is_at_most(a)
  claim (a.is_at_most(b) and b.is_at_most(a)) == (a == b)
  claim (a.minus(b) == exactly(0)) == (a == b)

  (up, down) = (b.minus(a), a.minus(b))
  cancel(a, b)
  cancel(b, a)
  swap_terms(b, a.neg(), b.neg(), a)
  prove up.plus(down) == exactly(0)
  sign_of(up.top * down.bottom + down.top * up.bottom, up.bottom * down.bottom)
  own_parts(down)
  sign_of(down.top, down.bottom)
}

proof fn compare_parts(a: Ratio, b: Ratio) {
  claim a.is_at_most(b) == (a.top * b.bottom <= b.top * a.bottom)

  own_parts(b)
  prove a.neg() == over(-a.top, a.bottom)
  add_fractions(b.top, b.bottom, -a.top, a.bottom)
}

pub proof fn order_chains(a: Ratio, b: Ratio, c: Ratio) {
  claim if a.is_at_most(b) and b.is_at_most(c) { a.is_at_most(c) }

  compare_parts(a, b)
  compare_parts(b, c)
  if a.is_at_most(b) and b.is_at_most(c) {
    prove a.top * b.bottom * c.bottom <= b.top * a.bottom * c.bottom
    prove b.top * c.bottom * a.bottom <= c.top * b.bottom * a.bottom
  }
}

pub proof fn adding_keeps_order(a: Ratio, b: Ratio, c: Ratio) {
  claim c.plus(a).is_at_most(c.plus(b)) == a.is_at_most(b)

  subtract_sums(c, b, c, a)
  cancel(c, c)
}

pub proof fn scaling_keeps_order(a: Ratio, b: Ratio, c: Ratio) {
  claim if a.is_at_most(b) and c.top >= 0 { a.times(c).is_at_most(b.times(c)) }
  claim if a.is_at_most(b) and c.top < 0 { b.times(c).is_at_most(a.times(c)) }

  gap = b.minus(a)
  distribute(b, a.neg(), c)
  prove gap.times(c) == b.times(c).minus(a.times(c))
  sign_of(gap.top * c.top, gap.bottom * c.bottom)
  compare(b.times(c), a.times(c))
}

pub proof fn rounding_keeps_order(a: Ratio, b: Ratio) {
  claim if a.is_at_most(b) { a.floor() <= b.floor() and a.ceil() <= b.ceil() }

  scaling_keeps_order(a, b, exactly(-1))
  floor_keeps_order(b.neg(), a.neg())
}

proof fn floor_keeps_order(a: Ratio, b: Ratio) {
  claim if a.is_at_most(b) { a.floor() <= b.floor() }

  compare_parts(a, b)
  rounding.keeps_order(a.top, a.bottom, b.top, b.bottom)
}

// Rounding a distance down doesn't change how many whole steps fit in it.
pub proof fn steps_that_fit(a: Ratio, offset: Int, step: Int) {
  require step != 0
  claim a.plus(exactly(offset)).times(exactly(step).power(-1)).floor()
    == if step > 0 {
      (a.floor() + offset).floor_div(step)
    } else {
      (-a.ceil() - offset).floor_div(-step)
    }

  top = a.top + offset * a.bottom
  divide_wholes(1, step)
  prove a.plus(exactly(offset)) == over(top, a.bottom)
  multiply_fractions(top, a.bottom, 1, step)
  if step > 0 {
    floor_of_fraction(top, a.bottom * step)
    rounding.cancels(top, a.bottom, a.floor() + offset, step)
  } else {
    cross_multiply(top, a.bottom * step, -top, a.bottom * -step)
    prove a.neg() == over(-a.top, a.bottom)
    floor_of_fraction(-a.top, a.bottom)
    rounding.cancels(-top, a.bottom, -a.ceil() - offset, -step)
  }
}

pub proof fn compare_whole(i: Int, a: Ratio) {
  claim exactly(i).is_at_most(a) == (i <= a.floor())
  claim a.is_at_most(exactly(i)) == (i >= a.ceil())

  compare_parts(exactly(i), a)
  prove a.neg() == over(-a.top, a.bottom)
  floor_of_fraction(-a.top, a.bottom)
  rounding.fits_under(i, a.top, a.bottom)
  rounding.fits_under(-i, -a.top, a.bottom)
}
