// Facts about dividing and rounding down, for proofs.

pub proof fn fits_under(number: Int, top: Int, bottom: Int) {
  require bottom > 0
  claim (number <= top.floor_div(bottom)) == (number * bottom <= top)
}

// Rounding down twice is the same as rounding down once.
pub proof fn cancels(top: Int, common: Int, reduced_top: Int, reduced_bottom: Int) {
  require common > 0, reduced_bottom > 0, 0 <= top - common * reduced_top < common
  claim reduced_top.floor_div(reduced_bottom) == top.floor_div(reduced_bottom * common)
}

// If a/b is at most c/d, that's still so after both are rounded down.
pub proof fn keeps_order(a: Int, b: Int, c: Int, d: Int) {
  require b > 0, d > 0
  claim if a * d <= c * b { a.floor_div(b) <= c.floor_div(d) }

  prove a.floor_div(b) * b * d <= a * d
}

// Rounding takes less than 1 from each of a/b and c/d, so it takes less than 2 from their sum.
pub proof fn changes_a_sum_little(a: Int, b: Int, c: Int, d: Int) {
  require b > 0, d > 0
  claim if a * d + c * b >= 0 {
    a.floor_div(b) + c.floor_div(d) >= -1
  } else {
    a.floor_div(b) + c.floor_div(d) < 0
  }

  keeps_order(-a, b, c, d)
  prove a.floor_div(b) * b * d <= a * d
}

// A floor that rises with x is no lower at top/bottom than at any whole number up to that.
pub proof fn stays_under(x: Int, top: Int, bottom: Int, slope: Int, offset: Int, divisor: Int) {
  require bottom > 0, divisor > 0, slope >= 0
  claim if x <= top.floor_div(bottom) {
    (slope * x + offset).floor_div(divisor)
      <= (slope * top + bottom * offset).floor_div(divisor * bottom)
  }

  keeps_order(slope * x + offset, divisor, slope * top + bottom * offset, divisor * bottom)
}

pub proof fn shifts(top: Int, times: Int, bottom: Int) {
  require bottom > 0
  claim (top + times * bottom).floor_div(bottom) == top.floor_div(bottom) + times
}

pub proof fn negates(top: Int, bottom: Int) {
  require bottom > 0
  claim top.floor_div(bottom) == -(bottom - 1 - top).floor_div(bottom)
}

// A quotient goes up by one at each multiple of the divisor, and nowhere else.
pub proof fn steps_up(top: Int, bottom: Int) {
  require bottom > 0

  quotient = top.floor_div(bottom)
  claim (top - 1).floor_div(bottom)
    == if top == bottom * quotient { quotient - 1 } else { quotient }
}

pub proof fn has_remainder(top: Int, remainder: Int, bottom: Int) {
  require 0 <= remainder < bottom
  claim (top.floor_mod(bottom) == remainder)
    == (top - remainder == bottom * (top - remainder).floor_div(bottom))
}
