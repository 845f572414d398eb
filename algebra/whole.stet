// The operations on big integers that the rest of the package shares.

import big { Integer, Nat }
import ./coprime { euclid }

// The whole number that each name stands for.
pub type Values = Map<Text, Integer>

pub fn whole(n: Int) -> Integer {
  claim result.value() == n

  Integer.from_int(n)
}

pub fn is_one(n: Integer) -> Bool {
  claim result == (n.value() == 1)

  n.to_int() == 1
}

// The library doesn't prove its gcd, so this is only tested. Just one thing rests on it, which is
// that fractions are in lowest terms.
pub spec fn is_gcd_right() -> Bool {
  every a: Nat {
    every b: Nat {
      if a.gcd(b) returns common { common.value() == euclid(a.value(), b.value()).value }
    }
  }
}

// The greatest common divisor, which is never negative.
pub fn gcd(a: Integer, b: Integer) -> Integer {
  claim result.value() >= 0
  claim if is_gcd_right() {
    result.value() == euclid(a.magnitude.value(), b.magnitude.value()).value
  }

  a.magnitude.gcd(b.magnitude).to_integer()
}

// The least common multiple of two positive numbers.
pub fn lcm(a: Integer, b: Integer) -> Integer {
  claim if a.value() > 0 and b.value() > 0 { result.value() > 0 }

  a.mul(divide_exactly(b, gcd(a, b)))
}

// Divides by a number that the caller knows to be a factor.
pub fn divide_exactly(dividend: Integer, factor: Integer) -> Integer {
  claim factor.value() != 0 and result.value() * factor.value() == dividend.value()

  division = dividend.div_rem_floor(factor) else panic("a factor is never zero")
  if not division.remainder.is_zero() { panic("a factor leaves no remainder") }
  division.quotient
}

// Divides by a positive number, and rounds down.
pub fn divide_down(dividend: Integer, divisor: Integer) -> Integer {
  claim if divisor.value() > 0 {
    0 <= dividend.value() - result.value() * divisor.value() < divisor.value()
  }

  division = dividend.div_rem_floor(divisor) else panic("the divisor is positive")
  division.quotient
}
