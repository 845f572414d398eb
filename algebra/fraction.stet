// Exact fractions of any size.

import big { Integer }
import ./whole { divide_down, divide_exactly, gcd, is_one, whole }

// It's kept in lowest terms, so == compares values.
pub type Fraction { pub readonly numerator: Integer, pub readonly denominator: Integer }
  claim @denominator.value() > 0

Fraction is Equal

Fraction is Shown {
  fn text(self) -> Text {
    if @is_whole() { "{@numerator}" } else { "{@numerator}/{@denominator}" }
  }
}

// Whether this fraction is the same number as `top / bottom`.
pub spec fn Fraction.equals(self, top: Int, bottom: Int) -> Bool {
  @numerator.value() * bottom == top * @denominator.value()
}

pub fn Fraction.from_integer(take n: Integer) -> Fraction {
  claim result.equals(n.value(), 1)

  Fraction { numerator: n, denominator: whole(1) }
}

pub fn Fraction.from_int(n: Int) -> Fraction { Fraction.from_integer(whole(n)) }

// Returns `top / bottom`, or none if `bottom` is zero.
pub fn Fraction.of(top: Integer, bottom: Integer) -> Fraction? {
  claim (result is none) == (bottom.value() == 0)
  claim if result is some(fraction) { fraction.equals(top.value(), bottom.value()) }

  if bottom.is_zero() { return none }
  if bottom.negative { reduced(top.neg(), bottom.neg()) } else { reduced(top, bottom) }
}

fn reduced(take top: Integer, take bottom: Integer) -> Fraction {
  proved require bottom.value() > 0
  claim result.equals(top.value(), bottom.value())

  if is_one(bottom) { return Fraction { numerator: top, denominator: bottom } }
  common = gcd(top, bottom)
  Fraction { numerator: divide_exactly(top, common), denominator: divide_exactly(bottom, common) }
}

pub fn Fraction.is_zero(self) -> Bool { @numerator.is_zero() }

pub fn Fraction.is_one(self) -> Bool { @is_whole() and is_one(@numerator) }

pub fn Fraction.is_negative(self) -> Bool { @numerator.negative }

pub fn Fraction.is_whole(self) -> Bool { is_one(@denominator) }

// Returns none if the fraction isn't a whole number.
pub fn Fraction.to_integer(self) -> Integer? {
  if @is_whole() { @numerator } else { none }
}

// Returns none if the fraction isn't a whole number, or doesn't fit.
pub fn Fraction.to_int(self) -> Int? { (try @to_integer()).to_int() }

pub fn Fraction.neg(self) -> Fraction {
  claim result.equals(-@numerator.value(), @denominator.value())

  Fraction { numerator: @numerator.neg(), denominator: @denominator }
}

pub fn Fraction.add(self, other: Fraction) -> Fraction {
  claim result.equals(
    @numerator.value() * other.denominator.value() + other.numerator.value() * @denominator.value(),
    @denominator.value() * other.denominator.value(),
  )

  top = @numerator.mul(other.denominator).add(other.numerator.mul(@denominator))
  reduced(top, @denominator.mul(other.denominator))
}

pub fn Fraction.sub(self, other: Fraction) -> Fraction { @add(other.neg()) }

pub fn Fraction.mul(self, other: Fraction) -> Fraction {
  claim result.equals(
    @numerator.value() * other.numerator.value(),
    @denominator.value() * other.denominator.value(),
  )

  reduced(@numerator.mul(other.numerator), @denominator.mul(other.denominator))
}

// The largest whole number that isn't above this fraction.
pub fn Fraction.floor(self) -> Integer {
  claim 0 <= @numerator.value() - result.value() * @denominator.value() < @denominator.value()

  divide_down(@numerator, @denominator)
}

pub type PowerError = division_by_zero | too_large

// Raises the fraction to a power, where 0^0 is 1. It fails with `too_large` if the answer's
// numerator or denominator is sure to need more than `max_bits` bits.
pub fn Fraction.power(self, exponent: Integer, max_bits: Size) -> Fraction fails PowerError {
  if exponent.is_zero() { return Fraction.from_int(1) }
  base = if exponent.negative { @reciprocal() else fail :division_by_zero } else { self }

  // The powers of 0, 1 and -1 never grow, so any exponent will do for those.
  growth = max(@numerator.magnitude.bit_length(), @denominator.magnitude.bit_length()) - 1
  if growth == 0 {
    return if exponent.magnitude.is_odd() { base } else { base.mul(base) }
  }

  times = exponent.abs().to_int() else fail :too_large
  if times > max_bits / growth { fail :too_large }
  Fraction { numerator: base.numerator.pow(times), denominator: base.denominator.pow(times) }
}

// Returns one over this fraction, or none if it's zero.
pub fn Fraction.reciprocal(self) -> Fraction? {
  if @is_zero() { return none }
  top = if @is_negative() { @denominator.neg() } else { @denominator }
  Fraction { numerator: top, denominator: @numerator.abs() }
}
