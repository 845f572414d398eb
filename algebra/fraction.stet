// Exact fractions of any size.

part proofs/fraction

import big { Integer }
import ./coprime { in_lowest_terms }
import ./ratio { Ratio, exactly, over }
import ./whole { divide_down, divide_exactly, gcd, is_gcd_right, is_one, whole }

pub type Fraction { pub readonly numerator: Integer, pub readonly denominator: Integer }
  claim @denominator.value() > 0
  claim if is_gcd_right() { in_lowest_terms(@numerator.value(), @denominator.value()) }

Fraction is Equal

Fraction is Shown {
  fn text(self) -> Text {
    if @is_whole() { "{@numerator}" } else { "{@numerator}/{@denominator}" }
  }
}

pub spec fn Fraction.value(self) -> Ratio {
  opaque

  claim (result == exactly(0)) == (@numerator.value() == 0) by {
    ratio.sign_of(@numerator.value(), @denominator.value())
  }

  claim if @denominator.value() == 1 { result == exactly(@numerator.value()) } by {
    ratio.own_parts(exactly(@numerator.value()))
  }

  over(@numerator.value(), @denominator.value())
}

// Two fractions are == exactly when they're the same number.
pub proof fn equal_by_value(a: Fraction, b: Fraction) {
  require is_gcd_right()
  claim (a == b) == (a.value() == b.value())

  a.numerator.equals_by_value(b.numerator)
  a.denominator.equals_by_value(b.denominator)
}

pub fn Fraction.from_integer(take n: Integer) -> Fraction {
  claim result.value() == exactly(n.value())

  Fraction { numerator: n, denominator: whole(1) }
}

pub fn Fraction.from_int(n: Int) -> Fraction {
  claim result.value() == exactly(n)

  Fraction.from_integer(whole(n))
}

// Returns `top / bottom`, or none if `bottom` is zero.
pub fn Fraction.of(top: Integer, bottom: Integer) -> Fraction? {
  claim (result is none) == (bottom.value() == 0)
  claim if result is some(fraction) { fraction.value() == over(top.value(), bottom.value()) }

  if bottom.is_zero() { return none }
  if bottom.negative { reduced(top.neg(), bottom.neg()) } else { reduced(top, bottom) }
}

fn reduced(take top: Integer, take bottom: Integer) -> Fraction {
  proved require bottom.value() > 0
  claim result.value() == over(top.value(), bottom.value())

  if is_one(bottom) { return Fraction { numerator: top, denominator: bottom } }
  common = gcd(top, bottom)
  (numerator, denominator) = (divide_exactly(top, common), divide_exactly(bottom, common))
  proof ratio.cross_multiply(numerator.value(), denominator.value(), top.value(), bottom.value())
  prove if is_gcd_right() { in_lowest_terms(numerator.value(), denominator.value()) } by {
    coprime.after_canceling(
      top.magnitude.value(),
      bottom.value(),
      numerator.magnitude.value(),
      denominator.value(),
    )
    coprime.negated(numerator.magnitude.value(), denominator.value())
  }

  Fraction { numerator, denominator }
}

pub fn Fraction.is_zero(self) -> Bool {
  claim result == (@value() == exactly(0))

  @numerator.is_zero()
}

pub fn Fraction.is_one(self) -> Bool {
  claim result == (@value() == exactly(1)) by {
    ratio.own_parts(exactly(1))
    ratio.cross_multiply(@numerator.value(), @denominator.value(), 1, 1)
  }

  @numerator.compare(@denominator) == 0
}

pub fn Fraction.is_negative(self) -> Bool {
  claim result == (@value().top < 0) by { ratio.sign_of(@numerator.value(), @denominator.value()) }

  @numerator.sign() < 0
}

pub fn Fraction.is_whole(self) -> Bool { is_one(@denominator) }

// Returns none if the fraction isn't a whole number.
pub fn Fraction.to_integer(self) -> Integer? {
  claim if result is some(n) { @value() == exactly(n.value()) }
  claim if is_gcd_right() and @value().is_whole() { result is not none }

  if @is_whole() { @numerator } else { none }
}

// Returns none if the fraction isn't a whole number, or doesn't fit.
pub fn Fraction.to_int(self) -> Int? { (try @to_integer()).to_int() }

pub fn Fraction.neg(self) -> Fraction {
  claim result.value() == @value().neg() by {
    ratio.multiply_fractions(@numerator.value(), @denominator.value(), -1, 1)
  }

  proof if is_gcd_right() { coprime.negated(@numerator.value(), @denominator.value()) }
  Fraction { numerator: @numerator.neg(), denominator: @denominator }
}

pub fn Fraction.add(self, other: Fraction) -> Fraction {
  claim result.value() == @value().plus(other.value()) by {
    ratio.add_fractions(
      @numerator.value(),
      @denominator.value(),
      other.numerator.value(),
      other.denominator.value(),
    )
  }

  if @is_zero() { return other }  // Reducing a large fraction again would be slow.
  top = @numerator.mul(other.denominator).add(other.numerator.mul(@denominator))
  reduced(top, @denominator.mul(other.denominator))
}

pub fn Fraction.sub(self, other: Fraction) -> Fraction {
  claim result.value() == @value().minus(other.value())

  @add(other.neg())
}

pub fn Fraction.mul(self, other: Fraction) -> Fraction {
  claim result.value() == @value().times(other.value()) by {
    ratio.multiply_fractions(
      @numerator.value(),
      @denominator.value(),
      other.numerator.value(),
      other.denominator.value(),
    )
  }

  if @is_one() { return other }  // Reducing a large fraction again would be slow.
  reduced(@numerator.mul(other.numerator), @denominator.mul(other.denominator))
}

// The largest whole number that isn't above this fraction.
pub fn Fraction.floor(self) -> Integer {
  claim 0 <= @numerator.value() - result.value() * @denominator.value() < @denominator.value()
  claim result.value() == @value().floor() by {
    ratio.floor_of_fraction(@numerator.value(), @denominator.value())
  }

  divide_down(@numerator, @denominator)
}

// The smallest whole number that isn't below this fraction.
pub fn Fraction.ceil(self) -> Integer {
  claim result.value() == @value().ceil()

  @neg().floor().neg()
}

pub type PowerError = division_by_zero | too_large

// Raises the fraction to a power, where 0^0 is 1. It fails with `too_large` if the answer's
// numerator or denominator is sure to need more than `max_bits` bits.
pub fn Fraction.power(self, exponent: Integer, max_bits: Size) -> Fraction fails PowerError {
  claim if succeeds { result.value() == @value().power(exponent.value()) }
  claim (fails :division_by_zero) == (@value() == exactly(0) and exponent.value() < 0)
  claim if fails :too_large {
    @height().power(exponent.magnitude.value()) > Int(2).power(max_bits)
  }

  if exponent.is_zero() { return Fraction.from_int(1) }
  base = if exponent.negative { @reciprocal() else fail :division_by_zero } else { self }
  proof {
    ratio.power_of_reciprocal(@value(), exponent.magnitude.value())
    raise_parts(base, exponent.magnitude.value())
  }

  // The powers of 0, 1 and -1 never grow, so any exponent will do for those.
  growth = max(@numerator.magnitude.bit_length(), @denominator.magnitude.bit_length()) - 1
  proof grows_by(self, growth, exponent.magnitude.value(), max_bits)
  if growth == 0 {
    proof small_power(base, exponent.magnitude.value())
    return if exponent.magnitude.is_odd() { base } else { base.mul(base) }
  }

  times = exponent.abs().to_int() else fail :too_large
  if times > max_bits / growth { fail :too_large }
  Fraction { numerator: base.numerator.pow(times), denominator: base.denominator.pow(times) }
}

// The larger of the numerator and the denominator, without a sign.
pub spec fn Fraction.height(self) -> Int { max(@numerator.magnitude.value(), @denominator.value()) }

// Returns one over this fraction, or none if it's zero.
pub fn Fraction.reciprocal(self) -> Fraction? {
  claim (result is none) == (@value() == exactly(0))
  claim if result is some(flipped) {
    flipped.value() == @value().reciprocal() and flipped.height() == @height()
  }

  if @is_zero() { return none }
  proof if is_gcd_right() { coprime.flipped(@numerator.value(), @denominator.value()) }
  proof ratio.flip_fraction(@numerator.value(), @denominator.value())
  top = if @is_negative() { @denominator.neg() } else { @denominator }
  Fraction { numerator: top, denominator: @numerator.abs() }
}
