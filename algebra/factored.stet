// Numbers whose large powers haven't been worked out yet, so that those can cancel first.
//
// Closing a sum takes its exponents apart. 2^(n - 2*m) becomes 2^n * (1/4)^m, and each of those may
// be too large for any memory although their product is 8.

part proofs/factored

import big { Integer }
import ./fraction { Fraction }
import ./ratio { Ratio, exactly }
import ./totals
import ./whole { gcd, is_one, whole }

// A power of up to about this many bits is worked out at once.
const small_bits = 1 << 16

type Power { base: Fraction, exponent: Integer }
  claim @base.value() != exactly(0)

// Stands for the coefficient times the powers. No two bases have a prime factor in common, so no
// part of one power can cancel against another.
pub type Factored { coefficient: Fraction, powers: List<Power> = [] }

spec fn Power.value(self) -> Ratio { @base.value().power(@exponent.value()) }

spec fn product_of(powers: [Power]) -> Ratio { totals.product(powers, power => power.value()) }

pub spec fn Factored.value(self) -> Ratio {
  opaque

  @coefficient.value().times(product_of(@powers))
}

pub fn Factored.of(take number: Fraction) -> Factored {
  claim result.value() == (old number).value()

  Factored { coefficient: number }
}

// Returns none if one of the powers is sure to need more than `max_bits` bits.
pub fn Factored.worked_out(take self, max_bits: Size) -> Fraction? {
  claim if result is some(number) { number.value() == (old self).value() }

  Factored { coefficient, powers } = take self
  if coefficient.is_zero() { return coefficient }
  var number = coefficient
  for done, power in powers {
    invariant number.value() == (old @coefficient).value().times(product_of(powers[..done]))

    proof takes_next((old @coefficient).value(), powers, done)
    number = number.mul(try power.worked_out(max_bits))
  }

  number
}

pub fn Factored.multiply(edit self, other: Factored) {
  claim @value() == (old self).value().times(other.value())

  proof ratio.regroup_product(@value(), other.coefficient.value(), product_of(other.powers))
  @scale(other.coefficient)
  @multiply_by_powers(other.powers, whole(1))
}

// Returns none if that would divide by zero.
pub fn Factored.raised(self, exponent: Integer) -> Factored? {
  claim (result is none) == (@value() == exactly(0) and exponent.value() < 0)
  claim if result is some(raised) { raised.value() == @value().power(exponent.value()) }

  proof raises_parts(self, exponent.value())
  if @coefficient.is_zero() {
    if exponent.sign() < 0 { return none }
    return Factored.of(Fraction.from_int(if exponent.is_zero() { 1 } else { 0 }))
  }

  var raised = Factored.of(Fraction.from_int(1))
  raised.multiply_by_power(Power { base: @coefficient, exponent })
  raised.multiply_by_powers(@powers, exponent)
  raised
}

fn Factored.scale(edit self, factor: Fraction) {
  claim @value() == (old self).value().times(factor.value())

  proof ratio.swap_factors(@coefficient.value(), factor.value(), product_of(@powers), exactly(1))
  @coefficient = @coefficient.mul(factor)
}

// Multiplies by each of the powers, `times` times over.
fn Factored.multiply_by_powers(edit self, powers: [Power], times: Integer) {
  claim @value() == (old self).value().times(product_of(powers).power(times.value()))

  for done, power in powers {
    invariant @value() == (old self).value().times(product_of(powers[..done]).power(times.value()))

    proof raises_next((old self).value(), powers, done, times.value())
    @multiply_by_power(Power { base: power.base, exponent: power.exponent.mul(times) })
  }
}

// allow(may-not-terminate): taking a common factor out of two bases makes their product smaller.
fn Factored.multiply_by_power(edit self, new: Power) {
  claim @value() == (old self).value().times(new.value())

  if new.worked_out(small_bits) is some(number) { return @scale(number) }
  at = @powers.find_where(power => not is_one(common_factor(power.base, new.base))) else {
    @powers.push(new)
    proof takes_next(@coefficient.value(), @powers, @powers.size - 1)
    return
  }

  proof totals.product_without(@powers, at, power => power.value())
  existing = @powers.remove(at)
  proof ratio.regroup_product(@coefficient.value(), product_of(@powers), existing.value())
  prove (old self).value() == @value().times(existing.value())
  common = common_factor(existing.base, new.base)
  (existing_part, existing_rest) = existing.split(common)
  (new_part, new_rest) = new.split(common)
  both = Power {
    base: Fraction.from_integer(common),
    exponent: existing_part.exponent.add(new_part.exponent),
  }

  proof regroups(@value(), existing_part, existing_rest, new_part, new_rest, both)
  @multiply_by_power(both)
  @multiply_by_power(existing_rest)
  @multiply_by_power(new_rest)
}

fn Power.worked_out(self, max_bits: Size) -> Fraction? {
  claim if result is some(number) { number.value() == @value() }

  @base.power(@exponent, max_bits) catch e {
    match e {
      :too_large => return none
      :division_by_zero => panic("a base is never zero")
    }
  }
}

// Returns a power of the factor, and a power of what's left of the base.
fn Power.split(self, factor: Integer) -> (Power, Power) {
  claim result.0.base.value() == exactly(factor.value())
  claim result.0.value().times(result.1.value()) == @value()

  if factor.is_zero() { panic("zero isn't a factor of a base") }
  count = whole(multiplicity(factor, @base.numerator) - multiplicity(factor, @base.denominator))
  part = Power { base: Fraction.from_integer(factor), exponent: count.mul(@exponent) }
  inverse = Power { base: part.base, exponent: count.neg() }.worked_out(size_in_bits(@base))
    else panic("a factor of the base is no larger than the base")

  proof splits(self, part.base.value(), count.value())
  (part, Power { base: @base.mul(inverse), exponent: @exponent })
}

fn common_factor(a: Fraction, b: Fraction) -> Integer {
  for left in [copy a.numerator, copy a.denominator] {
    for right in [copy b.numerator, copy b.denominator] {
      common = gcd(left, right)
      if not is_one(common) { return common }
    }
  }

  whole(1)
}

// How many times a factor above 1 divides a number that isn't zero.
// allow(may-not-terminate): the factor is squared until it no longer divides the number.
fn multiplicity(factor: Integer, number: Integer) -> Size {
  if not divides(factor, number) { return 0 }
  even = 2 * multiplicity(factor.mul(factor), number)
  if divides(factor.pow(even + 1), number) { even + 1 } else { even }
}

fn divides(factor: Integer, number: Integer) -> Bool {
  number.div_rem_floor(factor) is some(division) and division.remainder.is_zero()
}

fn size_in_bits(number: Fraction) -> Size {
  number.numerator.magnitude.bit_length() + number.denominator.magnitude.bit_length()
}

// A sum in which large terms can cancel, as those of 2*2^n - 2^m do at m = n + 1.
pub type FactoredSum { terms: List<Factored> }

spec fn total_of(terms: [Factored]) -> Ratio { totals.total(terms, term => term.value()) }

pub spec fn FactoredSum.value(self) -> Ratio {
  opaque

  total_of(@terms)
}

pub fn FactoredSum.new() -> FactoredSum {
  claim result.value() == exactly(0)

  FactoredSum { terms: [] }
}

pub fn FactoredSum.add(edit self, take new: Factored) {
  claim @value() == (old self).value().plus((old new).value())

  if new.coefficient.is_zero() { return }
  for at in 0..@terms.size {
    @terms[at] = combined(@terms[at], new) else continue
    proof totals.total_after_edit(old @terms, @terms, at, new.value(), term => term.value())
    proof totals.total_without(@terms, at, term => term.value())
    if @terms[at].coefficient.is_zero() { _ = @terms.remove(at) }
    return
  }

  @terms.push(new)
}

// If the terms all combined into one, its powers are kept, so that they can still cancel.
pub fn FactoredSum.to_factored(take self, max_bits: Size) -> Factored? {
  claim if result is some(total) { total.value() == (old self).value() }

  if @terms is [only] { return only }
  Factored.of(try @worked_out(max_bits))
}

// Returns none if a power that hasn't canceled is sure to need more than `max_bits` bits.
fn FactoredSum.worked_out(take self, max_bits: Size) -> Fraction? {
  claim if result is some(number) { number.value() == (old self).value() }

  var total = Fraction.from_int(0)
  for done, term in take @terms {
    invariant total.value() == total_of((old @terms)[..done])

    total = total.add(try term.worked_out(max_bits))
  }

  total
}

// Returns a + b as a multiple of a's powers, unless b's are too far from those for them to cancel.
fn combined(a: Factored, b: Factored) -> Factored? {
  claim if result is some(sum) { sum.value() == a.value().plus(b.value()) }

  var quotient = copy b
  quotient.multiply_by_powers(a.powers, whole(-1))
  reach = small_bits + size_in_bits(a.coefficient) + size_in_bits(b.coefficient)
  multiple = try quotient.worked_out(reach)
  proof combines(a, b.value(), multiple.value())
  Factored { coefficient: a.coefficient.add(multiple), powers: a.powers }
}
