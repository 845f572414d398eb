// Exact formulas for the sums of x^k and of x^k * r^x.

import big { Integer }
import ./fraction { Fraction }
import ./series { Number }
import ./whole { divide_exactly, lcm, whole }

// A polynomial whose coefficients share a denominator. The highest power comes first.
pub data Polynomial { numerators: List<Integer>, denominator: Integer }

pub spec fn value_at(coefficients: [Integer], x: Int) -> Int {
  last = coefficients.last() else return 0
  value_at(coefficients[..coefficients.size - 1], x) * x + last.value()
}

// Says that P(x) * r^x - P(x - 1) * r^(x - 1) is x^degree * r^x, with the fractions cleared.
pub spec fn adds_term(total: Polynomial, degree: Int, ratio: Fraction, x: Int) -> Bool {
  (top, bottom) = (ratio.numerator.value(), ratio.denominator.value())
  top * value_at(total.numerators, x) - bottom * value_at(total.numerators, x - 1)
    == top * total.denominator.value() * x.power(degree)
}

// Returns a polynomial P such that P(x) * ratio^x is a running total of x^degree * ratio^x. So the
// sum from a to b is its value at b, less its value at a - 1. The ratio isn't zero.
pub fn running_total(degree: Size, ratio: Fraction) -> Polynomial {
  claim result.denominator.value() != 0
  claim every x: Number { adds_term(result, degree, ratio, x.value) }

  total = solve(degree, ratio)
  if not is_running_total(total, degree, ratio) { panic("a formula for a sum of powers is wrong") }
  total
}

// Finds each coefficient in turn from the highest power that's still unaccounted for. The
// denominator is known in advance, so there are no fractions to reduce along the way.
fn solve(degree: Size, ratio: Fraction) -> Polynomial {
  gap = ratio.numerator.sub(ratio.denominator)
  denominator = if ratio.is_one() { lcm_up_to(degree + 1) } else { gap.pow(degree + 1) }
  var missing = List.filled(degree, whole(0)), numerators = List<Integer>()
  missing.push(ratio.numerator.mul(denominator))

  for highest in reverse 0..=degree {
    (power, leading) = if ratio.is_one() {
      (highest + 1, whole(highest + 1))
    } else {
      (highest, copy gap)
    }

    numerator = divide_exactly(missing[highest], leading)
    numerators.push(numerator)

    // Expands (x - 1)^power by the binomial theorem, to see what it leaves for the lower powers.
    var term = numerator.mul(ratio.denominator)
    for lower in reverse 0..power {
      term = divide_exactly(term.mul_int(-lower - 1), whole(power - lower))
      missing[lower] = missing[lower].add(term)
    }
  }

  if ratio.is_one() { numerators.push(whole(0)) }
  Polynomial { numerators, denominator }
}

fn lcm_up_to(last: Int) -> Integer {
  var multiple = whole(1)
  for number in 2..=last { multiple = lcm(multiple, whole(number)) }
  multiple
}

// Compares the two sides of `adds_term`, a coefficient at a time.
fn is_running_total(total: Polynomial, degree: Size, ratio: Fraction) -> Bool {
  claim if result { total.denominator.value() != 0 }
  claim every x: Number {
    if result { adds_term(total, degree, ratio, x.value) }
  }

  if total.denominator.is_zero() or total.numerators.size <= degree { return false }
  earlier = shifted(total.numerators)
  wanted = ratio.numerator.mul(total.denominator)
  wanted_at = total.numerators.size - 1 - degree
  for at, numerator in total.numerators {
    invariant every x: Number {
      ratio.numerator.value() * value_at(total.numerators[..at], x.value)
          - ratio.denominator.value() * value_at(earlier[..at], x.value)
        == if at <= wanted_at { 0 } else { wanted.value() * x.value.power(at - 1 - wanted_at) }
    }

    step = ratio.numerator.mul(numerator).sub(ratio.denominator.mul(earlier[at]))
    is_right = if at == wanted_at { step.compare(wanted) == 0 } else { step.is_zero() }
    if not is_right { return false }
  }

  true
}

// Given P(x), returns P(x - 1).
fn shifted(coefficients: [Integer]) -> List<Integer> {
  claim result.size == coefficients.size
  claim every x: Number {
    value_at(result, x.value) == value_at(coefficients, x.value - 1)
  }

  var done = List<Integer>()
  for coefficient in coefficients { done = horner_step(done, coefficient) }

  done
}

// Given P(x), returns P(x) * (x - 1) + constant.
fn horner_step(coefficients: [Integer], constant: Integer) -> List<Integer> {
  claim result.size == coefficients.size + 1
  claim every x: Number {
    value_at(result, x.value) == value_at(coefficients, x.value) * (x.value - 1) + constant.value()
  }

  var product = List<Integer>(), previous = whole(0)
  for at, coefficient in coefficients {
    invariant every x: Number {
      value_at(product, x.value) * x.value - previous.value()
        == value_at(coefficients[..at], x.value) * (x.value - 1)
    }

    product.push(coefficient.sub(previous))
    previous = coefficient
  }

  product.push(constant.sub(previous))
  product
}
