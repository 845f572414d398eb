// Converts between terms and the linear forms that bounds and conditions are made of.

import big { Integer }
import ./fraction { Fraction }
import ./linear { Linear, Multiple, total }
import ./monomial { Atom, Monomial }
import ./point { Point, value_of }
import ./quotient { Quotient }
import ./ratio { Ratio, exactly, over }
import ./rounding
import ./terms { Terms, total_at }
import ./whole { divide_down, divide_exactly, lcm, whole }

pub fn terms_of_linear(linear: Linear) -> Terms {
  claim every point: Point { result.equals(exactly(linear.at(point)), point) }

  var terms = whole_terms(linear.constant)
  for done, multiple in linear.multiples {
    invariant every point: Point {
      terms.equals(exactly(linear.constant.value() + total(linear.multiples[..done], point)), point)
    }

    terms = terms.add(terms_of_multiple(multiple))
  }

  terms
}

fn terms_of_multiple(multiple: Multiple) -> Terms {
  claim every point: Point {
    result.equals(exactly(multiple.coefficient.value() * value_of(multiple.name, point)), point)
  } by {
    ratio.multiply_wholes(value_of(multiple.name, point), multiple.coefficient.value())
  }

  Terms.of_atom(:variable(multiple.name)).mul(whole_terms(multiple.coefficient))
}

// Moves all that it can out of the floor, so that floors that differ by a linear amount become
// like terms. For example, floor((3*n - 1)/2) becomes n + floor((n + 1)/2) - 1.
pub fn terms_of_quotient(quotient: Quotient) -> Terms {
  claim every point: Point { result.equals(exactly(quotient.at(point)), point) }

  if quotient.is_exact() { return terms_of_linear(quotient.numerator) }
  divisor = quotient.divisor

  is_flipped = quotient.numerator.multiples.first() is some(first) and first.coefficient.negative
  numerator = if is_flipped { quotient.neg().numerator } else { quotient.numerator }
  outside = whole_part(numerator, divisor)
  inside = Quotient(numerator.add(outside.times(divisor.neg())), divisor)
  prove every point: Point {
    outside.at(point) + inside.at(point) == numerator.at(point).floor_div(divisor.value())
  } by {
    rounding.shifts(numerator.at(point), -outside.at(point), divisor.value())
  }

  terms = terms_of_linear(outside).add(Terms.of_atom(:rounded(inside)))
  if is_flipped { terms.neg() } else { terms }
}

// Coefficients are rounded toward zero, so that what's left of each keeps its sign and stays small.
fn whole_part(numerator: Linear, divisor: Integer) -> Linear {
  multiples = numerator.multiples.filter_map(multiple => {
    division = multiple.coefficient.div_rem_truncated(divisor) else panic("a divisor is positive")
    if division.quotient.is_zero() { return none }
    Multiple { name: multiple.name, coefficient: division.quotient }
  })

  Linear { multiples, constant: divide_down(numerator.constant, divisor) }
}

// Returns the terms' value, rounded down, as a single quotient. That can be done if they're linear,
// and also if they have one floor whose coefficient is 1 or -1 once the fractions are cleared.
pub fn floor_of(terms: Terms) -> Quotient? {
  claim every point: Point {
    if result is some(quotient) { quotient.at(point) == terms.at(point).floor() }
  }

  var divisor = whole(1)
  for _, coefficient in terms.coefficients {
    invariant divisor.value() > 0

    divisor = lcm(divisor, coefficient.denominator)
  }

  var linear = Linear.of(whole(0)), inner: Quotient? = none
  spec entries = terms.coefficients.entry_list()
  spec var done = 0
  for monomial, coefficient in terms.coefficients {
    invariant 0 <= done <= entries.size and identical(_rest.entry_list(), entries[done..])
    invariant every point: Point {
      total_at(entries[..done], point) == over(cleared(linear, inner, point), divisor.value())
    }

    spec done += 1
    spec (earlier_linear, earlier_inner) = (linear, inner)
    times = coefficient.numerator.mul(divide_exactly(divisor, coefficient.denominator))
    if monomial.is_one() {
      linear = linear.plus(times)
    } else {
      match (try monomial.whole_atom(), times.to_int()) {
        (:variable(name), _) => linear = linear.add(Linear.variable(name).times(times))
        (:rounded(quotient), some(1)) if inner is none => inner = quotient
        (:rounded(quotient), some(-1)) if inner is none => inner = quotient.neg()
        else => return none
      }
    }

    prove every point: Point {
      total_at(entries[..done], point) == over(cleared(linear, inner, point), divisor.value())
    } by {
      x = monomial.at(point).floor()
      prove cleared(linear, inner, point)
        == cleared(earlier_linear, earlier_inner, point) + times.value() * x
      clears(
        cleared(earlier_linear, earlier_inner, point),
        divisor.value(),
        coefficient,
        times.value(),
        x,
      )
    }
  }

  prove every point: Point {
    terms.at(point).floor() == cleared(linear, inner, point).floor_div(divisor.value())
  } by {
    ratio.floor_of_fraction(cleared(linear, inner, point), divisor.value())
  }

  quotient = inner else return Quotient(linear, divisor)
  quotient.shifted_and_divided(linear, divisor)
}

pub fn floor_terms(terms: Terms) -> Terms {
  claim every point: Point {
    if terms.is_defined(point) { result.equals(exactly(terms.at(point).floor()), point) }
  }

  match floor_of(terms) {
    some(quotient) => terms_of_quotient(quotient)
    none => Terms.of_atom(Atom.of_expr(terms.to_expr().rounded_down(), terms.has_oversized()))
  }
}

fn whole_terms(number: Integer) -> Terms {
  claim every point: Point { result.equals(exactly(number.value()), point) }

  Terms.constant(Fraction.from_integer(number))
}

spec fn cleared(linear: Linear, inner: Quotient?, point: Point) -> Int {
  linear.at(point) + if inner is some(quotient) { quotient.at(point) } else { 0 }
}

// Adds `coefficient * x` to a fraction whose divisor clears the coefficient's denominator.
proof fn clears(top: Int, divisor: Int, coefficient: Fraction, times: Int, x: Int) {
  (a, b) = (coefficient.numerator.value(), coefficient.denominator.value())

  require divisor > 0, times * b == a * divisor

  claim over(top, divisor).plus(coefficient.value().times(exactly(x)))
    == over(top + times * x, divisor)

  ratio.own_parts(exactly(x))
  ratio.multiply_fractions(a, b, x, 1)
  ratio.add_fractions(top, divisor, a * x, b)
  ratio.cross_multiply(top * b + a * x * divisor, divisor * b, top + times * x, divisor)
}
