// Converts between terms and the linear forms that bounds and conditions are made of.

import big { Integer }
import ./fraction { Fraction }
import ./linear { Linear, Multiple }
import ./quotient { Quotient }
import ./terms { Terms }
import ./whole { divide_down, divide_exactly, lcm, whole }

pub fn terms_of_linear(linear: Linear) -> Terms {
  var terms = whole_terms(linear.constant)
  for multiple in linear.multiples {
    terms =
      terms.add(Terms.of_atom(:variable(multiple.name)).mul(whole_terms(multiple.coefficient)))
  }

  terms
}

// Moves all that it can out of the floor, so that floors that differ by a linear amount become
// like terms. For example, floor((3*n - 1)/2) becomes n + floor((n + 1)/2) - 1.
pub fn terms_of_quotient(quotient: Quotient) -> Terms {
  if quotient.is_exact() { return terms_of_linear(quotient.numerator) }
  divisor = quotient.divisor

  is_flipped = quotient.numerator.multiples.first() is some(first) and first.coefficient.negative
  numerator = if is_flipped { quotient.neg().numerator } else { quotient.numerator }
  outside = whole_part(numerator, divisor)
  inside = Quotient(numerator.add(outside.times(divisor.neg())), divisor)
  terms = terms_of_linear(outside).add(Terms.of_atom(:rounded(inside)))
  if is_flipped { terms.neg() } else { terms }
}

// Coefficients are rounded toward zero, so that what's left of each keeps its sign and stays small.
fn whole_part(numerator: Linear, divisor: Integer) -> Linear {
  multiples = numerator.multiples.filter_map(multiple => {
    division = multiple.coefficient.div_rem_truncated(divisor) else panic("a divisor is positive")
    if division.quotient.is_zero() { return none }
    Multiple { name: multiple.name, coefficient: division.quotient }
  })

  Linear { multiples, constant: divide_down(numerator.constant, divisor) }
}

// Returns the terms' value, rounded down, as a single quotient. That can be done if they're linear,
// and also if they have one floor whose coefficient is 1 or -1 once the fractions are cleared.
pub fn floor_of(terms: Terms) -> Quotient? {
  var divisor = whole(1)
  for _, coefficient in terms.coefficients { divisor = lcm(divisor, coefficient.denominator) }

  var linear = Linear.of(whole(0)), inner: Quotient? = none
  for monomial, coefficient in terms.coefficients {
    times = coefficient.numerator.mul(divide_exactly(divisor, coefficient.denominator))
    if monomial.is_one() {
      linear = linear.plus(times)
      continue
    }

    match (try monomial.whole_atom(), times.to_int()) {
      (:variable(name), _) => linear = linear.add(Linear.variable(name).times(times))
      (:rounded(quotient), some(1)) if inner is none => inner = quotient
      (:rounded(quotient), some(-1)) if inner is none => inner = quotient.neg()
      else => return none
    }
  }

  quotient = inner else return Quotient(linear, divisor)
  quotient.shifted_and_divided(linear, divisor)
}

fn whole_terms(number: Integer) -> Terms { Terms.constant(Fraction.from_integer(number)) }
