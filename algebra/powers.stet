// Raises terms to a power. A power that can't be multiplied out becomes an atom.

import big { Integer }
import ../syntax/expr { Expr }
import ./fraction { Fraction, PowerError }
import ./limits { Limits }
import ./monomial { Factor, Monomial }
import ./terms { Terms }

pub fn raise(base: Terms, exponent: Terms, limits: Limits) -> Terms {
  expanded = expand(base, exponent, limits) catch e {
    match e {
      :too_large => return Terms.of_atom(:oversized(:power(base.to_expr(), exponent.to_expr())))
      :division_by_zero => none
    }
  }

  expanded else Terms.of_atom(:other(:power(base.to_expr(), exponent.to_expr())))
}

fn expand(base: Terms, exponent: Terms, limits: Limits) -> Terms? fails PowerError {
  constant =
    exponent.to_constant() else return exponential(try base.to_constant(), exponent, limits)
  times = try constant.to_integer()
  if base.to_constant() is some(number) {
    return Terms.constant(number.power(times, limits.max_bits))
  }

  if base.coefficients.entry_list() is [only] {
    coefficient = only.value.power(times, limits.max_bits)
    return Terms.single(monomial_power(only.key, times, limits), coefficient)
  }

  if times.negative {
    divisor = Monomial { factors: [Factor { atom: :other(base.to_expr()), degree: 1 }] }
    return Terms.single(monomial_power(divisor, times, limits), Fraction.from_int(1))
  }

  // Exponentials have no degree, but (2^n + 1)^k still has k + 1 terms.
  for monomial, _ in base.coefficients {
    _ = scaled_degree(max(monomial.factors.sum(factor => factor.degree.abs()), 1), times, limits)
  }

  base.power(scaled_degree(1, times, limits))
}

fn monomial_power(monomial: Monomial, times: Integer, limits: Limits) -> Monomial fails PowerError {
  var factors = List<Factor>()
  for factor in monomial.factors {
    degree = scaled_degree(factor.degree, times, limits)
    base = factor.base.power(times, limits.max_bits)
    if degree != 0 or not base.is_one() { factors.push(Factor { atom: factor.atom, degree, base }) }
  }

  Monomial { factors }
}

fn scaled_degree(degree: Int, times: Integer, limits: Limits) -> Int fails PowerError {
  scaled = times.mul_int(degree).to_int() else fail :too_large
  if not (-Int(limits.max_degree) <= scaled <= limits.max_degree) { fail :too_large }
  scaled
}

// Returns base^exponent as a single term. Returns none if the base is zero, or if the exponent
// isn't linear in whole atoms with whole coefficients.
pub fn exponential(base: Fraction, exponent: Terms, limits: Limits) -> Terms? {
  if base.is_zero() { return none }
  var product = Terms.one()
  for monomial, coefficient in exponent.coefficients {
    atom = monomial.whole_atom()
    if atom is none and not monomial.is_one() { return none }
    power = base.power(try coefficient.to_integer(), limits.max_bits) catch _ {
      unexpanded = Expr.power(:number(base), monomial.to_expr(coefficient))
      product = product.mul(Terms.of_atom(:oversized(unexpanded)))
      continue
    }

    if power.is_one() { continue }
    product = product.mul(match atom {
      some(varying) => Terms.single(
        Monomial { factors: [Factor { atom: varying, base: power }] },
        Fraction.from_int(1),
      )
      none => Terms.constant(power)
    })
  }

  product
}
