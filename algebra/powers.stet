// Raises terms to a power. A power that can't be multiplied out becomes an atom.

import big { Integer }
import ./fraction { Fraction, PowerError }
import ./limits { Limits }
import ./monomial { Atom, Factor, Monomial }
import ./terms { Terms }

pub fn raise(base: Terms, exponent: Terms, limits: Limits) -> Terms {
  expanded = expand(base, exponent, limits) catch e {
    match e {
      :too_large => return Terms.of_atom(:oversized(:power(base.to_expr(), exponent.to_expr())))
      :division_by_zero => none
    }
  }

  expanded else Terms.of_atom(:other(:power(base.to_expr(), exponent.to_expr())))
}

fn expand(base: Terms, exponent: Terms, limits: Limits) -> Terms? fails PowerError {
  constant =
    exponent.to_constant() else return exponential(try base.to_constant(), exponent, limits)
  times = try constant.to_integer()
  if base.to_constant() is some(number) {
    return Terms.constant(number.power(times, limits.max_bits))
  }

  if base.coefficients.entry_list() is [only] {
    coefficient = only.value.power(times, limits.max_bits)
    return Terms.single(monomial_power(only.key, times, limits), coefficient)
  }

  if times.negative {
    divisor = Monomial { factors: [Factor { atom: :other(base.to_expr()), degree: 1 }] }
    return Terms.single(monomial_power(divisor, times, limits), Fraction.from_int(1))
  }

  // Exponentials have no degree, but (2^n + 1)^k still has k + 1 terms.
  for monomial, _ in base.coefficients {
    _ = scaled_degree(max(monomial.factors.sum(factor => factor.degree.abs()), 1), times, limits)
  }

  base.power(scaled_degree(1, times, limits))
}

fn monomial_power(monomial: Monomial, times: Integer, limits: Limits) -> Monomial fails PowerError {
  var factors = List<Factor>()
  for factor in monomial.factors {
    degree = scaled_degree(factor.degree, times, limits)
    base = factor.base.power(times, limits.max_bits)
    if degree != 0 or not base.is_one() { factors.push(Factor { atom: factor.atom, degree, base }) }
  }

  Monomial { factors }
}

fn scaled_degree(degree: Int, times: Integer, limits: Limits) -> Int fails PowerError {
  scaled = times.mul_int(degree).to_int() else fail :too_large
  if not (-Int(limits.max_degree) <= scaled <= limits.max_degree) { fail :too_large }
  scaled
}

// Returns base^exponent as a single term, or none if the base is zero. Each whole multiple of a
// name or a floor gets a factor of its own, so that 2^(i + n*m) can be summed over i.
pub fn exponential(base: Fraction, exponent: Terms, limits: Limits) -> Terms? {
  if base.is_zero() { return none }
  var product = Terms.one(), rest = Terms.zero()
  for monomial, coefficient in exponent.coefficients {
    if linear_exponential(base, monomial, coefficient, limits) is some(power) {
      product = product.mul(power)
    } else {
      rest.add_term(monomial, coefficient)
    }
  }

  if rest.is_zero() { return product }
  is_polynomial = rest.coefficients.all((monomial, coefficient) => {
    coefficient.is_whole() and monomial.is_plain() and not monomial.has_exponential()
  })

  expr = rest.to_expr()
  product.mul(geometric(base, if is_polynomial { :polynomial(expr) } else { :other(expr) }))
}

// Raises the base to one term, if that's a whole number or a whole multiple of a whole atom.
fn linear_exponential(
  base: Fraction,
  monomial: Monomial,
  coefficient: Fraction,
  limits: Limits,
) -> Terms? {
  atom = monomial.whole_atom()
  if atom is none and not monomial.is_one() { return none }
  power = base.power(try coefficient.to_integer(), limits.max_bits) catch _ {
    return Terms.of_atom(:oversized(:power(:number(base), monomial.to_expr(coefficient))))
  }

  if atom is some(varying) { geometric(power, varying) } else { Terms.constant(power) }
}

// Returns base^atom.
fn geometric(base: Fraction, atom: Atom) -> Terms {
  if base.is_one() { return Terms.one() }
  Terms.single(Monomial { factors: [Factor { atom, base }] }, Fraction.from_int(1))
}
