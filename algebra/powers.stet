// Raises terms to a power. A power that can't be multiplied out becomes an atom.

part proofs/powers

import big { Integer }
import ../syntax/expr { Expr }
import ../syntax/meaning { has_power }
import ./fraction { Fraction, PowerError }
import ./limits { Limits }
import ./monomial { Atom, Factor, Monomial, WholeExpr, all_defined, one_more, product_at }
import ./point { Point }
import ./ratio { Ratio, exactly }
import ./terms { Terms, term_at, total_at }
import ./totals

// Whether `power` is base^exponent, if that has a value.
pub spec fn is_power(power: Terms, base: Terms, exponent: Terms, point: Point) -> Bool {
  (a, b) = (base.at(point), exponent.at(point))
  has_value = base.is_defined(point) and exponent.is_defined(point) and has_power(a, b)
  not has_value or power.equals(a.power(b.floor()), point)
}

pub fn raise(base: Terms, exponent: Terms, limits: Limits) -> Terms {
  claim every point: Point { is_power(result, base, exponent, point) }

  expanded = expand(base, exponent, limits) catch e {
    match e {
      :too_large => return Terms.of_atom(:oversized(base.to_expr().to_the(exponent.to_expr())))
      :division_by_zero => none
    }
  }

  if expanded is some(power) { return power }
  expr = base.to_expr().to_the(exponent.to_expr())
  Terms.of_atom(Atom.of_expr(expr, base.has_oversized() or exponent.has_oversized()))
}

// A divisor with several terms becomes one atom, which would hide the ratio in 1/(p*2^i - 2^i). So
// if all of its terms have the same factors in one of the counters, those are taken out first.
pub fn raise_divisor(base: Terms, exponent: Terms, counters: [Text], limits: Limits) -> Terms {
  claim every point: Point { is_power(result, base, exponent, point) }

  var common = Terms.one(), rest = copy base
  for counter in counters {
    invariant every point: Point {
      if base.is_defined(point) {
        common.is_defined(point)
          and rest.is_defined(point)
          and common.at(point).times(rest.at(point)) == base.at(point)
      }
    }

    [only] = rest.grouped_by(counter).entry_list() else continue
    prove every point: Point {
      common.at(point).times(only.key.at(point)).times(only.value.at(point))
        == common.at(point).times(rest.at(point))
    } by {
      prove only.key.at(point).times(only.value.at(point)) == rest.at(point)
    }

    common = common.mul(Terms.of_monomial(only.key))
    rest = only.value
  }

  proof raises_both(common, rest, exponent)
  raise(common, exponent, limits).mul(raise(rest, exponent, limits))
}

fn expand(base: Terms, exponent: Terms, limits: Limits) -> Terms? fails PowerError {
  claim every point: Point {
    if succeeds and result is some(power) { is_power(power, base, exponent, point) }
  }

  constant =
    exponent.to_constant() else return exponential(try base.to_constant(), exponent, limits)
  times = try constant.to_integer()
  if base.to_constant() is some(number) {
    return Terms.constant(number.power(times, limits.max_bits))
  }

  if base.coefficients.entry_list() is [only] {
    coefficient = only.value.power(times, limits.max_bits)
    prove every point: Point {
      (c, m) = (only.value.value(), only.key.at(point))
      base.at(point) == c.times(m)
        and if has_power(c.times(m), exactly(times.value())) {
          c.times(m).power(times.value()) == c.power(times.value()).times(m.power(times.value()))
        } else {
          true
        }
    } by {
      if has_power(only.value.value().times(only.key.at(point)), exactly(times.value())) {
        ratio.bases_multiply(only.value.value(), only.key.at(point), times.value())
      }
    }

    return Terms.single(monomial_power(only.key, times, limits), coefficient)
  }

  if times.negative {
    divisor = Monomial.of(Atom.of_expr(base.to_expr(), base.has_oversized()))
    return Terms.single(monomial_power(divisor, times, limits), Fraction.from_int(1))
  }

  // Exponentials have no degree, but (2^n + 1)^k still has k + 1 terms.
  for monomial, _ in base.coefficients {
    _ = scaled_degree(max(monomial.factors.sum(factor => factor.degree.abs()), 1), times, limits)
  }

  base.power(scaled_degree(1, times, limits))
}

fn monomial_power(monomial: Monomial, times: Integer, limits: Limits) -> Monomial fails PowerError {
  claim every point: Point {
    if succeeds and can_raise(monomial, times.value(), point) {
      result.is_defined(point) and result.at(point) == monomial.at(point).power(times.value())
    }
  }

  var factors = List<Factor>()
  for done, factor in monomial.factors {
    invariant every point: Point {
      if can_raise(monomial, times.value(), point) {
        all_defined(factors, point)
          and product_at(factors, point)
            == product_at(monomial.factors[..done], point).power(times.value())
      }
    }

    degree = scaled_degree(factor.degree, times, limits)
    raised = Factor { atom: factor.atom, degree, base: factor.base.power(times, limits.max_bits) }
    proof {
      raises_next(monomial, done, raised, times.value())
      one_more(factors, raised)
    }

    if degree != 0 or not raised.base.is_one() { factors.push(raised) }
  }

  Monomial { factors }
}

fn scaled_degree(degree: Int, times: Integer, limits: Limits) -> Int fails PowerError {
  claim if succeeds { result == degree * times.value() }

  scaled = times.mul_int(degree).to_int() else fail :too_large
  if not (-Int(limits.max_degree) <= scaled <= limits.max_degree) { fail :too_large }
  scaled
}

// Returns base^exponent as a single term, or none if the base is zero. Each whole multiple of a
// name or a floor gets a factor of its own, so that 2^(i + n*m) can be summed over i.
pub fn exponential(base: Fraction, exponent: Terms, limits: Limits) -> Terms? {
  claim (result is none) == (base.value() == exactly(0))
  claim every point: Point {
    x = exponent.at(point)
    if result is some(power) and exponent.is_defined(point) and x.is_whole() {
      power.equals(base.value().power(x.floor()), point)
    }
  }

  if base.is_zero() { return none }
  var product = Terms.one(), rest = Terms.zero()
  spec entries = exponent.coefficients.entry_list()
  spec var done = 0
  for monomial, coefficient in exponent.coefficients {
    invariant 0 <= done <= entries.size and identical(_rest.entry_list(), entries[done..])
    invariant every point: Point {
      if exponent.is_defined(point) {
        is_partly_raised(base, total_at(entries[..done], point), product, rest, point)
      }
    }

    proof takes_next(base, entries, done, rest)
    spec done += 1
    if linear_exponential(base, monomial, coefficient, limits) is some(power) {
      product = product.mul(power)
    } else {
      rest.add_term(monomial, coefficient)
    }
  }

  proof finishes(base, exponent, rest)
  if rest.is_zero() { return product }
  expr = rest.to_expr()
  atom: Atom = if rest.is_whole() {
    :polynomial(WholeExpr(expr))
  } else {
    Atom.of_expr(expr, rest.has_oversized())
  }

  product.mul(geometric(base, atom))
}

// Raises the base to one term, if that's a whole number or a whole multiple of a whole atom.
fn linear_exponential(
  base: Fraction,
  monomial: Monomial,
  coefficient: Fraction,
  limits: Limits,
) -> Terms? {
  proved require base.value() != exactly(0)
  claim every point: Point {
    x = coefficient.value().times(monomial.at(point))
    if result is some(power) {
      x.is_whole() and power.equals(base.value().power(x.floor()), point)
    }
  } by {
    ratio.multiply_wholes(coefficient.value().floor(), monomial.at(point).floor())
    ratio.powers_multiply(base.value(), coefficient.value().floor(), monomial.at(point).floor())
  }

  atom = monomial.whole_atom()
  if atom is none and not monomial.is_one() { return none }
  power = base.power(try coefficient.to_integer(), limits.max_bits) catch _ {
    return Terms.of_atom(:oversized(Expr.number(base).to_the(monomial.to_expr(coefficient))))
  }

  if atom is some(varying) { geometric(power, varying) } else { Terms.constant(power) }
}

// Returns base^atom.
fn geometric(base: Fraction, atom: Atom) -> Terms {
  claim every point: Point {
    x = atom.at(point)
    if atom.is_defined(point) and x.is_whole() {
      result.equals(base.value().power(x.floor()), point)
    }
  }

  if base.is_one() { return Terms.one() }
  Terms.single(Monomial { factors: [Factor { atom, base }] }, Fraction.from_int(1))
}
