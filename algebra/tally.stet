// The value of an inner sum, with its rate kept apart so that an outer sum can still be closed.
//
// A *rate* is a factor that may have no value, such as 1/k. It mustn't be worked out unless the sum
// has a step, and if both ends of a range are rounded, no linear condition says whether it has one.
// So a tally counts the steps, as well as the amount that the rate multiplies. An outer sum adds up
// both, and the formula ends up with if(1 <= steps, amount*rate).

import ../syntax/expr { Expr }
import ../syntax/meaning { all_have_values, has_value, meaning, product_of, same_meaning, total_of }
import ./affine { floor_terms }
import ./fraction { Fraction }
import ./limits { Limits }
import ./monomial { Atom, Factor, Monomial, product_at }
import ./point { Point, are_alike }
import ./powers { raise }
import ./ratio { Ratio, exactly }
import ./terms { Terms }

// What a tally's parts come to at some point.
pub spec data Reading { steps: Ratio, amount: Ratio, rate: Ratio, has_rate: Bool }

pub spec fn Reading.value(self) -> Ratio { @amount.times(@rate) }

// Either nothing was added, or the rate has a value and the steps show that it's needed.
pub spec fn Reading.is_sound(self) -> Bool {
  (@steps == exactly(0) and @amount == exactly(0))
    or (@has_rate and @steps.is_whole() and @steps.floor() >= 1)
}

pub spec fn Reading.equals(self, value: Ratio) -> Bool { @is_sound() and @value() == value }

pub type Tally { steps: Terms, amount: Terms, rate: Monomial }
  claim every point: Point { @steps.is_defined(point) and @amount.is_defined(point) }

pub spec fn Tally.reading(self, point: Point) -> Reading {
  Reading {
    steps: @steps.at(point),
    amount: @amount.at(point),
    rate: @rate.at(point),
    has_rate: @rate.is_defined(point),
  }
}

// The tally of a single term, which takes in any tallies among its factors.
pub fn Tally.of(monomial: Monomial, coefficient: Fraction) -> Tally {
  claim every point: Point {
    if monomial.is_defined(point) {
      result.reading(point).equals(coefficient.value().times(monomial.at(point)))
    }
  }

  var product = Tally { steps: Terms.one(), amount: Terms.constant(coefficient), rate: Monomial {} }
  for done, factor in monomial.factors {
    invariant every point: Point {
      wanted = coefficient.value().times(product_at(monomial.factors[..done], point))
      if monomial.is_defined(point) { product.reading(point).equals(wanted) }
    }

    product = product.mul(Tally.of_factor(factor))
    prove every point: Point {
      coefficient.value().times(product_at(monomial.factors[..done + 1], point))
        == coefficient.value()
          .times(product_at(monomial.factors[..done], point))
          .times(factor.at(point))
    }
  }

  product
}

fn Tally.of_factor(factor: Factor) -> Tally {
  claim every point: Point {
    if factor.is_defined(point) { result.reading(point).equals(factor.at(point)) }
  }

  if factor.atom is :tally(written) and factor.degree > 0 and factor.base.is_one() {
    return written.read().power(factor.degree)
  }

  monomial = Monomial { factors: [factor] }
  if factor.is_total() {
    Tally { steps: Terms.one(), amount: Terms.of_monomial(monomial), rate: Monomial {} }
  } else {
    Tally { steps: Terms.one(), amount: Terms.one(), rate: monomial }
  }
}

pub fn Tally.mul(self, other: Tally) -> Tally {
  claim every point: Point {
    (a, b) = (@reading(point), other.reading(point))
    if a.is_sound() and b.is_sound() { result.reading(point).equals(a.value().times(b.value())) }
  } by {
    (a, b) = (@reading(point), other.reading(point))
    ratio.multiply_wholes(a.steps.floor(), b.steps.floor())
    ratio.swap_factors(a.amount, a.rate, b.amount, b.rate)
  }

  Tally {
    steps: @steps.mul(other.steps),
    amount: @amount.mul(other.amount),
    rate: @rate.mul(other.rate),
  }
}

fn Tally.power(self, times: Int) -> Tally {
  proved require times > 0
  claim every point: Point {
    if @reading(point).is_sound() {
      result.reading(point).equals(@reading(point).value().power(times))
    }
  } by {
    ratio.power_of_zero(times)
    ratio.bases_multiply(@amount.at(point), @rate.at(point), times)
  }

  var rate = Monomial {}
  for done in 0..times {
    invariant every point: Point {
      if @rate.is_defined(point) {
        rate.is_defined(point) and rate.at(point) == @rate.at(point).power(done)
      }
    }

    rate = rate.mul(@rate)
    prove every point: Point {
      @rate.at(point).power(done + 1) == @rate.at(point).power(done).times(@rate.at(point))
    } by {
      ratio.powers_add(@rate.at(point), done, 1)
    }
  }

  Tally { steps: @steps, amount: @amount.power(times), rate }
}

pub fn Tally.to_terms(self) -> Terms {
  claim every point: Point {
    if @reading(point).is_sound() { result.equals(@reading(point).value(), point) }
  }

  if @amount.is_zero() { return Terms.zero() }
  if @rate.is_total() or @always_has_steps() { return @amount.mul(Terms.of_monomial(@rate)) }

  (steps, rate) = (@steps.to_expr(), @rate.to_expr(Fraction.from_int(1)))
  is_oversized = @rate.has_oversized()

  // It's multiplied out, so that huge powers in the rate can cancel those of each term.
  product = @amount.mul(Terms.of_monomial(rate_of(rate, is_oversized)))
  expr = Expr.only_if(Expr.from_int(1), steps, product.to_expr())
  Terms.of_atom(:tally(WrittenTally { expr, is_oversized, steps, amount: @amount.to_expr(), rate }))
}

fn Tally.always_has_steps(self) -> Bool {
  @steps.to_constant() is some(count) and not count.is_zero()
}

// A tally in the form that an atom can hold. An atom is part of a Map's key, so it can't have
// Terms.
pub type WrittenTally {
  // What it is in a formula.
  pub readonly expr: Expr,
  pub readonly is_oversized: Bool,
  steps: Expr,
  amount: Expr,
  rate: Expr,
}
  claim every point: Point { has_value(@steps, point) and has_value(@amount, point) }
  claim every point: Point {
    if @reading(point).is_sound() {
      has_value(@expr, point) and meaning(@expr, point) == @reading(point).value()
    }
  }

pub spec fn WrittenTally.reading(self, point: Point) -> Reading {
  Reading {
    steps: meaning(@steps, point),
    amount: meaning(@amount, point),
    rate: meaning(@rate, point),
    has_rate: has_value(@rate, point),
  }
}

pub fn WrittenTally.mentions(self, name: Str) -> Bool {
  claim every a: Point {
    every b: Point {
      if not result and are_alike(a, b, name) { @reading(a) == @reading(b) }
    }
  } by {
    if not result and are_alike(a, b, name) {
      same_meaning(@steps, name, a, b)
      same_meaning(@amount, name, a, b)
      same_meaning(@rate, name, a, b)
    }
  }

  @steps.mentions(name) or @amount.mentions(name) or @rate.mentions(name)
}

fn WrittenTally.read(self) -> Tally {
  claim every point: Point {
    if @reading(point).is_sound() { result.reading(point).equals(@reading(point).value()) }
  }

  Tally { steps: terms_of(@steps), amount: terms_of(@amount), rate: rate_of(@rate, @is_oversized) }
}

// Each factor becomes an atom, so that the order in which rates were multiplied doesn't matter.
fn rate_of(written: Expr, is_oversized: Bool) -> Monomial {
  claim every point: Point {
    if has_value(written, point) {
      result.is_defined(point) and result.at(point) == meaning(written, point)
    }
  }

  if written is :number(number) and number.is_one() { return Monomial {} }
  :multiply(factors) = written else return Monomial.of(Atom.of_expr(written, is_oversized))
  var rate = Monomial {}
  for done, factor in factors {
    invariant every point: Point {
      if all_have_values(factors, point) {
        rate.is_defined(point) and rate.at(point) == product_of(factors[..done], point)
      }
    }

    rate = rate.mul(rate_of(factor, is_oversized))
  }

  rate
}

// Terms that were written out have been multiplied out once, so no limit has to stop that again.
const no_limits = Limits { max_degree: u32.max_value(), max_bits: u32.max_value() }

fn terms_of(written: Expr) -> Terms {
  claim every point: Point {
    if has_value(written, point) { result.equals(meaning(written, point), point) }
  }

  match written {
    :number(number) => Terms.constant(number)
    :variable(name) => Terms.of_atom(:variable(name))
    :add(terms) => total_terms(terms)
    :multiply(factors) => product_terms(factors)
    :power(base, exponent) => raise(terms_of(base), terms_of(exponent), no_limits)
    :floor(inner) => floor_terms(terms_of(inner))
    :if_at_most(_, _, _) | :sum(_, _, _, _) => panic("steps and amounts have no guards or sums")
  }
}

fn total_terms(terms: [Expr]) -> Terms {
  claim every point: Point {
    if all_have_values(terms, point) { result.equals(total_of(terms, point), point) }
  }

  var total = Terms.zero()
  for term in terms { total.add_all(terms_of(term)) }

  total
}

fn product_terms(factors: [Expr]) -> Terms {
  claim every point: Point {
    if all_have_values(factors, point) { result.equals(product_of(factors, point), point) }
  }

  var product = Terms.one()
  for factor in factors { product = product.mul(terms_of(factor)) }

  product
}
