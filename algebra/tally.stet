// The value of an inner sum, with its rate kept apart so that an outer sum can still be closed.
//
// A *rate* is a factor that may have no value, such as 1/k. It mustn't be worked out unless the sum
// has a step, and if both ends of a range are rounded, no linear condition says whether it has one.
// So a tally counts the steps, as well as the amount that the rate multiplies. An outer sum adds up
// both, and the formula ends up with if(1 <= steps, amount*rate).

part proofs/tally

import ../syntax/expr { Expr, Test }
import ../syntax/meaning {
  all_have_values, has_answer, has_value, is_true, meaning, product_of, same_meaning, total_of,
}
import ./affine { floor_terms }
import ./fraction { Fraction }
import ./limits { Limits }
import ./monomial { Atom, Factor, Monomial, product_at }
import ./point { Point, are_alike }
import ./powers { raise }
import ./quotient { Quotient }
import ./ratio { Ratio, exactly }
import ./summation { Obstacle, Summer, monomial_sum, terms_sum }
import ./terms { Terms, equal_terms, term_at, total_at }
import ./totals

// What a tally's parts come to at some point.
pub spec data Reading { steps: Ratio, amount: Ratio, rate: Ratio, has_rate: Bool }

pub spec fn Reading.value(self) -> Ratio { @amount.times(@rate) }

pub spec fn Reading.is_empty(self) -> Bool { @steps == exactly(0) and @amount == exactly(0) }

// Either nothing was added, or the rate has a value and the steps show that it's needed. A guard
// that's false makes the rate zero, and then the rest doesn't matter.
pub spec fn Reading.is_sound(self) -> Bool {
  @is_empty()
    or (@has_rate and (@rate == exactly(0) or (@steps.is_whole() and @steps.floor() >= 1)))
}

pub spec fn Reading.equals(self, value: Ratio) -> Bool { @is_sound() and @value() == value }

pub type Tally { steps: Terms, amount: Terms, rate: Monomial }
  claim every point: Point { @steps.is_defined(point) and @amount.is_defined(point) }

pub spec fn Tally.reading(self, point: Point) -> Reading {
  Reading {
    steps: @steps.at(point),
    amount: @amount.at(point),
    rate: @rate.at(point),
    has_rate: @rate.is_defined(point),
  }
}

// The tally of a single term, which takes in any tallies among its factors.
pub fn Tally.of(monomial: Monomial, coefficient: Fraction) -> Tally {
  claim every point: Point {
    if monomial.is_defined(point) {
      result.reading(point).equals(coefficient.value().times(monomial.at(point)))
    }
  }

  var product = Tally { steps: Terms.one(), amount: Terms.constant(coefficient), rate: Monomial {} }
  for done, factor in monomial.factors {
    invariant every point: Point {
      wanted = coefficient.value().times(product_at(monomial.factors[..done], point))
      if monomial.is_defined(point) { product.reading(point).equals(wanted) }
    }

    product = product.mul(Tally.of_factor(factor))
    prove every point: Point {
      coefficient.value().times(product_at(monomial.factors[..done + 1], point))
        == coefficient.value()
          .times(product_at(monomial.factors[..done], point))
          .times(factor.at(point))
    }
  }

  product
}

// A tally that adds 1 at each of its steps.
pub fn Tally.counting(steps: Terms) -> Tally {
  proved require every point: Point { steps.is_defined(point) }
  claim every point: Point {
    count = steps.at(point)
    result.reading(point)
      == Reading { steps: count, amount: count, rate: exactly(1), has_rate: true }
  }

  Tally { steps, amount: steps, rate: Monomial {} }
}

fn Tally.of_factor(factor: Factor) -> Tally {
  claim every point: Point {
    if factor.is_defined(point) { result.reading(point).equals(factor.at(point)) }
  }

  if factor.is_tally() and factor.atom is :tally(written) {
    return written.read().power(factor.degree)
  }

  monomial = Monomial { factors: [factor] }
  if factor.always_has_value() {
    Tally { steps: Terms.one(), amount: Terms.of_monomial(monomial), rate: Monomial {} }
  } else {
    Tally { steps: Terms.one(), amount: Terms.one(), rate: monomial }
  }
}

fn Tally.mul(self, other: Tally) -> Tally {
  claim every point: Point {
    if @reading(point).is_empty() { result.reading(point).is_empty() }
  }

  claim every point: Point {
    (a, b) = (@reading(point), other.reading(point))
    if a.is_sound() and b.is_sound() { result.reading(point).equals(a.value().times(b.value())) }
  } by {
    (a, b) = (@reading(point), other.reading(point))
    ratio.multiply_wholes(a.steps.floor(), b.steps.floor())
    ratio.swap_factors(a.amount, a.rate, b.amount, b.rate)
  }

  Tally {
    steps: @steps.mul(other.steps),
    amount: @amount.mul(other.amount),
    rate: @rate.mul(other.rate),
  }
}

fn Tally.power(self, times: Int) -> Tally {
  proved require times > 0
  claim every point: Point {
    if @reading(point).is_sound() {
      result.reading(point).equals(@reading(point).value().power(times))
    }
  } by {
    ratio.power_of_zero(times)
    ratio.bases_multiply(@amount.at(point), @rate.at(point), times)
  }

  var rate = Monomial {}
  for done in 0..times {
    invariant every point: Point {
      if @rate.is_defined(point) {
        rate.is_defined(point) and rate.at(point) == @rate.at(point).power(done)
      }
    }

    rate = rate.mul(@rate)
    prove every point: Point {
      @rate.at(point).power(done + 1) == @rate.at(point).power(done).times(@rate.at(point))
    } by {
      ratio.powers_add(@rate.at(point), done, 1)
    }
  }

  Tally { steps: @steps, amount: @amount.power(times), rate }
}

// The tally where the test holds, and zero elsewhere.
pub fn Tally.only_if(take self, test: Test) -> Tally {
  claim every point: Point {
    (was, holds) = ((old self).reading(point), is_true(test, point))
    if has_answer(test, point) and (not holds or was.is_sound()) {
      result.reading(point).equals(if holds { was.value() } else { exactly(0) })
    }
  }

  Tally { ..self, rate: @rate.only_if(test) }
}

// Multiplies by a divisor such as 1/i, if the amount cancels it.
pub fn Tally.canceling(self, divisor: Monomial) -> Tally? {
  claim every point: Point {
    if result is some(product) and @reading(point).is_sound() and divisor.is_defined(point) {
      product.reading(point).equals(@reading(point).value().times(divisor.at(point)))
    }
  } by {
    ratio.swap_factors(@amount.at(point), divisor.at(point), @rate.at(point), exactly(1))
  }

  amount = @amount.mul(Terms.of_monomial(divisor))
  if amount.always_has_value() { Tally { steps: @steps, amount, rate: @rate } } else { none }
}

// Sums a monomial as the counter runs from `first` to `last`.
pub fn Tally.between(monomial: Monomial, first: Quotient, last: Quotient, summer: Summer) -> Tally
    fails Obstacle {
  claim every point: Point {
    (before, end) = (first.at(point) - 1, last.at(point))
    if succeeds and before <= end and has_each_term(monomial, summer.counter, before, end, point) {
      result.reading(point).equals(monomial_sum(monomial, summer.counter, before, end, point))
        and (before < end or result.reading(point).is_empty())
    }
  }

  term = Tally.of(monomial, Fraction.from_int(1))
  (varying, rate) = term.rate.split(summer.counter)
  if varying.has_oversized() { fail :over_limit }
  if not varying.is_one() { fail :unsupported_term }

  proof sums_everywhere(Tally { ..term, rate }, monomial, summer.counter, first, last)
  Tally {
    steps: summer.sum_terms_between(term.steps, first, last),
    amount: summer.sum_terms_between(term.amount, first, last),
    rate,
  }
}

pub spec fn has_each_term(
  monomial: Monomial,
  counter: Str,
  before: Int,
  last: Int,
  point: Point,
) -> Bool {
  every i in before + 1..=last { monomial.is_defined(point.set(counter, i)) }
}

// Multiplies by terms that only have to have a value where the tally has steps.
pub fn Tally.times(self, terms: Terms) -> Terms {
  claim every point: Point {
    if @reading(point).is_empty() or (@reading(point).is_sound() and terms.is_defined(point)) {
      result.equals(@reading(point).value().times(terms.at(point)), point)
    }
  }

  var products = Tallies {}
  entries = terms.coefficients.entry_list()
  for done, entry in entries {
    invariant every point: Point {
      if @reading(point).is_empty() or (@reading(point).is_sound() and terms.is_defined(point)) {
        products.equals(@reading(point).value().times(total_at(entries[..done], point)), point)
      }
    }

    products.add(@mul(Tally.of(entry.key, entry.value)))
    proof next_product(self, entries, done)
  }

  products.to_terms()
}

pub fn Tally.to_terms(self) -> Terms {
  claim every point: Point {
    if @reading(point).is_sound() { result.equals(@reading(point).value(), point) }
  }

  if @amount.is_zero() { return Terms.zero() }
  if @rate.always_has_value() or @always_has_steps() {
    return @amount.mul(Terms.of_monomial(@rate))
  }

  (steps, rate) = (@steps.to_expr(), @rate.to_expr(Fraction.from_int(1)))
  is_oversized = @rate.has_oversized()

  // It's multiplied out, so that huge powers in the rate can cancel those of each term.
  product = @amount.mul(Terms.of_monomial(rate_of(rate, is_oversized)))
  expr = Expr.only_if(Expr.from_int(1), steps, product.to_expr())
  Terms.of_atom(:tally(WrittenTally { expr, is_oversized, steps, amount: @amount.to_expr(), rate }))
}

fn Tally.always_has_steps(self) -> Bool {
  @steps.to_constant() is some(count) and not count.is_zero()
}

// A sum of tallies, with one for each rate.
pub data Tallies { tallies: List<Tally> = [] }

pub spec fn Tallies.at(self, point: Point) -> Ratio { total_value(@tallies, point) }

pub spec fn Tallies.is_defined(self, point: Point) -> Bool {
  every tally in @tallies { tally.reading(point).is_sound() }
}

pub spec fn Tallies.equals(self, value: Ratio, point: Point) -> Bool {
  @is_defined(point) and @at(point) == value
}

pub fn Tallies.add(edit self, new: Tally) {
  claim every point: Point {
    if (old self).is_defined(point) and new.reading(point).is_sound() {
      @equals((old self).at(point).plus(new.reading(point).value()), point)
    }
  }

  at = @tallies.find_where(tally => tally.rate == new.rate) else return @tallies.push(new)
  @tallies[at] = @tallies[at].add(new)
  proof grows(old @tallies, @tallies, at, new)
}

fn Tally.add(self, other: Tally) -> Tally {
  proved require @rate == other.rate
  claim every point: Point {
    (a, b) = (@reading(point), other.reading(point))
    if a.is_sound() and b.is_sound() { result.reading(point).equals(a.value().plus(b.value())) }
  } by {
    if @steps == other.steps { equal_terms(@steps, other.steps, point) }
    ratio.distribute(@amount.at(point), other.amount.at(point), @rate.at(point))
  }

  // All that matters is whether there are any steps, so the same ones aren't counted twice.
  steps = if @steps == other.steps { copy @steps } else { @steps.add(other.steps) }
  Tally { steps, amount: @amount.add(other.amount), rate: @rate }
}

pub fn Tallies.to_terms(self) -> Terms {
  claim every point: Point {
    if @is_defined(point) { result.equals(@at(point), point) }
  }

  var total = Terms.zero()
  for done, tally in @tallies {
    invariant every point: Point {
      if @is_defined(point) { total.equals(total_value(@tallies[..done], point), point) }
    }

    total.add_all(tally.to_terms())
  }

  total
}

// A tally in the form that an atom can hold. An atom is part of a Map's key, so it can't have
// Terms.
pub type WrittenTally {
  // What it is in a formula.
  pub readonly expr: Expr,
  pub readonly is_oversized: Bool,
  steps: Expr,
  amount: Expr,
  rate: Expr,
}
  claim every point: Point { has_value(@steps, point) and has_value(@amount, point) }
  claim every point: Point {
    if @reading(point).is_sound() {
      has_value(@expr, point) and meaning(@expr, point) == @reading(point).value()
    }
  }

pub spec fn WrittenTally.reading(self, point: Point) -> Reading {
  Reading {
    steps: meaning(@steps, point),
    amount: meaning(@amount, point),
    rate: meaning(@rate, point),
    has_rate: has_value(@rate, point),
  }
}

pub fn WrittenTally.mentions(self, name: Str) -> Bool {
  claim every a: Point {
    every b: Point {
      if not result and are_alike(a, b, name) { @reading(a) == @reading(b) }
    }
  } by {
    // None of the three parts depends on the name.
    if not result and are_alike(a, b, name) {
      same_meaning(@steps, name, a, b)
      same_meaning(@amount, name, a, b)
      same_meaning(@rate, name, a, b)
    }
  }

  @steps.mentions(name) or @amount.mentions(name) or @rate.mentions(name)
}

fn WrittenTally.read(self) -> Tally {
  claim every point: Point {
    if @reading(point).is_sound() { result.reading(point).equals(@reading(point).value()) }
  }

  Tally { steps: terms_of(@steps), amount: terms_of(@amount), rate: rate_of(@rate, @is_oversized) }
}

// Each factor becomes an atom, so that the order in which rates were multiplied doesn't matter.
fn rate_of(written: Expr, is_oversized: Bool) -> Monomial {
  claim every point: Point {
    if has_value(written, point) {
      result.is_defined(point) and result.at(point) == meaning(written, point)
    }
  }

  if written is :number(number) and number.is_one() { return Monomial {} }
  :multiply(factors) = written else return Monomial.of(Atom.of_expr(written, is_oversized))
  var rate = Monomial {}
  for done, factor in factors {
    invariant every point: Point {
      if all_have_values(factors, point) {
        rate.is_defined(point) and rate.at(point) == product_of(factors[..done], point)
      }
    }

    rate = rate.mul(rate_of(factor, is_oversized))
  }

  rate
}

// Terms that were written out have been multiplied out once, so no limit has to stop that again.
const no_limits = Limits { max_degree: u32.max_value(), max_bits: u32.max_value() }

fn terms_of(written: Expr) -> Terms {
  claim every point: Point {
    if has_value(written, point) { result.equals(meaning(written, point), point) }
  }

  match written {
    :number(number) => Terms.constant(number)
    :variable(name) => Terms.of_atom(:variable(name))
    :add(terms) => total_terms(terms)
    :multiply(factors) => product_terms(factors)
    :power(base, exponent) => raise(terms_of(base), terms_of(exponent), no_limits)
    :floor(inner) => floor_terms(terms_of(inner))
    else => panic("steps and amounts are written with no other forms")
  }
}

fn total_terms(terms: [Expr]) -> Terms {
  claim every point: Point {
    if all_have_values(terms, point) { result.equals(total_of(terms, point), point) }
  }

  var total = Terms.zero()
  for term in terms { total.add_all(terms_of(term)) }

  total
}

fn product_terms(factors: [Expr]) -> Terms {
  claim every point: Point {
    if all_have_values(factors, point) { result.equals(product_of(factors, point), point) }
  }

  var product = Terms.one()
  for factor in factors { product = product.mul(terms_of(factor)) }

  product
}
