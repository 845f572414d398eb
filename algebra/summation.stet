// Sums terms over a counter.
//
// A *running total* of some terms is a formula that grows by their value at each step of the
// counter. Where it starts doesn't matter, since a sum is the difference of two of its values.

part proofs/summation

import big { Integer }
import ./affine { index_of, terms_of_index, terms_of_quotient }
import ./fraction { Fraction }
import ./index { Index, period_of }
import ./limits { Limits }
import ./monomial { Factor, Monomial, product_at }
import ./point { Point, are_alike, value_of }
import ./power_sums { Polynomial, adds_term, running_total, value_at }
import ./quotient { Quotient }
import ./ratio { Ratio, exactly, over }
import ./rounding
import ./series { Number, all_zero, is_linear, last_term, same_terms, series, telescopes }
import ./substitution { factor_at, is_moved, substitute }
import ./terms { Terms, are_defined, total_of_groups }
import ./whole { is_one, whole }

// Why a sum was left in place.
pub type Obstacle = nonlinear_bound | unsupported_term | open_inner_sum | over_limit

Obstacle is Shown {
  fn text(self) -> Text {
    match self {
      :nonlinear_bound => "a bound isn't linear"
      :unsupported_term => "a term isn't polynomial or geometric in the counter"
      :open_inner_sum => "an inner sum that was left in place depends on the counter"
      :over_limit => "closing it would pass max_degree, max_bits or max_period"
    }
  }
}

pub type Period = Int where it > 0

// Sums terms over one counter.
pub type Summer { pub readonly counter: Str, pub readonly limits: Limits, period: Period? = none }

pub fn Summer.new(counter: Str, limits: Limits) -> Summer { Summer { counter, limits } }

// One that splits the counter into its remainders for every term, so that the totals of different
// terms have like terms.
pub fn Summer.by_remainders(self, period: Period) -> Summer { Summer { ..self, period } }

// The sum of the monomial as the counter runs from just after `before` up to `last`.
pub spec fn monomial_sum(
  monomial: Monomial,
  counter: Str,
  before: Int,
  last: Int,
  point: Point,
) -> Ratio {
  series(before, last, i => monomial.at(point.set(counter, i)))
}

// Sums a monomial as the counter runs from `first` to `last`. That's the sum of the range wherever
// `last` is at least `first - 1`. If the bounds use the counter's name, it means an outer variable.
// Every factor of the monomial mentions the counter.
pub fn Summer.sum_between(self, monomial: Monomial, first: Quotient, last: Quotient) -> Terms
    fails Obstacle {
  proved require monomial.only_names(@counter)
  claim every point: Point {
    if succeeds {
      result.equals(
        monomial_sum(monomial, @counter, first.at(point) - 1, last.at(point), point),
        point,
      )
    }
  }

  @monomial_total(monomial, Ends { before: first.plus(whole(-1)), last })
}

pub spec fn terms_sum(terms: Terms, counter: Str, before: Int, last: Int, point: Point) -> Ratio {
  series(before, last, i => terms.at(point.set(counter, i)))
}

// The same, for any terms.
pub fn Summer.sum_terms_between(self, terms: Terms, first: Quotient, last: Quotient) -> Terms
    fails Obstacle {
  claim every point: Point {
    if succeeds and terms.is_defined(point) {
      result.equals(terms_sum(terms, @counter, first.at(point) - 1, last.at(point), point), point)
    }
  }

  @total(terms, Ends { before: first.plus(whole(-1)), last })
}

// The counter's value just before its range begins, and its last value.
type Ends { before: Quotient, last: Quotient }

fn Ends.shifted_and_divided(self, offset: Index, divisor: Integer) -> Ends {
  Ends {
    before: @before.shifted_and_divided(offset, divisor),
    last: @last.shifted_and_divided(offset, divisor),
  }
}

// Ends that are rounded don't count, since putting one into a term would nest its floors.
fn Ends.has_one_step(self) -> Bool {
  claim every point: Point {
    if result { @last.at(point) == @before.at(point) + 1 }
  }

  @last.is_exact() and @before.plus(whole(1)) == @last
}

// allow(may-not-terminate): it only calls itself on terms with no floor of the counter.
fn Summer.total(self, terms: Terms, ends: Ends) -> Terms fails Obstacle {
  claim every point: Point {
    if succeeds and terms.is_defined(point) {
      result.equals(
        terms_sum(terms, @counter, ends.before.at(point), ends.last.at(point), point),
        point,
      )
    }
  }

  var total = Terms.zero()
  groups = terms.grouped_by(@counter).entry_list()
  proof all_groups(terms, groups, @counter, ends)
  for done, group in groups {
    invariant every point: Point {
      if are_defined(groups, point, point) {
        total.equals(groups_sum(groups[..done], @counter, ends, point), point)
      }
    }

    total.add_all(@monomial_total(group.key, ends).mul(group.value))
    proof next_group(groups[..done], groups[..done + 1], group, @counter, ends)
  }

  total
}

fn Summer.monomial_total(self, monomial: Monomial, ends: Ends) -> Terms fails Obstacle {
  proved require monomial.only_names(@counter)
  claim every point: Point {
    if succeeds { result.equals(@wanted(monomial, ends, point), point) }
  }

  (plain, floors) = @parts_of(monomial)
  if ends.has_one_step() { return @last_term_of(monomial, ends) }
  if @period is some(period) { return @total_by_remainders(monomial, ends, whole(period)) }
  match floors {
    [] => {
      powers = PowerSum(plain)
      proof sums_powers(self, monomial, powers, ends)
      powers.up_to(ends.last, @limits).sub(powers.up_to(ends.before, @limits))
    }
    [floor] if is_one(floor.slope.abs()) and not floor.offset.mentions(@counter) => {
      powers = PowerSum(plain)
      proof has_two_parts(self, monomial, powers, floor, ends)
      @total_by_parts(powers, floor, ends)
    }
    else => {
      period = period_of(monomial.factors.filter_map(factor => index_of(factor.atom)), @counter)
      @total_by_remainders(monomial, ends, period)
    }
  }
}

// The sum of a range that has just one step.
fn Summer.last_term_of(self, monomial: Monomial, ends: Ends) -> Terms {
  proved require every point: Point { ends.last.at(point) == ends.before.at(point) + 1 }
  claim every point: Point { result.equals(@wanted(monomial, ends, point), point) } by {
    prove is_moved(point, point.set(@counter, ends.last.at(point)), @counter, ends.last.to_index())
    last_term(ends.before.at(point), ends.last.at(point), i => monomial.at(point.set(@counter, i)))
  }

  substitute(Terms.of_monomial(monomial), @counter, ends.last.to_index(), @limits)
}

// A factor whose atom is floor((slope * counter + offset) / divisor). The offset only has the
// counter inside floors of its own.
type Floor { factor: Factor, slope: Integer, offset: Index, divisor: Integer }
  claim @divisor.value() > 0

// Returns the monomial's factor for the counter itself, and its floors.
fn Summer.parts_of(self, monomial: Monomial) -> (Factor, List<Floor>) fails Obstacle {
  proved require monomial.only_names(@counter)
  claim if succeeds { are_parts(monomial.factors, @counter, result.0, result.1) }
  claim every point: Point {
    if succeeds { monomial.is_defined(point) }
  }

  var plain = Factor { atom: :variable(@counter) }, floors = List<Floor>()
  for done, factor in monomial.factors {
    invariant are_parts(monomial.factors[..done], @counter, plain, floors)

    if factor.degree < 0 {
      fail if factor.atom is :oversized(_) {
        Obstacle.over_limit
      } else {
        Obstacle.unsupported_term
      }
    }

    match factor.atom {
      :variable(_) => {
        spec earlier = plain
        plain.raise_by(factor)
        proof adds_power(monomial.factors, done, @counter, earlier, plain, floors)
      }
      :rounded(quotient) => {
        (slope, offset) = quotient.numerator.split(@counter)
        floor = Floor { factor, slope, offset, divisor: quotient.divisor }
        proof adds_floor(monomial.factors, done, @counter, plain, floors, floor)
        floors.push(floor)
      }
      :other(expr) | :oversized(expr) if expr.counter() is not none => fail :open_inner_sum
      :polynomial(_) | :other(_) | :tally(_) => fail :unsupported_term
      :oversized(_) => fail :over_limit
    }
  }

  (plain, floors)
}

// Sums f(i) * g(q), where q is floor((i + b)/d), with work that doesn't grow with d. If F is the
// running total of f, the answer is the change in F(i) * g(q), less a correction for each place
// where q stepped up. The correction is F(d*q - b - 1) * (g(q) - g(q - 1)), which is summed over q.
fn Summer.total_by_parts(self, powers: PowerSum, floor: Floor, ends: Ends) -> Terms fails Obstacle {
  proved require floor.offset.ignores(@counter)
  claim every point: Point {
    if succeeds {
      result.equals(
        Parts.of(powers, floor, point).sum(ends.before.at(point), ends.last.at(point)),
        point,
      )
    }
  }

  offset = floor.rising_offset()
  correction = @correction(powers, floor)
  steps = ends.shifted_and_divided(offset, floor.divisor)
  at_last =
    powers.up_to(ends.last, @limits).mul(floor.at_step(terms_of_quotient(steps.last), @limits))
  at_before =
    powers.up_to(ends.before, @limits).mul(floor.at_step(terms_of_quotient(steps.before), @limits))
  proof sums_by_parts(powers, floor, correction, @counter, ends)
  at_last.sub(at_before).sub(@total(correction, steps))
}

// The correction has no i in it, so there the counter's name stands for q.
fn Summer.correction(self, powers: PowerSum, floor: Floor) -> Terms {
  claim every point: Point {
    result.equals(Parts.of(powers, floor, point).correction(value_of(@counter, point)), point)
  }

  step = Index.variable(@counter)
  before_step =
    Quotient(step.times(floor.divisor).add(floor.rising_offset().neg()).plus(whole(-1)), whole(1))
  rise = floor.at_step(terms_of_index(step), @limits)
    .sub(floor.at_step(terms_of_index(step.plus(whole(-1))), @limits))
  powers.up_to(before_step, @limits).mul(rise)
}

// The b in q. If the floor falls as the counter rises, q is its negation.
fn Floor.rising_offset(self) -> Index {
  claim every point: Point { result.at(point) == @rising_offset_at(point) }

  if @slope.compare(whole(0)) < 0 { @offset.neg().plus(@divisor.sub_int(1)) } else { @offset }
}

// Returns g(q).
fn Floor.at_step(self, q: Terms, limits: Limits) -> Terms {
  claim every point: Point {
    if q.is_defined(point) and q.at(point).is_whole() {
      result.equals(@step_at(q.at(point).floor()), point)
    }
  }

  factor_at(@factor, if @slope.sign() < 0 { q.neg() } else { q }, limits)
}

// Writes the counter as period * k + remainder, with a period that makes each floor linear in k,
// and sums over k for each remainder. The counter's name stands for k.
fn Summer.total_by_remainders(self, monomial: Monomial, ends: Ends, period: Integer) -> Terms
    fails Obstacle {
  proved require period.value() > 0
  claim every point: Point {
    if succeeds { result.equals(@wanted(monomial, ends, point), point) }
  }

  count = period.to_int() else fail :over_limit
  if count > @limits.max_period { fail :over_limit }

  var total = Terms.zero()
  term = Terms.single(monomial, Fraction.from_int(1))
  direct = Summer { ..self, period: none }
  proof all_remainders(self, monomial, count, ends)
  for remainder in 0..count {
    invariant every point: Point {
      total.equals(remainders_sum(monomial, @counter, count, remainder, ends, point), point)
    }

    counter = Index.variable(@counter).times(period).plus(whole(remainder))
    terms = substitute(term, @counter, counter, @limits)
    proof next_remainder(monomial, terms, counter, @counter, count, remainder, ends)
    total.add_all(
      direct.total(terms, ends.shifted_and_divided(Index.of(whole(-remainder)), period))
    )
  }

  total
}

// The running total of a factor, counter^degree * base^counter.
type PowerSum { factor: Factor, polynomial: Polynomial }
  claim @polynomial.denominator.value() != 0 and @factor.degree >= 0
  claim every x: Number {
    adds_term(@polynomial, @factor.degree, @factor.base, x.value)
  }

fn PowerSum.new(factor: Factor) -> PowerSum {
  claim result.factor == factor

  PowerSum { factor, polynomial: running_total(factor.degree, factor.base) }
}

spec fn PowerSum.at(self, x: Int) -> Ratio {
  opaque

  over(value_at(@polynomial.numerators, x), @polynomial.denominator.value())
    .times(@factor.base.value().power(x))
}

fn PowerSum.up_to(self, last: Quotient, limits: Limits) -> Terms {
  claim every point: Point { result.equals(@at(last.at(point)), point) } by {
    scales(self, last.at(point))
  }

  end = terms_of_quotient(last)
  var total = Terms.zero()
  for done, numerator in @polynomial.numerators {
    invariant every point: Point {
      total.equals(exactly(value_at(@polynomial.numerators[..done], last.at(point))), point)
    }

    total = total.mul(end).add(Terms.constant(Fraction.from_integer(numerator)))
    proof next_coefficient(@polynomial.numerators, done, last)
  }

  scale = Fraction.of(whole(1), @polynomial.denominator) else panic("a denominator isn't zero")
  geometric = factor_at(Factor { ..@factor, degree: 0 }, end, limits)
  total.mul(geometric.mul(Terms.constant(scale)))
}
