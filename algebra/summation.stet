// Sums terms over a counter.
//
// A *running total* of some terms is a formula that grows by their value at each step of the
// counter. Where it starts doesn't matter, since a sum is the difference of two of its values.

import big { Integer }
import ./affine { terms_of_linear, terms_of_quotient }
import ./fraction { Fraction }
import ./limits { Limits }
import ./linear { Linear }
import ./monomial { Factor, Monomial }
import ./power_sums { running_total }
import ./quotient { Quotient }
import ./substitution { factor_at, substitute }
import ./terms { Terms }
import ./whole { divide_exactly, gcd, is_one, lcm, whole }

// Why a sum was left in place.
pub type Obstacle = nonlinear_bound | unsupported_term | open_inner_sum | over_limit

Obstacle is Shown {
  fn text(self) -> Text {
    match self {
      :nonlinear_bound => "a bound isn't linear"
      :unsupported_term => "a term isn't polynomial or geometric in the counter"
      :open_inner_sum => "an inner sum that was left in place depends on the counter"
      :over_limit => "closing it would pass max_degree, max_bits or max_period"
    }
  }
}

// Sums the terms as the counter runs from `first` to `last`. The answer is right wherever `last`
// is at least `first - 1`. If the bounds use the counter's name, it means an outer variable.
pub fn sum_between(
  terms: Terms,
  counter: Str,
  first: Quotient,
  last: Quotient,
  limits: Limits,
) -> Terms fails Obstacle {
  summer = Summer { counter, limits }
  summer.total(terms, last).sub(summer.total(terms, first.plus(whole(-1))))
}

type Summer { counter: Str, limits: Limits }

// The running total of some terms when the counter has reached `last`.
// allow(may-not-terminate): it only calls itself on terms with no floor of the counter.
fn Summer.total(self, terms: Terms, last: Quotient) -> Terms fails Obstacle {
  var total = Terms.zero()
  for varying, fixed in terms.grouped_by(@counter) {
    total = total.add(@monomial_total(varying, last).mul(fixed))
  }

  total
}

// Every factor of the monomial mentions the counter.
fn Summer.monomial_total(self, monomial: Monomial, last: Quotient) -> Terms fails Obstacle {
  var plain = Factor { atom: :variable(@counter) }, floors = List<Floor>()
  for factor in monomial.factors {
    if factor.degree < 0 { fail :unsupported_term }
    match factor.atom {
      :variable(_) => plain = factor
      :rounded(quotient) => {
        (slope, offset) = quotient.numerator.split(@counter)
        floors.push(Floor { factor, slope, offset, divisor: quotient.divisor })
      }
      :other(:sum(_, _, _, _)) => fail :open_inner_sum
      :polynomial(_) | :other(_) => fail :unsupported_term
      :oversized(_) => fail :over_limit
    }
  }

  match floors {
    [] => @power_total(plain, last)
    [floor] if is_one(floor.slope.abs()) => @total_by_parts(plain, floor, last)
    else => @total_by_remainders(monomial, floors, last)
  }
}

// A factor whose atom is floor((slope * counter + offset) / divisor).
type Floor { factor: Factor, slope: Integer, offset: Linear, divisor: Integer }

// Sums f(i) * g(q), where q is floor((i + b)/d), with work that doesn't grow with d. If F is the
// running total of f, the answer is F(i) * g(q), less a correction for each place where q stepped
// up. The correction is F(d*q - b - 1) * (g(q) - g(q - 1)), which is summed over q.
fn Summer.total_by_parts(self, plain: Factor, floor: Floor, last: Quotient) -> Terms
    fails Obstacle {
  // If the floor falls as the counter rises, q is its negation.
  offset = if floor.slope.negative {
    floor.offset.neg().plus(floor.divisor.sub_int(1))
  } else {
    floor.offset
  }

  sign = Terms.constant(Fraction.from_integer(floor.slope))

  // The correction has no i in it, so there the counter's name stands for q.
  step = Linear.variable(@counter)
  before_step = Quotient(step.times(floor.divisor).add(offset.neg()).plus(whole(-1)), whole(1))
  q = terms_of_linear(step)
  rise = factor_at(floor.factor, q.mul(sign), @limits)
    .sub(factor_at(floor.factor, q.sub(Terms.one()).mul(sign), @limits))
  correction = @power_total(plain, before_step).mul(rise)

  last_q = last.shifted_and_divided(offset, floor.divisor)
  at_last = factor_at(floor.factor, terms_of_quotient(last_q).mul(sign), @limits)
  @power_total(plain, last).mul(at_last).sub(@total(correction, last_q))
}

// Writes the counter as period * k + remainder, with a period that makes each floor linear in k,
// and sums over k for each remainder. The counter's name stands for k.
fn Summer.total_by_remainders(self, monomial: Monomial, floors: [Floor], last: Quotient) -> Terms
    fails Obstacle {
  var period = whole(1), total = Terms.zero()
  for floor in floors {
    period = lcm(period, divide_exactly(floor.divisor, gcd(floor.divisor, floor.slope)))
  }

  count = period.to_int() else fail :over_limit
  if count > @limits.max_period { fail :over_limit }

  term = Terms.single(monomial, Fraction.from_int(1))
  for remainder in 0..count {
    counter = Linear.variable(@counter).times(period).plus(whole(remainder))
    terms = substitute(term, @counter, counter, @limits)
    total.add_all(@total(terms, last.shifted_and_divided(Linear.of(whole(-remainder)), period)))
  }

  total
}

// The running total of counter^degree * base^counter.
fn Summer.power_total(self, factor: Factor, last: Quotient) -> Terms {
  polynomial = running_total(factor.degree, factor.base)
  end = terms_of_quotient(last)
  var total = Terms.zero()
  for numerator in polynomial.numerators {
    total = total.mul(end)
    total.add_term(Monomial {}, Fraction.from_integer(numerator))
  }

  scale = Fraction.of(whole(1), polynomial.denominator) else panic("a denominator isn't zero")
  geometric = factor_at(Factor { ..factor, degree: 0 }, end, @limits)
  total.mul(geometric.mul(Terms.constant(scale)))
}
