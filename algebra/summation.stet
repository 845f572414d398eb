// Sums terms over a counter.
//
// A *running total* of some terms is a formula that grows by their value at each step of the
// counter. Where it starts doesn't matter, since a sum is the difference of two of its values.

import ./affine { terms_of_quotient }
import ./fraction { Fraction }
import ./limits { Limits }
import ./monomial { Factor, Monomial }
import ./power_sums { running_total }
import ./powers { exponential }
import ./quotient { Quotient }
import ./terms { Terms }
import ./whole { whole }

// Why a sum was left in place.
pub type Obstacle = nonlinear_bound | unsupported_term | open_inner_sum | over_limit

Obstacle is Shown {
  fn text(self) -> Text {
    match self {
      :nonlinear_bound => "a bound isn't linear"
      :unsupported_term => "a term isn't polynomial or geometric in the counter"
      :open_inner_sum => "an inner sum that was left in place depends on the counter"
      :over_limit => "closing it would pass max_degree, max_bits or max_period"
    }
  }
}

// Sums the terms as the counter runs from `first` to `last`. The answer is right wherever `last`
// is at least `first - 1`. If the bounds use the counter's name, it means an outer variable.
pub fn sum_between(
  terms: Terms,
  counter: Str,
  first: Quotient,
  last: Quotient,
  limits: Limits,
) -> Terms fails Obstacle {
  summer = Summer { counter, limits }
  summer.total(terms, last).sub(summer.total(terms, first.plus(whole(-1))))
}

type Summer { counter: Str, limits: Limits }

// The running total of some terms when the counter has reached `last`.
fn Summer.total(self, terms: Terms, last: Quotient) -> Terms fails Obstacle {
  var total = Terms.zero()
  for varying, fixed in terms.grouped_by(@counter) {
    total = total.add(@monomial_total(varying, last).mul(fixed))
  }

  total
}

// Every factor of the monomial mentions the counter.
fn Summer.monomial_total(self, monomial: Monomial, last: Quotient) -> Terms fails Obstacle {
  var plain = Factor { atom: :variable(@counter) }
  for factor in monomial.factors {
    if factor.degree < 0 { fail :unsupported_term }
    match factor.atom {
      :variable(_) => plain = factor
      :other(:sum(_, _, _, _)) => fail :open_inner_sum
      :rounded(_) | :other(_) => fail :unsupported_term
      :oversized(_) => fail :over_limit
    }
  }

  @power_total(plain, last)
}

// The running total of counter^degree * base^counter.
fn Summer.power_total(self, factor: Factor, last: Quotient) -> Terms {
  polynomial = running_total(factor.degree, factor.base)
  end = terms_of_quotient(last)
  var total = Terms.zero()
  for numerator in polynomial.numerators {
    total = total.mul(end)
    total.add_term(Monomial {}, Fraction.from_integer(numerator))
  }

  scale = Fraction.of(whole(1), polynomial.denominator) else panic("a denominator isn't zero")
  total.mul(@geometric(factor.base, end).mul(Terms.constant(scale)))
}

fn Summer.geometric(self, base: Fraction, exponent: Terms) -> Terms {
  exponential(base, exponent, @limits) else panic("a quotient is linear in whole atoms")
}
