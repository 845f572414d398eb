// Merges the tallies that have the same rate, as like terms are merged. Otherwise a nest would have
// a tally for each way through its ranges.

import ../algebra/fraction { Fraction }
import ../algebra/monomial { Monomial, product_at }
import ../algebra/point { Point }
import ../algebra/ratio { Ratio }
import ../algebra/tally { Tallies, Tally }
import ../algebra/terms { Terms, total_at }
import ../regions/pieces { Piecewise, sum_at }
import ./counters { Counters }

pub fn with_tallies_merged(take piecewise: Piecewise, counters: Counters) -> Piecewise {
  claim every point: Point {
    if (old piecewise).is_defined(point) { result.equals((old piecewise).at(point), point) }
  }

  if not piecewise.has_factor(factor => factor.is_tally()) { return piecewise }
  var merged = Piecewise {}
  for done, piece in piecewise.pieces {
    invariant every point: Point {
      if piecewise.is_defined(point) {
        merged.equals(sum_at(piecewise.pieces[..done], point), point)
      }
    }

    merged.add_piece(piece.constraints, merged_terms(piece.value, counters))
  }

  merged
}

fn merged_terms(terms: Terms, counters: Counters) -> Terms {
  claim every point: Point {
    if terms.is_defined(point) { result.equals(terms.at(point), point) }
  }

  var tallies = Tallies {}, others = Terms.zero()
  entries = terms.coefficients.entry_list()
  for done, entry in entries {
    invariant every point: Point {
      if terms.is_defined(point) {
        tallies.is_defined(point)
          and others.is_defined(point)
          and others.at(point).plus(tallies.at(point)) == total_at(entries[..done], point)
      }
    }

    add_term(edit tallies, edit others, entry.key, entry.value, counters)
  }

  others.add(tallies.to_terms())
}

fn add_term(
  edit tallies: Tallies,
  edit others: Terms,
  monomial: Monomial,
  coefficient: Fraction,
  counters: Counters,
) {
  claim every point: Point {
    if (old tallies).is_defined(point)
        and (old others).is_defined(point)
        and monomial.is_defined(point) {
      was = (old others).at(point).plus((old tallies).at(point))
      tallies.is_defined(point)
        and others.is_defined(point)
        and others.at(point).plus(tallies.at(point))
          == was.plus(coefficient.value().times(monomial.at(point)))
    }
  }

  if not monomial.has_tally() { return others.add_term(monomial, coefficient) }
  (tally, stuck) = tally_and_stuck(monomial, coefficient, counters)
  if stuck.is_one() { return tallies.add(tally) }
  others.add_all(tally.to_terms().mul(Terms.of_monomial(stuck)))
}

// Writes a term as one tally, times any factors such as 1/i that it doesn't cancel. Those are kept
// out of the rate, where nothing could cancel them later.
fn tally_and_stuck(
  monomial: Monomial,
  coefficient: Fraction,
  counters: Counters,
) -> (Tally, Monomial) {
  claim every point: Point {
    if monomial.is_defined(point) {
      multiply_to(result.0, result.1, coefficient.value().times(monomial.at(point)), point)
    }
  }

  (divisors, rest) = monomial.partition(factor => counters.are_stuck_in(factor))
  var tally = Tally.of(rest, coefficient), stuck = Monomial {}
  for done, factor in divisors.factors {
    invariant every point: Point {
      start = coefficient.value().times(rest.at(point))
      if monomial.is_defined(point) {
        multiply_to(tally, stuck, start.times(product_at(divisors.factors[..done], point)), point)
      }
    }

    cancel_or_keep(edit tally, edit stuck, Monomial { factors: [factor] })
    prove every point: Point {
      start = coefficient.value().times(rest.at(point))
      start.times(product_at(divisors.factors[..done + 1], point))
        == start.times(product_at(divisors.factors[..done], point)).times(factor.at(point))
    }
  }

  (tally, stuck)
}

spec fn multiply_to(tally: Tally, stuck: Monomial, value: Ratio, point: Point) -> Bool {
  tally.reading(point).is_sound()
    and stuck.is_defined(point)
    and tally.reading(point).value().times(stuck.at(point)) == value
}

fn cancel_or_keep(edit tally: Tally, edit stuck: Monomial, divisor: Monomial) {
  claim every point: Point {
    was = (old tally).reading(point).value().times((old stuck).at(point))
    if multiply_to(old tally, old stuck, was, point) and divisor.is_defined(point) {
      multiply_to(tally, stuck, was.times(divisor.at(point)), point)
    }
  }

  if tally.canceling(divisor) is some(product) {
    tally = product
  } else {
    stuck = stuck.mul(divisor)
  }
}
