// A *threshold* is a guard that has no counter in it and isn't linear, such as n*m >= 4096. It
// can't be a case's condition, so it becomes a factor: if(n*m >= 4096, i/k) is i*if(n*m >= 4096,
// 1/k).

import ../algebra/fraction { Fraction }
import ../algebra/monomial { Atom, Monomial }
import ../algebra/point { Point }
import ../algebra/ratio { Ratio, exactly }
import ../algebra/tally { Tally }
import ../algebra/terms { Terms, total_at }
import ../regions/pieces { Piecewise, sum_at }
import ../syntax/expr { Expr }
import ../syntax/meaning { has_value, meaning }

// It's met where `low` is at most `high`.
pub data Threshold { low: Expr, high: Expr }

pub spec fn Threshold.is_defined(self, point: Point) -> Bool {
  has_value(@low, point) and has_value(@high, point)
}

pub spec fn Threshold.is_met(self, point: Point) -> Bool {
  meaning(@low, point).is_at_most(meaning(@high, point))
}

pub spec fn Threshold.applied(self, value: Ratio, point: Point) -> Ratio {
  if @is_met(point) { value } else { exactly(0) }
}

// The body where the threshold is met, and zero elsewhere.
pub fn Threshold.around(self, body: Piecewise) -> Piecewise {
  claim every point: Point {
    if @is_defined(point) and (not @is_met(point) or body.is_defined(point)) {
      result.equals(@applied(body.at(point), point), point)
    }
  }

  var guarded = Piecewise {}
  for done, piece in body.pieces {
    invariant every point: Point {
      if @is_defined(point) and (not @is_met(point) or body.is_defined(point)) {
        guarded.equals(@applied(sum_at(body.pieces[..done], point), point), point)
      }
    }

    guarded.add_piece(piece.conditions, @around_terms(piece.value))
  }

  guarded
}

fn Threshold.around_terms(self, terms: Terms) -> Terms {
  claim every point: Point {
    if @is_defined(point) and (not @is_met(point) or terms.is_defined(point)) {
      result.equals(@applied(terms.at(point), point), point)
    }
  }

  var guarded = Terms.zero()
  entries = terms.coefficients.entry_list()
  for done, entry in entries {
    invariant every point: Point {
      if @is_defined(point) and (not @is_met(point) or terms.is_defined(point)) {
        guarded.equals(@applied(total_at(entries[..done], point), point), point)
      }
    }

    guarded.add_all(@around_term(entry.key, entry.value))
  }

  guarded
}

// Only the factors that may have no value have to stay behind the guard.
fn Threshold.around_term(self, monomial: Monomial, coefficient: Fraction) -> Terms {
  claim every point: Point {
    if @is_defined(point) and (not @is_met(point) or monomial.is_defined(point)) {
      result.equals(@applied(coefficient.value().times(monomial.at(point)), point), point)
    }
  }

  (summable, rest) = monomial.partition(factor => factor.is_total() or factor.is_tally())
  prove every point: Point {
    coefficient.value().times(summable.at(point)).times(rest.at(point))
      == coefficient.value().times(monomial.at(point))
  }

  guard = Terms.of_monomial(rest.only_if(@low, @high))
  if summable.is_total() { return Terms.single(summable, coefficient).mul(guard) }
  tally = Tally.of(summable, coefficient).only_if(@low, @high).to_terms()
  if rest.is_one() { tally } else { tally.mul(guard) }
}
