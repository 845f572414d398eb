// Leaves a sum in place, and notes why.

import ../algebra/monomial { Atom }
import ../algebra/point { Point }
import ../algebra/summation { Obstacle }
import ../algebra/terms { Terms }
import ../regions/pieces { Piecewise }
import ../syntax/expr { Expr }
import ../syntax/meaning { each_term, has_terms, has_value, meaning, sum_of }
import ./run { Run, is_sum_of, no_pieces }

// Why two bounds, or a start and a step, can't be used.
pub fn bound_obstacle(a: Terms, b: Terms) -> Obstacle {
  if a.has_oversized() or b.has_oversized() { :over_limit } else { :nonlinear_bound }
}

// Raising a limit won't close a sum if another of its terms has an obstacle of its own.
pub fn worse_obstacle(earlier: Obstacle?, later: Obstacle) -> Obstacle {
  if earlier is some(first) and first != :over_limit { first } else { later }
}

pub fn leave(
  counter: Str,
  low: Terms,
  high: Terms,
  body: Piecewise,
  why: Obstacle,
  edit obstacles: Map<Expr, Obstacle>,
) -> Terms {
  claim every point: Point {
    run = Run.between(counter, low.at(point), high.at(point), point)
    if low.is_defined(point) and high.is_defined(point) and run.is_defined(body.pieces) {
      result.equals(run.total(body.pieces), point)
    }
  } by {
    no_pieces(Run.between(counter, low.at(point), high.at(point), point), body.pieces)
  }

  if body.pieces.is_empty() { return Terms.zero() }
  (first, last, term) = (low.to_expr(), high.to_expr(), body.to_expr())
  prove every point: Point {
    run = Run.between(counter, low.at(point), high.at(point), point)
    if run.is_defined(body.pieces) {
      has_terms(term, counter, run.before + 1, high.at(point).floor(), point)
        and sum_of(term, counter, run.before + 1, high.at(point).floor(), point)
          == run.total(body.pieces)
    }
  } by {
    run = Run.between(counter, low.at(point), high.at(point), point)
    each_term(term, counter, run.before + 1, high.at(point).floor(), point)
    if run.is_defined(body.pieces) { is_sum_of(run, body.pieces, term) }
  }

  listed(Expr.summed(counter, first, last, term), body, why, edit obstacles)
}

// Makes an atom of a sum that's left in place, and notes its obstacle.
pub fn listed(
  sum: Expr,
  body: Piecewise,
  why: Obstacle,
  edit obstacles: Map<Expr, Obstacle>,
) -> Terms {
  claim every point: Point {
    if has_value(sum, point) { result.equals(meaning(sum, point), point) }
  }

  obstacles[sum] = why
  is_oversized = why == :over_limit
    or (why == :open_inner_sum and body.pieces.any(piece => piece.value.has_oversized()))
  Terms.of_atom(Atom.of_expr(sum, is_oversized))
}
