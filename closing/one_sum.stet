// Closes a single sum, whose bounds and body have been rewritten already.

import ../algebra/affine { floor_of, terms_of_quotient }
import ../algebra/fraction { Fraction }
import ../algebra/limits { Limits }
import ../algebra/linear { Linear }
import ../algebra/monomial { Monomial }
import ../algebra/quotient { Quotient }
import ../algebra/summation { Obstacle, sum_between }
import ../algebra/terms { Terms }
import ../regions/condition { Condition }
import ../regions/pieces { Piecewise }
import ../regions/ranges { Range, in_order, ranges_of }
import ../regions/solver { implies }
import ../syntax/expr { Expr }
import ./span { Span }

// Closes the terms that it can. The others stay in one sum, which is added to `obstacles`.
pub fn close_sum(
  counter: Str,
  low: Terms,
  high: Terms,
  body: Piecewise,
  limits: Limits,
  edit obstacles: Map<Expr, Obstacle>,
) -> Piecewise {
  var closed = Piecewise {}, leftover = Piecewise {}, obstacle: Obstacle? = none
  (some(below), some(above)) = (floor_of(low.neg()), floor_of(high))
    else return Piecewise.everywhere(
      leave(counter, low, high, body, :nonlinear_bound, edit obstacles)
    )

  span = Span(counter, below, above, body)
  for piece in body.pieces {
    ranges = span.ranges(piece.conditions)
    for varying, fixed in piece.value.grouped_by(counter) {
      totals = ranges.map(range => range_total(range, counter, varying, fixed, limits)) catch e {
        obstacle = obstacle else e
        leftover.add_piece(
          span.without_implied(piece.conditions),
          Terms.single(varying, Fraction.from_int(1)).mul(fixed),
        )
        continue
      }

      for at, total in totals { closed.add_piece(ranges[at].conditions, total) }
    }
  }

  if obstacle is some(why) {
    closed.add_piece(
      [in_order(below, above)],
      leave(counter, low, high, leftover, why, edit obstacles),
    )
  }

  closed
}

// Sums `varying * fixed` over a range, where `fixed` doesn't depend on the counter.
fn range_total(range: Range, counter: Str, varying: Monomial, fixed: Terms, limits: Limits) -> Terms
    fails Obstacle {
  proved require varying.only_names(counter)

  first = range.below.neg()
  total = sum_between(varying, counter, first, range.above, limits).mul(fixed)

  // When both ends are rounded, the range can be empty although its conditions hold. The total is
  // then zero, but a factor such as 1/m mustn't be worked out.
  if fixed.is_total() or first.is_exact() or range.above.is_exact() { return total }
  (start, end) = (terms_of_quotient(first), terms_of_quotient(range.above))
  Terms.of_atom(:other(:if_at_most(start.to_expr(), end.to_expr(), total.to_expr())))
}

fn leave(
  counter: Str,
  low: Terms,
  high: Terms,
  body: Piecewise,
  why: Obstacle,
  edit obstacles: Map<Expr, Obstacle>,
) -> Terms {
  if body.pieces.is_empty() { return Terms.zero() }
  sum = Expr.sum(counter, low.to_expr(), high.to_expr(), body.to_expr())
  obstacles[sum] = why
  Terms.of_atom(:other(sum))
}
