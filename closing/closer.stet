// Rewrites a tree from the inside out, as a piecewise value.
//
// One rule keeps a formula from failing where its sum doesn't, say by dividing by zero: a piece
// only holds where the original tree would have worked out every atom in it.

import ../algebra/affine { floor_of, terms_of_quotient }
import ../algebra/limits { Limits }
import ../algebra/powers { raise }
import ../algebra/summation { Obstacle }
import ../algebra/terms { Terms }
import ../regions/cases { cases_of }
import ../regions/condition { Condition }
import ../regions/pieces { Piecewise }
import ../syntax/expr { Expr }
import ./one_sum { close_sum }

// `obstacles` says why each sum that has been left in place couldn't be closed.
pub data Closer { limits: Limits, obstacles: Map<Expr, Obstacle> = Map() }

pub fn Closer.close(edit self, expr: Expr) -> Piecewise {
  limits = @limits
  match expr {
    :number(number) => Piecewise.everywhere(Terms.constant(number))
    :variable(name) => Piecewise.everywhere(Terms.of_atom(:variable(name)))
    :add(terms) => {
      var total = Piecewise {}
      for term in terms { total.add_where([], @close(term)) }
      total
    }
    :multiply(factors) => {
      var product = Piecewise.everywhere(Terms.one())
      for factor in factors { product = product.mul(@close(factor)) }
      product
    }
    :power(base, exponent) =>
      by_cases(@close(base), @close(exponent), (b, e) => raised(b, e, limits))
    :floor(inner) => rounded_down(@close(inner))
    :if_at_most(low, high, body) => {
      closed = @close(body)
      by_cases(@close(low), @close(high), (l, h) => only_if_at_most(l, h, closed))
    }
    :sum(counter, low, high, body) => {
      closed = @close(body)
      lows = @close(low)
      highs = @close(high)
      by_cases(lows, highs, (l, h) => close_sum(counter, l, h, closed, limits, edit @obstacles))
    }
  }
}

// Applies an operation that doesn't distribute over pieces, to each case of its two operands.
fn by_cases(
  first: Piecewise,
  second: Piecewise,
  apply: fn(Terms, Terms) -> Piecewise,
) -> Piecewise {
  var combined = Piecewise {}
  second_cases = cases_of(second.pieces)
  for left in cases_of(first.pieces) {
    for right in second_cases {
      combined.add_where(left.conditions + right.conditions, apply(left.value, right.value))
    }
  }

  combined
}

fn raised(base: Terms, exponent: Terms, limits: Limits) -> Piecewise {
  is_ratio_zero =
    base.is_zero() and exponent.to_constant() is none and floor_of(exponent) is not none
  if not is_ratio_zero { return Piecewise.everywhere(raise(base, exponent, limits)) }

  // A ratio of 0 has no reciprocal, so it's handled by cases: 0^e is 1 where e is 0.
  one = Piecewise.everywhere(Terms.one())
  only_if_at_most(Terms.zero(), exponent, only_if_at_most(exponent, Terms.zero(), one))
}

fn rounded_down(piecewise: Piecewise) -> Piecewise {
  var rounded = Piecewise {}
  for case in cases_of(piecewise.pieces) {
    value = match floor_of(case.value) {
      some(quotient) => terms_of_quotient(quotient)
      none => Terms.of_atom(:other(:floor(case.value.to_expr())))
    }

    rounded.add_piece(case.conditions, value)
  }

  rounded
}

fn only_if_at_most(low: Terms, high: Terms, body: Piecewise) -> Piecewise {
  slack = floor_of(high.sub(low)) else {
    expr = Expr.if_at_most(low.to_expr(), high.to_expr(), body.to_expr())
    return Piecewise.everywhere(Terms.of_atom(:other(expr)))
  }

  var limited = Piecewise {}
  limited.add_where([Condition.not_negative(slack.numerator)], body)
  limited
}
