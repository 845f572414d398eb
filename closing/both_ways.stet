// A threshold can't become a factor if it's inside a floor, a power or a bound, as it is in
// 2^if(n*m >= 4, i). Such a part is closed both ways, with the threshold met and with it missed.

part of closer

// A sum's body, with nothing stuck in it that doesn't have to be.
fn Closer.unstuck(edit self, take body: Piecewise) -> Piecewise {
  claim every point: Point {
    if (old body).is_defined(point) { result.equals((old body).at(point), point) }
  }

  if not body.has_factor(factor => @is_stuck_on_threshold(factor)) {
    return with_tallies_merged(body, @counters)
  }

  var freed = Piecewise {}
  for done, piece in body.pieces {
    invariant every point: Point {
      if body.is_defined(point) { freed.equals(sum_at(body.pieces[..done], point), point) }
    }

    freed.add_where(piece.constraints, @unstuck_terms(piece.value))
  }

  with_tallies_merged(freed, @counters)
}

fn Closer.unstuck_terms(edit self, terms: Terms) -> Piecewise {
  claim every point: Point {
    if terms.is_defined(point) { result.equals(terms.at(point), point) }
  }

  var freed = Piecewise {}
  entries = terms.coefficients.entry_list()
  for done, entry in entries {
    invariant every point: Point {
      if terms.is_defined(point) { freed.equals(total_at(entries[..done], point), point) }
    }

    freed.add_where([], @unstuck_term(entry.key, entry.value))
  }

  freed
}

// allow(may-not-terminate): each way has one threshold fewer.
fn Closer.unstuck_term(edit self, monomial: Monomial, coefficient: Fraction) -> Piecewise {
  claim every point: Point {
    if monomial.is_defined(point) {
      result.equals(coefficient.value().times(monomial.at(point)), point)
    }
  }

  unchanged = Piecewise.everywhere(Terms.single(monomial, coefficient))
  (stuck, rest) = monomial.partition(factor => @is_stuck_on_threshold(factor))
  expr = stuck.to_expr(coefficient)
  threshold = Threshold.first_in(expr, @counters) else return unchanged
  prove every point: Point {
    coefficient.value().times(stuck.at(point)).times(rest.at(point))
      == coefficient.value().times(monomial.at(point))
  }

  scale = Piecewise.everywhere(Terms.of_monomial(rest))
  then = @unstuck(@close_again(threshold.settled_in(expr, true)).mul(scale))
  otherwise = @close_again(threshold.settled_in(expr, false)).mul(scale)

  // A term that stays in its loop anyway isn't doubled.
  if not otherwise.pieces.is_empty() and not @is_freed(expr, then) { return unchanged }
  Branches { then, otherwise: @unstuck(otherwise) }.as_factors(threshold)
}

// Applies a guard or a sum both ways, if there's a threshold in its sides or its bounds.
fn Closer.apply_both_ways(edit self, operation: Operation, a: Terms, b: Terms) -> Piecewise? {
  claim every point: Point {
    if result is some(applied) { operation.gives(applied, a, b, point) }
  }

  if a.always_has_value() and b.always_has_value() { return none }
  (low, high) = (a.to_expr(), b.to_expr())

  // A guard with no counter in it is a threshold as it stands.
  if operation is :compare(_, _) | :contest(_, _)
      and not @counters.are_in(low)
      and not @counters.are_in(high) {
    return none
  }

  threshold = try (Threshold.first_in(low, @counters) else Threshold.first_in(high, @counters))
  then = @apply_to(operation, threshold.settled_in(low, true), threshold.settled_in(high, true))
  otherwise =
    @apply_to(operation, threshold.settled_in(low, false), threshold.settled_in(high, false))
  Branches { then, otherwise }.as_factors(threshold)
}

fn Closer.apply_to(edit self, operation: Operation, a: Expr, b: Expr) -> Piecewise {
  claim every point: Point {
    (x, y) = (meaning(a, point), meaning(b, point))
    if has_value(a, point) and has_value(b, point) and operation.is_defined(x, y, point) {
      result.equals(operation.at(x, y, point), point)
    }
  }

  @by_cases(@close_again(a), @close_again(b), operation)
}

fn Closer.is_stuck_on_threshold(self, factor: Factor) -> Bool {
  @counters.are_stuck_in(factor)
    and Threshold.first_in(factor.atom.to_expr(), @counters) is not none
}

// Any sum in it was left in place already. Trying that again would double the work at each level.
fn Closer.close_again(edit self, expr: Expr) -> Piecewise {
  claim every point: Point { stands_for(result, expr, point) }

  was_keeping = replace(edit @keeps_sums, true)
  closed = @close(expr)
  @keeps_sums = was_keeping
  closed
}

// Whether one of the counters in a stuck expression is free in what it became, or would be with
// higher limits.
fn Closer.is_freed(self, stuck: Expr, became: Piecewise) -> Bool {
  @counters.names.any(
    name => stuck.mentions(name)
      and not became.has_factor(
        factor => factor.is_stuck_on(name) and not factor.atom.is_oversized()
      )
  )
}
