// A bound or a test is *clipped* if it's a min or a max, and is closed as it would be rewritten by
// hand. A loop up to min(a, b) becomes a loop up to a, with the guard i <= b. Splitting it on
// a <= b would add cases where neither is the tightest bound.

part of closer

// Returns none unless a bound is clipped, and the sum can be closed with guards in its place.
fn Closer.close_clipped(
  edit self,
  counter: Str,
  low: Expr,
  high: Expr,
  body: Piecewise,
) -> Piecewise? {
  claim every point: Point {
    if result is some(total) { is_sum_over(total, counter, low, high, body, point) }
  }

  total = try @sum_with_guards(counter, low, high, body)

  // A sum that's left in place needs its tightest bounds, or it might run for much longer.
  if has_loop_on(total, counter) { none } else { total }
}

// The loop may be deep inside a factor, such as behind a threshold.
fn has_loop_on(piecewise: Piecewise, counter: Str) -> Bool {
  piecewise.has_factor(
    factor => not factor.always_has_value()
      and has_part(factor.atom.to_expr(), part => part.counter() == counter)
  )
}

// Returns none unless a part of a bound can become a guard.
// allow(may-not-terminate): each call has one min or max fewer in its bounds.
fn Closer.sum_with_guards(
  edit self,
  counter: Str,
  low: Expr,
  high: Expr,
  body: Piecewise,
) -> Piecewise? {
  claim every point: Point {
    if result is some(total) { is_sum_over(total, counter, low, high, body, point) }
  }

  (start, end, guarded) = if @loosened(counter, high, low, :min, body) is some((looser, guarded)) {
    (copy low, looser, guarded)
  } else {
    (looser, guarded) = try @loosened(counter, low, high, :max, body)
    (looser, copy high, guarded)
  }

  @sum_with_guards(counter, start, end, guarded)
    else @by_cases(@close(start), @close(end), :sum(counter, guarded))
}

// Returns one of a bound's two parts, and the body with the other part as its guard. The sum's
// other bound is only for the claim.
fn Closer.loosened(
  edit self,
  counter: Str,
  bound: Expr,
  _other: Expr,
  extreme: Extreme,
  body: Piecewise,
) -> (Expr, Piecewise)? {
  claim every point: Point {
    if result is some((looser, guarded)) and has_value(bound, point) {
      Loosening { counter, extreme, bound, body, looser, guarded }.is_exact(
        meaning(_other, point),
        point,
      )
    }
  }

  if not is_index(bound) { return none }
  (a, b) = try @as_extreme(bound, extreme)

  // In a guard, the counter would hide an outer name that's the same.
  (kept, moved) = if b.mentions(counter) { (b, a) } else { (a, b) }
  if moved.mentions(counter) { return none }
  spec limit = moved
  @counters.names.push(counter)
  guarded = @close_if(:compare(:variable(counter), extreme.wins(), moved), Branches { then: body })
  _ = @counters.names.pop()
  proof loosens(Loosening { counter, extreme, bound, body, looser: kept, guarded }, limit, _other)
  (kept, guarded)
}

// Writes i < min(a, b) as i < a and i < b.
fn Closer.as_two_tests(edit self, test: Test) -> Test? {
  claim every point: Point {
    if result is some(both) and has_answer(test, point) {
      has_answer(both, point) and is_true(both, point) == is_true(test, point)
    }
  } by {
    if result is some(:both(:compare(a, _, b), :compare(c, _, d))) {
      compares_with_both(meaning(a, point), meaning(b, point), meaning(d, point))
      compares_with_both(meaning(b, point), meaning(a, point), meaning(c, point))
    }
  }

  :compare(left, comparison, right) = test else return none
  on_right: Extreme = match comparison {
    :at_most | :less => :min
    :at_least | :greater => :max
    :equal | :unequal => return none
  }

  if not is_index(left) or not is_index(right) { return none }
  if @as_extreme(right, on_right) is some((a, b)) {
    return Test.both(:compare(left, comparison, a), :compare(left, comparison, b))
  }

  (a, b) = try @as_extreme(left, on_right.opposite())
  Test.both(:compare(a, comparison, right), :compare(b, comparison, right))
}

// Writes an expression as a min or a max of two others, as n - max(a, b) is min(n - a, n - b).
fn Closer.as_extreme(edit self, expr: Expr, extreme: Extreme) -> (Expr, Expr)? {
  claim every point: Point {
    if result is some((a, b)) and has_value(expr, point) {
      is_extreme(meaning(expr, point), extreme, a, b, point)
    }
  }

  match expr {
    :min(a, b) if extreme is :min => (a, b)
    :max(a, b) if extreme is :max => (a, b)
    :add(terms) => @total_as_extreme(terms, extreme)
    :multiply(factors) => @product_as_extreme(factors, extreme)
    :floor(inner) | :ceil(inner) => {
      (a, b) = try @as_extreme(inner, extreme)
      proof rounds_parts(extreme, a, b)
      if expr is :floor(_) { (Expr.floor(a), Expr.floor(b)) } else { (Expr.ceil(a), Expr.ceil(b)) }
    }
    else => none
  }
}

fn Closer.total_as_extreme(edit self, terms: [Expr], extreme: Extreme) -> (Expr, Expr)? {
  claim every point: Point {
    if result is some((a, b)) and all_have_values(terms, point) {
      is_extreme(total_of(terms, point), extreme, a, b, point)
    }
  }

  (term, others) = try only_extreme(terms)
  (a, b) = try @as_extreme(term, extreme)
  proof adds_to_parts(extreme, a, b, others)
  (Expr.add(others + [a]), Expr.add(others + [b]))
}

fn Closer.product_as_extreme(edit self, factors: [Expr], extreme: Extreme) -> (Expr, Expr)? {
  claim every point: Point {
    if result is some((a, b)) and all_have_values(factors, point) {
      is_extreme(product_of(factors, point), extreme, a, b, point)
    }
  }

  (factor, others) = try only_extreme(factors)
  scale = try @close_product(others).to_constant()
  (a, b) = try @as_extreme(factor, if scale.is_negative() { extreme.opposite() } else { extreme })
  proof scales_parts(extreme, a, b, scale.value())
  (a.times(:number(scale)), b.times(:number(scale)))
}

// Returns the one item that has a min or a max in it, and the others. If several were taken apart,
// each would double the number of guards.
fn only_extreme(items: [Expr]) -> (Expr, List<Expr>)? {
  claim every point: Point {
    if result is some((item, others)) and all_have_values(items, point) {
      has_value(item, point)
        and all_have_values(others, point)
        and total_of(items, point) == total_of(others, point).plus(meaning(item, point))
        and product_of(items, point) == product_of(others, point).times(meaning(item, point))
    }
  }

  at = try items.find_where(has_extreme)
  proof take_out_expr(items, at)
  var others = copy items
  item = others.remove(at)
  if others.any(has_extreme) { none } else { (item, others) }
}
