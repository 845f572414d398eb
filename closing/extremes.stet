// Closes min and max as they'd be rewritten by hand. A loop up to min(a, b) becomes a loop up to a,
// with the guard i <= b. Splitting it on a <= b would add cases where neither is the tightest
// bound.

part of closer

// Each argument gets a piece, for where it's the first to have the winning value.
fn Closer.close_extreme(edit self, expr: Expr, extreme: Extreme) -> Piecewise {
  claim every point: Point { stands_for(result, expr, point) }

  all = arguments(expr, extreme)
  var options = List<Piecewise>()
  for done, argument in all {
    invariant options.size == done
    invariant every at in 0..done {
      every point: Point { stands_for(options[at], all[at], point) }
    }

    options.push(@close(argument))
  }

  @best_of(options, extreme)
}

fn Closer.best_of(edit self, options: [Piecewise], extreme: Extreme) -> Piecewise {
  claim every point: Point {
    every best: Ratio {
      if is_best(best, options, extreme, point) { result.equals(best, point) }
    }
  }

  var total = Piecewise {}
  for own in 0..options.size {
    invariant every point: Point {
      every best: Ratio {
        if is_best(best, options, extreme, point) {
          total.equals(if is_among(best, options, own, point) { best } else { exactly(0) }, point)
        }
      }
    }

    proof wins_once(options, own, extreme)
    total.add_where([], @where_it_wins(options, own, extreme))
  }

  total
}

fn Closer.where_it_wins(edit self, options: [Piecewise], own: Size, extreme: Extreme) -> Piecewise {
  proved require own < options.size
  claim every point: Point { is_where_it_wins(result, options, own, 0, extreme, point) }

  var value = copy options[own]
  for at, rival in reverse options {
    invariant every point: Point { is_where_it_wins(value, options, own, at, extreme, point) }

    if at == own or value.pieces.is_empty() { continue }
    choice = Choice {
      comparison: to_beat(at < own, extreme),
      then: value,
      is_between_arguments: true,
    }

    value = @by_cases(options[own], rival, :choose(choice))
  }

  value
}

// The earlier of two arguments wins a tie.
fn to_beat(is_rival_earlier: Bool, extreme: Extreme) -> Comparison {
  if is_rival_earlier { extreme.opposite().wins().opposite() } else { extreme.wins() }
}

// Whether it's an index expression but for its guards, and one of those rounds something fixed, as
// mod(k, 2) == 0 does.
fn Closer.has_threshold(self, expr: Expr) -> Bool {
  shape_of(expr) is :chosen_index and has_part(expr, part => match part {
    :if_at_most(low, high, _) => @rounds_fixed(:compare(low, :at_most, high))
    :if_else(test, _, _) => @rounds_fixed(test)
    else => false
  })
}

fn Closer.rounds_fixed(self, test: Test) -> Bool {
  match test {
    :compare(a, _, b) => not @counters.are_in_test(test) and (has_rounding(a) or has_rounding(b))
    :both(a, b) | :either(a, b) => @rounds_fixed(a) or @rounds_fixed(b)
  }
}

// Fixed arguments aren't compared until the thresholds in them are settled. The comparison would be
// another threshold, and a bound would be closed both ways for that too.
fn Closer.better_of(edit self, a: Terms, b: Terms, extreme: Extreme) -> Piecewise {
  claim every point: Point {
    if a.is_defined(point) and b.is_defined(point) {
      result.equals(extreme.of(a.at(point), b.at(point)), point)
    }
  }

  (first, second) = (a.to_expr(), b.to_expr())
  kept: Expr = if extreme is :min { :min(first, second) } else { :max(first, second) }
  if not @counters.are_in(kept) and Threshold.first_in(kept, @counters) is not none {
    return Piecewise.everywhere(
      Terms.of_atom(Atom.of_expr(kept, a.has_oversized() or b.has_oversized()))
    )
  }

  choice = Choice {
    comparison: extreme.wins(),
    then: Piecewise.everywhere(a),
    otherwise: Piecewise.everywhere(b),
    is_between_arguments: true,
  }

  @apply(:choose(choice), a, b)
}

fn Closer.sum_over(edit self, counter: Str, low: Expr, high: Expr, body: Piecewise) -> Piecewise {
  claim every point: Point { is_sum_over(result, counter, low, high, body, point) }

  // A sum that's left in place needs its tightest bounds, or it might run for much longer.
  if @clipped_sum(counter, low, high, body) is some(total) and not has_loop_on(total, counter) {
    return total
  }

  @by_cases(@close(low), @close(high), :sum(counter, body))
}

// Returns none unless a part of a bound can become a guard.
// allow(may-not-terminate): each call has one min or max fewer in its bounds.
fn Closer.clipped_sum(
  edit self,
  counter: Str,
  low: Expr,
  high: Expr,
  body: Piecewise,
) -> Piecewise? {
  claim every point: Point {
    if result is some(total) { is_sum_over(total, counter, low, high, body, point) }
  }

  (start, end, guarded) = if @loosened(counter, high, low, :min, body) is some((looser, guarded)) {
    (copy low, looser, guarded)
  } else {
    (looser, guarded) = try @loosened(counter, low, high, :max, body)
    (looser, copy high, guarded)
  }

  @clipped_sum(counter, start, end, guarded)
    else @by_cases(@close(start), @close(end), :sum(counter, guarded))
}

// Returns one of a bound's two parts, and the body with the other part as its guard. The sum's
// other bound is only for the claim.
fn Closer.loosened(
  edit self,
  counter: Str,
  bound: Expr,
  _other: Expr,
  extreme: Extreme,
  body: Piecewise,
) -> (Expr, Piecewise)? {
  claim every point: Point {
    if result is some((looser, guarded)) and has_value(bound, point) {
      Loosening { counter, extreme, bound, body, looser, guarded }.is_exact(
        meaning(_other, point),
        point,
      )
    }
  }

  if not is_index(bound) { return none }
  (a, b) = try @as_extreme(bound, extreme)

  // In a guard, the counter would hide an outer name that's the same.
  (kept, moved) = if b.mentions(counter) { (b, a) } else { (a, b) }
  if moved.mentions(counter) { return none }
  spec limit = moved
  @counters.names.push(counter)
  guarded = @choose(:compare(:variable(counter), extreme.wins(), moved), body, Piecewise {})
  _ = @counters.names.pop()
  proof loosens(Loosening { counter, extreme, bound, body, looser: kept, guarded }, limit, _other)
  (kept, guarded)
}

// Writes i < min(a, b) as i < a and i < b.
fn Closer.as_two_tests(edit self, test: Test) -> Test? {
  claim every point: Point {
    if result is some(both) and has_answer(test, point) {
      has_answer(both, point) and is_true(both, point) == is_true(test, point)
    }
  } by {
    if result is some(:both(:compare(a, _, b), :compare(c, _, d))) {
      compares_with_both(meaning(a, point), meaning(b, point), meaning(d, point))
      compares_with_both(meaning(b, point), meaning(a, point), meaning(c, point))
    }
  }

  :compare(left, comparison, right) = test else return none
  on_right: Extreme = match comparison {
    :at_most | :less => :min
    :at_least | :greater => :max
    :equal | :unequal => return none
  }

  if not is_index(left) or not is_index(right) { return none }
  if @as_extreme(right, on_right) is some((a, b)) {
    return Test.both(:compare(left, comparison, a), :compare(left, comparison, b))
  }

  (a, b) = try @as_extreme(left, on_right.opposite())
  Test.both(:compare(a, comparison, right), :compare(b, comparison, right))
}

// Writes an expression as a min or a max of two others, as n - max(a, b) is min(n - a, n - b).
fn Closer.as_extreme(edit self, expr: Expr, extreme: Extreme) -> (Expr, Expr)? {
  claim every point: Point {
    if result is some((a, b)) and has_value(expr, point) {
      is_extreme(meaning(expr, point), extreme, a, b, point)
    }
  }

  match expr {
    :min(a, b) if extreme is :min => (a, b)
    :max(a, b) if extreme is :max => (a, b)
    :add(terms) => @total_as_extreme(terms, extreme)
    :multiply(factors) => @product_as_extreme(factors, extreme)
    :floor(inner) | :ceil(inner) => {
      (a, b) = try @as_extreme(inner, extreme)
      proof rounds_parts(extreme, a, b)
      if expr is :floor(_) { (Expr.floor(a), Expr.floor(b)) } else { (Expr.ceil(a), Expr.ceil(b)) }
    }
    else => none
  }
}

fn Closer.total_as_extreme(edit self, terms: [Expr], extreme: Extreme) -> (Expr, Expr)? {
  claim every point: Point {
    if result is some((a, b)) and all_have_values(terms, point) {
      is_extreme(total_of(terms, point), extreme, a, b, point)
    }
  }

  (term, others) = try only_extreme(terms)
  (a, b) = try @as_extreme(term, extreme)
  proof adds_to_parts(extreme, a, b, others)
  (Expr.add(others + [a]), Expr.add(others + [b]))
}

fn Closer.product_as_extreme(edit self, factors: [Expr], extreme: Extreme) -> (Expr, Expr)? {
  claim every point: Point {
    if result is some((a, b)) and all_have_values(factors, point) {
      is_extreme(product_of(factors, point), extreme, a, b, point)
    }
  }

  (factor, others) = try only_extreme(factors)
  scale = try @close_product(others).to_constant()
  (a, b) = try @as_extreme(factor, if scale.is_negative() { extreme.opposite() } else { extreme })
  proof scales_parts(extreme, a, b, scale.value())
  (a.times(:number(scale)), b.times(:number(scale)))
}

// Returns the one item that has a min or a max in it, and the others. If several were taken apart,
// each would double the number of guards.
fn only_extreme(items: [Expr]) -> (Expr, List<Expr>)? {
  claim every point: Point {
    if result is some((item, others)) and all_have_values(items, point) {
      has_value(item, point)
        and all_have_values(others, point)
        and total_of(items, point) == total_of(others, point).plus(meaning(item, point))
        and product_of(items, point) == product_of(others, point).times(meaning(item, point))
    }
  }

  at = try items.find_where(has_extreme)
  proof take_out_expr(items, at)
  var others = copy items
  item = others.remove(at)
  if others.any(has_extreme) { none } else { (item, others) }
}

// The loop may be deep inside a factor, such as behind a threshold.
fn has_loop_on(piecewise: Piecewise, counter: Str) -> Bool {
  piecewise.has_factor(
    factor => not factor.always_has_value()
      and has_part(factor.atom.to_expr(), part => part.counter() == counter)
  )
}
