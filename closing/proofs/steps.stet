part of closer

spec fn Loop.walk(self, first: Int, step: Int, point: Point) -> Walk {
  end = meaning(@end, point)
  Walk { first, last: if step > 0 { end.floor() } else { end.ceil() }, step }
}

// Whether the expression has the loop's value, if that has one.
spec fn Loop.is_written_as(self, expr: Expr, first: Int, step: Int, point: Point) -> Bool {
  walk = @walk(first, step, point)
  is_defined =
    has_value(@end, point) and has_terms_along(@body, @counter, walk, walk.count(), point)
  not is_defined
    or (has_value(expr, point)
      and meaning(expr, point) == sum_along(@body, @counter, walk, walk.count(), point))
}

// A step of 1 or -1 covers a plain range.

proof fn unit_steps(rest: Loop, start: Expr) {
  claim every point: Point {
    not has_value(start, point)
      or rest.is_written_as(
        :sum(rest.counter, start, rest.end, rest.body),
        meaning(start, point).ceil(),
        1,
        point,
      )
  } by {
    walk = rest.walk(meaning(start, point).ceil(), 1, point)
    steps_by_one(rest.body, rest.counter, walk, walk.count(), point)
  }

  claim every point: Point {
    not has_value(start, point)
      or rest.is_written_as(
        :sum(rest.counter, rest.end, start, rest.body),
        meaning(start, point).floor(),
        -1,
        point,
      )
  } by {
    walk = rest.walk(meaning(start, point).floor(), -1, point)
    counts_down(rest.body, rest.counter, walk, walk.count(), point)
  }
}

proof fn counts_down(body: Expr, counter: Str, walk: Walk, count: Int, point: Point) {
  require walk.step == -1
  decreases count

  low = walk.first - count + 1
  claim sum_along(body, counter, walk, count, point)
    == sum_of(body, counter, low, walk.first, point)
  claim has_terms_along(body, counter, walk, count, point)
    == has_terms(body, counter, low, walk.first, point)

  if count > 0 {
    counts_down(body, counter, walk, count - 1, point)
    first_term(body, counter, low, walk.first, point)
  }
}

proof fn first_term(body: Expr, counter: Str, first: Int, last: Int, point: Point) {
  require first <= last
  decreases last - first

  inner = point.set(counter, first)
  claim sum_of(body, counter, first, last, point)
    == meaning(body, inner).plus(sum_of(body, counter, first + 1, last, point))
  claim has_terms(body, counter, first, last, point)
    == (has_value(body, inner) and has_terms(body, counter, first + 1, last, point))

  if first == last { return }
  first_term(body, counter, first, last - 1, point)
  (middle, new) =
    (sum_of(body, counter, first + 1, last - 1, point), meaning(body, point.set(counter, last)))
  ratio.regroup_sum(meaning(body, inner), middle, new)
}

// Any other step is counted.

proof fn counts_steps(rest: Loop, first: Index, step: Int, counter: Str, value: Index, body: Expr) {
  require first.ignores(counter), counter == rest.counter or not is_free(counter, rest.body)
  require every point: Point {
    value.at(point) == step * value_of(counter, point) + first.at(point)
  }

  require is_replaced(body, rest.body, rest.counter, value)
  claim every point: Point {
    walk = rest.walk(first.at(point), step, point)
    rest.is_counted_by(body, counter, walk, walk.count(), point)
  } by {
    walk = rest.walk(first.at(point), step, point)
    prove every steps in 0..walk.count() {
      is_same(
        body,
        point.set(counter, steps),
        rest.body,
        point.set(rest.counter, walk.after(steps)),
      )
    } by {
      both = point.set(counter, steps).set(rest.counter, walk.after(steps))
      prove is_moved(point.set(counter, steps), both, rest.counter, value)
      same_meaning(rest.body, counter, both, point.set(rest.counter, walk.after(steps)))
    }

    counts_up_to(rest, body, counter, walk, walk.count(), point)
  }
}

spec fn Loop.is_counted_by(
  self,
  body: Expr,
  counter: Str,
  walk: Walk,
  count: Int,
  point: Point,
) -> Bool {
  sum_of(body, counter, 0, count - 1, point) == sum_along(@body, @counter, walk, count, point)
    and has_terms(body, counter, 0, count - 1, point)
      == has_terms_along(@body, @counter, walk, count, point)
}

proof fn counts_up_to(rest: Loop, body: Expr, counter: Str, walk: Walk, count: Int, point: Point) {
  require every steps in 0..count {
    is_same(body, point.set(counter, steps), rest.body, point.set(rest.counter, walk.after(steps)))
  }

  decreases count
  claim rest.is_counted_by(body, counter, walk, count, point)

  if count > 0 { counts_up_to(rest, body, counter, walk, count - 1, point) }
}

// A sum that's left in place has its closed body in place of the original.

spec fn Loop.keeps_value(
  self,
  closed: Piecewise,
  term: Expr,
  walk: Walk,
  count: Int,
  point: Point,
) -> Bool {
  total = sum_along(@body, @counter, walk, count, point)
  not has_terms_along(@body, @counter, walk, count, point)
    or (has_terms_along(term, @counter, walk, count, point)
      and sum_along(term, @counter, walk, count, point) == total
      and (closed.pieces.size > 0 or total == exactly(0)))
}

spec fn Loop.has_body(self, closed: Piecewise, term: Expr) -> Bool {
  every point: Point {
    if has_value(@body, point) {
      has_value(term, point)
        and meaning(term, point) == meaning(@body, point)
        and closed.at(point) == meaning(@body, point)
    }
  }
}

proof fn keeps_terms(rest: Loop, closed: Piecewise, term: Expr) {
  require rest.has_body(closed, term)
  claim every point: Point {
    every walk: Walk { rest.keeps_value(closed, term, walk, walk.count(), point) }
  } by {
    keeps_terms_up_to(rest, closed, term, walk, walk.count(), point)
  }
}

proof fn keeps_terms_up_to(
  rest: Loop,
  closed: Piecewise,
  term: Expr,
  walk: Walk,
  count: Int,
  point: Point,
) {
  require rest.has_body(closed, term)
  decreases count
  claim rest.keeps_value(closed, term, walk, count, point)

  if count > 0 {
    keeps_terms_up_to(rest, closed, term, walk, count - 1, point)
  }
}
