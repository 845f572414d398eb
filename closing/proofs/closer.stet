part of closer

spec fn Operation.is_defined(self, x: Ratio, y: Ratio, point: Point) -> Bool {
  match self {
    :raise => has_power(x, y)
    :mod => y != exactly(0)
    :extreme(_) => true
    :compare(comparison, branches) | :contest(comparison, branches) => if comparison.holds(x, y) {
      branches.then.is_defined(point)
    } else {
      branches.otherwise.is_defined(point)
    }
    :rejoin(Branches { then: a, otherwise: b }) => if x == exactly(0) {
      y != exactly(0) and b.is_defined(point)
    } else {
      a.is_defined(point)
    }
    :sum(counter, body) => Run.between(counter, x, y, point).is_defined(body.pieces)
    :step(rest) => rest.is_defined(x, y, point)
  }
}

spec fn Operation.at(self, x: Ratio, y: Ratio, point: Point) -> Ratio {
  match self {
    :raise => x.power(y.floor())
    :mod => x.mod(y)
    :extreme(extreme) => extreme.of(x, y)
    :compare(comparison, branches) | :contest(comparison, branches) => if comparison.holds(x, y) {
      branches.then.at(point)
    } else {
      branches.otherwise.at(point)
    }
    :rejoin(Branches { then: a, otherwise: b }) => if x == exactly(0) {
      b.at(point)
    } else {
      a.at(point)
    }
    :sum(counter, body) => Run.between(counter, x, y, point).total(body.pieces)
    :step(rest) => rest.at(x, y, point)
  }
}

spec fn Loop.is_defined(self, start: Ratio, step: Ratio, point: Point) -> Bool {
  walk = Walk.of(start, meaning(@end, point), step)
  has_value(@end, point)
    and is_step(step)
    and has_terms_along(@body, @counter, walk, walk.count(), point)
}

spec fn Loop.at(self, start: Ratio, step: Ratio, point: Point) -> Ratio {
  walk = Walk.of(start, meaning(@end, point), step)
  sum_along(@body, @counter, walk, walk.count(), point)
}

spec fn Loop.gives(self, total: Piecewise, start: Ratio, step: Ratio, point: Point) -> Bool {
  not @is_defined(start, step, point) or total.equals(@at(start, step, point), point)
}

// Whether the pieces have the operation's value, if it has one.
spec fn Operation.gives(self, applied: Piecewise, a: Terms, b: Terms, point: Point) -> Bool {
  (x, y) = (a.at(point), b.at(point))
  is_defined = a.is_defined(point) and b.is_defined(point) and @is_defined(x, y, point)
  not is_defined or applied.equals(@at(x, y, point), point)
}

// An operation, applied to two piecewise values.
spec data Wanted { first: Piecewise, second: Piecewise, operation: Operation }

spec fn Wanted.is_defined(self, point: Point) -> Bool {
  @first.is_defined(point)
    and @second.is_defined(point)
    and @operation.is_defined(@first.at(point), @second.at(point), point)
}

spec fn Wanted.at(self, point: Point) -> Ratio {
  @operation.at(@first.at(point), @second.at(point), point)
}

spec fn Wanted.if_found(self, is_found: Bool, point: Point) -> Ratio {
  if is_found { @at(point) } else { exactly(0) }
}

proof fn only_one(cases: [Piece], at: Int) {
  require 0 <= at < cases.size, every point: Point { count_holding(cases, point) == 1 }
  claim every point: Point {
    if all_hold(cases[at].constraints, point) {
      count_holding(cases[..at], point) == 0 and count_holding(cases[..at + 1], point) == 1
    } else {
      count_holding(cases[..at + 1], point) == count_holding(cases[..at], point)
    }
  }
}

proof fn sums_body(counter: Str, low: Expr, high: Expr, body: Expr, closed: Piecewise) {
  require every point: Point { stands_for(closed, body, point) }
  claim every point: Point {
    (first, last) = (-meaning(low, point).neg().floor(), meaning(high, point).floor())
    run = Run.between(counter, meaning(low, point), meaning(high, point), point)
    if has_terms(body, counter, first, last, point) {
      run.is_defined(closed.pieces)
        and run.total(closed.pieces) == sum_of(body, counter, first, last, point)
    }
  } by {
    (first, last) = (-meaning(low, point).neg().floor(), meaning(high, point).floor())
    if has_terms(body, counter, first, last, point) {
      each_term(body, counter, first, last, point)
      is_sum_of(
        Run.between(counter, meaning(low, point), meaning(high, point), point),
        closed.pieces,
        body,
      )
    }
  }
}

spec fn is_sum_over(
  total: Piecewise,
  counter: Str,
  low: Expr,
  high: Expr,
  body: Piecewise,
  point: Point,
) -> Bool {
  run = Run.between(counter, meaning(low, point), meaning(high, point), point)
  is_defined = has_value(low, point) and has_value(high, point) and run.is_defined(body.pieces)
  not is_defined or total.equals(run.total(body.pieces), point)
}

// Whether `choice` is the branch that comparing the sides picks, if they have values.
spec fn is_compared(
  choice: Piecewise,
  a: Terms,
  comparison: Comparison,
  b: Terms,
  branches: Branches,
  point: Point,
) -> Bool {
  not (a.is_defined(point) and b.is_defined(point))
    or is_choice(choice, comparison.holds(a.at(point), b.at(point)), branches, point)
}
