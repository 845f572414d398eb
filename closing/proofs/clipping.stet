part of closer

spec fn is_extreme(value: Ratio, extreme: Extreme, a: Expr, b: Expr, point: Point) -> Bool {
  has_value(a, point)
    and has_value(b, point)
    and value == extreme.of(meaning(a, point), meaning(b, point))
}

// What's done to a min or a max can be done to both of its parts instead.

proof fn rounds_parts(extreme: Extreme, a: Expr, b: Expr) {
  claim every point: Point {
    (x, y) = (meaning(a, point), meaning(b, point))
    exactly(extreme.of(x, y).floor()) == extreme.of(exactly(x.floor()), exactly(y.floor()))
      and exactly(extreme.of(x, y).ceil()) == extreme.of(exactly(x.ceil()), exactly(y.ceil()))
  } by {
    rounds_both(meaning(a, point), meaning(b, point))
  }
}

proof fn adds_to_parts(extreme: Extreme, a: Expr, b: Expr, others: [Expr]) {
  claim every point: Point {
    total_of(others, point).plus(extreme.of(meaning(a, point), meaning(b, point)))
      == extreme.of(total_of(others + [a], point), total_of(others + [b], point))
  } by {
    adds_to_both(extreme, meaning(a, point), meaning(b, point), total_of(others, point))
  }
}

proof fn scales_parts(extreme: Extreme, a: Expr, b: Expr, scale: Ratio) {
  inner = if scale.top < 0 { extreme.opposite() } else { extreme }
  claim every point: Point {
    (x, y) = (meaning(a, point), meaning(b, point))
    inner.of(x, y).times(scale) == extreme.of(x.times(scale), y.times(scale))
  } by {
    scales_both(extreme, meaning(a, point), meaning(b, point), scale)
  }
}

// A looser bound only adds steps at which the guard is false. A min is an upper bound, and a max a
// lower one.

spec data Loosening {
  counter: Text,
  extreme: Extreme,
  bound: Expr,
  body: Piecewise,
  looser: Expr,
  guarded: Piecewise,
}

spec fn Loosening.run(self, bound: Expr, other: Ratio, point: Point) -> Run {
  if @extreme is :min {
    Run.between(@counter, other, meaning(bound, point), point)
  } else {
    Run.between(@counter, meaning(bound, point), other, point)
  }
}

spec fn Loosening.is_exact(self, other: Ratio, point: Point) -> Bool {
  (tight, loose) = (@run(@bound, other, point), @run(@looser, other, point))
  has_value(@looser, point)
    and (not tight.is_defined(@body.pieces)
      or (loose.is_defined(@guarded.pieces)
        and loose.total(@guarded.pieces) == tight.total(@body.pieces)))
}

spec fn Loosening.has_guard(self, moved: Expr) -> Bool {
  not is_free(@counter, moved) and every point: Point {
    holds = @extreme.wins().holds(exactly(value_of(@counter, point)), meaning(moved, point))
    if has_value(moved, point) { is_choice(@guarded, holds, Branches { then: @body }, point) }
  }
}

proof fn loosens(change: Loosening, moved: Expr, other: Expr) {
  require change.has_guard(moved)
  claim every point: Point {
    (x, y) = (meaning(change.looser, point), meaning(moved, point))
    is_split = meaning(change.bound, point) == change.extreme.of(x, y)
      or meaning(change.bound, point) == change.extreme.of(y, x)
    if has_value(change.looser, point) and has_value(moved, point) and is_split {
      change.is_exact(meaning(other, point), point)
    }
  } by {
    (x, y) = (meaning(change.looser, point), meaning(moved, point))
    is_split = meaning(change.bound, point) == change.extreme.of(x, y)
      or meaning(change.bound, point) == change.extreme.of(y, x)
    tight = change.run(change.bound, meaning(other, point), point)
    loose = change.run(change.looser, meaning(other, point), point)
    if has_value(moved, point) and is_split and tight.is_defined(change.body.pieces) {
      rounds_both(x, y)
      guards_run(change, moved, tight, loose, change.body.pieces, change.guarded.pieces)
    }
  }
}

spec fn Loosening.allows(self, moved: Expr, i: Int, point: Point) -> Bool {
  if @extreme is :min {
    i <= meaning(moved, point).floor()
  } else {
    i >= meaning(moved, point).ceil()
  }
}

proof fn guards_run(
  change: Loosening,
  moved: Expr,
  tight: Run,
  loose: Run,
  body: [Piece],
  guarded: [Piece],
) {
  require change.has_guard(moved), has_value(moved, loose.outer), tight.is_defined(body)
  require identical(body, change.body.pieces), identical(guarded, change.guarded.pieces)
  require tight.counter == change.counter,
    loose.counter == change.counter,
    identical(tight.outer, loose.outer)
  require loose.before <= loose.last
  require tight.before == tight.last or loose.before <= tight.before <= tight.last <= loose.last
  require every i in loose.before + 1..=loose.last {
    change.allows(moved, i, loose.outer) == (tight.before < i <= tight.last)
  }

  claim loose.is_defined(guarded) and loose.total(guarded) == tight.total(body)

  prove every i in loose.before + 1..=loose.last {
    wanted = if tight.before < i <= tight.last { sum_at(body, tight.inner(i)) } else { exactly(0) }
    change.guarded.equals(wanted, loose.inner(i))
  } by {
    guards_step(change, moved, i, loose.outer)
  }

  if tight.before == tight.last {
    all_zero(loose.before, loose.last, i => sum_at(guarded, loose.inner(i)))
  } else {
    narrows(
      loose.before,
      loose.last,
      tight.before,
      tight.last,
      i => sum_at(guarded, loose.inner(i)),
      i => sum_at(body, tight.inner(i)),
    )
  }
}

proof fn guards_step(change: Loosening, moved: Expr, i: Int, point: Point) {
  require change.has_guard(moved), has_value(moved, point)
  claim is_choice(
    change.guarded,
    change.allows(moved, i, point),
    Branches { then: change.body },
    point.set(change.counter, i),
  )

  same_meaning(moved, change.counter, point, point.set(change.counter, i))
  ratio.compare_whole(i, meaning(moved, point))
}
