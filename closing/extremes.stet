// Closes a min or a max as a value. One that clips a bound or a test is in clipping.stet.
//
// The winner is always picked by *contests* between an argument and a rival. `to_beat` says what it
// takes to win one, and `settle_contest` writes where that happens.

part of closer

fn Closer.close_extreme(edit self, expr: Expr, extreme: Extreme) -> Piecewise {
  proved require if extreme is :min { expr is :min(_, _) } else { expr is :max(_, _) }
  claim every point: Point { stands_for(result, expr, point) }

  if @is_fixed_and_nonlinear(expr) { return Piecewise.everywhere(Terms.of_atom(:other(expr))) }

  // Some of its contests may have to wait, so it's taken a pair at a time, as it was written.
  if expr is :min(a, b) | :max(a, b) and @has_rounded_guard(expr) {
    return @by_cases(@close(a), @close(b), :extreme(extreme))
  }

  @close_arguments(expr, extreme)
}

// Whether it's an index expression but for its guards, and one of those rounds something fixed, as
// mod(k, 2) == 0 does.
fn Closer.has_rounded_guard(self, expr: Expr) -> Bool {
  shape_of(expr) is :chosen_index and has_part(expr, part => match part {
    :if_at_most(low, high, _) => @rounds_fixed(:compare(low, :at_most, high))
    :if_else(test, _, _) => @rounds_fixed(test)
    else => false
  })
}

fn Closer.rounds_fixed(self, test: Test) -> Bool {
  match test {
    :compare(a, _, b) => not @counters.are_in_test(test) and (has_rounding(a) or has_rounding(b))
    :both(a, b) | :either(a, b) => @rounds_fixed(a) or @rounds_fixed(b)
  }
}

fn Closer.close_arguments(edit self, expr: Expr, extreme: Extreme) -> Piecewise {
  claim every point: Point { stands_for(result, expr, point) }

  all = arguments(expr, extreme)
  var options = List<Piecewise>()
  for done, argument in all {
    invariant options.size == done
    invariant every at in 0..done {
      every point: Point { stands_for(options[at], all[at], point) }
    }

    options.push(@close(argument))
  }

  @best_of(options, extreme)
}

// Each option gets pieces for where it's the first to have the winning value.
fn Closer.best_of(edit self, options: [Piecewise], extreme: Extreme) -> Piecewise {
  claim every point: Point {
    every best: Ratio {
      if is_best(best, options, extreme, point) { result.equals(best, point) }
    }
  }

  var total = Piecewise {}
  for own in 0..options.size {
    invariant every point: Point {
      every best: Ratio {
        if is_best(best, options, extreme, point) {
          total.equals(if is_among(best, options, own, point) { best } else { exactly(0) }, point)
        }
      }
    }

    proof wins_once(options, own, extreme)
    total.add_where([], @where_it_wins(options, own, extreme))
  }

  total
}

fn Closer.where_it_wins(edit self, options: [Piecewise], own: Size, extreme: Extreme) -> Piecewise {
  proved require own < options.size
  claim every point: Point { is_where_it_wins(result, options, own, 0, extreme, point) }

  var value = copy options[own]
  for at, rival in reverse options {
    invariant every point: Point { is_where_it_wins(value, options, own, at, extreme, point) }

    if at == own or value.pieces.is_empty() { continue }
    contest = Operation.contest(to_beat(at < own, extreme), Branches { then: value })
    value = @by_cases(options[own], rival, contest)
  }

  value
}

// Fixed arguments aren't compared until the thresholds in them are settled. The comparison would be
// another threshold, and a bound would be closed both ways for that too.
fn Closer.close_pair(edit self, a: Terms, b: Terms, extreme: Extreme) -> Piecewise {
  claim every point: Point {
    if a.is_defined(point) and b.is_defined(point) {
      result.equals(extreme.of(a.at(point), b.at(point)), point)
    }
  }

  (first, second) = (a.to_expr(), b.to_expr())
  kept: Expr = if extreme is :min { :min(first, second) } else { :max(first, second) }
  if not @counters.are_in(kept) and Threshold.first_in(kept, @counters) is not none {
    return Piecewise.everywhere(
      Terms.of_atom(Atom.of_expr(kept, a.has_oversized() or b.has_oversized()))
    )
  }

  // One contest does for both. `best_of` would give the same value, in a different wording.
  branches = Branches { then: Piecewise.everywhere(a), otherwise: Piecewise.everywhere(b) }
  @apply(:contest(to_beat(is_rival_earlier: false, extreme), branches), a, b)
}

// The earlier of two arguments wins a tie.
fn to_beat(is_rival_earlier: Bool, extreme: Extreme) -> Comparison {
  if is_rival_earlier { extreme.opposite().wins().opposite() } else { extreme.wins() }
}

// Unlike an `if`, this uses constraints even for fixed floors. As a threshold, the comparison would
// repeat the arguments at each level.
fn settle_contest(
  own: Terms,
  comparison: Comparison,
  rival: Terms,
  branches: Branches,
  counters: Counters,
) -> Piecewise {
  claim every point: Point { is_compared(result, own, comparison, rival, branches, point) } by {
    ratio.compare(own.at(point), rival.at(point))
  }

  order =
    Order.of(own, rival) else return keep_comparison(own, comparison, rival, branches, counters)
  branches.as_pieces(order, comparison)
}
