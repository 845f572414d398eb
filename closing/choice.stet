// Closes an `if`, whose branches have been closed already. Each one goes down this file in order:
//
// 1. `close_if` is the way in. In a long else-if chain, it also tries chains.stet.
// 2. `split_test` takes a joined test apart, into single comparisons.
// 3. `close_comparison` turns a comparison into constraints, if it can.
// 4. `keep_test` takes any test that's left, which stays in the formula's value.
//
// The result has one of the three forms in branches.stet. In a sum over i:
//
//     if(i <= m, i)          pieces    It's linear.
//     if(mod(i, 7) < 5, i)   pieces    It has floors and a counter.
//     if(mod(m, 7) < 5, i)   factors   It's a threshold, and a branch has a counter.
//     if(n*m >= 4, i)        factors   The same.
//     if(n*m >= 4, k)        an atom   It has no counter at all.
//     if(i*m >= 4, i)        an atom   It isn't linear in the counter, so the sum is left in place.

part of closer

// One value where the test holds, and another where it doesn't.
fn Closer.close_if(edit self, test: Test, take branches: Branches) -> Piecewise {
  claim every point: Point {
    if has_answer(test, point) { is_choice(result, is_true(test, point), old branches, point) }
  }

  if not may_double_chain(test, branches) { return @split_test(test, branches) }
  split = @split_test(test, copy branches)
  joined = @close_joined(test, branches) else return split
  if bulk(joined) < bulk(split) { joined } else { split }
}

// Makes each comparison of a joined test an `if` of its own, unless the test is all a threshold.
fn Closer.split_test(edit self, test: Test, take branches: Branches) -> Piecewise {
  claim every point: Point {
    if has_answer(test, point) { is_choice(result, is_true(test, point), old branches, point) }
  }

  if test is not :compare(_, _, _)
      and @is_fixed_and_nonlinear(:if_else(test, Expr.from_int(1), Expr.from_int(0))) {
    return keep_test(test, branches, @counters, is_oversized: false)
  }

  if @as_two_tests(test) is some(both) { return @split_test(both, branches) }
  Branches { then, otherwise } = take branches
  match test {
    :compare(a, comparison, b) =>
      @by_cases(@close(a), @close(b), :compare(comparison, Branches { then, otherwise }))
    :both(a, b) => {
      inner = @split_test(b, Branches { then, otherwise: copy otherwise })
      @split_test(a, Branches { then: inner, otherwise })
    }
    :either(a, b) => {
      inner = @split_test(b, Branches { then: copy then, otherwise })
      @split_test(a, Branches { then, otherwise: inner })
    }
  }
}

// A comparison of fixed floors could be constraints too, but as a threshold it adds no pieces.
fn close_comparison(
  a: Terms,
  comparison: Comparison,
  b: Terms,
  branches: Branches,
  counters: Counters,
) -> Piecewise {
  claim every point: Point { is_compared(result, a, comparison, b, branches, point) } by {
    ratio.compare(a.at(point), b.at(point))
  }

  if Order.of(a, b) is some(order)
      and (order.at_most.is_linear() or counters.are_in_terms(a) or counters.are_in_terms(b)) {
    return branches.as_pieces(order, comparison)
  }

  keep_comparison(a, comparison, b, branches, counters)
}

fn keep_comparison(
  a: Terms,
  comparison: Comparison,
  b: Terms,
  branches: Branches,
  counters: Counters,
) -> Piecewise {
  claim every point: Point { is_compared(result, a, comparison, b, branches, point) }

  test = Test.compare(a.to_expr(), comparison, b.to_expr())
  keep_test(test, branches, counters, a.has_oversized() or b.has_oversized())
}

fn keep_test(test: Test, branches: Branches, counters: Counters, is_oversized: Bool) -> Piecewise {
  claim every point: Point {
    if has_answer(test, point) { is_choice(result, is_true(test, point), branches, point) }
  }

  if Threshold.of(test, counters) is some(threshold) {
    // Any other branches are no obstacle to a sum, and are shorter as one atom.
    Branches { then, otherwise } = branches
    is_zero = then.pieces.is_empty() and otherwise.pieces.is_empty()
    if is_zero or counters.are_in_pieces(then) or counters.are_in_pieces(otherwise) {
      return branches.as_factors(threshold)
    }
  }

  branches.as_atom(test, is_oversized)
}
