// Trying the parts of `a and b` in turn writes the other branch twice, once for where each part
// fails. Copies under constraints are merged or ruled out later, but those under an `if` aren't, so
// each link of an else-if chain could double it. Working out the whole test first avoids that.

part of closer

// A branch whose guards don't nest this deep may as well be written twice.
const chain_depth = 3

fn may_double_chain(test: Test, branches: Branches) -> Bool {
  is_compound(test) and (has_chain(branches.then) or has_chain(branches.otherwise))
}

// Whether it's more than one comparison, as a test with an `if` in a side is.
fn is_compound(test: Test) -> Bool {
  :compare(a, _, b) = test else return true
  depth_of_guards(a) > 0 or depth_of_guards(b) > 0
}

fn has_chain(piecewise: Piecewise) -> Bool {
  piecewise.has_factor(
    factor => not factor.always_has_value()
      and depth_of_guards(factor.atom.to_expr()) >= chain_depth
  )
}

// How many nodes it takes to write the values that may have an `if` in them.
fn bulk(piecewise: Piecewise) -> Int {
  piecewise.pieces.sum(piece => if piece.value.always_has_value() {
    0
  } else {
    count_nodes(piece.value.to_expr())
  })
}

// Closes the test by itself, and only then picks a branch. Returns none if the test comes to just
// constraints, since splitting it then does no harm.
fn Closer.close_joined(edit self, test: Test, branches: Branches) -> Piecewise? {
  claim every point: Point {
    if result is some(joined) and has_answer(test, point) {
      is_choice(joined, is_true(test, point), branches, point)
    }
  }

  one = Piecewise.everywhere(Terms.one())
  passes = @split_test(test, Branches { then: one })
  if bulk(passes) == 0 { return none }
  misses = @split_test(test, Branches { then: Piecewise {}, otherwise: one })
  @by_cases(passes, misses, :rejoin(branches))
}

// The operands are 1 and 0 where a test holds, and 0 and 1 elsewhere. What's left of the test is
// put back together, and kept.
fn rejoined(passes: Terms, misses: Terms, branches: Branches, counters: Counters) -> Piecewise {
  claim every point: Point {
    Operation.rejoin(branches).gives(result, passes, misses, point)
  }

  if passes.is_zero() { return branches.otherwise }
  if misses.is_zero() { return branches.then }
  (test, is_oversized) = (when_not_zero(passes.to_expr()), passes.has_oversized())
  if not branches.then.has_constraints() and not branches.otherwise.has_constraints() {
    return keep_test(test, branches, counters, is_oversized)
  }

  var both = guard_pieces(branches.then, test, counters, is_oversized)
  both.add_where([], guard_pieces(branches.otherwise, test.opposite(), counters, is_oversized))
  both
}

// Each piece gets an `if` of its own, so that its constraints stay where they can be used.
fn guard_pieces(body: Piecewise, test: Test, counters: Counters, is_oversized: Bool) -> Piecewise {
  claim every point: Point {
    holds = is_true(test, point)
    if has_answer(test, point) and (not holds or body.is_defined(point)) {
      result.equals(if holds { body.at(point) } else { exactly(0) }, point)
    }
  }

  var total = Piecewise {}
  for done, piece in body.pieces {
    invariant every point: Point {
      holds = is_true(test, point)
      if has_answer(test, point) and (not holds or body.is_defined(point)) {
        total.equals(if holds { sum_at(body.pieces[..done], point) } else { exactly(0) }, point)
      }
    }

    branches = Branches { then: Piecewise.everywhere(piece.value) }
    total.add_where(piece.constraints, keep_test(test, branches, counters, is_oversized))
  }

  total
}

// Reads if(a, if(b, 1)) back as `a and b`.
fn when_not_zero(expr: Expr) -> Test {
  claim every point: Point {
    if has_value(expr, point) {
      has_answer(result, point) and is_true(result, point) == (meaning(expr, point) != exactly(0))
    }
  }

  match expr {
    :if_at_most(low, high, then) => and_not_zero(:compare(low, :at_most, high), then)
    :if_else(test, then, otherwise) if otherwise.is_zero() => and_not_zero(test, then)
    :if_else(test, :number(number), otherwise) if not number.is_zero() =>
      :either(test, when_not_zero(otherwise))
    else => :compare(expr, :unequal, Expr.from_int(0))
  }
}

fn and_not_zero(take test: Test, expr: Expr) -> Test {
  claim every point: Point {
    holds = is_true(old test, point)
    if has_answer(old test, point) and (not holds or has_value(expr, point)) {
      has_answer(result, point)
        and is_true(result, point) == (holds and meaning(expr, point) != exactly(0))
    }
  }

  if expr is :number(number) and not number.is_zero() {
    test
  } else {
    :both(test, when_not_zero(expr))
  }
}
