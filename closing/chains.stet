// Trying the parts of `a and b` in turn writes the other branch twice, once for where each part
// fails. Copies under constraints are merged or ruled out later, but those under an `if` aren't, so
// each link of an else-if chain could double it. Working out the whole test first avoids that.

part of closer

// A branch whose guards don't nest this deep may as well be written twice.
const chain_depth = 3

data Branches { then: Piecewise, otherwise: Piecewise }

fn has_chain(piecewise: Piecewise) -> Bool {
  piecewise.has_factor(
    factor => not factor.always_has_value()
      and depth_of_guards(factor.atom.to_expr()) >= chain_depth
  )
}

// How many nodes it takes to write the values that may have an `if` in them.
fn bulk(piecewise: Piecewise) -> Int {
  piecewise.pieces.sum(piece => if piece.value.always_has_value() {
    0
  } else {
    count_nodes(piece.value.to_expr())
  })
}

// Whether it's more than one comparison, as a test with an `if` in a side is.
fn is_compound(test: Test) -> Bool {
  :compare(a, _, b) = test else return true
  depth_of_guards(a) > 0 or depth_of_guards(b) > 0
}

// Makes the choice in turn and at once, and keeps the shorter.
fn Closer.choose_in_chain(edit self, test: Test, branches: Branches) -> Piecewise {
  claim every point: Point {
    if has_answer(test, point) {
      is_choice(result, is_true(test, point), branches.then, branches.otherwise, point)
    }
  }

  in_turn = @choose_in_turn(test, branches.then, branches.otherwise)
  one = Piecewise.everywhere(Terms.one())
  passes = @choose_in_turn(test, one, Piecewise {})
  if bulk(passes) == 0 { return in_turn }

  at_once = @by_cases(passes, @choose_in_turn(test, Piecewise {}, one), :branch(branches))
  if bulk(at_once) < bulk(in_turn) { at_once } else { in_turn }
}

// The operands are 1 and 0 where a test holds, and 0 and 1 elsewhere.
fn Branches.chosen(self, passes: Terms, misses: Terms, counters: Counters) -> Piecewise {
  claim every point: Point { Operation.branch(self).gives(result, passes, misses, point) }

  if passes.is_zero() { return @otherwise }
  if misses.is_zero() { return @then }
  test = when_not_zero(passes.to_expr())
  chosen_by_piece(test, @then, @otherwise, counters, passes.has_oversized())
}

// Reads if(a, if(b, 1)) back as `a and b`.
fn when_not_zero(expr: Expr) -> Test {
  claim every point: Point {
    if has_value(expr, point) {
      has_answer(result, point) and is_true(result, point) == (meaning(expr, point) != exactly(0))
    }
  }

  match expr {
    :if_at_most(low, high, then) => and_not_zero(:compare(low, :at_most, high), then)
    :if_else(test, then, otherwise) if otherwise.is_zero() => and_not_zero(test, then)
    :if_else(test, :number(number), otherwise) if not number.is_zero() =>
      :either(test, when_not_zero(otherwise))
    else => :compare(expr, :unequal, Expr.from_int(0))
  }
}

fn and_not_zero(take test: Test, expr: Expr) -> Test {
  claim every point: Point {
    holds = is_true(old test, point)
    if has_answer(old test, point) and (not holds or has_value(expr, point)) {
      has_answer(result, point)
        and is_true(result, point) == (holds and meaning(expr, point) != exactly(0))
    }
  }

  if expr is :number(number) and not number.is_zero() {
    test
  } else {
    :both(test, when_not_zero(expr))
  }
}
