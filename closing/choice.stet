// Chooses between two values by comparing two others.

import ../algebra/affine { floor_of }
import ../algebra/monomial { Atom }
import ../algebra/point { Point }
import ../algebra/ratio { exactly }
import ../algebra/terms { Terms }
import ../regions/constraint { Constraint }
import ../regions/pieces { Piecewise, sum_at }
import ../syntax/comparison { Comparison }
import ../syntax/expr { Expr, Test }
import ../syntax/meaning { has_answer, is_true }
import ./counters { Counters }
import ./threshold { Threshold }

// Whether `choice` equals whichever of the two is picked, if that one has a value.
pub spec fn is_choice(
  choice: Piecewise,
  holds: Bool,
  then: Piecewise,
  otherwise: Piecewise,
  point: Point,
) -> Bool {
  picked = if holds { then } else { otherwise }
  not picked.is_defined(point) or choice.equals(picked.at(point), point)
}

pub data Choice {
  comparison: Comparison,
  then: Piecewise,
  otherwise: Piecewise = Piecewise {},
  // Comparing fixed floors makes a threshold, which adds no pieces. But in a min or a max, that
  // would repeat the arguments at each level.
  is_between_arguments: Bool = false,
}

pub fn Choice.made(self, a: Terms, b: Terms, counters: Counters) -> Piecewise {
  claim every point: Point {
    if a.is_defined(point) and b.is_defined(point) {
      is_choice(result, @comparison.holds(a.at(point), b.at(point)), @then, @otherwise, point)
    }
  } by {
    ratio.compare(a.at(point), b.at(point))
  }

  if when_at_most(a, b) is some(at_most) and when_at_most(b, a) is some(at_least) {
    has_counter = counters.names.any(name => a.mentions(name) or b.mentions(name))
    if at_most.is_linear() or has_counter or @is_between_arguments {
      order = Order { at_most, at_least }
      var both = order.limited(@then, @comparison)
      both.add_where([], order.limited(@otherwise, @comparison.opposite()))
      return both
    }
  }

  test = Test.compare(a.to_expr(), @comparison, b.to_expr())
  chosen_in_value(test, @then, @otherwise, counters, a.has_oversized() or b.has_oversized())
}

// The same, for a test that no constraints can express.
pub fn chosen_in_value(
  test: Test,
  then: Piecewise,
  otherwise: Piecewise,
  counters: Counters,
  is_oversized: Bool,
) -> Piecewise {
  claim every point: Point {
    if has_answer(test, point) {
      is_choice(result, is_true(test, point), then, otherwise, point)
    }
  }

  if Threshold.of(test, counters) is some(threshold) {
    // Any other values are no obstacle to a sum, and are shorter as one atom.
    is_zero = then.pieces.is_empty() and otherwise.pieces.is_empty()
    if is_zero or counters.are_in_pieces(then) or counters.are_in_pieces(otherwise) {
      return threshold.choose(then, otherwise)
    }
  }

  expr = Expr.choice(test, then.to_expr(), otherwise.to_expr())
  Piecewise.everywhere(Terms.of_atom(Atom.of_expr(expr, is_oversized)))
}

// The same, but each piece gets an `if` of its own, so its constraints stay where they can be used.
pub fn chosen_by_piece(
  test: Test,
  then: Piecewise,
  otherwise: Piecewise,
  counters: Counters,
  is_oversized: Bool,
) -> Piecewise {
  claim every point: Point {
    if has_answer(test, point) {
      is_choice(result, is_true(test, point), then, otherwise, point)
    }
  }

  if not then.has_constraints() and not otherwise.has_constraints() {
    return chosen_in_value(test, then, otherwise, counters, is_oversized)
  }

  var both = guarded(then, test, counters, is_oversized)
  both.add_where([], guarded(otherwise, test.opposite(), counters, is_oversized))
  both
}

fn guarded(body: Piecewise, test: Test, counters: Counters, is_oversized: Bool) -> Piecewise {
  claim every point: Point {
    holds = is_true(test, point)
    if has_answer(test, point) and (not holds or body.is_defined(point)) {
      result.equals(if holds { body.at(point) } else { exactly(0) }, point)
    }
  }

  var total = Piecewise {}
  for done, piece in body.pieces {
    invariant every point: Point {
      holds = is_true(test, point)
      if has_answer(test, point) and (not holds or body.is_defined(point)) {
        total.equals(if holds { sum_at(body.pieces[..done], point) } else { exactly(0) }, point)
      }
    }

    value = Piecewise.everywhere(piece.value)
    total.add_where(
      piece.constraints,
      chosen_in_value(test, value, Piecewise {}, counters, is_oversized),
    )
  }

  total
}

pub fn when_at_most(low: Terms, high: Terms) -> Constraint? {
  claim every point: Point {
    if result is some(constraint) and low.is_defined(point) and high.is_defined(point) {
      constraint.holds(point) == low.at(point).is_at_most(high.at(point))
    }
  } by {
    ratio.sign_of_floor(high.at(point).minus(low.at(point)))
  }

  Constraint.not_negative((try floor_of(high.sub(low))).numerator)
}

// When one side is at most the other, and when it's at least the other.
data Order { at_most: Constraint, at_least: Constraint }

spec fn Order.meets(self, comparison: Comparison, point: Point) -> Bool {
  (is_at_most, is_at_least) = (@at_most.holds(point), @at_least.holds(point))
  match comparison {
    :at_most => is_at_most
    :at_least => is_at_least
    :less => not is_at_least
    :greater => not is_at_most
    :equal => is_at_most and is_at_least
    :unequal => not (is_at_most and is_at_least)
  }
}

// The body where the sides compare like this, and zero elsewhere.
fn Order.limited(self, body: Piecewise, comparison: Comparison) -> Piecewise {
  claim every point: Point {
    holds = @meets(comparison, point)
    if (@at_most.holds(point) or @at_least.holds(point)) and (not holds or body.is_defined(point)) {
      result.equals(if holds { body.at(point) } else { exactly(0) }, point)
    }
  }

  var limited = Piecewise {}
  match comparison {
    :at_most => limited.add_where([@at_most], body)
    :at_least => limited.add_where([@at_least], body)
    :less => limited.add_where([@at_least.opposite()], body)
    :greater => limited.add_where([@at_most.opposite()], body)
    :equal => limited.add_where([@at_most, @at_least], body)
    :unequal => {
      limited.add_where([@at_least.opposite()], body)
      limited.add_where([@at_most.opposite()], body)
    }
  }

  limited
}
