// The two values of an `if`, and the three forms in which a choice between them can be written.
// choice.stet decides which form a test gets.

import ../algebra/monomial { Atom }
import ../algebra/point { Point }
import ../algebra/terms { Terms }
import ../regions/pieces { Piecewise }
import ../syntax/comparison { Comparison }
import ../syntax/expr { Expr, Test }
import ../syntax/meaning { has_answer, is_true }
import ./order { Order }
import ./threshold { Threshold }

pub data Branches { then: Piecewise, otherwise: Piecewise = Piecewise {} }

// Whether `choice` equals whichever of the two is picked, if that one has a value.
pub spec fn is_choice(choice: Piecewise, holds: Bool, branches: Branches, point: Point) -> Bool {
  picked = if holds { branches.then } else { branches.otherwise }
  not picked.is_defined(point) or choice.equals(picked.at(point), point)
}

// Each branch's pieces get the constraints under which it's picked.
pub fn Branches.as_pieces(self, order: Order, comparison: Comparison) -> Piecewise {
  claim every point: Point {
    if order.at_most.holds(point) or order.at_least.holds(point) {
      is_choice(result, order.meets(comparison, point), self, point)
    }
  }

  var both = order.limited(@then, comparison)
  both.add_where([], order.limited(@otherwise, comparison.opposite()))
  both
}

// Each branch's terms get a factor that's zero where it isn't picked.
pub fn Branches.as_factors(self, threshold: Threshold) -> Piecewise {
  claim every point: Point {
    if threshold.is_defined(point) { is_choice(result, threshold.is_met(point), self, point) }
  }

  var both = threshold.around(@then)
  both.add_where([], Threshold { test: threshold.test.opposite() }.around(@otherwise))
  both
}

// The `if` is written out, as one atom that no sum can see into.
pub fn Branches.as_atom(self, test: Test, is_oversized: Bool) -> Piecewise {
  claim every point: Point {
    if has_answer(test, point) { is_choice(result, is_true(test, point), self, point) }
  }

  expr = Expr.choice(test, @then.to_expr(), @otherwise.to_expr())
  Piecewise.everywhere(Terms.of_atom(Atom.of_expr(expr, is_oversized)))
}
