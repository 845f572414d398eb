// The conditions of a finished formula's cases. They have no floors.

import ../algebra/index { Index }
import ../algebra/linear { Linear }
import ../algebra/point { Point }
import ../algebra/whole { Values, whole }
import ../syntax/evaluate { EvaluationError }
import ../syntax/expr { Expr }
import ../syntax/meaning { has_value, meaning }
import ./constraint { Constraint }

// Says that `slack` is zero or more.
pub type Inequality { pub readonly slack: Linear }

Inequality is Equal

Inequality is Shown {
  fn text(self) -> Text { "{constraint_of(self)}" }
}

pub spec fn Inequality.holds(self, point: Point) -> Bool { @slack.at(point) >= 0 }

pub spec fn all_hold(conditions: [Inequality], point: Point) -> Bool {
  every condition in conditions { condition.holds(point) }
}

// It panics if the constraint has a floor, so it isn't a method, which the package's users could
// call.
pub fn inequality_of(constraint: Constraint) -> Inequality {
  claim every point: Point { result.slack.at(point) == constraint.slack.at(point) }

  Inequality { slack: constraint.slack.to_linear() else panic("the constraint is linear") }
}

pub fn constraint_of(inequality: Inequality) -> Constraint {
  claim every point: Point { result.holds(point) == inequality.holds(point) }

  Constraint.tightened(Index { linear: inequality.slack })
}

// The names stand for whole numbers, so 2*n - 1 >= 0 becomes n - 1 >= 0.
pub fn Inequality.not_negative(take slack: Linear) -> Inequality {
  claim every point: Point { result.holds(point) == ((old slack).at(point) >= 0) }

  inequality_of(constraint_of(Inequality { slack }))
}

pub fn Inequality.opposite(self) -> Inequality {
  claim every point: Point { result.holds(point) == not @holds(point) }
  claim every point: Point { result.slack.at(point) == -1 - @slack.at(point) }

  Inequality { slack: @slack.neg().plus(whole(-1)) }
}

pub fn Inequality.is_met(self, values: Values) -> Bool fails EvaluationError {
  claim if succeeds { result == @holds(:given(values)) }

  @slack.evaluate(values).compare(whole(0)) >= 0
}

// Returns `(low, high)`, such that the condition is `low <= high`.
pub fn Inequality.sides(self) -> (Expr, Expr) {
  claim every point: Point { has_value(result.0, point) and has_value(result.1, point) }

  claim every point: Point {
    meaning(result.0, point).is_at_most(meaning(result.1, point)) == @holds(point)
  }

  constraint_of(self).sides()
}
