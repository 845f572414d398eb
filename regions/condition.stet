// The conditions of a finished formula's cases. They have no floors.

import ../algebra/index { Index }
import ../algebra/linear { Linear }
import ../algebra/point { Point }
import ../algebra/whole { Values, whole }
import ../syntax/evaluate { EvaluationError }
import ../syntax/expr { Expr }
import ../syntax/meaning { has_value, meaning }
import ./constraint { Constraint }

// Says that `slack` is zero or more.
pub type Condition { pub readonly slack: Linear }

Condition is Equal

Condition is Shown {
  fn text(self) -> Text { "{constraint_of(self)}" }
}

pub spec fn Condition.holds(self, point: Point) -> Bool { @slack.at(point) >= 0 }

pub spec fn all_met(conditions: [Condition], point: Point) -> Bool {
  every condition in conditions { condition.holds(point) }
}

// It panics if the constraint has a floor, so it isn't a method, which the package's users could
// call.
pub fn condition_of(constraint: Constraint) -> Condition {
  claim every point: Point { result.slack.at(point) == constraint.slack.at(point) }

  Condition { slack: constraint.slack.to_linear() else panic("the constraint is linear") }
}

pub fn constraint_of(condition: Condition) -> Constraint {
  claim every point: Point { result.holds(point) == condition.holds(point) }

  Constraint.tightened(Index { linear: condition.slack })
}

// The names stand for whole numbers, so 2*n - 1 >= 0 becomes n - 1 >= 0.
pub fn Condition.not_negative(take slack: Linear) -> Condition {
  claim every point: Point { result.holds(point) == ((old slack).at(point) >= 0) }

  condition_of(constraint_of(Condition { slack }))
}

pub fn Condition.opposite(self) -> Condition {
  claim every point: Point { result.holds(point) == not @holds(point) }
  claim every point: Point { result.slack.at(point) == -1 - @slack.at(point) }

  Condition { slack: @slack.neg().plus(whole(-1)) }
}

pub fn Condition.is_met(self, values: Values) -> Bool fails EvaluationError {
  claim if succeeds { result == @holds(:given(values)) }

  @slack.evaluate(values).compare(whole(0)) >= 0
}

// Returns `(low, high)`, such that the condition is `low <= high`.
pub fn Condition.sides(self) -> (Expr, Expr) {
  claim every point: Point { has_value(result.0, point) and has_value(result.1, point) }

  claim every point: Point {
    meaning(result.0, point).is_at_most(meaning(result.1, point)) == @holds(point)
  }

  constraint_of(self).sides()
}
