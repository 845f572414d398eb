// Linear inequalities on whole numbers.

import ../algebra/linear { Linear, divided_down, total }
import ../algebra/point { Point, value_of }
import ../algebra/whole { Values, whole }
import ../syntax/evaluate { EvaluationError }
import ../syntax/expr { Expr }
import ../syntax/meaning { has_value, meaning }

// Says that `slack` is zero or more.
pub type Condition { pub readonly slack: Linear }

Condition is Equal

Condition is Shown {
  fn text(self) -> Text {
    (low, high) = @sides()
    if low is :number(_) { "{high} >= {low}" } else { "{low} <= {high}" }
  }
}

pub spec fn Condition.holds(self, point: Point) -> Bool { @slack.at(point) >= 0 }

pub spec fn all_hold(conditions: [Condition], point: Point) -> Bool {
  every condition in conditions { condition.holds(point) }
}

// The names stand for whole numbers, so 2*n - 1 >= 0 becomes n - 1 >= 0.
pub fn Condition.not_negative(take slack: Linear) -> Condition {
  claim every point: Point { result.holds(point) == ((old slack).at(point) >= 0) }

  common = slack.common_factor(whole(0))
  if common.compare(whole(1)) <= 0 { return Condition { slack } }
  Condition { slack: divided_down(slack, common) }
}

pub fn Condition.opposite(self) -> Condition {
  claim every point: Point { result.holds(point) == not @holds(point) }
  claim every point: Point { result.slack.at(point) == -1 - @slack.at(point) }

  Condition { slack: @slack.neg().plus(whole(-1)) }
}

pub fn Condition.is_met(self, values: Values) -> Bool fails EvaluationError {
  claim if succeeds { result == @holds(:given(values)) }

  @slack.evaluate(values).compare(whole(0)) >= 0
}

// Returns `(low, high)`, such that the condition is `low <= high`.
pub fn Condition.sides(self) -> (Expr, Expr) {
  claim every point: Point { has_value(result.0, point) and has_value(result.1, point) }

  claim every point: Point {
    meaning(result.0, point).is_at_most(meaning(result.1, point)) == @holds(point)
  }

  Linear { multiples, constant } = @slack
  positive = Linear { multiples: multiples.filter(each => not each.coefficient.negative), constant }
  negative = Linear {
    multiples: multiples.filter(each => each.coefficient.negative),
    constant: whole(0),
  }

  prove every point: Point { positive.at(point) + negative.at(point) == @slack.at(point) }
  if not negative.is_constant() { return (negative.neg().to_expr(), positive.to_expr()) }
  (Expr.from_integer(constant.neg()), positive.plus(constant.neg()).to_expr())
}
