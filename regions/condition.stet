// Linear inequalities on whole numbers.

import ../algebra/linear { Linear, divided_down }
import ../algebra/whole { Values, whole }
import ../syntax/evaluate { EvaluationError }
import ../syntax/expr { Expr }

// Says that `slack` is zero or more.
pub type Condition { pub readonly slack: Linear }

Condition is Equal

Condition is Shown {
  fn text(self) -> Text {
    (low, high) = @sides()
    if low is :number(_) { "{high} >= {low}" } else { "{low} <= {high}" }
  }
}

pub spec fn Condition.holds(self, values: Values) -> Bool { @slack.at(values) >= 0 }

pub spec fn all_hold(conditions: [Condition], values: Values) -> Bool {
  every condition in conditions { condition.holds(values) }
}

// The names stand for whole numbers, so 2*n - 1 >= 0 becomes n - 1 >= 0.
pub fn Condition.not_negative(take slack: Linear) -> Condition {
  claim every values: Values { result.holds(values) == ((old slack).at(values) >= 0) }

  common = slack.common_factor(whole(0))
  if common.compare(whole(1)) <= 0 { return Condition { slack } }
  Condition { slack: divided_down(slack, common) }
}

pub fn Condition.opposite(self) -> Condition {
  claim every values: Values { result.holds(values) == not @holds(values) }

  Condition { slack: @slack.neg().plus(whole(-1)) }
}

pub fn Condition.is_met(self, values: Values) -> Bool fails EvaluationError {
  claim if succeeds { result == @holds(values) }

  @slack.evaluate(values).compare(whole(0)) >= 0
}

// Returns `(low, high)`, such that the condition is `low <= high`.
pub fn Condition.sides(self) -> (Expr, Expr) {
  Linear { multiples, constant } = @slack
  positive = Linear { multiples: multiples.filter(each => not each.coefficient.negative), constant }
  negative = Linear {
    multiples: multiples.filter(each => each.coefficient.negative),
    constant: whole(0),
  }

  if not negative.is_constant() { return (negative.neg().to_expr(), positive.to_expr()) }
  (Expr.from_integer(constant.neg()), positive.plus(constant.neg()).to_expr())
}
