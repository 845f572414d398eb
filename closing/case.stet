// One line of a formula.

import ../algebra/point { Point }
import ../algebra/whole { Values }
import ../regions/condition { Condition, all_met }
import ../syntax/evaluate { EvaluationError }
import ../syntax/expr { Expr }

// The formula is `value` wherever all the conditions hold.
pub data Case { conditions: List<Condition>, value: Expr }

Case is Shown {
  fn text(self) -> Text {
    if @conditions.is_empty() { return "{@value}" }
    "{@value}  if {@conditions.map(condition => "{condition}").join(" and ")}"
  }
}

// Whether a case that applies has this value, just as it's written.
pub spec fn gives(cases: [Case], value: Expr, point: Point) -> Bool {
  cases.count(case => all_met(case.conditions, point) and case.value == value) > 0
}

pub fn Case.applies(self, values: Values) -> Bool fails EvaluationError {
  claim if fails { fails :missing_value(_) }

  claim if succeeds { result == all_met(@conditions, :given(values)) }

  for each in @conditions {
    if not each.is_met(values) { return false }
  }

  true
}
