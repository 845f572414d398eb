// Inequalities on whole numbers, which are linear in names and floors.

import ../algebra/index { Index }
import ../algebra/point { Point }
import ../algebra/quotient { Quotient }
import ../algebra/rounding
import ../algebra/whole { whole }
import ../syntax/expr { Expr }
import ../syntax/meaning { has_value, meaning }

// Says that `slack` is zero or more.
pub type Condition { pub readonly slack: Index }

Condition is Equal

Condition is Shown {
  fn text(self) -> Text {
    (low, high) = @sides()
    if low is :number(_) { "{high} >= {low}" } else { "{low} <= {high}" }
  }
}

pub spec fn Condition.holds(self, point: Point) -> Bool { @slack.at(point) >= 0 }

pub spec fn all_hold(conditions: [Condition], point: Point) -> Bool {
  every condition in conditions { condition.holds(point) }
}

// A floor is multiplied away where it can be, so floor(n/4) - 2 >= 0 becomes n - 8 >= 0.
// allow(may-not-terminate): each call has one floor fewer.
pub fn Condition.not_negative(take slack: Index) -> Condition {
  claim every point: Point { result.holds(point) == ((old slack).at(point) >= 0) }

  tight = Condition.tightened(slack)
  (floor, rest) = tight.slack.split_floor() else return tight
  prove every point: Point {
    tight.holds(point) == (rest.at(point) * floor.divisor.value() + floor.numerator.at(point) >= 0)
  } by {
    rounding.fits_under(-rest.at(point), floor.numerator.at(point), floor.divisor.value())
  }

  Condition.not_negative(rest.times(floor.divisor).add(floor.numerator))
}

// The names stand for whole numbers, so 2*n - 1 >= 0 becomes n - 1 >= 0. Floors stay as they are.
pub fn Condition.tightened(take slack: Index) -> Condition {
  claim every point: Point { result.holds(point) == ((old slack).at(point) >= 0) }

  common = slack.common_factor(whole(0))
  if common.compare(whole(1)) <= 0 { return Condition { slack } }
  Condition { slack: slack.divided_down(common) }
}

// The conditions under which a floor has some value.
pub fn when_floor_is(floor: Quotient, value: Index) -> List<Condition> {
  claim every point: Point {
    all_hold(result, point) == (floor.at(point) == value.at(point))
  }

  remainder = value.times(floor.divisor.neg()).add(floor.numerator)
  room = remainder.neg().plus(floor.divisor.sub_int(1))
  [Condition.tightened(remainder), Condition.tightened(room)]
}

pub fn Condition.is_linear(self) -> Bool { @slack.floors.is_empty() }

pub fn Condition.opposite(self) -> Condition {
  claim every point: Point { result.holds(point) == not @holds(point) }
  claim every point: Point { result.slack.at(point) == -1 - @slack.at(point) }

  Condition { slack: @slack.neg().plus(whole(-1)) }
}

// Returns `(low, high)`, such that the condition is `low <= high`.
pub fn Condition.sides(self) -> (Expr, Expr) {
  claim every point: Point { has_value(result.0, point) and has_value(result.1, point) }

  claim every point: Point {
    meaning(result.0, point).is_at_most(meaning(result.1, point)) == @holds(point)
  }

  taken = @slack.negative_part().neg()
  low = if taken.is_constant() { Index.of(@slack.linear.constant.neg()) } else { taken }
  (low.to_expr(), low.add(@slack).to_expr())
}
