// A *constraint* is an inequality on whole numbers, which is linear in names and floors. Closing
// works with these, and those that end up in a formula become its conditions, which have no floors.

import ../algebra/index { Index }
import ../algebra/point { Point }
import ../algebra/quotient { Quotient }
import ../algebra/rounding
import ../algebra/whole { whole }
import ../syntax/expr { Expr }
import ../syntax/meaning { has_value, meaning }

// Says that `slack` is zero or more.
pub type Constraint { pub readonly slack: Index }

Constraint is Equal

Constraint is Shown {
  fn text(self) -> Text {
    (low, high) = @sides()
    if low is :number(_) { "{high} >= {low}" } else { "{low} <= {high}" }
  }
}

pub spec fn Constraint.holds(self, point: Point) -> Bool { @slack.at(point) >= 0 }

pub spec fn all_hold(constraints: [Constraint], point: Point) -> Bool {
  every constraint in constraints { constraint.holds(point) }
}

// A floor is multiplied away where it can be, so floor(n/4) - 2 >= 0 becomes n - 8 >= 0.
// allow(may-not-terminate): each call has one floor fewer.
pub fn Constraint.not_negative(take slack: Index) -> Constraint {
  claim every point: Point { result.holds(point) == ((old slack).at(point) >= 0) }

  tight = Constraint.tightened(slack)
  (floor, rest) = tight.slack.split_floor() else return tight
  prove every point: Point {
    tight.holds(point) == (rest.at(point) * floor.divisor.value() + floor.numerator.at(point) >= 0)
  } by {
    rounding.fits_under(-rest.at(point), floor.numerator.at(point), floor.divisor.value())
  }

  Constraint.not_negative(rest.times(floor.divisor).add(floor.numerator))
}

// The names stand for whole numbers, so 2*n - 1 >= 0 becomes n - 1 >= 0. Floors stay as they are.
pub fn Constraint.tightened(take slack: Index) -> Constraint {
  claim every point: Point { result.holds(point) == ((old slack).at(point) >= 0) }

  common = slack.common_factor(whole(0))
  if common.compare(whole(1)) <= 0 { return Constraint { slack } }
  Constraint { slack: slack.divided_down(common) }
}

// The constraints under which a floor has some value.
pub fn when_floor_is(floor: Quotient, value: Index) -> List<Constraint> {
  claim every point: Point {
    all_hold(result, point) == (floor.at(point) == value.at(point))
  }

  remainder = value.times(floor.divisor.neg()).add(floor.numerator)
  room = remainder.neg().plus(floor.divisor.sub_int(1))
  [Constraint.tightened(remainder), Constraint.tightened(room)]
}

pub fn Constraint.is_linear(self) -> Bool { @slack.floors.is_empty() }

pub fn Constraint.opposite(self) -> Constraint {
  claim every point: Point { result.holds(point) == not @holds(point) }
  claim every point: Point { result.slack.at(point) == -1 - @slack.at(point) }

  Constraint { slack: @slack.neg().plus(whole(-1)) }
}

// Returns `(low, high)`, such that the constraint is `low <= high`.
pub fn Constraint.sides(self) -> (Expr, Expr) {
  claim every point: Point { has_value(result.0, point) and has_value(result.1, point) }

  claim every point: Point {
    meaning(result.0, point).is_at_most(meaning(result.1, point)) == @holds(point)
  }

  taken = @slack.negative_part().neg()
  low = if taken.is_constant() { Index.of(@slack.linear.constant.neg()) } else { taken }
  (low.to_expr(), low.add(@slack).to_expr())
}
