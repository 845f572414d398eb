// What min and max have in common.

part proofs/extreme

import ../algebra/point { Point }
import ../algebra/ratio { Ratio }
import ./comparison { Comparison }
import ./expr { Expr }
import ./meaning { has_value, meaning }

pub type Extreme = min | max

pub spec fn Extreme.of(self, a: Ratio, b: Ratio) -> Ratio {
  if self is :min { a.min(b) } else { a.max(b) }
}

// How the result compares with each argument.
pub fn Extreme.wins(self) -> Comparison {
  if self is :min { :at_most } else { :at_least }
}

pub fn Extreme.opposite(self) -> Extreme {
  if self is :min { :max } else { :min }
}

// Whether the value is that of one of the arguments, and wins against all of them.
pub spec fn Extreme.picks(self, value: Ratio, arguments: [Expr], point: Point) -> Bool {
  (any argument in arguments { meaning(argument, point) == value })
    and every argument in arguments {
      has_value(argument, point) and @wins().holds(value, meaning(argument, point))
    }
}

// The arguments of a min or a max, however it's nested. Anything else is its own one argument.
pub fn arguments(expr: Expr, extreme: Extreme) -> List<Expr> {
  claim every point: Point {
    if has_value(expr, point) { extreme.picks(meaning(expr, point), result, point) }
  }

  if expr is :min(a, b) | :max(a, b) and (expr is :min(_, _)) == (extreme is :min) {
    (first, second) = (arguments(a, extreme), arguments(b, extreme))
    proof picks_from_both(extreme, a, b, first, second)
    return first + second
  }

  [expr]
}
