// Writes the comparison of two values as constraints.

import ../algebra/affine { floor_of }
import ../algebra/point { Point }
import ../algebra/ratio { Ratio, exactly }
import ../algebra/terms { Terms }
import ../regions/constraint { Constraint }
import ../regions/pieces { Piecewise }
import ../syntax/comparison { Comparison }

// When one side is at most the other, and when it's at least the other.
pub data Order { at_most: Constraint, at_least: Constraint }

// Whether it's the order of these two sides.
pub spec fn Order.is_of(self, a: Ratio, b: Ratio, point: Point) -> Bool {
  @at_most.holds(point) == a.is_at_most(b) and @at_least.holds(point) == b.is_at_most(a)
}

// Returns none if no constraints can compare the sides.
pub fn Order.of(a: Terms, b: Terms) -> Order? {
  claim every point: Point {
    if result is some(order) and a.is_defined(point) and b.is_defined(point) {
      order.is_of(a.at(point), b.at(point), point)
    }
  }

  Order { at_most: try when_at_most(a, b), at_least: try when_at_most(b, a) }
}

fn when_at_most(low: Terms, high: Terms) -> Constraint? {
  claim every point: Point {
    if result is some(constraint) and low.is_defined(point) and high.is_defined(point) {
      constraint.holds(point) == low.at(point).is_at_most(high.at(point))
    }
  } by {
    ratio.sign_of_floor(high.at(point).minus(low.at(point)))
  }

  Constraint.not_negative((try floor_of(high.sub(low))).numerator)
}

pub spec fn Order.meets(self, comparison: Comparison, point: Point) -> Bool {
  (is_at_most, is_at_least) = (@at_most.holds(point), @at_least.holds(point))
  match comparison {
    :at_most => is_at_most
    :at_least => is_at_least
    :less => not is_at_least
    :greater => not is_at_most
    :equal => is_at_most and is_at_least
    :unequal => not (is_at_most and is_at_least)
  }
}

// The body where the sides compare like this, and zero elsewhere.
pub fn Order.limited(self, body: Piecewise, comparison: Comparison) -> Piecewise {
  claim every point: Point {
    holds = @meets(comparison, point)
    if (@at_most.holds(point) or @at_least.holds(point)) and (not holds or body.is_defined(point)) {
      result.equals(if holds { body.at(point) } else { exactly(0) }, point)
    }
  }

  var limited = Piecewise {}
  match comparison {
    :at_most => limited.add_where([@at_most], body)
    :at_least => limited.add_where([@at_least], body)
    :less => limited.add_where([@at_least.opposite()], body)
    :greater => limited.add_where([@at_most.opposite()], body)
    :equal => limited.add_where([@at_most, @at_least], body)
    :unequal => {
      limited.add_where([@at_least.opposite()], body)
      limited.add_where([@at_most.opposite()], body)
    }
  }

  limited
}
