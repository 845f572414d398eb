// A linear expression that's divided by a number and rounded down, such as floor((n + 1)/2).

import big { Integer }
import ../syntax/expr { Expr }
import ../syntax/meaning { has_value, meaning, product_of }
import ./linear { Linear, divided_down }
import ./point { Point, value_of }
import ./ratio { exactly }
import ./rounding
import ./whole { Values, divide_exactly, is_one, whole }

pub type Quotient { pub readonly numerator: Linear, pub readonly divisor: Integer }
  claim @divisor.value() > 0

pub spec fn Quotient.at(self, point: Point) -> Int {
  opaque

  @numerator.at(point).floor_div(@divisor.value())
}

// Cancels what the divisor and the coefficients have in common, so floor((2*n + 1)/2) becomes n.
pub fn Quotient.new(numerator: Linear, divisor: Integer) -> Quotient {
  claim divisor.value() > 0
  claim every point: Point {
    result.at(point) == numerator.at(point).floor_div(divisor.value())
  }

  common = numerator.common_factor(divisor)
  if divisor.compare(whole(0)) <= 0 or common.is_zero() { panic("the divisor is positive") }
  top = divided_down(numerator, common)
  bottom = divide_exactly(divisor, common)
  prove every point: Point {
    top.at(point).floor_div(bottom.value()) == numerator.at(point).floor_div(divisor.value())
  } by {
    rounding.cancels(numerator.at(point), common.value(), top.at(point), bottom.value())
  }

  Quotient { numerator: top, divisor: bottom }
}

// Whether it's linear, with nothing to round.
pub fn Quotient.is_exact(self) -> Bool { is_one(@divisor) }

// -floor(x/d) is floor((d - 1 - x)/d).
pub fn Quotient.neg(self) -> Quotient {
  claim every point: Point { result.at(point) == -@at(point) }

  Quotient { numerator: @numerator.neg().plus(@divisor.sub_int(1)), divisor: @divisor }
}

pub fn Quotient.plus(self, offset: Integer) -> Quotient {
  claim every point: Point { result.at(point) == @at(point) + offset.value() } by {
    rounding.shifts(@numerator.at(point), offset.value(), @divisor.value())
  }

  Quotient { numerator: @numerator.plus(offset.mul(@divisor)), divisor: @divisor }
}

// Returns floor((self + offset) / divisor), which needs no floor inside a floor.
pub fn Quotient.shifted_and_divided(self, offset: Linear, divisor: Integer) -> Quotient {
  claim divisor.value() > 0
  claim every point: Point {
    result.at(point) == (@at(point) + offset.at(point)).floor_div(divisor.value())
  } by {
    rounding.cancels(
      @numerator.at(point) + offset.at(point) * @divisor.value(),
      @divisor.value(),
      @at(point) + offset.at(point),
      divisor.value(),
    )
  }

  Quotient(offset.times(@divisor).add(@numerator), divisor.mul(@divisor))
}

pub fn Quotient.to_expr(self) -> Expr {
  claim every point: Point { has_value(result, point) }
  claim every point: Point { meaning(result, point) == exactly(@at(point)) } by {
    ratio.divide_wholes(@numerator.at(point), @divisor.value())
    ratio.floor_of_fraction(@numerator.at(point), @divisor.value())
  }

  @numerator.to_expr().times(Expr.from_integer(@divisor).reciprocal()).rounded_down()
}
