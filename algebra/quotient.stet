// An Index that's divided by a number and rounded down, such as floor((n + 1)/2).

import big { Integer }
import ../syntax/expr { Expr }
import ../syntax/meaning { has_value, meaning }
import ./index { Index }
import ./point { Point }
import ./ratio { exactly }
import ./rounding
import ./whole { divide_exactly, is_one, whole }

pub type Quotient { pub readonly numerator: Index, pub readonly divisor: Integer }
  claim @divisor.value() > 0

pub spec fn Quotient.at(self, point: Point) -> Int {
  opaque

  @numerator.at(point).floor_div(@divisor.value())
}

// Cancels what the divisor and the coefficients have in common, so floor((2*n + 1)/2) becomes n.
// It also takes in a floor whose coefficient is 1 or -1, so floor(floor(n/2)/3) becomes floor(n/6).
// allow(may-not-terminate): each floor that's taken in leaves one fewer.
pub fn Quotient.new(numerator: Index, divisor: Integer) -> Quotient {
  claim divisor.value() > 0
  claim every point: Point {
    result.at(point) == numerator.at(point).floor_div(divisor.value())
  }

  common = numerator.common_factor(divisor)
  if divisor.compare(whole(0)) <= 0 or common.is_zero() { panic("the divisor is positive") }
  top = numerator.divided_down(common)
  bottom = divide_exactly(divisor, common)
  prove every point: Point {
    top.at(point).floor_div(bottom.value()) == numerator.at(point).floor_div(divisor.value())
  } by {
    rounding.cancels(numerator.at(point), common.value(), top.at(point), bottom.value())
  }

  (floor, rest) = top.split_floor() else return Quotient { numerator: top, divisor: bottom }
  floor.shifted_and_divided(rest, bottom)
}

// Whether it's just its numerator, with nothing to round.
pub fn Quotient.is_exact(self) -> Bool { is_one(@divisor) }

// -floor(x/d) is floor((d - 1 - x)/d).
pub fn Quotient.neg(self) -> Quotient {
  claim every point: Point { result.at(point) == -@at(point) }

  Quotient { numerator: @numerator.neg().plus(@divisor.sub_int(1)), divisor: @divisor }
}

pub fn Quotient.plus(self, offset: Integer) -> Quotient {
  claim every point: Point { result.at(point) == @at(point) + offset.value() } by {
    rounding.shifts(@numerator.at(point), offset.value(), @divisor.value())
  }

  Quotient { numerator: @numerator.plus(offset.mul(@divisor)), divisor: @divisor }
}

// Returns floor((self + offset) / divisor), which needs no floor inside a floor.
pub fn Quotient.shifted_and_divided(self, offset: Index, divisor: Integer) -> Quotient {
  claim divisor.value() > 0
  claim every point: Point {
    result.at(point) == (@at(point) + offset.at(point)).floor_div(divisor.value())
  } by {
    rounding.cancels(
      @numerator.at(point) + offset.at(point) * @divisor.value(),
      @divisor.value(),
      @at(point) + offset.at(point),
      divisor.value(),
    )
  }

  Quotient(offset.times(@divisor).add(@numerator), divisor.mul(@divisor))
}

// Moves all that it can out of the floor, so that floors that differ by a linear amount become
// like terms. For example, floor((3*n - 1)/2) becomes n + floor((n + 1)/2) - 1.
// allow(may-not-terminate): it only calls itself when a floor has been taken in.
pub fn Quotient.to_index(self) -> Index {
  claim every point: Point { result.at(point) == @at(point) }

  if @is_exact() { return @numerator }
  is_flipped = @numerator.starts_with_minus()
  numerator = if is_flipped { @neg().numerator } else { @numerator }
  outside = numerator.whole_part(@divisor)
  inside = Quotient(numerator.add(outside.times(@divisor.neg())), @divisor)
  prove every point: Point {
    outside.at(point) + inside.at(point) == numerator.at(point).floor_div(@divisor.value())
  }

  floor = if inside.divisor == @divisor { Index.of_floor(inside) } else { inside.to_index() }
  index = outside.add(floor)
  if is_flipped { index.neg() } else { index }
}

pub fn Quotient.to_expr(self) -> Expr {
  claim every point: Point { has_value(result, point) }
  claim every point: Point { meaning(result, point) == exactly(@at(point)) } by {
    ratio.divide_wholes(@numerator.at(point), @divisor.value())
    ratio.floor_of_fraction(@numerator.at(point), @divisor.value())
  }

  @numerator.to_expr().times(Expr.from_integer(@divisor).reciprocal()).rounded_down()
}
