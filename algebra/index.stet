// Whole multiples of names and floors, added up, such as i - 4*floor(i/4) + 1. A floor has an Index
// inside it, so they may nest.

import big { Integer }
import ../syntax/expr { Expr }
import ../syntax/meaning { all_have_values, has_value, meaning, total_of }
import ./fraction { Fraction }
import ./linear { Linear, Multiple, divided_down, multiple_of, push_whole, total, written }
import ./point { Point, are_alike, value_of }
import ./quotient { Quotient }
import ./ratio { exactly }
import ./whole { divide_down, divide_exactly, gcd, is_one, lcm, whole }

// `name` is the floor's text, which puts floors in order and lets the solver treat them as names.
pub data FloorMultiple { name: Text, quotient: Quotient, coefficient: Integer }

// The floors are in order of their names, and none has a coefficient of zero.
pub data Index { linear: Linear, floors: List<FloorMultiple> = [] }

pub spec fn floors_at(floors: [FloorMultiple], point: Point) -> Int {
  floors.sum(floor => floor.coefficient.value() * floor.quotient.at(point))
}

pub spec fn Index.at(self, point: Point) -> Int {
  opaque

  @linear.at(point) + floors_at(@floors, point)
}

// Whether its value is the same whatever the name stands for.
pub spec fn Index.ignores(self, name: Str) -> Bool {
  every a: Point {
    every b: Point {
      if are_alike(a, b, name) { @at(a) == @at(b) }
    }
  }
}

pub fn Index.of(take constant: Integer) -> Index {
  claim every point: Point { result.at(point) == (old constant).value() }

  Index { linear: Linear.of(constant) }
}

pub fn Index.variable(name: Str) -> Index {
  claim every point: Point { result.at(point) == value_of(name, point) }

  Index { linear: Linear.variable(name) }
}

pub fn Index.of_floor(take quotient: Quotient) -> Index {
  claim every point: Point { result.at(point) == (old quotient).at(point) }

  FloorMultiple { name: "{quotient.to_expr()}", quotient, coefficient: whole(1) }.unit()
}

// The floor without its coefficient.
pub fn FloorMultiple.unit(take self) -> Index {
  claim every point: Point { result.at(point) == (old self).quotient.at(point) }

  Index { linear: Linear.of(whole(0)), floors: [FloorMultiple { ..self, coefficient: whole(1) }] }
}

// Returns none if it has a floor.
pub fn Index.to_linear(self) -> Linear? {
  claim every point: Point {
    if result is some(linear) { linear.at(point) == @at(point) }
  }

  if @floors.is_empty() { @linear } else { none }
}

pub fn Index.is_constant(self) -> Bool {
  claim every point: Point {
    if result { @at(point) == @linear.constant.value() }
  }

  @linear.is_constant() and @floors.is_empty()
}

pub fn Index.mentions(self, name: Str) -> Bool {
  claim if not result { @ignores(name) }

  @linear.mentions(name) or @rounds(name)
}

// Whether the name is inside a floor.
pub fn Index.rounds(self, name: Str) -> Bool {
  claim every a: Point {
    every b: Point {
      if not result and are_alike(a, b, name) { floors_at(@floors, a) == floors_at(@floors, b) }
    }
  }

  for done, floor in @floors {
    invariant every a: Point {
      every b: Point {
        if are_alike(a, b, name) {
          floors_at(@floors[..done], a) == floors_at(@floors[..done], b)
        }
      }
    }

    if floor.quotient.numerator.mentions(name) { return true }
  }

  false
}

// The floors, at any depth, that have the name in them but not in a floor of their own.
pub fn Index.innermost_floors(self, name: Str) -> List<Quotient> {
  var found = List<Quotient>()
  for floor in @floors {
    inside = floor.quotient.numerator
    deeper = inside.innermost_floors(name)
    if deeper.is_empty() and inside.linear.mentions(name) { found.push(floor.quotient) }
    found += deeper
  }

  found
}

// Calls `visit` with the name and the coefficient of each name and each floor.
pub fn Index.each_multiple(self, visit: fn(Str, Integer)) {
  for multiple in @linear.multiples { visit(multiple.name, multiple.coefficient) }
  for floor in @floors { visit(floor.name, floor.coefficient) }
}

// The name may be that of a floor.
pub fn Index.coefficient_of(self, name: Str) -> read Integer? {
  if @linear.multiples.first_where(each => each.name == name) is some(found) {
    return found.coefficient
  }

  (try @floors.first_where(each => each.name == name)).coefficient
}

pub fn Index.plus(take self, offset: Integer) -> Index {
  claim every point: Point { result.at(point) == (old self).at(point) + offset.value() }

  Index { linear, floors } = take self
  Index { linear: linear.plus(offset), floors }
}

pub fn Index.times(self, factor: Integer) -> Index {
  claim every point: Point { result.at(point) == factor.value() * @at(point) }

  if factor.is_zero() { return Index.of(factor) }
  var floors = List<FloorMultiple>()
  for done, floor in @floors {
    invariant every point: Point {
      floors_at(floors, point) == factor.value() * floors_at(@floors[..done], point)
    }

    floors.push(FloorMultiple { ..floor, coefficient: floor.coefficient.mul(factor) })
  }

  Index { linear: @linear.times(factor), floors }
}

pub fn Index.neg(self) -> Index {
  claim every point: Point { result.at(point) == -@at(point) }

  @times(whole(-1))
}

pub fn Index.add(take self, other: Index) -> Index {
  claim every point: Point { result.at(point) == (old self).at(point) + other.at(point) }

  Index { linear, floors } = take self
  var sum = floors
  for done, floor in other.floors {
    invariant every point: Point {
      floors_at(sum, point)
        == floors_at(old @floors, point) + floors_at(other.floors[..done], point)
    }

    add_floor(edit sum, floor)
  }

  Index { linear: linear.add(other.linear), floors: sum }
}

fn add_floor(edit floors: List<FloorMultiple>, new: FloorMultiple) {
  claim every point: Point {
    floors_at(floors, point)
      == floors_at(old floors, point) + new.coefficient.value() * new.quotient.at(point)
  }

  at = floors.find_where(each => each.quotient == new.quotient) else {
    place = floors.find_where(each => each.name >= new.name) else floors.size
    return floors.insert(place, new)
  }

  coefficient = floors[at].coefficient.add(new.coefficient)
  if coefficient.is_zero() { _ = floors.remove(at) } else { floors[at].coefficient = coefficient }
}

// Returns the coefficient of one name, and the rest, which may still have that name inside a floor.
pub fn Index.split(self, name: Str) -> (Integer, Index) {
  claim every point: Point {
    @at(point) == result.0.value() * value_of(name, point) + result.1.at(point)
  }

  (coefficient, rest) = @linear.split(name)
  (coefficient, Index { linear: rest, floors: @floors })
}

// If a floor's coefficient is 1 or -1, this returns that term and the rest.
pub fn Index.split_floor(self) -> (Quotient, Index)? {
  claim every point: Point {
    if result is some((floor, rest)) { @at(point) == floor.at(point) + rest.at(point) }
  }

  at = try @floors.find_where(floor => is_one(floor.coefficient.abs()))
  var rest = copy self
  floor = rest.floors.remove(at)
  (if is_one(floor.coefficient) { floor.quotient } else { floor.quotient.neg() }, rest)
}

// The greatest common divisor of a number and all the coefficients.
pub fn Index.common_factor(self, number: Integer) -> Integer {
  claim result.value() >= 0

  var common = @linear.common_factor(number)
  for floor in @floors { common = gcd(common, floor.coefficient) }

  common
}

// Divides by a factor of all the coefficients, and rounds down.
pub fn Index.divided_down(self, factor: Integer) -> Index {
  proved require factor.value() > 0
  claim every point: Point {
    0 <= @at(point) - factor.value() * result.at(point) < factor.value()
  }

  var floors = List<FloorMultiple>()
  for done, floor in @floors {
    invariant every point: Point {
      factor.value() * floors_at(floors, point) == floors_at(@floors[..done], point)
    }

    floors.push(FloorMultiple { ..floor, coefficient: divide_exactly(floor.coefficient, factor) })
  }

  Index { linear: divided_down(@linear, factor), floors }
}

// Divides each coefficient and rounds it toward zero, so that what's left of it keeps its sign and
// stays small. A floor that has others inside it is taken whole or not at all, since having it both
// inside and outside would double an expression's size at each level.
pub fn Index.whole_part(self, divisor: Integer) -> Index {
  multiples = @linear.multiples.filter_map(each => Multiple {
    ..each,
    coefficient: try whole_times(each.coefficient, divisor),
  })

  movable = @floors.filter(
    each => each.quotient.numerator.floors.is_empty() or gcd(each.coefficient, divisor) == divisor
  )
  floors = movable.filter_map(each => FloorMultiple {
    ..each,
    coefficient: try whole_times(each.coefficient, divisor),
  })

  Index { linear: Linear { multiples, constant: divide_down(@linear.constant, divisor) }, floors }
}

// Returns none in place of zero.
fn whole_times(number: Integer, divisor: Integer) -> Integer? {
  division = number.div_rem_truncated(divisor) else panic("a divisor is positive")
  if division.quotient.is_zero() { none } else { division.quotient }
}

pub fn Index.starts_with_minus(self) -> Bool {
  if @linear.multiples.first() is some(first) { return first.coefficient.negative }
  @floors.first() is some(floor) and floor.coefficient.negative
}

// The multiples of names and floors that are taken away.
pub fn Index.negative_part(self) -> Index {
  multiples = @linear.multiples.filter(each => each.coefficient.negative)
  floors = @floors.filter(each => each.coefficient.negative)
  Index { linear: Linear { multiples, constant: whole(0) }, floors }
}

// The fewest steps of a counter in which every floor, at any depth, grows by a fixed amount.
pub fn period_of(indexes: [Index], counter: Str) -> Integer {
  claim result.value() > 0

  var period = whole(1)
  for index in indexes { _ = index.mean_slope(counter, edit period) }

  period
}

// How much it grows for each step of the counter, on average. The period is lengthened until each
// floor grows by a whole number in it.
fn Index.mean_slope(self, counter: Str, edit period: Integer) -> Fraction {
  claim if (old period).value() > 0 { period.value() > 0 }

  var slope = Fraction.from_integer(@linear.split(counter).0)
  for floor in @floors {
    scale = Fraction.of(whole(1), floor.quotient.divisor) else panic("a divisor is positive")
    own = floor.quotient.numerator.mean_slope(counter, edit period).mul(scale)
    period = lcm(period, own.denominator)
    slope = slope.add(own.mul(Fraction.from_integer(floor.coefficient)))
  }

  slope
}

pub fn Index.to_expr(self) -> Expr {
  claim every point: Point { has_value(result, point) }
  claim every point: Point { meaning(result, point) == exactly(@at(point)) }

  var terms = written(@linear.multiples)
  for done, floor in @floors {
    invariant every point: Point {
      so_far = total(@linear.multiples, point) + floors_at(@floors[..done], point)
      all_have_values(terms, point) and total_of(terms, point) == exactly(so_far)
    }

    push_whole(edit terms, multiple_of(floor.quotient.to_expr(), floor.coefficient))
  }

  if not @linear.constant.is_zero() { push_whole(edit terms, Expr.from_integer(@linear.constant)) }
  Expr.total(terms)
}
