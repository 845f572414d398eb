// Linear expressions with whole coefficients, such as 2*n - i + 1.

import big { Integer }
import ../syntax/evaluate { EvaluationError }
import ../syntax/expr { Expr }
import ../syntax/meaning { all_have_values, has_value, meaning, total_of }
import ./point { Point, are_alike, value_of }
import ./ratio { exactly }
import ./whole { Values, divide_down, divide_exactly, gcd, is_one, whole }

pub data Multiple { name: Text, coefficient: Integer }

// The multiples are in order of their names, and none is zero, so == compares values.
pub data Linear { multiples: List<Multiple>, constant: Integer }

pub spec fn total(multiples: [Multiple], point: Point) -> Int {
  multiples.sum(multiple => multiple.coefficient.value() * value_of(multiple.name, point))
}

pub spec fn Linear.at(self, point: Point) -> Int { total(@multiples, point) + @constant.value() }

// Whether its value is the same whatever the name stands for.
pub spec fn Linear.ignores(self, name: Str) -> Bool {
  every a: Point {
    every b: Point {
      if are_alike(a, b, name) { @at(a) == @at(b) }
    }
  }
}

pub fn Linear.of(take constant: Integer) -> Linear { Linear { multiples: [], constant } }

pub fn Linear.variable(name: Str) -> Linear {
  claim every point: Point { result.at(point) == value_of(name, point) }

  Linear { multiples: [Multiple { name, coefficient: whole(1) }], constant: whole(0) }
}

pub fn Linear.is_constant(self) -> Bool { @multiples.is_empty() }

pub fn Linear.mentions(self, name: Str) -> Bool {
  claim if not result { @ignores(name) }

  @multiples.any(each => each.name == name)
}

pub fn Linear.evaluate(self, values: Values) -> Integer fails EvaluationError {
  claim fails == @multiples.any(multiple => not values.has(multiple.name))
  claim if succeeds { result.value() == @at(:given(values)) }

  var sum = @constant
  for at, multiple in @multiples {
    invariant sum.value() == @constant.value() + total(@multiples[..at], :given(values))

    value = values.get(multiple.name) else fail :missing_value(multiple.name)
    sum = sum.add(multiple.coefficient.mul(value))
  }

  sum
}

pub fn Linear.plus(take self, offset: Integer) -> Linear {
  claim every point: Point { result.at(point) == (old self).at(point) + offset.value() }

  Linear { multiples, constant } = take self
  Linear { multiples, constant: constant.add(offset) }
}

pub fn Linear.times(self, factor: Integer) -> Linear {
  claim every point: Point { result.at(point) == factor.value() * @at(point) }

  var multiples = List<Multiple>()
  if factor.is_zero() { return Linear { multiples, constant: factor } }
  for at, multiple in @multiples {
    invariant every point: Point {
      total(multiples, point) == factor.value() * total(@multiples[..at], point)
    }

    multiples.push(Multiple { name: multiple.name, coefficient: multiple.coefficient.mul(factor) })
  }

  Linear { multiples, constant: @constant.mul(factor) }
}

pub fn Linear.neg(self) -> Linear {
  claim every point: Point { result.at(point) == -@at(point) }

  @times(whole(-1))
}

pub fn Linear.add(take self, other: Linear) -> Linear {
  claim every point: Point { result.at(point) == (old self).at(point) + other.at(point) }

  Linear { multiples, constant } = take self
  var sum = multiples
  for at, multiple in other.multiples {
    invariant every point: Point {
      total(sum, point) == total(old @multiples, point) + total(other.multiples[..at], point)
    }

    add_multiple(edit sum, multiple)
  }

  Linear { multiples: sum, constant: constant.add(other.constant) }
}

fn add_multiple(edit multiples: List<Multiple>, new: Multiple) {
  claim every point: Point {
    total(multiples, point)
      == total(old multiples, point) + new.coefficient.value() * value_of(new.name, point)
  }

  at = multiples.find_where(each => each.name >= new.name) else multiples.size
  if at == multiples.size or multiples[at].name != new.name { return multiples.insert(at, new) }
  coefficient = multiples[at].coefficient.add(new.coefficient)
  if coefficient.is_zero() {
    _ = multiples.remove(at)
  } else {
    multiples[at].coefficient = coefficient
  }
}

// Returns the coefficient of one name, and the expression without it.
pub fn Linear.split(self, name: Str) -> (Integer, Linear) {
  claim every point: Point {
    @at(point) == result.0.value() * value_of(name, point) + result.1.at(point)
  }

  claim not result.1.mentions(name) and result.1.ignores(name)

  var coefficient = whole(0), others = List<Multiple>()
  for at, multiple in @multiples {
    invariant every point: Point {
      total(@multiples[..at], point)
        == coefficient.value() * value_of(name, point) + total(others, point)
    }

    if multiple.name == name {
      coefficient = coefficient.add(multiple.coefficient)
    } else {
      others.push(multiple)
    }
  }

  (coefficient, Linear { multiples: others, constant: @constant })
}

// The greatest common divisor of a number and all the coefficients.
pub fn Linear.common_factor(self, number: Integer) -> Integer {
  claim result.value() >= 0

  var common = number.abs()
  for multiple in @multiples {
    if is_one(common) { break }
    common = gcd(common, multiple.coefficient)
  }

  common
}

// Divides by a factor of all the coefficients, and rounds down. It panics for any other number, so
// it isn't a method, which the package's users could call.
pub fn divided_down(linear: Linear, factor: Integer) -> Linear {
  proved require factor.value() > 0
  claim every point: Point {
    0 <= linear.at(point) - factor.value() * result.at(point) < factor.value()
  }

  var multiples = List<Multiple>()
  for at, multiple in linear.multiples {
    invariant every point: Point {
      factor.value() * total(multiples, point) == total(linear.multiples[..at], point)
    }

    coefficient = divide_exactly(multiple.coefficient, factor)
    multiples.push(Multiple { name: multiple.name, coefficient })
  }

  Linear { multiples, constant: divide_down(linear.constant, factor) }
}

pub fn Linear.to_expr(self) -> Expr {
  claim every point: Point { has_value(result, point) }
  claim every point: Point { meaning(result, point) == exactly(@at(point)) }

  var terms = written(@multiples)
  if not @constant.is_zero() { push_whole(edit terms, Expr.from_integer(@constant)) }
  Expr.total(terms)
}

// Positive terms go first, since n - i reads better than -i + n.
pub fn written(multiples: [Multiple]) -> List<Expr> {
  claim every point: Point { all_have_values(result, point) }
  claim every point: Point { total_of(result, point) == exactly(total(multiples, point)) }

  sorted = multiples.sorted_by(each => each.coefficient.negative)
  var terms = List<Expr>()
  for done, multiple in sorted {
    invariant every point: Point {
      total_of(terms, point) == exactly(total(sorted[..done], point))
    }

    push_whole(edit terms, multiple_of(:variable(multiple.name), multiple.coefficient))
  }

  terms
}

pub fn push_whole(edit terms: List<Expr>, take term: Expr) {
  claim every point: Point {
    (was, new) = (total_of(old terms, point), meaning(old term, point))
    if was.is_whole() and new.is_whole() {
      total_of(terms, point) == exactly(was.floor() + new.floor())
    }
  }

  claim terms == old terms + [old term]

  terms.push(term)
}

pub fn multiple_of(take unit: Expr, coefficient: Integer) -> Expr {
  claim every point: Point {
    x = meaning(old unit, point)
    if has_value(old unit, point) and x.is_whole() {
      has_value(result, point)
        and meaning(result, point) == exactly(coefficient.value() * x.floor())
    }
  } by {
    ratio.multiply_wholes(coefficient.value(), meaning(old unit, point).floor())
  }

  if is_one(coefficient) { unit } else { Expr.from_integer(coefficient).times(unit) }
}
