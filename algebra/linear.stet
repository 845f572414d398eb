// Linear expressions with whole coefficients, such as 2*n - i + 1.

import big { Integer }
import ../syntax/evaluate { EvaluationError }
import ../syntax/expr { Expr }
import ./whole { Values, divide_down, divide_exactly, gcd, is_one, whole }

pub data Multiple { name: Text, coefficient: Integer }

// The multiples are in order of their names, and none is zero, so == compares values.
pub data Linear { multiples: List<Multiple>, constant: Integer }

// A name that has no value counts as zero, so that claims hold for any Values.
pub spec fn value_of(name: Str, values: Values) -> Int {
  if values.get(name) is some(value) { value.value() } else { 0 }
}

pub spec fn total(multiples: [Multiple], values: Values) -> Int {
  multiples.sum(multiple => multiple.coefficient.value() * value_of(multiple.name, values))
}

pub spec fn Linear.at(self, values: Values) -> Int { total(@multiples, values) + @constant.value() }

pub fn Linear.of(take constant: Integer) -> Linear { Linear { multiples: [], constant } }

pub fn Linear.variable(name: Str) -> Linear {
  Linear { multiples: [Multiple { name, coefficient: whole(1) }], constant: whole(0) }
}

pub fn Linear.is_constant(self) -> Bool { @multiples.is_empty() }

pub fn Linear.mentions(self, name: Str) -> Bool { @multiples.any(each => each.name == name) }

pub fn Linear.evaluate(self, values: Values) -> Integer fails EvaluationError {
  claim fails == @multiples.any(multiple => not values.has(multiple.name))
  claim if succeeds { result.value() == @at(values) }

  var sum = @constant
  for at, multiple in @multiples {
    invariant sum.value() == @constant.value() + total(@multiples[..at], values)

    value = values.get(multiple.name) else fail :missing_value(multiple.name)
    sum = sum.add(multiple.coefficient.mul(value))
  }

  sum
}

pub fn Linear.plus(take self, offset: Integer) -> Linear {
  claim every values: Values { result.at(values) == (old self).at(values) + offset.value() }

  Linear { multiples, constant } = take self
  Linear { multiples, constant: constant.add(offset) }
}

pub fn Linear.times(self, factor: Integer) -> Linear {
  claim every values: Values { result.at(values) == factor.value() * @at(values) }

  var multiples = List<Multiple>()
  if factor.is_zero() { return Linear { multiples, constant: factor } }
  for at, multiple in @multiples {
    invariant every values: Values {
      total(multiples, values) == factor.value() * total(@multiples[..at], values)
    }

    multiples.push(Multiple { name: multiple.name, coefficient: multiple.coefficient.mul(factor) })
  }

  Linear { multiples, constant: @constant.mul(factor) }
}

pub fn Linear.neg(self) -> Linear {
  claim every values: Values { result.at(values) == -@at(values) }

  @times(whole(-1))
}

pub fn Linear.add(take self, other: Linear) -> Linear {
  claim every values: Values {
    result.at(values) == (old self).at(values) + other.at(values)
  }

  Linear { multiples, constant } = take self
  var sum = multiples
  for at, multiple in other.multiples {
    invariant every values: Values {
      total(sum, values) == total(old @multiples, values) + total(other.multiples[..at], values)
    }

    add_multiple(edit sum, multiple)
  }

  Linear { multiples: sum, constant: constant.add(other.constant) }
}

fn add_multiple(edit multiples: List<Multiple>, new: Multiple) {
  claim every values: Values {
    total(multiples, values)
      == total(old multiples, values) + new.coefficient.value() * value_of(new.name, values)
  }

  at = multiples.find_where(each => each.name >= new.name) else multiples.size
  if at == multiples.size or multiples[at].name != new.name { return multiples.insert(at, new) }
  coefficient = multiples[at].coefficient.add(new.coefficient)
  if coefficient.is_zero() {
    _ = multiples.remove(at)
  } else {
    multiples[at].coefficient = coefficient
  }
}

// Returns the coefficient of one name, and the expression without it.
pub fn Linear.split(self, name: Str) -> (Integer, Linear) {
  claim every values: Values {
    @at(values) == result.0.value() * value_of(name, values) + result.1.at(values)
  }

  claim not result.1.mentions(name)

  var coefficient = whole(0), others = List<Multiple>()
  for at, multiple in @multiples {
    invariant every values: Values {
      total(@multiples[..at], values)
        == coefficient.value() * value_of(name, values) + total(others, values)
    }

    if multiple.name == name {
      coefficient = coefficient.add(multiple.coefficient)
    } else {
      others.push(multiple)
    }
  }

  (coefficient, Linear { multiples: others, constant: @constant })
}

// The greatest common divisor of a number and all the coefficients.
pub fn Linear.common_factor(self, number: Integer) -> Integer {
  claim result.value() >= 0

  var common = number.abs()
  for multiple in @multiples {
    if is_one(common) { break }
    common = gcd(common, multiple.coefficient)
  }

  common
}

// Divides by a factor of all the coefficients, and rounds down. It panics for any other number, so
// it isn't a method, which the package's users could call.
pub fn divided_down(linear: Linear, factor: Integer) -> Linear {
  proved require factor.value() > 0
  claim every values: Values {
    0 <= linear.at(values) - factor.value() * result.at(values) < factor.value()
  }

  var multiples = List<Multiple>()
  for at, multiple in linear.multiples {
    invariant every values: Values {
      factor.value() * total(multiples, values) == total(linear.multiples[..at], values)
    }

    coefficient = divide_exactly(multiple.coefficient, factor)
    multiples.push(Multiple { name: multiple.name, coefficient })
  }

  Linear { multiples, constant: divide_down(linear.constant, factor) }
}

pub fn Linear.to_expr(self) -> Expr {
  // Positive terms go first, since n - i reads better than -i + n.
  var terms = @multiples.sorted_by(each => each.coefficient.negative).map(each => each.to_expr())
  if not @constant.is_zero() { terms.push(Expr.from_integer(@constant)) }
  Expr.total(terms)
}

fn Multiple.to_expr(self) -> Expr {
  if is_one(@coefficient) { return :variable(@name) }
  :multiply([Expr.from_integer(@coefficient), :variable(@name)])
}
