// Converts between terms and the forms that bounds and constraints are made of.

import big { Integer }
import ../syntax/expr { Expr }
import ./fraction { Fraction }
import ./index { Index, floors_at }
import ./linear { Linear, total }
import ./monomial { Atom, Monomial }
import ./point { Point }
import ./quotient { Quotient }
import ./ratio { exactly, over }
import ./terms { Terms, total_at }
import ./whole { divide_exactly, lcm, whole }

pub fn terms_of_index(index: Index) -> Terms {
  claim every point: Point { result.equals(exactly(index.at(point)), point) }

  var terms = terms_of_linear(index.linear)
  for done, floor in index.floors {
    invariant every point: Point {
      terms.equals(exactly(index.linear.at(point) + floors_at(index.floors[..done], point)), point)
    }

    terms = terms.add(terms_of_multiple(:rounded(floor.quotient), floor.coefficient))
  }

  terms
}

fn terms_of_linear(linear: Linear) -> Terms {
  claim every point: Point { result.equals(exactly(linear.at(point)), point) }

  var terms = whole_terms(linear.constant)
  for done, multiple in linear.multiples {
    invariant every point: Point {
      terms.equals(exactly(linear.constant.value() + total(linear.multiples[..done], point)), point)
    }

    terms = terms.add(terms_of_multiple(:variable(multiple.name), multiple.coefficient))
  }

  terms
}

fn terms_of_multiple(atom: Atom, coefficient: Integer) -> Terms {
  proved require atom.is_whole()
  claim every point: Point {
    result.equals(exactly(coefficient.value() * atom.at(point).floor()), point)
  } by {
    ratio.multiply_wholes(atom.at(point).floor(), coefficient.value())
  }

  Terms.single(Monomial.of(atom), Fraction.from_integer(coefficient))
}

pub fn terms_of_quotient(quotient: Quotient) -> Terms {
  claim every point: Point { result.equals(exactly(quotient.at(point)), point) }

  terms_of_index(quotient.to_index())
}

// Returns none unless the atom is a name or a floor.
pub fn index_of(atom: Atom) -> Index? {
  claim every point: Point {
    if result is some(index) { atom.at(point) == exactly(index.at(point)) }
  }

  match atom {
    :variable(name) => Index.variable(name)
    :rounded(quotient) => Index.of_floor(quotient)
    else => none
  }
}

// Returns the terms' value, rounded down, as a single quotient. That can be done if each of them is
// a number, or a multiple of a name or a floor.
pub fn floor_of(terms: Terms) -> Quotient? {
  claim every point: Point {
    if result is some(quotient) { quotient.at(point) == terms.at(point).floor() }
  }

  var divisor = whole(1)
  for _, coefficient in terms.coefficients { divisor = lcm(divisor, coefficient.denominator) }

  var cleared = Index.of(whole(0))
  spec entries = terms.coefficients.entry_list()
  spec var done = 0
  for monomial, coefficient in terms.coefficients {
    invariant 0 <= done <= entries.size and identical(_rest.entry_list(), entries[done..])
    invariant every point: Point {
      total_at(entries[..done], point) == over(cleared.at(point), divisor.value())
    }

    spec done += 1
    spec earlier = cleared
    times = coefficient.numerator.mul(divide_exactly(divisor, coefficient.denominator))
    unit = if monomial.is_one() {
      Index.of(whole(1))
    } else {
      try index_of(try monomial.whole_atom())
    }

    cleared = cleared.add(unit.times(times))
    prove every point: Point {
      total_at(entries[..done], point) == over(cleared.at(point), divisor.value())
    } by {
      prove monomial.at(point) == exactly(unit.at(point))
      clears(earlier.at(point), divisor.value(), coefficient, times.value(), unit.at(point))
    }
  }

  prove every point: Point {
    terms.at(point).floor() == cleared.at(point).floor_div(divisor.value())
  } by {
    ratio.floor_of_fraction(cleared.at(point), divisor.value())
  }

  Quotient(cleared, divisor)
}

pub fn floor_terms(terms: Terms) -> Terms {
  claim every point: Point {
    if terms.is_defined(point) { result.equals(exactly(terms.at(point).floor()), point) }
  }

  match floor_of(terms) {
    some(quotient) => terms_of_quotient(quotient)
    none => Terms.of_atom(Atom.of_expr(terms.to_expr().rounded_down(), terms.has_oversized()))
  }
}

// Returns a - b*floor(a/b). It stays a remainder unless that floor is a single quotient.
pub fn mod_terms(a: Terms, b: Terms) -> Terms {
  claim every point: Point {
    if a.is_defined(point) and b.is_defined(point) and b.at(point) != exactly(0) {
      result.equals(a.at(point).mod(b.at(point)), point)
    }
  }

  if b.to_constant()?.reciprocal() is some(scale)
      and floor_of(a.mul(Terms.constant(scale))) is some(times) {
    return a.sub(b.mul(terms_of_quotient(times)))
  }

  expr = Expr.mod(a.to_expr(), b.to_expr())
  Terms.of_atom(Atom.of_expr(expr, a.has_oversized() or b.has_oversized()))
}

fn whole_terms(number: Integer) -> Terms {
  claim every point: Point { result.equals(exactly(number.value()), point) }

  Terms.constant(Fraction.from_integer(number))
}

// Adds `coefficient * x` to a fraction whose divisor clears the coefficient's denominator.
proof fn clears(top: Int, divisor: Int, coefficient: Fraction, times: Int, x: Int) {
  (a, b) = (coefficient.numerator.value(), coefficient.denominator.value())

  require divisor > 0, times * b == a * divisor

  claim over(top, divisor).plus(coefficient.value().times(exactly(x)))
    == over(top + times * x, divisor)

  ratio.own_parts(exactly(x))
  ratio.multiply_fractions(a, b, x, 1)
  ratio.add_fractions(top, divisor, a * x, b)
  ratio.cross_multiply(top * b + a * x * divisor, divisor * b, top + times * x, divisor)
}
