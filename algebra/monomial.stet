// Products of powers and exponentials, such as n^2 * floor(m/2) * 3^n.

import ../syntax/expr { Expr }
import ./fraction { Fraction }
import ./quotient { Quotient }

// Something that isn't multiplied out any further. The first two are always whole numbers.
pub type Atom =
  | variable(Text)
  | rounded(Quotient)
  // A polynomial in those with whole coefficients, such as n*m. It's only used as an exponent.
  | polynomial(Expr)
  // Any other expression, such as a sum that was left in place.
  | other(Expr)
  // A power that would pass a limit if it were multiplied out.
  | oversized(Expr)

// Stands for atom^degree * base^atom. The base is never 0.
pub data Factor { atom: Atom, degree: Int = 0, base: Fraction = Fraction.from_int(1) }

// The factors are in order, no two have the same atom, and none is 1, so == finds like terms.
pub data Monomial { factors: List<Factor> = [] }

pub fn Atom.is_whole(self) -> Bool { self is :variable(_) | :rounded(_) }

pub fn Atom.mentions(self, name: Str) -> Bool {
  match self {
    :variable(own) => own == name
    :rounded(quotient) => quotient.numerator.mentions(name)
    :polynomial(expr) | :other(expr) | :oversized(expr) => expr.parameters().has(name)
  }
}

pub fn Atom.to_expr(self) -> Expr {
  match self {
    :variable(name) => :variable(name)
    :rounded(quotient) => {
      divisor = Expr.from_integer(quotient.divisor)
      :floor(:multiply([quotient.numerator.to_expr(), divisor.reciprocal()]))
    }
    :polynomial(expr) | :other(expr) | :oversized(expr) => expr
  }
}

pub fn Atom.order(self) -> (Int, Text) {
  match self {
    :variable(name) => (0, name)
    :rounded(_) => (1, "{@to_expr()}")
    :polynomial(expr) | :other(expr) | :oversized(expr) => (2, "{expr}")
  }
}

// Whether it's polynomial or geometric in a name or a floor, so that it can be summed.
pub fn Factor.is_plain(self) -> Bool { @atom.is_whole() and @degree >= 0 }

pub fn Monomial.is_plain(self) -> Bool { @factors.all(factor => factor.is_plain()) }

// Whether it's sure to have a value, whatever the names stand for.
pub fn Monomial.is_total(self) -> Bool {
  @factors.all(
    factor => factor.is_plain() or (factor.atom is :polynomial(_) and factor.degree == 0)
  )
}

pub fn Monomial.has_exponential(self) -> Bool { @factors.any(factor => not factor.base.is_one()) }

pub fn Monomial.is_one(self) -> Bool { @factors.is_empty() }

pub fn Monomial.degree(self) -> Int { @factors.sum(factor => factor.degree) }

// Returns the atom, if that's all that there is and it's a whole number.
pub fn Monomial.whole_atom(self) -> Atom? {
  [factor] = @factors else return none
  if factor.atom.is_whole() and factor.degree == 1 and factor.base.is_one() {
    factor.atom
  } else {
    none
  }
}

pub fn Monomial.mul(self, other: Monomial) -> Monomial {
  var factors = @factors
  for new in other.factors {
    if edit factors.first_where(factor => factor.atom == new.atom) is some(factor) {
      factor.degree += new.degree
      if not new.base.is_one() { factor.base = factor.base.mul(new.base) }
    } else {
      factors.insert(factors.partition_point(factor => factor.atom.order() < new.atom.order()), new)
    }
  }

  factors.retain(factor => factor.degree != 0 or not factor.base.is_one())
  Monomial { factors }
}

// Returns the factors that mention a name, and those that don't.
pub fn Monomial.split(self, name: Str) -> (Monomial, Monomial) {
  var inside = Monomial {}, outside = Monomial {}
  for factor in @factors {
    if factor.atom.mentions(name) {
      inside.factors.push(factor)
    } else {
      outside.factors.push(factor)
    }
  }

  (inside, outside)
}

pub fn Monomial.to_expr(self, coefficient: Fraction) -> Expr {
  var parts = @factors.filter(factor => factor.degree > 0).map(power_of) + @exponentials()
  if parts.is_empty() or not coefficient.is_one() { parts.insert(0, :number(coefficient)) }
  for factor in @factors {
    if factor.degree < 0 { parts.push(power_of(factor).reciprocal()) }
  }

  Expr.product(parts)
}

fn power_of(factor: Factor) -> Expr {
  degree = factor.degree.abs()
  if degree == 1 {
    factor.atom.to_expr()
  } else {
    :power(factor.atom.to_expr(), Expr.from_int(degree))
  }
}

// Gathers the exponents of each base and its reciprocal. 2^(n - m) is easier to read than
// 2^n * (1/2)^m, and can be worked out even when n and m are huge.
fn Monomial.exponentials(self) -> List<Expr> {
  var exponents = Map<Fraction, List<Expr>>()
  for factor in @factors.sorted_by(each => is_shrinking(each.base)) {
    if factor.base.is_one() { continue }
    reciprocal = factor.base.reciprocal() else panic("a base is never zero")
    if is_shrinking(factor.base) and edit exponents.get(reciprocal) is some(terms) {
      terms.push(factor.atom.to_expr().negated())
    } else {
      exponents.get_or_insert(factor.base, []).push(factor.atom.to_expr())
    }
  }

  exponents.map((base, terms) => Expr.power(:number(base), Expr.total(terms)))
}

fn is_shrinking(base: Fraction) -> Bool { base.numerator.abs().compare(base.denominator) < 0 }
