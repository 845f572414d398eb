// Sums of monomials with fractional coefficients. Everything is multiplied out into this form.

import ../syntax/expr { Expr }
import ./fraction { Fraction }
import ./monomial { Atom, Factor, Monomial }

// No coefficient is zero, so like terms that cancel leave nothing behind.
pub type Terms { pub readonly coefficients: Map<Monomial, Fraction> }

pub fn Terms.zero() -> Terms { Terms { coefficients: Map() } }

pub fn Terms.single(take monomial: Monomial, coefficient: Fraction) -> Terms {
  var terms = Terms.zero()
  terms.add_term(monomial, coefficient)
  terms
}

pub fn Terms.constant(number: Fraction) -> Terms { Terms.single(Monomial {}, number) }

pub fn Terms.one() -> Terms { Terms.constant(Fraction.from_int(1)) }

pub fn Terms.of_atom(take atom: Atom) -> Terms {
  Terms.single(Monomial { factors: [Factor { atom, degree: 1 }] }, Fraction.from_int(1))
}

pub fn Terms.is_zero(self) -> Bool { @coefficients.is_empty() }

// Whether it's made of polynomial and geometric terms in names and floors, and nothing else.
pub fn Terms.is_plain(self) -> Bool { @coefficients.all((monomial, _) => monomial.is_plain()) }

// Whether it's sure to have a value, whatever the names stand for.
pub fn Terms.is_total(self) -> Bool { @coefficients.all((monomial, _) => monomial.is_total()) }

pub fn Terms.to_constant(self) -> Fraction? {
  if @is_zero() { return Fraction.from_int(0) }
  if @coefficients.size == 1 { try @coefficients.get(Monomial {}) } else { none }
}

pub fn Terms.add_term(edit self, take monomial: Monomial, coefficient: Fraction) {
  if coefficient.is_zero() { return }
  edit existing = @coefficients.get(monomial) else {
    @coefficients[monomial] = coefficient
    return
  }

  existing = existing.add(coefficient)
  if existing.is_zero() { _ = @coefficients.swap_remove(monomial) }
}

pub fn Terms.add_all(edit self, other: Terms) {
  for monomial, coefficient in other.coefficients { @add_term(monomial, coefficient) }
}

pub fn Terms.add(take self, other: Terms) -> Terms {
  var sum = self
  sum.add_all(other)
  sum
}

pub fn Terms.neg(self) -> Terms { @mul(Terms.constant(Fraction.from_int(-1))) }

pub fn Terms.sub(take self, other: Terms) -> Terms { @add(other.neg()) }

pub fn Terms.mul(self, other: Terms) -> Terms {
  var product = Terms.zero()
  for left, left_coefficient in @coefficients {
    for right, right_coefficient in other.coefficients {
      product.add_term(left.mul(right), left_coefficient.mul(right_coefficient))
    }
  }

  product
}

pub fn Terms.power(self, times: Size) -> Terms {
  var product = Terms.one()
  for _ in 0..times { product = product.mul(self) }
  product
}

// Maps each product of factors that mention a name to the terms that multiply it.
pub fn Terms.grouped_by(self, name: Str) -> Map<Monomial, Terms> {
  var groups = Map<Monomial, Terms>()
  for monomial, coefficient in @coefficients {
    (varying, fixed) = monomial.split(name)
    groups.get_or_insert(varying, Terms.zero()).add_term(fixed, coefficient)
  }

  groups
}

// Writes the terms that grow fastest first, and within a degree, the positive ones.
pub fn Terms.to_expr(self) -> Expr {
  entries = @coefficients.entry_list().sorted_by(entry => {
    monomial = entry.key
    is_polynomial = not monomial.has_exponential()
    atoms = monomial.factors.map(factor => (factor.atom.order(), -factor.degree, "{factor.base}"))
    (not monomial.is_total(), is_polynomial, -monomial.degree(), entry.value.is_negative(), atoms)
  })

  Expr.total(entries.map(entry => entry.key.to_expr(entry.value)))
}

Terms is Shown {
  fn text(self) -> Text { "{@to_expr()}" }
}
