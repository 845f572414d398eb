// Sums of monomials with fractional coefficients. Everything is multiplied out into this form.

part proofs/terms

import ../syntax/expr { Expr }
import ../syntax/meaning { has_value, meaning, total_of, total_written }
import ./fraction { Fraction }
import ./monomial { Atom, Monomial }
import ./point { Point, are_alike }
import ./ratio { Ratio, exactly }
import ./totals

// No coefficient is zero, so like terms that cancel leave nothing behind.
pub type Terms { pub readonly coefficients: Map<Monomial, Fraction> }

pub spec fn Terms.at(self, point: Point) -> Ratio {
  opaque

  total_at(@coefficients.entry_list(), point)
}

pub spec fn Terms.is_defined(self, point: Point) -> Bool {
  every entry in @coefficients.entry_list() { entry.key.is_defined(point) }
}

pub spec fn Terms.equals(self, value: Ratio, point: Point) -> Bool {
  @is_defined(point) and @at(point) == value
}

pub spec fn Terms.ignores(self, name: Str) -> Bool {
  every a: Point {
    every b: Point {
      if are_alike(a, b, name) { @at(a) == @at(b) }
    }
  }
}

pub spec fn total_at(entries: [MapEntry<Monomial, Fraction>], point: Point) -> Ratio {
  totals.total(entries, entry => term_at(entry, point))
}

pub fn Terms.zero() -> Terms {
  claim result.coefficients.is_empty()
  claim every point: Point { result.equals(exactly(0), point) }

  Terms { coefficients: Map() }
}

pub fn Terms.single(take monomial: Monomial, coefficient: Fraction) -> Terms {
  claim every point: Point {
    result.at(point) == coefficient.value().times((old monomial).at(point))
  }

  claim every point: Point {
    if (old monomial).is_defined(point) { result.is_defined(point) }
  }

  var terms = Terms.zero()
  terms.add_term(monomial, coefficient)
  terms
}

pub fn Terms.constant(number: Fraction) -> Terms {
  claim every point: Point { result.equals(number.value(), point) }

  Terms.single(Monomial {}, number)
}

pub fn Terms.one() -> Terms {
  claim every point: Point { result.equals(exactly(1), point) }

  Terms.constant(Fraction.from_int(1))
}

pub fn Terms.of_atom(take atom: Atom) -> Terms {
  claim every point: Point {
    if (old atom).is_defined(point) { result.equals((old atom).at(point), point) }
  }

  Terms.single(Monomial.of(atom), Fraction.from_int(1))
}

pub fn Terms.of_monomial(take monomial: Monomial) -> Terms {
  claim every point: Point {
    if (old monomial).is_defined(point) { result.equals((old monomial).at(point), point) }
  }

  Terms.single(monomial, Fraction.from_int(1))
}

pub fn Terms.is_zero(self) -> Bool {
  claim every point: Point {
    if result { @equals(exactly(0), point) }
  }

  @coefficients.is_empty()
}

// Whether it's made of polynomial and geometric terms in names and floors, and nothing else.
pub fn Terms.is_plain(self) -> Bool {
  claim every point: Point {
    if result { @is_defined(point) }
  }

  @coefficients.all((monomial, _) => monomial.is_plain())
}

// Whether it's sure to have a value, whatever the names stand for.
pub fn Terms.always_has_value(self) -> Bool {
  claim every point: Point {
    if result { @is_defined(point) }
  }

  @coefficients.all((monomial, _) => monomial.always_has_value())
}

// Whether it's a polynomial in names and floors, with whole coefficients.
pub fn Terms.is_whole(self) -> Bool {
  claim every point: Point {
    if result { @is_defined(point) and @at(point).is_whole() }
  } by {
    if result { whole_total(@coefficients.entry_list(), point) }
  }

  @coefficients.all((monomial, coefficient) => coefficient.is_whole() and monomial.is_whole())
}

pub fn Terms.mentions(self, name: Str) -> Bool {
  claim every a: Point {
    every b: Point {
      if not result and are_alike(a, b, name) {
        @at(a) == @at(b) and @is_defined(a) == @is_defined(b)
      }
    }
  } by {
    if not result and are_alike(a, b, name) { same_total(@coefficients.entry_list(), name, a, b) }
  }

  @coefficients.any((monomial, _) => monomial.mentions(name))
}

// Whether a limit kept any part of it from being multiplied out.
pub fn Terms.has_oversized(self) -> Bool {
  @coefficients.any((monomial, _) => monomial.has_oversized())
}

pub fn Terms.to_constant(self) -> Fraction? {
  claim every point: Point {
    if result is some(number) { @at(point) == number.value() }
  }

  if @is_zero() { return Fraction.from_int(0) }
  if @coefficients.size == 1 { try @coefficients.get(Monomial {}) } else { none }
}

pub fn Terms.add_term(edit self, take monomial: Monomial, coefficient: Fraction) {
  claim every point: Point {
    @at(point) == (old self).at(point).plus(coefficient.value().times((old monomial).at(point)))
  }

  claim every point: Point {
    if (old self).is_defined(point) and (old monomial).is_defined(point) { @is_defined(point) }
  }

  if coefficient.is_zero() { return }
  edit existing = @coefficients.get(monomial) else {
    @coefficients[monomial] = coefficient
    return
  }

  existing = existing.add(coefficient)
  is_canceled = existing.is_zero()
  spec edited = @coefficients.entry_list()
  spec at = map_index(edited, monomial)
  proof grows((old @coefficients).entry_list(), edited, at, coefficient)
  if is_canceled {
    _ = @coefficients.swap_remove(monomial)
    proof drops_zero(edited, @coefficients.entry_list(), at)
  }
}

pub fn Terms.add_all(edit self, other: Terms) {
  claim every point: Point { @at(point) == (old self).at(point).plus(other.at(point)) }
  claim every point: Point {
    if (old self).is_defined(point) and other.is_defined(point) { @is_defined(point) }
  }

  spec entries = other.coefficients.entry_list()
  spec var done = 0
  for monomial, coefficient in other.coefficients {
    invariant every point: Point {
      @at(point) == (old self).at(point).plus(total_at(entries[..done], point))
    }

    @add_term(monomial, coefficient)
    proof next_term(old self, entries, done)
    spec done += 1
  }
}

pub fn Terms.add(take self, other: Terms) -> Terms {
  claim every point: Point {
    result.at(point) == (old self).at(point).plus(other.at(point))
  }

  claim every point: Point {
    if (old self).is_defined(point) and other.is_defined(point) { result.is_defined(point) }
  }

  var sum = self
  sum.add_all(other)
  sum
}

pub fn Terms.neg(self) -> Terms {
  claim every point: Point {
    if @is_defined(point) { result.equals(@at(point).neg(), point) }
  }

  @mul(Terms.constant(Fraction.from_int(-1)))
}

pub fn Terms.sub(take self, other: Terms) -> Terms {
  claim every point: Point {
    if (old self).is_defined(point) and other.is_defined(point) {
      result.equals((old self).at(point).minus(other.at(point)), point)
    }
  }

  @add(other.neg())
}

pub fn Terms.mul(self, other: Terms) -> Terms {
  claim every point: Point {
    if @is_defined(point) and other.is_defined(point) {
      result.equals(@at(point).times(other.at(point)), point)
    }
  }

  var product = Terms.zero()
  spec entries = @coefficients.entry_list()
  spec var done = 0
  for monomial, coefficient in @coefficients {
    invariant every point: Point {
      if @is_defined(point) and other.is_defined(point) {
        product.equals(total_at(entries[..done], point).times(other.at(point)), point)
      }
    }

    product.add_multiple(monomial, coefficient, other)
    proof next_entry(entries, done, other)
    spec done += 1
  }

  product
}

// Adds `coefficient * monomial * other`.
fn Terms.add_multiple(edit self, monomial: Monomial, coefficient: Fraction, other: Terms) {
  claim every point: Point {
    if (old self).is_defined(point) and monomial.is_defined(point) and other.is_defined(point) {
      scale = coefficient.value().times(monomial.at(point))
      @equals((old self).at(point).plus(scale.times(other.at(point))), point)
    }
  }

  spec entries = other.coefficients.entry_list()
  spec var done = 0
  for right, right_coefficient in other.coefficients {
    invariant every point: Point {
      if (old self).is_defined(point) and monomial.is_defined(point) and other.is_defined(point) {
        scale = coefficient.value().times(monomial.at(point))
        @equals((old self).at(point).plus(scale.times(total_at(entries[..done], point))), point)
      }
    }

    @add_term(monomial.mul(right), coefficient.mul(right_coefficient))
    proof next_multiple(old self, monomial, coefficient, entries, done)
    spec done += 1
  }
}

pub fn Terms.power(self, times: Size) -> Terms {
  claim every point: Point {
    if @is_defined(point) { result.equals(@at(point).power(times), point) }
  }

  var product = Terms.one()
  for done in 0..times {
    product = product.mul(self)
    prove every point: Point {
      @at(point).power(done + 1) == @at(point).power(done).times(@at(point))
    } by {
      ratio.powers_add(@at(point), done, 1)
    }
  }

  product
}

// Maps each product of factors that mention a name to the terms that multiply it.
pub fn Terms.grouped_by(self, name: Str) -> Map<Monomial, Terms> {
  claim every group in result.entry_list() {
    group.key.only_names(name) and group.value.ignores(name)
  }

  claim every outer: Point {
    every inner: Point {
      if are_alike(outer, inner, name) {
        total_of_groups(result.entry_list(), outer, inner) == @at(inner)
          and if @is_defined(inner) { are_defined(result.entry_list(), outer, inner) } else { true }
      }
    }
  }

  var groups = Map<Monomial, Terms>()
  spec entries = @coefficients.entry_list()
  spec var done = 0
  for monomial, coefficient in @coefficients {
    invariant 0 <= done <= entries.size and identical(_rest.entry_list(), entries[done..])

    invariant every outer: Point {
      every inner: Point {
        if are_alike(outer, inner, name) {
          total_of_groups(groups.entry_list(), outer, inner) == total_at(entries[..done], inner)
            and if @is_defined(inner) {
              are_defined(groups.entry_list(), outer, inner)
            } else {
              true
            }
        }
      }
    }

    (varying, fixed) = monomial.split(name)
    add_to_group(edit groups, varying, fixed, coefficient)
    spec done += 1
  }

  groups
}

fn add_to_group(
  edit groups: Map<Monomial, Terms>,
  varying: Monomial,
  take fixed: Monomial,
  coefficient: Fraction,
) {
  spec was = (old groups).entry_list()
  claim every group in groups.entry_list() { group.key == varying or (old groups).has(group.key) }
  claim every name: Text {
    if (old fixed).ignores(name) and every group in was { group.value.ignores(name) } {
      every group in groups.entry_list() { group.value.ignores(name) }
    }
  }

  claim every outer: Point {
    every inner: Point {
      new = coefficient.value().times(varying.at(inner).times((old fixed).at(outer)))
      total_of_groups(groups.entry_list(), outer, inner)
        == total_of_groups(was, outer, inner).plus(new)
    }
  } by {
    joins_group(
      was,
      groups.entry_list(),
      varying,
      coefficient.value(),
      (old fixed).at(outer),
      outer,
      inner,
    )
  }

  claim every outer: Point {
    every inner: Point {
      if are_defined(was, outer, inner)
          and varying.is_defined(inner)
          and (old fixed).is_defined(outer) {
        are_defined(groups.entry_list(), outer, inner)
      }
    }
  }

  groups.get_or_insert(varying, Terms.zero()).add_term(fixed, coefficient)
}

// A group's monomial is worked out inside a sum, where the counter is set, and its terms outside.
pub spec fn group_at(group: MapEntry<Monomial, Terms>, outer: Point, inner: Point) -> Ratio {
  group.key.at(inner).times(group.value.at(outer))
}

pub spec fn total_of_groups(
  groups: [MapEntry<Monomial, Terms>],
  outer: Point,
  inner: Point,
) -> Ratio {
  totals.total(groups, group => group_at(group, outer, inner))
}

pub spec fn are_defined(groups: [MapEntry<Monomial, Terms>], outer: Point, inner: Point) -> Bool {
  every group in groups {
    group.key.is_defined(inner) and group.value.is_defined(outer)
  }
}

// Writes the terms that grow fastest first, and within a degree, the positive ones.
pub fn Terms.to_expr(self) -> Expr {
  claim every point: Point {
    if @is_defined(point) { has_value(result, point) }
  }

  claim every point: Point {
    if @is_defined(point) { meaning(result, point) == @at(point) }
  }

  entries = @coefficients.entry_list().sorted_by(entry => {
    monomial = entry.key
    is_polynomial = not monomial.has_exponential()
    atoms = monomial.factors.map(factor => (factor.atom.order(), -factor.degree, "{factor.base}"))
    (
      not monomial.always_has_value(),
      is_polynomial,
      -monomial.degree(),
      entry.value.is_negative(),
      atoms,
    )
  })

  terms = entries.map(entry => entry.key.to_expr(entry.value))
  prove every point: Point {
    if @is_defined(point) { total_of(terms, point) == @at(point) }
  } by {
    totals.total_in_any_order(entries, @coefficients.entry_list(), entry => term_at(entry, point))
    total_written(terms, entries, entry => term_at(entry, point), point)
  }

  Expr.total(terms)
}

Terms is Shown {
  fn text(self) -> Text { "{@to_expr()}" }
}
