// Products of powers and exponentials, such as n^2 * floor(m/2) * 3^n.

part proofs/monomial

import ../syntax/expr { Expr, Test }
import ../syntax/meaning {
  all_have_values, has_answer, has_value, is_true, meaning, one_more_expr, product_of,
  product_of_both, product_written, same_meaning, total_of,
}
import ./fraction { Fraction }
import ./point { Point, are_alike, value_of }
import ./quotient { Quotient }
import ./ratio { Ratio, exactly }
import ./tally { WrittenTally }
import ./totals

// Something that isn't multiplied out any further. The first two are always whole numbers.
pub type Atom =
  | variable(Text)
  | rounded(Quotient)
  // A polynomial in those with whole coefficients, such as n*m. It's only used as an exponent.
  | polynomial(WholeExpr)
  // Any other expression, such as a sum that was left in place.
  | other(Expr)
  // A power or a sum that a limit kept as it is, or an expression that has one in it.
  | oversized(Expr)
  // An inner sum whose rate is only worked out if the sum has any steps.
  | tally(WrittenTally)

pub type WholeExpr { pub readonly expr: Expr }
  claim every point: Point { has_value(@expr, point) and meaning(@expr, point).is_whole() }

pub fn WholeExpr.new(take expr: Expr) -> WholeExpr {
  proved require every point: Point { has_value(expr, point) and meaning(expr, point).is_whole() }

  WholeExpr { expr }
}

// Stands for atom^degree * base^atom.
pub data Factor { atom: Atom, degree: Int = 0, base: Fraction = Fraction.from_int(1) }
  where not base.is_zero()

// The factors are in order, no two have the same atom, and none is 1, so == finds like terms.
pub data Monomial { factors: List<Factor> = [] }

pub spec fn Atom.at(self, point: Point) -> Ratio {
  opaque

  claim if self is :variable(_) | :rounded(_) | :polynomial(_) { result.is_whole() }

  match self {
    :variable(name) => exactly(value_of(name, point))
    :rounded(quotient) => exactly(quotient.at(point))
    :polynomial(WholeExpr { expr }) | :other(expr) | :oversized(expr) => meaning(expr, point)
    :tally(tally) => tally.reading(point).value()
  }
}

pub spec fn Atom.is_defined(self, point: Point) -> Bool {
  match self {
    :other(expr) | :oversized(expr) => has_value(expr, point)
    :tally(tally) => tally.reading(point).is_sound()
    else => true
  }
}

// The factor's value when its atom is x.
pub spec fn Factor.of(self, x: Ratio) -> Ratio {
  opaque

  x.power(@degree).times(@base.value().power(x.floor()))
}

pub spec fn Factor.at(self, point: Point) -> Ratio { @of(@atom.at(point)) }

// Whether it neither divides by zero nor has a fractional exponent.
pub spec fn Factor.is_defined_for(self, x: Ratio) -> Bool {
  (@degree >= 0 or x != exactly(0)) and (@base.value() == exactly(1) or x.is_whole())
}

pub spec fn Factor.is_defined(self, point: Point) -> Bool {
  @atom.is_defined(point) and @is_defined_for(@atom.at(point))
}

pub spec fn Monomial.at(self, point: Point) -> Ratio { product_at(@factors, point) }

pub spec fn Monomial.is_defined(self, point: Point) -> Bool { all_defined(@factors, point) }

// Whether it has no variable but this one, outside of its floors and other atoms.
pub spec fn Monomial.only_names(self, name: Str) -> Bool {
  every factor in @factors {
    if factor.atom is :variable(own) { own == name }
  }
}

pub spec fn Monomial.ignores(self, name: Str) -> Bool {
  every a: Point {
    every b: Point {
      if are_alike(a, b, name) { @at(a) == @at(b) and @is_defined(a) == @is_defined(b) }
    }
  }
}

pub spec fn product_at(factors: [Factor], point: Point) -> Ratio {
  totals.product(factors, factor => factor.at(point))
}

pub spec fn all_defined(factors: [Factor], point: Point) -> Bool {
  every factor in factors { factor.is_defined(point) }
}

// `is_oversized` says that higher limits might have let the expression be multiplied out.
pub fn Atom.of_expr(take expr: Expr, is_oversized: Bool) -> Atom {
  claim every point: Point {
    result.is_defined(point) == has_value(old expr, point)
      and result.at(point) == meaning(old expr, point)
  }

  if is_oversized { :oversized(expr) } else { :other(expr) }
}

pub fn Atom.is_whole(self) -> Bool { self is :variable(_) | :rounded(_) }

pub fn Atom.is_oversized(self) -> Bool {
  self is :oversized(_) or (self is :tally(tally) and tally.is_oversized)
}

pub fn Atom.mentions(self, name: Str) -> Bool {
  claim if self is :variable(own) { result == (own == name) }
  claim every a: Point {
    every b: Point {
      if not result and are_alike(a, b, name) {
        @at(a) == @at(b) and @is_defined(a) == @is_defined(b)
      }
    }
  } by {
    if self is :polynomial(WholeExpr { expr }) | :other(expr) | :oversized(expr)
        and not result
        and are_alike(a, b, name) {
      same_meaning(expr, name, a, b)
    }
  }

  match self {
    :variable(own) => own == name
    :rounded(quotient) => quotient.numerator.mentions(name)
    :polynomial(WholeExpr { expr }) | :other(expr) | :oversized(expr) => expr.mentions(name)
    :tally(tally) => tally.mentions(name)
  }
}

pub fn Atom.to_expr(self) -> Expr {
  claim every point: Point {
    if @is_defined(point) { has_value(result, point) }
  }

  claim every point: Point {
    if self is not :tally(_) or @is_defined(point) { meaning(result, point) == @at(point) }
  }

  match self {
    :variable(name) => :variable(name)
    :rounded(quotient) => quotient.to_expr()
    :polynomial(WholeExpr { expr }) | :other(expr) | :oversized(expr) => expr
    :tally(tally) => tally.expr
  }
}

pub fn Atom.order(self) -> (Int, Text) {
  match self {
    :variable(name) => (0, name)
    :rounded(_) => (1, "{@to_expr()}")
    :polynomial(WholeExpr { expr }) | :other(expr) | :oversized(expr) => (2, "{expr}")
    :tally(tally) => (3, "{tally.expr}")
  }
}

// Whether it's polynomial or geometric in a name or a floor, so that it can be summed.
pub fn Factor.is_plain(self) -> Bool { @atom.is_whole() and @degree >= 0 }

pub fn Monomial.is_plain(self) -> Bool {
  claim every point: Point {
    if result { @is_defined(point) }
  }

  @factors.all(factor => factor.is_plain())
}

// Whether it's sure to have a value, whatever the names stand for.
pub fn Factor.always_has_value(self) -> Bool {
  @is_plain() or (@atom is :polynomial(_) and @degree == 0)
}

// Whether it's a tally or a power of one, which can be summed too.
pub fn Factor.is_tally(self) -> Bool { @atom is :tally(_) and @degree > 0 and @base.is_one() }

// Whether it would keep a sum over the counter open, as 1/i would.
pub fn Factor.is_stuck_on(self, counter: Str) -> Bool {
  not @always_has_value() and not @is_tally() and @atom.mentions(counter)
}

pub fn Monomial.always_has_value(self) -> Bool {
  claim every point: Point {
    if result { @is_defined(point) }
  }

  @factors.all(factor => factor.always_has_value())
}

// Whether it's a product of names and floors.
pub fn Monomial.is_whole(self) -> Bool {
  claim every point: Point {
    if result { @is_defined(point) and @at(point).is_whole() }
  } by {
    if result { whole_product(@factors, point) }
  }

  @factors.all(factor => factor.is_plain() and factor.base.is_one())
}

pub fn Monomial.mentions(self, name: Str) -> Bool {
  claim if not result { @ignores(name) } by { all_ignore(@factors, name) }

  @factors.any(factor => factor.atom.mentions(name))
}

pub fn Monomial.has_exponential(self) -> Bool { @factors.any(factor => not factor.base.is_one()) }

pub fn Monomial.has_oversized(self) -> Bool { @factors.any(factor => factor.atom.is_oversized()) }

pub fn Monomial.has_tally(self) -> Bool { @factors.any(factor => factor.is_tally()) }

pub fn Monomial.of(take atom: Atom) -> Monomial {
  claim every point: Point {
    result.is_defined(point) == (old atom).is_defined(point)
      and result.at(point) == (old atom).at(point)
  }

  Monomial { factors: [Factor { atom, degree: 1 }] }
}

pub fn Monomial.is_one(self) -> Bool { @factors.is_empty() }

pub fn Monomial.degree(self) -> Int { @factors.sum(factor => factor.degree) }

// Returns the atom, if that's all that there is and it's a whole number.
pub fn Monomial.whole_atom(self) -> Atom? {
  claim every point: Point {
    if result is some(atom) {
      atom.is_defined(point)
        and @is_defined(point)
        and @at(point) == atom.at(point)
        and atom.at(point).is_whole()
    }
  }

  [factor] = @factors else return none
  if factor.atom.is_whole() and factor.degree == 1 and factor.base.is_one() {
    factor.atom
  } else {
    none
  }
}

// Multiplies by another factor of the same atom.
pub fn Factor.raise_by(edit self, other: Factor) {
  claim @atom == old @atom and @degree == old @degree + other.degree
  claim every x: Ratio {
    if (old self).is_defined_for(x) and other.is_defined_for(x) {
      @is_defined_for(x) and @of(x) == (old self).of(x).times(other.of(x))
    }
  } by {
    exponents_add(old self, other, self, x)
  }

  @degree += other.degree
  if not other.base.is_one() { @base = @base.mul(other.base) }
}

pub fn Monomial.mul(self, other: Monomial) -> Monomial {
  claim every point: Point {
    if @is_defined(point) and other.is_defined(point) {
      result.is_defined(point) and result.at(point) == @at(point).times(other.at(point))
    }
  }

  var factors = copy @factors
  for done, new in other.factors {
    invariant every point: Point {
      if @is_defined(point) and other.is_defined(point) {
        all_defined(factors, point)
          and product_at(factors, point)
            == @at(point).times(product_at(other.factors[..done], point))
      }
    }

    multiply_in(edit factors, new)
    prove every point: Point {
      @at(point).times(product_at(other.factors[..done + 1], point))
        == @at(point).times(product_at(other.factors[..done], point)).times(new.at(point))
    }
  }

  Monomial { factors }
}

fn multiply_in(edit factors: List<Factor>, new: Factor) {
  claim every point: Point {
    if all_defined(old factors, point) and new.is_defined(point) {
      all_defined(factors, point)
        and product_at(factors, point) == product_at(old factors, point).times(new.at(point))
    }
  }

  at = factors.find_where(factor => factor.atom == new.atom) else {
    place = factors.partition_point(factor => factor.atom.order() < new.atom.order())
    factors.insert(place, new)
    prove every point: Point {
      product_at(factors, point) == product_at(old factors, point).times(new.at(point))
    } by {
      take_out(factors, place, point)
    }

    return
  }

  factors[at].raise_by(new)
  prove every point: Point {
    if all_defined(old factors, point) and new.is_defined(point) {
      is_merged(old factors, factors, at, new, point)
    }
  } by {
    merges(old factors, factors, at, new, point)
  }

  if factors[at].degree == 0 and factors[at].base.is_one() { _ = factors.remove(at) }
}

// Returns the factors that mention a name, and those that don't.
pub fn Monomial.split(self, name: Str) -> (Monomial, Monomial) {
  claim result.0.only_names(name) and result.1.ignores(name) by {
    all_ignore(result.1.factors, name)
  }

  claim every point: Point { @is_product_of(result.0, result.1, point) }

  @partition(factor => factor.atom.mentions(name))
}

pub spec fn Monomial.is_product_of(self, a: Monomial, b: Monomial, point: Point) -> Bool {
  a.at(point).times(b.at(point)) == @at(point)
    and (a.is_defined(point) and b.is_defined(point)) == @is_defined(point)
}

// Returns the factors that pass a test, and those that don't.
pub fn Monomial.partition(self, passes: pure fn(Factor) -> Bool) -> (Monomial, Monomial) {
  claim every factor in result.0.factors { passes(factor) }
  claim every factor in result.1.factors { not passes(factor) }
  claim every point: Point { @is_product_of(result.0, result.1, point) }

  var inside = Monomial {}, outside = Monomial {}
  for done, factor in @factors {
    invariant every point: Point {
      inside.at(point).times(outside.at(point)) == product_at(@factors[..done], point)
    }

    invariant every point: Point {
      (inside.is_defined(point) and outside.is_defined(point))
        == all_defined(@factors[..done], point)
    }

    prove every point: Point {
      whole = product_at(@factors[..done + 1], point)
      whole == product_at(inside.factors + [factor], point).times(outside.at(point))
        and whole == inside.at(point).times(product_at(outside.factors + [factor], point))
    } by {
      one_more(inside.factors, factor)
      one_more(outside.factors, factor)
      ratio.regroup_product(inside.at(point), outside.at(point), factor.at(point))
      ratio.regroup_product(inside.at(point), factor.at(point), outside.at(point))
    }

    if passes(factor) { inside.factors.push(factor) } else { outside.factors.push(factor) }
  }

  (inside, outside)
}

// One atom, which is the monomial where the test holds, and zero elsewhere.
pub fn Monomial.only_if(self, test: Test) -> Monomial {
  claim every point: Point {
    holds = is_true(test, point)
    if has_answer(test, point) and (not holds or @is_defined(point)) {
      result.is_defined(point) and result.at(point) == if holds { @at(point) } else { exactly(0) }
    }
  }

  expr = Expr.choice(test, @to_expr(Fraction.from_int(1)), Expr.from_int(0))
  Monomial.of(Atom.of_expr(expr, @has_oversized()))
}

pub fn Monomial.to_expr(self, coefficient: Fraction) -> Expr {
  claim every point: Point {
    if @is_defined(point) { has_value(result, point) }
  }

  claim every point: Point {
    if @is_defined(point) {
      meaning(result, point) == coefficient.value().times(@at(point))
    }
  } by {
    in_three_parts(@factors, point)
    above = power_part(@factors, 1, point).times(geometric_part(@factors, point))
    ratio.regroup_product(coefficient.value(), above, power_part(@factors, -1, point))
  }

  above = scaled(joined(@powers(1), @exponentials()), coefficient)
  Expr.product(joined(above, @powers(-1)))
}

// Puts the coefficient in front, unless it's 1 and there's something else to write.
fn scaled(take parts: List<Expr>, coefficient: Fraction) -> List<Expr> {
  claim every point: Point {
    all_have_values(result, point) == all_have_values(old parts, point)
  }

  claim every point: Point {
    product_of(result, point) == coefficient.value().times(product_of(old parts, point))
  }

  if coefficient.is_one() and not parts.is_empty() {
    parts
  } else {
    joined([:number(coefficient)], parts)
  }
}

fn joined(take a: List<Expr>, take b: List<Expr>) -> List<Expr> {
  claim every point: Point {
    product_of(result, point) == product_of(old a, point).times(product_of(old b, point))
  } by {
    product_of_both(old a, old b, point)
  }

  claim every point: Point {
    all_have_values(result, point)
      == (all_have_values(old a, point) and all_have_values(old b, point))
  }

  a + b
}

// The powers whose degrees have this sign.
fn Monomial.powers(self, sign: Int) -> List<Expr> {
  proved require sign == 1 or sign == -1
  claim every point: Point {
    if @is_defined(point) {
      all_have_values(result, point)
        and product_of(result, point) == power_part(@factors, sign, point)
    }
  }

  var powers = List<Expr>()
  for factor in @factors {
    if factor.degree.sign() == sign { powers.push(power_of(factor)) }
  }

  powers
}

fn power_of(factor: Factor) -> Expr {
  claim every point: Point {
    if factor.is_defined(point) { has_value(result, point) }
  } by {
    if factor.degree < 0 and factor.is_defined(point) {
      ratio.power_is_nonzero(factor.atom.at(point), -factor.degree)
    }
  }

  claim every point: Point {
    if factor.is_defined(point) {
      meaning(result, point) == factor.atom.at(point).power(factor.degree)
    }
  } by {
    if factor.degree < 0 {
      ratio.powers_multiply(factor.atom.at(point), -factor.degree, -1)
    }
  }

  (atom, degree) = (factor.atom.to_expr(), factor.degree.abs())
  power = if degree == 1 { atom } else { atom.to_the(Expr.from_int(degree)) }
  if factor.degree < 0 { power.reciprocal() } else { power }
}

// The terms of each base's exponent.
type Exponents = Map<Fraction, List<Expr>>

// Gathers the exponents of each base and its reciprocal. 2^(n - m) is easier to read than
// 2^n * (1/2)^m, and can be worked out even when n and m are huge.
fn Monomial.exponentials(self) -> List<Expr> {
  claim every point: Point {
    if @is_defined(point) {
      all_have_values(result, point)
        and product_of(result, point) == geometric_part(@factors, point)
    }
  }

  var exponents = Exponents()
  factors = @factors.sorted_by(each => is_shrinking(each.base))
  for done, factor in factors {
    invariant every point: Point {
      if all_defined(factors, point) {
        multiplies_to(exponents.entry_list(), geometric_part(factors[..done], point), point)
      }
    }

    gather(edit exponents, factor)
  }

  entries = exponents.entry_list()
  powers = entries.map(gathered_expr)
  prove every point: Point {
    if @is_defined(point) { product_of(powers, point) == geometric_part(@factors, point) }
  } by {
    totals.product_in_any_order(factors, @factors, factor => exponential_at(factor, point))
    product_written(powers, entries, entry => gathered_at(entry, point), point)
  }

  powers
}

fn gathered_expr(entry: MapEntry<Fraction, List<Expr>>) -> Expr {
  claim every point: Point {
    if is_sound(entry, point) { has_value(result, point) }
  }

  claim every point: Point { meaning(result, point) == gathered_at(entry, point) }

  Expr.number(entry.key).to_the(Expr.total(entry.value))
}

fn gather(edit exponents: Exponents, factor: Factor) {
  claim every point: Point {
    was = (old exponents).entry_list()
    if are_sound(was, point) and factor.is_defined(point) {
      multiplies_to(
        exponents.entry_list(),
        all_gathered(was, point).times(exponential_at(factor, point)),
        point,
      )
    }
  }

  if factor.base.is_one() { return }
  reciprocal = factor.base.reciprocal() else panic("a base is never zero")
  if is_shrinking(factor.base) and exponents.has(reciprocal) {
    add_exponent(edit exponents, reciprocal, factor.atom.to_expr().negated())
    proof flips(factor)
  } else {
    add_exponent(edit exponents, factor.base, factor.atom.to_expr())
  }
}

fn add_exponent(edit exponents: Exponents, base: Fraction, term: Expr) {
  claim every point: Point {
    x = meaning(term, point)
    was = (old exponents).entry_list()
    if are_sound(was, point)
        and has_value(term, point)
        and x.is_whole()
        and base.value() != exactly(0) {
      multiplies_to(
        exponents.entry_list(),
        all_gathered(was, point).times(base.value().power(x.floor())),
        point,
      )
    }
  } by {
    gathers((old exponents).entry_list(), exponents.entry_list(), base, term, point)
  }

  exponents.get_or_insert(base, []).push(term)
}

fn is_shrinking(base: Fraction) -> Bool { base.numerator.abs().compare(base.denominator) < 0 }
