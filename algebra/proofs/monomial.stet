part of monomial

pub proof fn take_out(factors: [Factor], at: Int, point: Point) {
  require 0 <= at < factors.size
  claim product_at(factors, point)
    == product_at(factors.without(at), point).times(factors[at].at(point))

  totals.product_without(factors, at, factor => factor.at(point))
}

// The factor at one position has had `new` multiplied into it, and can go if that left 1.
spec fn is_merged(was: [Factor], now: [Factor], at: Int, new: Factor, point: Point) -> Bool {
  wanted = product_at(was, point).times(new.at(point))
  0 <= at < now.size
    and all_defined(now, point)
    and product_at(now, point) == wanted
    and if now[at].degree == 0 and now[at].base.value() == exactly(1) {
      product_at(now.without(at), point) == wanted
    } else {
      true
    }
}

proof fn merges(was: [Factor], now: [Factor], at: Int, new: Factor, point: Point) {
  require 0 <= at < was.size, now.size == was.size, identical(now.without(at), was.without(at))
  require was[at].atom == new.atom, now[at].atom == new.atom
  require now[at].is_defined(point), now[at].at(point) == was[at].at(point).times(new.at(point))
  require all_defined(was, point), new.is_defined(point)
  claim is_merged(was, now, at, new, point)

  take_out(was, at, point)
  take_out(now, at, point)
  ratio.regroup_product(product_at(was.without(at), point), was[at].at(point), new.at(point))
  prove every i in 0..now.size {
    i == at or now[i] == now.without(at)[if i < at { i } else { i - 1 }]
  }
}

pub proof fn one_more(factors: [Factor], new: Factor) {
  claim every point: Point {
    product_at(factors + [new], point) == product_at(factors, point).times(new.at(point))
  }
}

proof fn all_ignore(factors: [Factor], name: Str) {
  require every factor in factors { not factor.atom.mentions(name) }
  claim every a: Point {
    every b: Point {
      if are_alike(a, b, name) {
        product_at(factors, a) == product_at(factors, b)
          and all_defined(factors, a) == all_defined(factors, b)
      }
    }
  }

  if factors.size > 0 { all_ignore(factors[..factors.size - 1], name) }
}

proof fn exponents_add(a: Factor, b: Factor, both: Factor, x: Ratio) {
  require both.degree == a.degree + b.degree,
    both.base.value() == a.base.value().times(b.base.value())
  claim if a.is_defined_for(x) and b.is_defined_for(x) { both.of(x) == a.of(x).times(b.of(x)) } by {
    (left, right) = (a.base.value(), b.base.value())
    ratio.powers_add(x, a.degree, b.degree)
    ratio.bases_multiply(left, right, x.floor())
    ratio.swap_factors(
      x.power(a.degree),
      x.power(b.degree),
      left.power(x.floor()),
      right.power(x.floor()),
    )
  }
}

spec fn power_part(factors: [Factor], sign: Int, point: Point) -> Ratio {
  last = factors.last() else return exactly(1)
  earlier = power_part(factors[..factors.size - 1], sign, point)
  has_sign = if sign > 0 { last.degree > 0 } else { last.degree < 0 }
  if has_sign { earlier.times(last.atom.at(point).power(last.degree)) } else { earlier }
}

spec fn exponential_at(factor: Factor, point: Point) -> Ratio {
  factor.base.value().power(factor.atom.at(point).floor())
}

spec fn geometric_part(factors: [Factor], point: Point) -> Ratio {
  totals.product(factors, factor => exponential_at(factor, point))
}

proof fn in_three_parts(factors: [Factor], point: Point) {
  claim product_at(factors, point)
    == power_part(factors, 1, point)
      .times(geometric_part(factors, point))
      .times(power_part(factors, -1, point))

  if factors.last() is some(last) {
    rest = factors[..factors.size - 1]
    in_three_parts(rest, point)
    (above, geometric, below) =
      (power_part(rest, 1, point), geometric_part(rest, point), power_part(rest, -1, point))
    (power, exponential) = (last.atom.at(point).power(last.degree), exponential_at(last, point))
    (up, down) = if last.degree > 0 { (power, exactly(1)) } else { (exactly(1), power) }
    prove last.at(point) == up.times(exponential).times(down)
    ratio.swap_factors(above.times(geometric), below, up.times(exponential), down)
    ratio.swap_factors(above, geometric, up, exponential)
  }
}

spec fn gathered_at(entry: MapEntry<Fraction, List<Expr>>, point: Point) -> Ratio {
  entry.key.value().power(total_of(entry.value, point).floor())
}

spec fn all_gathered(entries: [MapEntry<Fraction, List<Expr>>], point: Point) -> Ratio {
  totals.product(entries, entry => gathered_at(entry, point))
}

spec fn is_sound(entry: MapEntry<Fraction, List<Expr>>, point: Point) -> Bool {
  entry.key.value() != exactly(0)
    and all_have_values(entry.value, point)
    and total_of(entry.value, point).is_whole()
}

spec fn are_sound(entries: [MapEntry<Fraction, List<Expr>>], point: Point) -> Bool {
  every entry in entries { is_sound(entry, point) }
}

spec fn multiplies_to(
  entries: [MapEntry<Fraction, List<Expr>>],
  value: Ratio,
  point: Point,
) -> Bool {
  are_sound(entries, point) and all_gathered(entries, point) == value
}

proof fn gathers(
  was: [MapEntry<Fraction, List<Expr>>],
  now: [MapEntry<Fraction, List<Expr>>],
  base: Fraction,
  term: Expr,
  point: Point,
) {
  x = meaning(term, point)
  found = map_index(was, base)
  at = if found < 0 { was.size } else { found }

  require are_sound(was, point), has_value(term, point), x.is_whole(), base.value() != exactly(0)
  require at < now.size, now[at].key == base
  require identical(now.without(at), if found < 0 { was } else { was.without(at) })
  require now[at].value == if found < 0 { [term] } else { was[at].value + [term] }

  claim multiplies_to(now, all_gathered(was, point).times(base.value().power(x.floor())), point)

  totals.product_without(now, at, entry => gathered_at(entry, point))
  prove every i in 0..now.size {
    i == at or now[i] == now.without(at)[if i < at { i } else { i - 1 }]
  }

  if found < 0 {
    prove total_of(now[at].value, point) == x
  } else {
    earlier = total_of(was[at].value, point).floor()
    one_more_expr(was[at].value, term)
    prove total_of(now[at].value, point) == exactly(earlier + x.floor())
    ratio.powers_add(base.value(), earlier, x.floor())
    totals.product_without(was, at, entry => gathered_at(entry, point))
    ratio.regroup_product(
      all_gathered(was.without(at), point),
      gathered_at(was[at], point),
      base.value().power(x.floor()),
    )
  }
}

proof fn flips(factor: Factor) {
  claim factor.base.value().reciprocal() != exactly(0)
  claim every point: Point {
    x = factor.atom.at(point)
    if x.is_whole() {
      x.neg().is_whole()
        and factor.base.value().reciprocal().power(x.neg().floor()) == exponential_at(factor, point)
    }
  } by {
    ratio.powers_multiply(factor.base.value(), -1, -factor.atom.at(point).floor())
  }

  ratio.power_of_reciprocal(factor.base.value(), 1)
}

proof fn whole_product(factors: [Factor], point: Point) {
  require every factor in factors {
    factor.atom.at(point).is_whole() and factor.degree >= 0 and factor.base.value() == exactly(1)
  }

  claim product_at(factors, point).is_whole()

  if factors.last() is some(last) {
    rest = factors[..factors.size - 1]
    whole_product(rest, point)
    ratio.whole_power(last.atom.at(point).floor(), last.degree)
    ratio.multiply_wholes(product_at(rest, point).floor(), last.at(point).floor())
  }
}
