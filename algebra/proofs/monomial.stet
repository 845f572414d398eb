part of monomial

proof fn take_out(factors: [Factor], at: Int, point: Point) {
  require 0 <= at < factors.size
  claim product_at(factors, point)
    == product_at(factors.without(at), point).times(factors[at].at(point))

  totals.product_without(factors, at, factor => factor.at(point))
}

// The factor at one position has had `new` multiplied into it, and can go if that left 1.
spec fn is_merged(was: [Factor], now: [Factor], at: Int, new: Factor, point: Point) -> Bool {
  wanted = product_at(was, point).times(new.at(point))
  0 <= at < now.size
    and all_defined(now, point)
    and product_at(now, point) == wanted
    and if now[at].degree == 0 and now[at].base.value() == exactly(1) {
      product_at(now.without(at), point) == wanted
    } else {
      true
    }
}

proof fn merges(was: [Factor], now: [Factor], at: Int, new: Factor, point: Point) {
  require 0 <= at < was.size, now.size == was.size, identical(now.without(at), was.without(at))
  require was[at].atom == new.atom, now[at].atom == new.atom
  require now[at].is_defined(point), now[at].at(point) == was[at].at(point).times(new.at(point))
  require all_defined(was, point), new.is_defined(point)
  claim is_merged(was, now, at, new, point)

  take_out(was, at, point)
  take_out(now, at, point)
  ratio.regroup_product(product_at(was.without(at), point), was[at].at(point), new.at(point))
  prove every i in 0..now.size {
    i == at or now[i] == now.without(at)[if i < at { i } else { i - 1 }]
  }
}

proof fn one_more(factors: [Factor], new: Factor) {
  claim every point: Point {
    product_at(factors + [new], point) == product_at(factors, point).times(new.at(point))
  }

  prove identical((factors + [new])[..factors.size], factors)
}

proof fn exponents_add(a: Factor, b: Factor, both: Factor, x: Ratio) {
  require both.degree == a.degree + b.degree,
    both.base.value() == a.base.value().times(b.base.value())
  claim if a.is_defined_for(x) and b.is_defined_for(x) { both.of(x) == a.of(x).times(b.of(x)) } by {
    (left, right) = (a.base.value(), b.base.value())
    ratio.powers_add(x, a.degree, b.degree)
    ratio.bases_multiply(left, right, x.floor())
    ratio.swap_factors(
      x.power(a.degree),
      x.power(b.degree),
      left.power(x.floor()),
      right.power(x.floor()),
    )
  }
}
