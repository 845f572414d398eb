part of powers

spec fn can_raise(monomial: Monomial, times: Int, point: Point) -> Bool {
  monomial.is_defined(point) and (times >= 0 or monomial.at(point) != exactly(0))
}

proof fn raises_next(monomial: Monomial, done: Int, raised: Factor, times: Int) {
  require 0 <= done < monomial.factors.size

  factor = monomial.factors[done]

  require raised.atom == factor.atom, raised.degree == factor.degree * times
  require raised.base.value() == factor.base.value().power(times)

  claim every point: Point {
    if can_raise(monomial, times, point) {
      raised.is_defined(point)
        and product_at(monomial.factors[..done + 1], point).power(times)
          == product_at(monomial.factors[..done], point).power(times).times(raised.at(point))
    }
  } by {
    if can_raise(monomial, times, point) {
      (earlier, later) = (monomial.factors[..done + 1], monomial.factors[done + 1..])
      totals.product_of_join(earlier, later, each => each.at(point))
      ratio.bases_multiply(product_at(monomial.factors[..done], point), factor.at(point), times)
      raises_factor(factor, raised, times, factor.atom.at(point))
    }
  }
}

proof fn raises_factor(factor: Factor, raised: Factor, times: Int, x: Ratio) {
  require raised.degree == factor.degree * times,
    raised.base.value() == factor.base.value().power(times)
  require factor.is_defined_for(x), times >= 0 or factor.of(x) != exactly(0)
  claim raised.is_defined_for(x) and raised.of(x) == factor.of(x).power(times)

  base = factor.base.value()
  if factor.degree > 0 { ratio.power_of_zero(factor.degree) }
  ratio.bases_multiply(x.power(factor.degree), base.power(x.floor()), times)
  ratio.powers_multiply(x, factor.degree, times)
  ratio.powers_multiply(base, x.floor(), times)
}

// The exponent is `rest` plus a whole number, and `product` is the base to the power of that.
spec fn is_partly_raised(
  base: Fraction,
  exponent: Ratio,
  product: Terms,
  rest: Terms,
  point: Point,
) -> Bool {
  used = exponent.minus(rest.at(point))
  rest.is_defined(point)
    and used.is_whole()
    and product.equals(base.value().power(used.floor()), point)
}

// The next term of the exponent can go to either.
proof fn takes_next(
  base: Fraction,
  entries: [MapEntry<Monomial, Fraction>],
  done: Int,
  rest: Terms,
) {
  require base.value() != exactly(0), 0 <= done < entries.size
  claim every point: Point {
    (term, now) = (term_at(entries[done], point), total_at(entries[..done + 1], point))
    used = total_at(entries[..done], point).minus(rest.at(point))
    now.minus(rest.at(point).plus(term)) == used
      and now.minus(rest.at(point)) == used.plus(term)
      and base.value().power(used.floor() + term.floor())
        == base.value().power(used.floor()).times(base.value().power(term.floor()))
  } by {
    (term, was) = (term_at(entries[done], point), total_at(entries[..done], point))
    prove total_at(entries[..done + 1], point) == was.plus(term)
    ratio.swap_terms(was, term, rest.at(point).neg(), exactly(0))
    ratio.subtract_sums(was, term, rest.at(point), term)
    ratio.cancel(was, term)
    ratio.powers_add(base.value(), was.minus(rest.at(point)).floor(), term.floor())
  }
}

proof fn finishes(base: Fraction, exponent: Terms, rest: Terms) {
  require base.value() != exactly(0)
  claim every point: Point {
    (x, left) = (exponent.at(point), rest.at(point))
    used = x.minus(left)
    if x.is_whole() and used.is_whole() {
      left.is_whole()
        and base.value().power(x.floor())
          == base.value().power(used.floor()).times(base.value().power(left.floor()))
    }
  } by {
    (x, left) = (exponent.at(point), rest.at(point))
    ratio.cancel(x, left)
    ratio.cancel(left, x.minus(left))
    ratio.powers_add(base.value(), x.minus(left).floor(), left.floor())
  }
}

proof fn raises_both(a: Terms, b: Terms, exponent: Terms) {
  claim every point: Point {
    (x, y, times) = (a.at(point), b.at(point), exponent.at(point).floor())
    if has_power(x.times(y), exponent.at(point)) {
      x.times(y).power(times) == x.power(times).times(y.power(times))
    }
  } by {
    if has_power(a.at(point).times(b.at(point)), exponent.at(point)) {
      ratio.bases_multiply(a.at(point), b.at(point), exponent.at(point).floor())
    }
  }
}
