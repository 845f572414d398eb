part of summation

spec fn Summer.wanted(self, monomial: Monomial, ends: Ends, point: Point) -> Ratio {
  monomial_sum(monomial, @counter, ends.before.at(point), ends.last.at(point), point)
}

// Terms are summed a group at a time.

spec fn groups_sum(
  groups: [MapEntry<Monomial, Terms>],
  counter: Str,
  ends: Ends,
  point: Point,
) -> Ratio {
  series(
    ends.before.at(point),
    ends.last.at(point),
    i => total_of_groups(groups, point, point.set(counter, i)),
  )
}

proof fn no_groups(groups: [MapEntry<Monomial, Terms>], counter: Str, ends: Ends, point: Point) {
  require groups.size == 0
  claim groups_sum(groups, counter, ends, point) == exactly(0)

  all_zero(
    ends.before.at(point),
    ends.last.at(point),
    i => total_of_groups(groups, point, point.set(counter, i)),
  )
}

proof fn all_groups(terms: Terms, groups: [MapEntry<Monomial, Terms>], counter: Str, ends: Ends) {
  require every outer: Point {
    every inner: Point {
      if are_alike(outer, inner, counter) {
        total_of_groups(groups, outer, inner) == terms.at(inner)
      }
    }
  }

  claim every point: Point { groups_sum(groups[..0], counter, ends, point) == exactly(0) } by {
    no_groups(groups[..0], counter, ends, point)
  }

  claim every point: Point {
    groups_sum(groups, counter, ends, point)
      == terms_sum(terms, counter, ends.before.at(point), ends.last.at(point), point)
  } by {
    same_terms(
      ends.before.at(point),
      ends.last.at(point),
      i => total_of_groups(groups, point, point.set(counter, i)),
      i => terms.at(point.set(counter, i)),
    )
  }
}

proof fn next_group(
  earlier: [MapEntry<Monomial, Terms>],
  so_far: [MapEntry<Monomial, Terms>],
  new: MapEntry<Monomial, Terms>,
  counter: Str,
  ends: Ends,
) {
  require identical(so_far, earlier + [new])
  claim every point: Point {
    total = monomial_sum(new.key, counter, ends.before.at(point), ends.last.at(point), point)
    groups_sum(so_far, counter, ends, point)
      == groups_sum(earlier, counter, ends, point).plus(total.times(new.value.at(point)))
  } by {
    one_group(earlier, so_far, new.key, new.value, counter, ends, point)
  }
}

proof fn one_group(
  earlier: [MapEntry<Monomial, Terms>],
  so_far: [MapEntry<Monomial, Terms>],
  monomial: Monomial,
  fixed: Terms,
  counter: Str,
  ends: Ends,
  point: Point,
) {
  require identical(so_far, earlier + [MapEntry { key: monomial, value: fixed }])

  total = monomial_sum(monomial, counter, ends.before.at(point), ends.last.at(point), point)
  claim groups_sum(so_far, counter, ends, point)
    == groups_sum(earlier, counter, ends, point).plus(total.times(fixed.at(point)))

  is_linear(
    ends.before.at(point),
    ends.last.at(point),
    i => total_of_groups(so_far, point, point.set(counter, i)),
    i => total_of_groups(earlier, point, point.set(counter, i)),
    i => monomial.at(point.set(counter, i)),
    fixed.at(point),
  )
}

// A monomial is a power of the counter, times its floors.

spec fn Floor.is_of(self, counter: Str) -> Bool {
  every point: Point {
    top = @slope.value() * value_of(counter, point) + @offset.at(point)
    @factor.atom.at(point) == exactly(top.floor_div(@divisor.value()))
  }
}

// The product only matters where there's at most one floor.
spec fn are_parts(factors: [Factor], counter: Str, plain: Factor, floors: [Floor]) -> Bool {
  plain.degree >= 0 and (every floor in floors { floor.is_of(counter) }) and every point: Point {
    rest = if floors.first() is some(floor) { floor.factor.at(point) } else { exactly(1) }
    floors.size > 1
      or product_at(factors, point) == plain.of(exactly(value_of(counter, point))).times(rest)
  }
}

proof fn adds_power(
  factors: [Factor],
  done: Int,
  counter: Str,
  was: Factor,
  now: Factor,
  floors: [Floor],
) {
  require 0 <= done < factors.size,
    are_parts(factors[..done], counter, was, floors),
    now.degree >= 0
  require factors[done].atom is :variable(own) and own == counter
  require every point: Point {
    x = exactly(value_of(counter, point))
    now.of(x) == was.of(x).times(factors[done].of(x))
  }

  claim are_parts(factors[..done + 1], counter, now, floors)

  prove every point: Point {
    rest = if floors.first() is some(floor) { floor.factor.at(point) } else { exactly(1) }
    floors.size > 1
      or product_at(factors[..done + 1], point)
        == now.of(exactly(value_of(counter, point))).times(rest)
  } by {
    rest = if floors.first() is some(floor) { floor.factor.at(point) } else { exactly(1) }
    ratio.swap_factors(
      was.of(exactly(value_of(counter, point))),
      rest,
      factors[done].at(point),
      exactly(1),
    )
  }
}

proof fn adds_floor(
  factors: [Factor],
  done: Int,
  counter: Str,
  plain: Factor,
  floors: [Floor],
  new: Floor,
) {
  require 0 <= done < factors.size, are_parts(factors[..done], counter, plain, floors)
  require new.factor == factors[done], new.is_of(counter)
  claim are_parts(factors[..done + 1], counter, plain, floors + [new])
}

// A power of the counter has a running total.

proof fn next_coefficient(numerators: [Integer], done: Int, last: Quotient) {
  require 0 <= done < numerators.size
  claim every point: Point {
    x = last.at(point)
    exactly(value_at(numerators[..done], x))
        .times(exactly(x))
        .plus(exactly(numerators[done].value()))
      == exactly(value_at(numerators[..done + 1], x))
  } by {
    ratio.multiply_wholes(value_at(numerators[..done], last.at(point)), last.at(point))
  }
}

proof fn scales(powers: PowerSum, x: Int) {
  (top, bottom) = (value_at(powers.polynomial.numerators, x), powers.polynomial.denominator.value())
  geometric = powers.factor.base.value().power(x)
  claim exactly(top).times(geometric.times(over(1, bottom))) == powers.at(x)

  ratio.own_parts(exactly(top))
  ratio.multiply_fractions(top, 1, 1, bottom)
}

proof fn grows_by_its_term(powers: PowerSum, i: Number) {
  x = i.value
  claim powers.at(x) == powers.at(x - 1).plus(powers.factor.of(exactly(x)))

  (base, d) = (powers.factor.base.value(), powers.polynomial.denominator.value())
  (a, b) = (powers.factor.base.numerator.value(), powers.factor.base.denominator.value())
  (now, was) =
    (value_at(powers.polynomial.numerators, x), value_at(powers.polynomial.numerators, x - 1))
  power = x.power(powers.factor.degree)
  clears_fractions(a, b, d, now, was, power)
  ratio.own_parts(exactly(x))
  ratio.raise_fraction(x, 1, powers.factor.degree)
  ratio.power_of_one(powers.factor.degree)
  ratio.powers_add(base, 1, x - 1)
  ratio.distribute(over(was, d), over(power, 1).times(base), base.power(x - 1))
  ratio.regroup_product(over(now, d), base, base.power(x - 1))
  ratio.regroup_product(over(power, 1), base, base.power(x - 1))
}

proof fn clears_fractions(a: Int, b: Int, d: Int, now: Int, was: Int, power: Int) {
  require b != 0, d != 0, a * now - b * was == a * d * power
  claim over(now, d).times(over(a, b)) == over(was, d).plus(over(power, 1).times(over(a, b)))

  ratio.multiply_fractions(now, d, a, b)
  ratio.add_fractions(was, d, power * a, b)
}

proof fn sums_powers(summer: Summer, monomial: Monomial, powers: PowerSum, ends: Ends) {
  require are_parts(monomial.factors, summer.counter, powers.factor, [])
  claim every point: Point {
    summer.wanted(monomial, ends, point)
      == powers.at(ends.last.at(point)).minus(powers.at(ends.before.at(point)))
  } by {
    prove every i: Number {
      powers.at(i.value)
        == powers.at(i.value - 1).plus(monomial.at(point.set(summer.counter, i.value)))
    } by {
      grows_by_its_term(powers, i)
    }

    telescopes(
      ends.before.at(point),
      ends.last.at(point),
      i => monomial.at(point.set(summer.counter, i)),
      i => powers.at(i),
    )
  }
}

// Summation by parts, in the terms of the comment on `total_by_parts`.

spec fn Floor.rising_offset_at(self, point: Point) -> Int {
  if @slope.value() < 0 { @divisor.value() - 1 - @offset.at(point) } else { @offset.at(point) }
}

spec fn Floor.step_at(self, q: Int) -> Ratio {
  @factor.of(exactly(if @slope.value() < 0 { -q } else { q }))
}

spec data Parts { powers: PowerSum, floor: Floor, offset: Int }

spec fn Parts.of(powers: PowerSum, floor: Floor, point: Point) -> Parts {
  Parts { powers, floor, offset: floor.rising_offset_at(point) }
}

spec fn Parts.step(self, i: Int) -> Int { (i + @offset).floor_div(@floor.divisor.value()) }

spec fn Parts.term(self, i: Int) -> Ratio {
  @powers.factor.of(exactly(i)).times(@floor.step_at(@step(i)))
}

spec fn Parts.sum(self, before: Int, last: Int) -> Ratio { series(before, last, i => @term(i)) }

spec fn Parts.product(self, i: Int) -> Ratio { @powers.at(i).times(@floor.step_at(@step(i))) }

spec fn Parts.correction(self, q: Int) -> Ratio {
  rise = @floor.step_at(q).minus(@floor.step_at(q - 1))
  @powers.at(@floor.divisor.value() * q - @offset - 1).times(rise)
}

spec fn Parts.corrections(self, before: Int, last: Int) -> Ratio {
  series(@step(before), @step(last), q => @correction(q))
}

spec fn Parts.running(self, before: Int, i: Int) -> Ratio {
  @product(i).minus(@corrections(before, i))
}

proof fn has_two_parts(
  summer: Summer,
  monomial: Monomial,
  powers: PowerSum,
  floor: Floor,
  ends: Ends,
) {
  require are_parts(monomial.factors, summer.counter, powers.factor, [floor])
  require floor.slope.value() == 1 or floor.slope.value() == -1
  require floor.offset.ignores(summer.counter)
  claim every point: Point {
    summer.wanted(monomial, ends, point)
      == Parts.of(powers, floor, point).sum(ends.before.at(point), ends.last.at(point))
  } by {
    (parts, before, last) =
      (Parts.of(powers, floor, point), ends.before.at(point), ends.last.at(point))
    prove every i in min(before, last) + 1..=max(before, last) {
      monomial.at(point.set(summer.counter, i)) == parts.term(i)
    } by {
      floor_at(powers, floor, summer.counter, i, point)
    }

    same_terms(before, last, i => monomial.at(point.set(summer.counter, i)), i => parts.term(i))
  }
}

proof fn floor_at(powers: PowerSum, floor: Floor, counter: Str, i: Int, point: Point) {
  require floor.is_of(counter), floor.slope.value() == 1 or floor.slope.value() == -1
  require floor.offset.ignores(counter)
  claim floor.factor.at(point.set(counter, i))
    == floor.step_at(Parts.of(powers, floor, point).step(i))

  prove floor.offset.at(point.set(counter, i)) == floor.offset.at(point)

  rounding.negates(floor.offset.at(point) - i, floor.divisor.value())
}

proof fn one_step(parts: Parts, before: Int, i: Number) {
  x = i.value
  claim parts.running(before, x) == parts.running(before, x - 1).plus(parts.term(x))

  (q, was, f) = (parts.step(x), parts.powers.at(x - 1), parts.powers.factor.of(exactly(x)))
  (g, earlier) = (parts.floor.step_at(q), parts.floor.step_at(parts.step(x - 1)))
  extra = was.times(g.minus(earlier))
  grows_by_its_term(parts.powers, i)
  rounding.steps_up(x + parts.offset, parts.floor.divisor.value())
  last_term(parts.step(before), q, k => parts.correction(k))
  ratio.cancel(g, g)
  prove parts.corrections(before, x) == parts.corrections(before, x - 1).plus(extra)
  product_rule(was, f, g, earlier, parts.corrections(before, x - 1))
}

proof fn product_rule(was: Ratio, f: Ratio, g: Ratio, earlier: Ratio, rest: Ratio) {
  extra = was.times(g.minus(earlier))
  claim was.plus(f).times(g).minus(rest.plus(extra))
    == was.times(earlier).minus(rest).plus(f.times(g))

  ratio.cancel(g, earlier)
  ratio.distribute(g.minus(earlier), earlier, was)
  ratio.distribute(was, f, g)
  ratio.subtract_sums(was.times(earlier).plus(f.times(g)), extra, rest, extra)
  ratio.cancel(extra, extra)
}

proof fn by_parts(parts: Parts, before: Int, last: Int) {
  claim parts.sum(before, last)
    == parts.product(last).minus(parts.product(before)).minus(parts.corrections(before, last))

  prove every i: Number {
    parts.running(before, i.value) == parts.running(before, i.value - 1).plus(parts.term(i.value))
  } by {
    one_step(parts, before, i)
  }

  telescopes(before, last, i => parts.term(i), i => parts.running(before, i))
  ratio.swap_terms(
    parts.product(last),
    parts.corrections(before, last).neg(),
    parts.product(before).neg(),
    exactly(0),
  )
}

proof fn sums_by_parts(
  powers: PowerSum,
  floor: Floor,
  correction: Terms,
  counter: Str,
  ends: Ends,
) {
  require floor.offset.ignores(counter)
  require every point: Point {
    correction.at(point) == Parts.of(powers, floor, point).correction(value_of(counter, point))
  }

  claim every point: Point {
    (parts, before, last) =
      (Parts.of(powers, floor, point), ends.before.at(point), ends.last.at(point))
    corrections = terms_sum(correction, counter, parts.step(before), parts.step(last), point)
    parts.sum(before, last) == parts.product(last).minus(parts.product(before)).minus(corrections)
  } by {
    (parts, before, last) =
      (Parts.of(powers, floor, point), ends.before.at(point), ends.last.at(point))
    by_parts(parts, before, last)
    (low, high) = (parts.step(before), parts.step(last))
    prove every q in min(low, high) + 1..=max(low, high) {
      correction.at(point.set(counter, q)) == parts.correction(q)
    } by {
      prove floor.offset.at(point.set(counter, q)) == floor.offset.at(point)
    }

    same_terms(low, high, i => correction.at(point.set(counter, i)), q => parts.correction(q))
  }
}

// Each number has one remainder.

spec fn if_below(
  monomial: Monomial,
  counter: Str,
  period: Int,
  limit: Int,
  i: Int,
  point: Point,
) -> Ratio {
  if period > 0 and i.floor_mod(period) < limit {
    monomial.at(point.set(counter, i))
  } else {
    exactly(0)
  }
}

// The sum of the terms whose remainders are below the limit.
spec fn remainders_sum(
  monomial: Monomial,
  counter: Str,
  period: Int,
  limit: Int,
  ends: Ends,
  point: Point,
) -> Ratio {
  series(
    ends.before.at(point),
    ends.last.at(point),
    i => if_below(monomial, counter, period, limit, i, point),
  )
}

proof fn at_the_limits(
  monomial: Monomial,
  counter: Str,
  period: Int,
  limit: Int,
  ends: Ends,
  point: Point,
) {
  require period > 0, limit == 0 or limit == period

  (before, last) = (ends.before.at(point), ends.last.at(point))
  claim remainders_sum(monomial, counter, period, limit, ends, point)
    == if limit == 0 { exactly(0) } else { monomial_sum(monomial, counter, before, last, point) }

  if limit == 0 {
    all_zero(before, last, i => if_below(monomial, counter, period, limit, i, point))
  } else {
    same_terms(
      before,
      last,
      i => if_below(monomial, counter, period, limit, i, point),
      i => monomial.at(point.set(counter, i)),
    )
  }
}

proof fn all_remainders(summer: Summer, monomial: Monomial, period: Int, ends: Ends) {
  require period > 0

  counter = summer.counter
  claim every point: Point {
    remainders_sum(monomial, counter, period, 0, ends, point) == exactly(0)
  }

  claim every point: Point {
    remainders_sum(monomial, counter, period, period, ends, point)
      == summer.wanted(monomial, ends, point)
  } by {
    at_the_limits(monomial, counter, period, period, ends, point)
  }
}

proof fn next_remainder(
  monomial: Monomial,
  terms: Terms,
  replacement: Index,
  counter: Str,
  period: Int,
  remainder: Int,
  ends: Ends,
) {
  require 0 <= remainder < period
  require every point: Point {
    replacement.at(point) == period * value_of(counter, point) + remainder
  }

  require every point: Point {
    every moved: Point {
      if is_moved(point, moved, counter, replacement) { terms.equals(monomial.at(moved), point) }
    }
  }

  claim every point: Point { terms.is_defined(point) } by {
    prove is_moved(point, point.set(counter, replacement.at(point)), counter, replacement)
  }

  claim every point: Point {
    (low, high) = (
      (ends.before.at(point) - remainder).floor_div(period),
      (ends.last.at(point) - remainder).floor_div(period),
    )
    remainders_sum(monomial, counter, period, remainder + 1, ends, point)
      == remainders_sum(monomial, counter, period, remainder, ends, point)
        .plus(terms_sum(terms, counter, low, high, point))
  } by {
    prove every k: Number {
      terms.at(point.set(counter, k.value))
        == monomial.at(point.set(counter, period * k.value + remainder))
    } by {
      prove is_moved(
        point.set(counter, k.value),
        point.set(counter, period * k.value + remainder),
        counter,
        replacement,
      )
    }

    one_remainder(
      monomial,
      terms,
      counter,
      period,
      remainder,
      remainder + 1,
      ends.before.at(point),
      ends.last.at(point),
      point,
    )
  }
}

proof fn one_remainder(
  monomial: Monomial,
  terms: Terms,
  counter: Str,
  period: Int,
  remainder: Int,
  next: Int,
  before: Int,
  last: Int,
  point: Point,
) {
  require 0 <= remainder < period
  require every k: Number {
    terms.at(point.set(counter, k.value))
      == monomial.at(point.set(counter, period * k.value + remainder))
  }

  decreases max(last - before, before - last)

  require next == remainder + 1

  low = (before - remainder).floor_div(period)
  claim series(before, last, i => if_below(monomial, counter, period, next, i, point))
    == series(before, last, i => if_below(monomial, counter, period, remainder, i, point))
      .plus(terms_sum(terms, counter, low, (last - remainder).floor_div(period), point))

  if last == before { return }
  x = if last > before { last } else { last + 1 }
  one_remainder(
    monomial,
    terms,
    counter,
    period,
    remainder,
    next,
    before,
    if last > before { last - 1 } else { last + 1 },
    point,
  )
  k = Number { value: (x - remainder).floor_div(period) }
  new = if x.floor_mod(period) == remainder {
    monomial.at(point.set(counter, x))
  } else {
    exactly(0)
  }

  (known, term) = (
    terms_sum(terms, counter, low, (x - 1 - remainder).floor_div(period), point),
    if_below(monomial, counter, period, remainder, x, point),
  )
  prove terms_sum(terms, counter, low, k.value, point) == known.plus(new) by {
    rounding.steps_up(x - remainder, period)
    rounding.has_remainder(x, remainder, period)
    last_term(low, k.value, i => terms.at(point.set(counter, i)))
  }

  prove if_below(monomial, counter, period, remainder + 1, x, point) == term.plus(new)
  last_term(before, x, i => if_below(monomial, counter, period, remainder, i, point))
  earlier = series(before, x - 1, i => if_below(monomial, counter, period, remainder, i, point))
  ratio.cancel(earlier.plus(known), term.plus(new))
}
