part of factored

proof fn is_nonzero(powers: [Power]) {
  claim product_of(powers) != exactly(0)

  if powers.last() is some(last) {
    is_nonzero(powers[..powers.size - 1])
    ratio.power_is_nonzero(last.base.value(), last.exponent.value())
  }
}

proof fn raises_parts(number: Factored, n: Int) {
  (coefficient, powers) = (number.coefficient.value(), product_of(number.powers))

  claim (number.value() == exactly(0)) == (coefficient == exactly(0))
  claim if coefficient != exactly(0) {
    number.value().power(n) == coefficient.power(n).times(powers.power(n))
  }

  is_nonzero(number.powers)
  if coefficient != exactly(0) { ratio.bases_multiply(coefficient, powers, n) }
}

proof fn takes_next(start: Ratio, powers: [Power], done: Int) {
  require 0 <= done < powers.size
  claim start.times(product_of(powers[..done + 1]))
    == start.times(product_of(powers[..done])).times(powers[done].value())
}

proof fn raises_next(start: Ratio, powers: [Power], done: Int, n: Int) {
  require 0 <= done < powers.size

  (base, exponent) = (powers[done].base.value(), powers[done].exponent.value())
  claim start.times(product_of(powers[..done + 1]).power(n))
    == start.times(product_of(powers[..done]).power(n)).times(base.power(exponent * n))

  is_nonzero(powers[..done])
  ratio.power_is_nonzero(base, exponent)
  ratio.bases_multiply(product_of(powers[..done]), base.power(exponent), n)
  ratio.powers_multiply(base, exponent, n)
}

proof fn splits(power: Power, factor: Ratio, count: Int) {
  require factor != exactly(0)

  (base, n, inverse) = (power.base.value(), power.exponent.value(), factor.power(-count))
  claim inverse != exactly(0)
  claim factor.power(count * n).times(base.times(inverse).power(n)) == power.value()

  ratio.power_is_nonzero(factor, -count)
  ratio.bases_multiply(base, inverse, n)
  ratio.powers_multiply(factor, -count, n)
  ratio.powers_add(factor, -count * n, count * n)
  ratio.regroup_product(base.power(n), inverse.power(n), factor.power(count * n))
}

proof fn regroups(start: Ratio, a: Power, a_rest: Power, b: Power, b_rest: Power, both: Power) {
  require a.base.value() == both.base.value(), b.base.value() == both.base.value()
  require both.exponent.value() == a.exponent.value() + b.exponent.value()
  claim start.times(both.value()).times(a_rest.value()).times(b_rest.value())
    == start.times(a.value().times(a_rest.value())).times(b.value().times(b_rest.value()))

  ratio.powers_add(both.base.value(), a.exponent.value(), b.exponent.value())
  ratio.swap_factors(a.value(), b.value(), a_rest.value(), b_rest.value())
}

proof fn combines(a: Factored, b: Ratio, multiple: Ratio) {
  powers = product_of(a.powers)

  require multiple == b.times(powers.power(-1))

  claim a.coefficient.value().plus(multiple).times(powers) == a.value().plus(b)

  is_nonzero(a.powers)
  ratio.powers_add(powers, -1, 1)
  ratio.regroup_product(b, powers.power(-1), powers)
  ratio.distribute(a.coefficient.value(), multiple, powers)
}
