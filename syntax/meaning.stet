// What an expression means, for claims. None of this runs.

import ../algebra/point { Point, value_of }
import ../algebra/ratio { Ratio, exactly }
import ./expr { Expr }

// The value, worked out term by term. Where there's none, as in 1/0 or 4^(1/2), this gives a number
// all the same.
pub spec fn meaning(expr: Expr, point: Point) -> Ratio {
  opaque

  decreases (size_of(expr), 0)

  match expr {
    :number(number) => number.value()
    :variable(name) => exactly(value_of(name, point))
    :add(terms) => total_of(terms, point)
    :multiply(factors) => product_of(factors, point)
    :power(base, exponent) => meaning(base, point).power(meaning(exponent, point).floor())
    :floor(inner) => exactly(meaning(inner, point).floor())
    :if_at_most(low, high, body) => {
      slack = meaning(high, point).minus(meaning(low, point))
      if slack.top >= 0 { meaning(body, point) } else { exactly(0) }
    }
    :sum(counter, low, high, body) =>
      sum_of(body, counter, -meaning(low, point).neg().floor(), meaning(high, point).floor(), point)
  }
}

pub spec fn total_of(terms: [Expr], point: Point) -> Ratio {
  decreases (size_of_all(terms), 0)

  last = terms.last() else return exactly(0)
  total_of(terms[..terms.size - 1], point).plus(meaning(last, point))
}

pub spec fn product_of(factors: [Expr], point: Point) -> Ratio {
  decreases (size_of_all(factors), 0)

  last = factors.last() else return exactly(1)
  product_of(factors[..factors.size - 1], point).times(meaning(last, point))
}

pub spec fn sum_of(body: Expr, counter: Str, first: Int, last: Int, point: Point) -> Ratio {
  decreases (size_of(body), max(last - first + 2, 1))

  if last < first { return exactly(0) }
  sum_of(body, counter, first, last - 1, point).plus(meaning(body, point.set(counter, last)))
}

spec fn size_of(expr: Expr) -> Int {
  claim result >= 1

  match expr {
    :number(_) | :variable(_) => 1
    :add(items) | :multiply(items) => 1 + size_of_all(items)
    :power(base, exponent) => 1 + size_of(base) + size_of(exponent)
    :floor(inner) => 1 + size_of(inner)
    :if_at_most(low, high, body) | :sum(_, low, high, body) =>
      1 + size_of(low) + size_of(high) + size_of(body)
  }
}

spec fn size_of_all(items: [Expr]) -> Int {
  claim result >= 0

  last = items.last() else return 0
  size_of_all(items[..items.size - 1]) + size_of(last) + 1
}
