// What an expression means, for claims. None of this runs.

import ../algebra/point { Point, value_of }
import ../algebra/ratio { Ratio, exactly }
import ../algebra/totals { product, total }
import ./expr { Expr }

// The value, worked out term by term. Where there's none, as in 1/0 or 4^(1/2), this gives a number
// all the same.
pub spec fn meaning(expr: Expr, point: Point) -> Ratio {
  opaque

  decreases (size_of(expr), 0)

  match expr {
    :number(number) => number.value()
    :variable(name) => exactly(value_of(name, point))
    :add(terms) => total_of(terms, point)
    :multiply(factors) => product_of(factors, point)
    :power(base, exponent) => meaning(base, point).power(meaning(exponent, point).floor())
    :floor(inner) => exactly(meaning(inner, point).floor())
    :if_at_most(low, high, body) => {
      slack = meaning(high, point).minus(meaning(low, point))
      if slack.top >= 0 { meaning(body, point) } else { exactly(0) }
    }
    :sum(counter, low, high, body) =>
      sum_of(body, counter, -meaning(low, point).neg().floor(), meaning(high, point).floor(), point)
  }
}

pub spec fn total_of(terms: [Expr], point: Point) -> Ratio {
  decreases (size_of_all(terms), 0)

  last = terms.last() else return exactly(0)
  total_of(terms[..terms.size - 1], point).plus(meaning(last, point))
}

pub spec fn product_of(factors: [Expr], point: Point) -> Ratio {
  decreases (size_of_all(factors), 0)

  last = factors.last() else return exactly(1)
  product_of(factors[..factors.size - 1], point).times(meaning(last, point))
}

pub spec fn sum_of(body: Expr, counter: Str, first: Int, last: Int, point: Point) -> Ratio {
  decreases (size_of(body), max(last - first + 2, 1))

  if last < first { return exactly(0) }
  sum_of(body, counter, first, last - 1, point).plus(meaning(body, point.set(counter, last)))
}

// Some terms were written out, one for each item of a list.
pub proof fn total_written<T: Exact>(terms: [Expr], items: [T], f: fn(T) -> Ratio, point: Point) {
  require terms.size == items.size
  require every i in 0..items.size { meaning(terms[i], point) == f(items[i]) }
  claim total_of(terms, point) == total(items, f)

  if items.size > 0 {
    total_written(terms[..terms.size - 1], items[..items.size - 1], f, point)
  }
}

pub proof fn product_written<T: Exact>(
  factors: [Expr],
  items: [T],
  f: fn(T) -> Ratio,
  point: Point,
) {
  require factors.size == items.size
  require every i in 0..items.size { meaning(factors[i], point) == f(items[i]) }
  claim product_of(factors, point) == product(items, f)

  if items.size > 0 {
    product_written(factors[..factors.size - 1], items[..items.size - 1], f, point)
  }
}

pub proof fn product_of_both(a: [Expr], b: [Expr], point: Point) {
  claim product_of(a + b, point) == product_of(a, point).times(product_of(b, point))

  product_written(a, a, each => meaning(each, point), point)
  product_written(b, b, each => meaning(each, point), point)
  product_written(a + b, a + b, each => meaning(each, point), point)
  totals.product_of_join(a, b, each => meaning(each, point))
}

pub proof fn one_more_expr(exprs: [Expr], new: Expr) {
  claim every point: Point {
    total_of(exprs + [new], point) == total_of(exprs, point).plus(meaning(new, point))
      and product_of(exprs + [new], point) == product_of(exprs, point).times(meaning(new, point))
  }

  prove identical((exprs + [new])[..exprs.size], exprs)
}

spec fn size_of(expr: Expr) -> Int {
  claim result >= 1

  match expr {
    :number(_) | :variable(_) => 1
    :add(items) | :multiply(items) => 1 + size_of_all(items)
    :power(base, exponent) => 1 + size_of(base) + size_of(exponent)
    :floor(inner) => 1 + size_of(inner)
    :if_at_most(low, high, body) | :sum(_, low, high, body) =>
      1 + size_of(low) + size_of(high) + size_of(body)
  }
}

spec fn size_of_all(items: [Expr]) -> Int {
  claim result >= 0

  last = items.last() else return 0
  size_of_all(items[..items.size - 1]) + size_of(last) + 1
}
