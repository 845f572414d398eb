// What an expression means, for claims. None of this runs.

import ../algebra/point { Point, are_alike, value_of }
import ../algebra/ratio { Ratio, exactly }
import ../algebra/totals { product, total }
import ./expr { Expr, Test }
import ./walk { Walk, is_step }

// The value, worked out term by term. Where there's none, as in 1/0 or 4^(1/2), this gives a number
// all the same.
pub spec fn meaning(expr: Expr, point: Point) -> Ratio {
  opaque

  decreases (size_of(expr), 0)

  match expr {
    :number(number) => number.value()
    :variable(name) => exactly(value_of(name, point))
    :add(terms) => total_of(terms, point)
    :multiply(factors) => product_of(factors, point)
    :power(base, exponent) => meaning(base, point).power(meaning(exponent, point).floor())
    :floor(inner) => exactly(meaning(inner, point).floor())
    :ceil(inner) => exactly(meaning(inner, point).ceil())
    :mod(a, b) => meaning(a, point).mod(meaning(b, point))
    :min(a, b) => meaning(a, point).min(meaning(b, point))
    :max(a, b) => meaning(a, point).max(meaning(b, point))
    :if_at_most(low, high, body) => {
      holds = meaning(low, point).is_at_most(meaning(high, point))
      if holds { meaning(body, point) } else { exactly(0) }
    }
    :sum(counter, low, high, body) =>
      sum_of(body, counter, -meaning(low, point).neg().floor(), meaning(high, point).floor(), point)
    :stepped_sum(counter, start, end, step, body) => {
      walk = Walk.of(meaning(start, point), meaning(end, point), meaning(step, point))
      sum_along(body, counter, walk, walk.count(), point)
    }
    :if_else(test, a, b) => if is_true(test, point) { meaning(a, point) } else { meaning(b, point) }
  }
}

pub spec fn is_true(test: Test, point: Point) -> Bool {
  decreases (size_of_test(test), 0)

  match test {
    :compare(a, comparison, b) => comparison.holds(meaning(a, point), meaning(b, point))
    :both(a, b) => is_true(a, point) and is_true(b, point)
    :either(a, b) => is_true(a, point) or is_true(b, point)
  }
}

pub spec fn total_of(terms: [Expr], point: Point) -> Ratio {
  decreases (size_of_all(terms), 0)

  last = terms.last() else return exactly(0)
  total_of(terms[..terms.size - 1], point).plus(meaning(last, point))
}

pub spec fn product_of(factors: [Expr], point: Point) -> Ratio {
  decreases (size_of_all(factors), 0)

  last = factors.last() else return exactly(1)
  product_of(factors[..factors.size - 1], point).times(meaning(last, point))
}

pub spec fn sum_of(body: Expr, counter: Str, first: Int, last: Int, point: Point) -> Ratio {
  decreases (size_of(body), max(last - first + 2, 1))

  if last < first { return exactly(0) }
  sum_of(body, counter, first, last - 1, point).plus(meaning(body, point.set(counter, last)))
}

// The sum of a walk's first `count` terms.
pub spec fn sum_along(body: Expr, counter: Str, walk: Walk, count: Int, point: Point) -> Ratio {
  decreases (size_of(body), max(count + 1, 1))

  if count <= 0 { return exactly(0) }
  sum_along(body, counter, walk, count - 1, point)
    .plus(meaning(body, point.set(counter, walk.after(count - 1))))
}

// Whether working it out term by term never divides by zero, or meets a fractional exponent or a
// step that's zero or fractional.
pub spec fn has_value(expr: Expr, point: Point) -> Bool {
  opaque

  decreases (size_of(expr), 0)

  match expr {
    :number(_) | :variable(_) => true
    :add(items) | :multiply(items) => all_have_values(items, point)
    :power(base, exponent) => has_value(base, point)
      and has_value(exponent, point)
      and has_power(meaning(base, point), meaning(exponent, point))
    :floor(inner) | :ceil(inner) => has_value(inner, point)
    :min(a, b) | :max(a, b) => has_value(a, point) and has_value(b, point)
    :mod(a, b) => has_value(a, point) and has_value(b, point) and meaning(b, point) != exactly(0)
    :if_at_most(low, high, body) => has_value(low, point)
      and has_value(high, point)
      and (not meaning(low, point).is_at_most(meaning(high, point)) or has_value(body, point))
    :sum(counter, low, high, body) => {
      (first, last) = (-meaning(low, point).neg().floor(), meaning(high, point).floor())
      has_value(low, point)
        and has_value(high, point)
        and has_terms(body, counter, first, last, point)
    }
    :stepped_sum(counter, start, end, step, body) => {
      walk = Walk.of(meaning(start, point), meaning(end, point), meaning(step, point))
      has_value(start, point)
        and has_value(end, point)
        and has_value(step, point)
        and is_step(meaning(step, point))
        and has_terms_along(body, counter, walk, walk.count(), point)
    }
    :if_else(test, a, b) => has_answer(test, point)
      and if is_true(test, point) { has_value(a, point) } else { has_value(b, point) }
  }
}

// A test goes from left to right, and stops once its answer is known.
pub spec fn has_answer(test: Test, point: Point) -> Bool {
  decreases (size_of_test(test), 0)

  match test {
    :compare(a, _, b) => has_value(a, point) and has_value(b, point)
    :both(a, b) => has_answer(a, point) and (not is_true(a, point) or has_answer(b, point))
    :either(a, b) => has_answer(a, point) and (is_true(a, point) or has_answer(b, point))
  }
}

pub spec fn has_power(base: Ratio, exponent: Ratio) -> Bool {
  exponent.is_whole() and (base != exactly(0) or exponent.floor() >= 0)
}

pub spec fn all_have_values(items: [Expr], point: Point) -> Bool {
  decreases (size_of_all(items), 0)

  claim result == every item in items { has_value(item, point) }

  last = items.last() else return true
  all_have_values(items[..items.size - 1], point) and has_value(last, point)
}

pub spec fn has_terms(body: Expr, counter: Str, first: Int, last: Int, point: Point) -> Bool {
  decreases (size_of(body), max(last - first + 2, 1))

  last < first
    or (has_terms(body, counter, first, last - 1, point)
      and has_value(body, point.set(counter, last)))
}

pub spec fn has_terms_along(
  body: Expr,
  counter: Str,
  walk: Walk,
  count: Int,
  point: Point,
) -> Bool {
  decreases (size_of(body), max(count + 1, 1))

  count <= 0
    or (has_terms_along(body, counter, walk, count - 1, point)
      and has_value(body, point.set(counter, walk.after(count - 1))))
}

pub proof fn each_step(body: Expr, counter: Str, walk: Walk, count: Int, point: Point) {
  decreases count
  claim has_terms_along(body, counter, walk, count, point)
    == every steps in 0..count { has_value(body, point.set(counter, walk.after(steps))) }

  if count > 0 { each_step(body, counter, walk, count - 1, point) }
}

// A step of 1 is the same as none.
pub proof fn steps_by_one(body: Expr, counter: Str, walk: Walk, count: Int, point: Point) {
  require walk.step == 1
  decreases count

  last = walk.first + count - 1
  claim sum_along(body, counter, walk, count, point)
    == sum_of(body, counter, walk.first, last, point)
  claim has_terms_along(body, counter, walk, count, point)
    == has_terms(body, counter, walk.first, last, point)

  if count > 0 { steps_by_one(body, counter, walk, count - 1, point) }
}

pub proof fn each_term(body: Expr, counter: Str, first: Int, last: Int, point: Point) {
  decreases last - first + 1
  claim has_terms(body, counter, first, last, point)
    == every i in first..=last { has_value(body, point.set(counter, i)) }

  if last >= first { each_term(body, counter, first, last - 1, point) }
}

// Whether the name appears, other than as the counter of a sum around it.
pub spec fn is_free(name: Str, expr: Expr) -> Bool {
  match expr {
    :number(_) => false
    :variable(own) => own == name
    :add(items) | :multiply(items) => items.count(item => is_free(name, item)) > 0
    :power(a, b) | :mod(a, b) | :min(a, b) | :max(a, b) => is_free(name, a) or is_free(name, b)
    :floor(inner) | :ceil(inner) => is_free(name, inner)
    :if_at_most(low, high, body) => is_free(name, low) or is_free(name, high) or is_free(name, body)
    :sum(counter, low, high, body) =>
      is_free(name, low) or is_free(name, high) or (counter != name and is_free(name, body))
    :stepped_sum(counter, start, end, step, body) => is_free(name, start)
      or is_free(name, end)
      or is_free(name, step)
      or (counter != name and is_free(name, body))
    :if_else(test, a, b) => is_free_in_test(name, test) or is_free(name, a) or is_free(name, b)
  }
}

pub spec fn is_free_in_test(name: Str, test: Test) -> Bool {
  match test {
    :compare(a, _, b) => is_free(name, a) or is_free(name, b)
    :both(a, b) | :either(a, b) => is_free_in_test(name, a) or is_free_in_test(name, b)
  }
}

// An expression's value only depends on the names that are free in it.
pub proof fn same_meaning(expr: Expr, name: Str, a: Point, b: Point) {
  require are_alike(a, b, name), not is_free(name, expr) or value_of(name, a) == value_of(name, b)
  decreases (size_of(expr), 0)
  claim meaning(expr, a) == meaning(expr, b) and has_value(expr, a) == has_value(expr, b)

  if expr is :add(items) | :multiply(items) { same_items(items, name, a, b) }
  if expr is :floor(inner) | :ceil(inner) { same_meaning(inner, name, a, b) }
  if expr is :power(left, right)
      | :mod(left, right)
      | :min(left, right)
      | :max(left, right)
      | :if_at_most(left, right, _)
      | :sum(_, left, right, _)
      | :if_else(_, left, right) {
    same_meaning(left, name, a, b)
    same_meaning(right, name, a, b)
  }

  if expr is :if_at_most(_, _, body) { same_meaning(body, name, a, b) }
  if expr is :sum(counter, low, high, body) {
    same_sum(body, counter, -meaning(low, a).neg().floor(), meaning(high, a).floor(), name, a, b)
  }

  if expr is :stepped_sum(counter, start, end, step, body) {
    same_meaning(start, name, a, b)
    same_meaning(end, name, a, b)
    same_meaning(step, name, a, b)
    walk = Walk.of(meaning(start, a), meaning(end, a), meaning(step, a))
    same_walk(body, counter, walk, walk.count(), name, a, b)
  }

  if expr is :if_else(test, _, _) { same_answer(test, name, a, b) }
}

proof fn same_answer(test: Test, name: Str, a: Point, b: Point) {
  require are_alike(a, b, name)
  require not is_free_in_test(name, test) or value_of(name, a) == value_of(name, b)
  decreases (size_of_test(test), 0)
  claim is_true(test, a) == is_true(test, b) and has_answer(test, a) == has_answer(test, b)

  // Neither side of a comparison changes.
  if test is :compare(left, _, right) {
    same_meaning(left, name, a, b)
    same_meaning(right, name, a, b)
  }

  if test is :both(left, right) | :either(left, right) {
    same_answer(left, name, a, b)
    same_answer(right, name, a, b)
  }
}

proof fn same_items(items: [Expr], name: Str, a: Point, b: Point) {
  require are_alike(a, b, name)
  require items.count(item => is_free(name, item)) == 0 or value_of(name, a) == value_of(name, b)
  decreases (size_of_all(items), 0)
  claim total_of(items, a) == total_of(items, b) and product_of(items, a) == product_of(items, b)
  claim all_have_values(items, a) == all_have_values(items, b)

  if items.last() is some(last) {
    same_items(items[..items.size - 1], name, a, b)
    same_meaning(last, name, a, b)
  }
}

proof fn same_sum(body: Expr, counter: Str, first: Int, last: Int, name: Str, a: Point, b: Point) {
  require are_alike(a, b, name)
  require counter == name or not is_free(name, body) or value_of(name, a) == value_of(name, b)
  decreases (size_of(body), max(last - first + 2, 1))
  claim sum_of(body, counter, first, last, a) == sum_of(body, counter, first, last, b)
  claim has_terms(body, counter, first, last, a) == has_terms(body, counter, first, last, b)

  if last >= first {
    same_sum(body, counter, first, last - 1, name, a, b)
    same_meaning(body, name, a.set(counter, last), b.set(counter, last))
  }
}

proof fn same_walk(
  body: Expr,
  counter: Str,
  walk: Walk,
  count: Int,
  name: Str,
  a: Point,
  b: Point,
) {
  require are_alike(a, b, name)
  require counter == name or not is_free(name, body) or value_of(name, a) == value_of(name, b)
  decreases (size_of(body), max(count + 1, 1))
  claim sum_along(body, counter, walk, count, a) == sum_along(body, counter, walk, count, b)
  claim has_terms_along(body, counter, walk, count, a)
    == has_terms_along(body, counter, walk, count, b)

  if count > 0 {
    last = walk.after(count - 1)
    same_walk(body, counter, walk, count - 1, name, a, b)
    same_meaning(body, name, a.set(counter, last), b.set(counter, last))
  }
}

// Some terms were written out, one for each item of a list.
pub proof fn total_written<T: Exact>(terms: [Expr], items: [T], f: fn(T) -> Ratio, point: Point) {
  require terms.size == items.size
  require every i in 0..items.size { meaning(terms[i], point) == f(items[i]) }
  claim total_of(terms, point) == total(items, f)

  if items.size > 0 {
    total_written(terms[..terms.size - 1], items[..items.size - 1], f, point)
  }
}

pub proof fn product_written<T: Exact>(
  factors: [Expr],
  items: [T],
  f: fn(T) -> Ratio,
  point: Point,
) {
  require factors.size == items.size
  require every i in 0..items.size { meaning(factors[i], point) == f(items[i]) }
  claim product_of(factors, point) == product(items, f)

  if items.size > 0 {
    product_written(factors[..factors.size - 1], items[..items.size - 1], f, point)
  }
}

pub proof fn product_of_both(a: [Expr], b: [Expr], point: Point) {
  claim product_of(a + b, point) == product_of(a, point).times(product_of(b, point))

  product_written(a, a, each => meaning(each, point), point)
  product_written(b, b, each => meaning(each, point), point)
  product_written(a + b, a + b, each => meaning(each, point), point)
  totals.product_of_join(a, b, each => meaning(each, point))
}

pub proof fn take_out_expr(exprs: [Expr], at: Int) {
  require 0 <= at < exprs.size
  claim every point: Point {
    total_of(exprs, point) == total_of(exprs.without(at), point).plus(meaning(exprs[at], point))
  } by {
    total_written(exprs, exprs, each => meaning(each, point), point)
    total_written(exprs.without(at), exprs.without(at), each => meaning(each, point), point)
    totals.total_without(exprs, at, each => meaning(each, point))
  }

  claim every point: Point {
    product_of(exprs, point)
      == product_of(exprs.without(at), point).times(meaning(exprs[at], point))
  } by {
    product_written(exprs, exprs, each => meaning(each, point), point)
    product_written(exprs.without(at), exprs.without(at), each => meaning(each, point), point)
    totals.product_without(exprs, at, each => meaning(each, point))
  }
}

pub proof fn one_more_expr(exprs: [Expr], new: Expr) {
  claim every point: Point {
    total_of(exprs + [new], point) == total_of(exprs, point).plus(meaning(new, point))
      and product_of(exprs + [new], point) == product_of(exprs, point).times(meaning(new, point))
  }
}

spec fn size_of(expr: Expr) -> Int {
  claim result >= 1

  match expr {
    :number(_) | :variable(_) => 1
    :add(items) | :multiply(items) => 1 + size_of_all(items)
    :power(a, b) | :mod(a, b) | :min(a, b) | :max(a, b) => 1 + size_of(a) + size_of(b)
    :floor(inner) | :ceil(inner) => 1 + size_of(inner)
    :if_at_most(low, high, body) | :sum(_, low, high, body) =>
      1 + size_of(low) + size_of(high) + size_of(body)
    :stepped_sum(_, start, end, step, body) =>
      1 + size_of(start) + size_of(end) + size_of(step) + size_of(body)
    :if_else(test, a, b) => 1 + size_of_test(test) + size_of(a) + size_of(b)
  }
}

spec fn size_of_test(test: Test) -> Int {
  claim result >= 1

  match test {
    :compare(a, _, b) => 1 + size_of(a) + size_of(b)
    :both(a, b) | :either(a, b) => 1 + size_of_test(a) + size_of_test(b)
  }
}

spec fn size_of_all(items: [Expr]) -> Int {
  claim result >= 0

  last = items.last() else return 0
  size_of_all(items[..items.size - 1]) + size_of(last) + 1
}
