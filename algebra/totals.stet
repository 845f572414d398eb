// Sums and products of rational numbers over a list, for claims. None of this runs.

import ./ratio { Ratio, exactly }

pub spec fn total<T: Exact>(items: [T], f: fn(T) -> Ratio) -> Ratio {
  last = items.last() else return exactly(0)
  total(items[..items.size - 1], f).plus(f(last))
}

pub spec fn product<T: Exact>(items: [T], f: fn(T) -> Ratio) -> Ratio {
  last = items.last() else return exactly(1)
  product(items[..items.size - 1], f).times(f(last))
}

pub proof fn total_of_join<T: Exact>(a: [T], b: [T], f: fn(T) -> Ratio) {
  claim total(a + b, f) == total(a, f).plus(total(b, f))

  if b.size > 0 {
    rest = b[..b.size - 1]
    total_of_join(a, rest, f)
    ratio.regroup_sum(total(a, f), total(rest, f), f(b[rest.size]))
  }
}

pub proof fn product_of_join<T: Exact>(a: [T], b: [T], f: fn(T) -> Ratio) {
  claim product(a + b, f) == product(a, f).times(product(b, f))

  if b.size > 0 {
    rest = b[..b.size - 1]
    product_of_join(a, rest, f)
    ratio.regroup_product(product(a, f), product(rest, f), f(b[rest.size]))
  }
}

pub proof fn total_without<T: Exact>(items: [T], at: Int, f: fn(T) -> Ratio) {
  require 0 <= at < items.size
  claim total(items, f) == total(items.without(at), f).plus(f(items[at]))

  (before, after) = (items[..at], items[at + 1..])
  total_of_join(items[..at + 1], after, f)
  total_of_join(before, after, f)
  ratio.swap_terms(total(before, f), f(items[at]), total(after, f), exactly(0))
}

pub proof fn product_without<T: Exact>(items: [T], at: Int, f: fn(T) -> Ratio) {
  require 0 <= at < items.size
  claim product(items, f) == product(items.without(at), f).times(f(items[at]))

  (before, after) = (items[..at], items[at + 1..])
  product_of_join(items[..at + 1], after, f)
  product_of_join(before, after, f)
  ratio.swap_factors(product(before, f), f(items[at]), product(after, f), exactly(1))
}

// One item grows by `change`, and the others stay as they are.
pub proof fn total_after_edit<T: Exact>(
  was: [T],
  now: [T],
  at: Int,
  change: Ratio,
  f: fn(T) -> Ratio,
) {
  require 0 <= at < was.size, now.size == was.size, identical(now.without(at), was.without(at))
  require f(now[at]) == f(was[at]).plus(change)
  claim total(now, f) == total(was, f).plus(change)

  total_without(was, at, f)
  total_without(now, at, f)
  ratio.regroup_sum(total(was.without(at), f), f(was[at]), change)
}

pub proof fn total_in_any_order<T: Exact>(a: [T], b: [T], f: fn(T) -> Ratio) {
  require is_permutation(a, b)
  decreases a.size
  claim total(a, f) == total(b, f)

  if a.last() is some(last) and b.find_where(item => identical(item, last)) is some(at) {
    total_without(b, at, f)
    total_in_any_order(a[..a.size - 1], b.without(at), f)
  }
}

pub proof fn product_in_any_order<T: Exact>(a: [T], b: [T], f: fn(T) -> Ratio) {
  require is_permutation(a, b)
  decreases a.size
  claim product(a, f) == product(b, f)

  if a.last() is some(last) and b.find_where(item => identical(item, last)) is some(at) {
    product_without(b, at, f)
    product_in_any_order(a[..a.size - 1], b.without(at), f)
  }
}
