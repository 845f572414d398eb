// An expression is fixed if it has no counter and no sum in it. A fixed factor or divisor never
// keeps a sum open. Fixed tests are in guards.tests.

import random
import ./support/checks { checked_against_model, checked_term_by_term, closed_value }
import ./support/coder { coded_nest }
import ./support/fixer { Fixer, changed_nest }
import ./support/model { Tree }
import ./support/points { rate_points, scattered_with_rates }

test "a tiled nest may have a rate" {
  text = "sum(i, 0, n - 1, sum(b, floor(i/8), floor((n - 1)/8), 64/k))"
  expect closed_value(text, [("n", 100), ("k", 2)]) == "23168"
  expect closed_value(text, [("n", 1_000_000_000_000), ("k", 2)]) == "2000000000016000000000000"
  expect closed_value(text, [("n", 0), ("k", 0)]) == "0"
}

test "each term may have a rate of its own" {
  text = "sum(i, 0, n - 1, sum(b, floor(i/8), floor((n - 1)/8), i/p + floor(m/k) + k^m))"
  expect closed_value(text, [("n", 10), ("m", 3), ("k", 2), ("p", 4)]) == "721/4"
}

test "a triangle with tiles of 64 by 48 may have a rate" {
  tile = "sum(i, 64*a, 64*a + 63, sum(j, 48*b, 48*b + 47, if(i <= n - 1, if(j <= i, 1/k))))"
  text = "sum(a, 0, (n - 1)/64, sum(b, 0, (n - 1)/48, {tile}))"
  expect closed_value(text, [("n", 100), ("k", 2)]) == "2525"
  expect closed_value(text, [("n", 1_000_000_000), ("k", 3)]) == "500000000500000000/3"
}

test "a rate may be zero if every inner range is empty" {
  text = "sum(i, 1, n, sum(j, i/3, m/2, 1/k))"
  expect closed_value(text, [("n", 7), ("m", 5), ("k", 2)]) == "9/2"
  expect closed_value(text, [("n", 5), ("m", 1), ("k", 0)]) == "0"
}

test "inner sums with rates may be multiplied, raised and averaged" {
  body = each(
    "sum(j, i/3, m/2, 1/k)*sum(j, i/2, m/3, j/p)",
    "(sum(j, i/3, m/2, 1/k) + i/p)^3",
    "sum(j, p/3, m/2, i/k)/i",
    "i*sum(l, 1, n, sum(j, l/3, m/2, 1/k)/i)",
    "sum(k, k/3, (m + i)/2, k/p)/k",
  )

  expect checked_term_by_term("sum(i, 1, n, {body})", rate_points).is_closed()
}

test "a nest stays closed and right when its terms get fixed factors, divisors and guards" (
  seed: u64,
) {
  set_time_limit(120s)
  expect checked_against_model(changed_nest(seed, 2), scattered_with_rates(seed)).is_closed()
}

test "a nest with steps and joined tests stays closed and right with fixed parts" (seed: u64) {
  set_time_limit(120s)
  expect checked_against_model(coded_nest(seed, 2, has_fixed: true), scattered_with_rates(seed))
    .is_closed()
}

test "a nest three deep stays closed and right with fixed parts" {
  set_time_limit(120s)
  for seed in 0..30 {
    expect checked_against_model(changed_nest(u64(seed), 3), scattered_with_rates(u64(seed)))
      .is_closed()
  }
}

test "a nest with any bounds and terms keeps its value with fixed parts" (seed: u64) {
  set_time_limit(120s)
  _ = checked_against_model(
    changed_nest(seed, 1 + Int(seed % 2), is_wild: true),
    scattered_with_rates(seed),
  )
}

test "a divisor may be a product" {
  text = "sum(l, 0, h, n/((p - 1)*2^l))"
  expect closed_value(text, [("n", 8), ("p", 3), ("h", 3)]) == "15/2"
  expect closed_value(text, [("n", 8), ("p", 1), ("h", -1)]) == "0"
}

test "a product's factors may cancel, or be too large to multiply out" {
  expect checked_term_by_term(
    "sum(i, 1, n, {each("i^2/((p - 1)*i)", "1/((k^1001 + 1)*2^i)", "1/if(p >= 2, (p - 1)*2^i)")})",
    rate_points,
  ).is_closed()
}

test "dividing by any product of fixed and geometric factors is closed, and right" (seed: u64) {
  set_time_limit(120s)
  var fixer = Fixer { rng: random.new(seed) }
  term = Tree.operation('/', :name("j"), fixer.divisor(1 + Int(seed % 3)))
  inner = Tree.sum(
    "j",
    :operation('/', :name("i"), :number(2)),
    :operation('/', :name("m"), :number(2)),
    term,
  )
  expect checked_against_model(
    :sum("i", :number(-1), :name("n"), inner),
    scattered_with_rates(seed),
  ).is_closed()
}
