// An expression is fixed if it has no counter and no sum in it. One never keeps a sum open.

import random
import sums
import ./support/checks { checked_against_model, checked_term_by_term, closed_value, formula_of }
import ./support/coder { coded_nest }
import ./support/fixer { Fixer, changed_nest }
import ./support/model { Tree }
import ./support/points { Point, from_to, grid, scattered_with_rates }

// The ranges may be empty, and the rates k and p may be zero.
const rate_points: List<Point> = [(1, 0), (1, 5), (2, 2), (9, 7)].flat_map(
  ((m, n)) => grid([("m", [m]), ("n", [n]), ("k", from_to(0, 3)), ("p", from_to(0, 3))])
)

test "a tiled nest may have a rate" {
  text = "sum(i, 0, n - 1, sum(b, floor(i/8), floor((n - 1)/8), 64/k))"
  expect closed_value(text, [("n", 100), ("k", 2)]) == "23168"
  expect closed_value(text, [("n", 1_000_000_000_000), ("k", 2)]) == "2000000000016000000000000"
  expect closed_value(text, [("n", 0), ("k", 0)]) == "0"
}

test "each term may have a rate of its own" {
  text = "sum(i, 0, n - 1, sum(b, floor(i/8), floor((n - 1)/8), i/p + floor(m/k) + k^m))"
  expect closed_value(text, [("n", 10), ("m", 3), ("k", 2), ("p", 4)]) == "721/4"
}

test "a triangle with tiles of 64 by 48 may have a rate" {
  tile = "sum(i, 64*a, 64*a + 63, sum(j, 48*b, 48*b + 47, if(i <= n - 1, if(j <= i, 1/k))))"
  text = "sum(a, 0, (n - 1)/64, sum(b, 0, (n - 1)/48, {tile}))"
  expect closed_value(text, [("n", 100), ("k", 2)]) == "2525"
  expect closed_value(text, [("n", 1_000_000_000), ("k", 3)]) == "500000000500000000/3"
}

test "a rate may be zero if every inner range is empty" {
  text = "sum(i, 1, n, sum(j, i/3, m/2, 1/k))"
  expect closed_value(text, [("n", 7), ("m", 5), ("k", 2)]) == "9/2"
  expect closed_value(text, [("n", 5), ("m", 1), ("k", 0)]) == "0"
}

test "inner sums with rates may be multiplied, raised and averaged" {
  body = each(
    "sum(j, i/3, m/2, 1/k)*sum(j, i/2, m/3, j/p)",
    "(sum(j, i/3, m/2, 1/k) + i/p)^3",
    "sum(j, p/3, m/2, i/k)/i",
    "i*sum(l, 1, n, sum(j, l/3, m/2, 1/k)/i)",
    "sum(k, k/3, (m + i)/2, k/p)/k",
  )

  expect checked_term_by_term("sum(i, 1, n, {body})", rate_points).is_closed()
}

test "a fixed factor may be too large to multiply out" {
  expect checked_term_by_term("sum(i, 1, n, sum(j, i/3, m/2, k^1001))", rate_points).is_closed()
  expect formula_of("sum(i, 1, n, sum(j, i/3, m/2, 2^(j - 2000000)))").is_closed()
}

test "a rate that's never reached may be too large to work out" {
  text = "sum(i, 1, n, sum(j, i/3, m/2, 1/(2^k - 1)))"
  expect closed_value(text, [("n", 5), ("m", 1), ("k", 1_000_000_000_000)]) == "0"
}

test "a nest stays closed and right when its terms get fixed factors, divisors and guards" (
  seed: u64,
) {
  set_time_limit(120s)
  expect checked_against_model(changed_nest(seed, 2), scattered_with_rates(seed)).is_closed()
}

test "so does a nest with steps, index expressions and joined tests" (seed: u64) {
  set_time_limit(120s)
  expect checked_against_model(coded_nest(seed, 2, has_fixed: true), scattered_with_rates(seed)).is_closed()
}

test "so does a deeper one" {
  set_time_limit(120s)
  for seed in 0..30 {
    expect checked_against_model(changed_nest(u64(seed), 3), scattered_with_rates(u64(seed))).is_closed()
  }
}

test "any other tree keeps its value when it gets them" (seed: u64) {
  set_time_limit(120s)
  _ = checked_against_model(changed_nest(seed, 1 + Int(seed % 2), is_wild: true), scattered_with_rates(seed))
}

test "a divisor may be a product" {
  text = "sum(l, 0, h, n/((p - 1)*2^l))"
  expect closed_value(text, [("n", 8), ("p", 3), ("h", 3)]) == "15/2"
  expect closed_value(text, [("n", 8), ("p", 1), ("h", -1)]) == "0"
}

test "a product's factors may cancel, or be too large to multiply out" {
  expect checked_term_by_term("sum(i, 1, n, {each("i^2/((p - 1)*i)", "1/((k^1001 + 1)*2^i)", "1/if(p >= 2, (p - 1)*2^i)")})", rate_points).is_closed()
}

test "dividing by any product of fixed and geometric factors is closed, and right" (seed: u64) {
  set_time_limit(120s)
  var fixer = Fixer { rng: random.new(seed) }
  term = Tree.operation('/', :name("j"), fixer.divisor(1 + Int(seed % 3)))
  inner = Tree.sum(
    "j",
    :operation('/', :name("i"), :number(2)),
    :operation('/', :name("m"), :number(2)),
    term,
  )
  expect checked_against_model(:sum("i", :number(-1), :name("n"), inner), scattered_with_rates(seed)).is_closed()
}

test "a guard on the parameters needn't be linear" {
  text = "sum(i, 1, n, if(n*m >= 4096, i))"
  expect closed_value(text, [("n", 64), ("m", 64)]) == "2080"
  expect closed_value(text, [("n", 64), ("m", 63)]) == "0"
}

test "a rate may be zero where its guard is false" {
  text = "sum(i, 1, n, if(k*p >= 1, i/k))"
  expect closed_value(text, [("n", 4), ("k", 3), ("p", 1)]) == "10/3"
  expect closed_value(text, [("n", 4), ("k", 0), ("p", 1)]) == "0"
}

test "a guard on a counter still has to be linear" {
  formula = formula_of("sum(i, 1, n, if(i*m >= 4, i))")
  expect formula.open_sums.map(open => (open.counter, open.obstacle)) == [("i", :unsupported_term)]
  expect formula.evaluate(sums.values([("n", 3), ("m", 2)])).to_int() == 5
}

test "a guard's sides needn't have a value where it's never reached" {
  body = each(
    "if(k*p >= 1, if(n/k >= 2, i))",
    "sum(j, i/3, m/2, if(n/k >= 2, i + j/p))",
    "if(k*p >= 1, sum(j, i/3, m/2, 1/k + if(n/p >= 2, j)))",
    "if(i >= 6, if(floor(n/2) <= floor(m/3)/k, i))",
  )

  expect checked_term_by_term("sum(i, 1, n, {body})", rate_points).is_closed()
}

test "terms behind a guard that's false may be too large to work out" {
  body = each("i*2^m", "i/(2^m - 1)", "sum(j, i/3, m/2, 2^j/p)")
  pairs = [("n", 5), ("m", 1_000_000_000_000), ("k", 0), ("p", 1)]
  expect closed_value("sum(i, 1, n, 1 + if(k*p >= 1, {body}))", pairs) == "5"
}

test "thresholds on separate terms add no cases" {
  terms = List.filled_by(100, at => "if(n*m >= {at}, i)")
  formula = formula_of("sum(i, 1, n, {terms.join(" + ")})")
  expect formula.is_closed() and formula.cases.size == 2
  expect formula.evaluate(sums.values([("n", 4), ("m", 10)])).to_int() == 41 * 10
}

test "a threshold may be in an exponent, a floor, a divisor, a bound or another guard" {
  body = each(
    "2^if(k*p >= 2, i)",
    "(1 + if(k*p >= 2, 1))^i",
    "floor((i + if(n/k >= 2, 1))/2)",
    "n/if(k*p >= 2, (p - 1)*2^i)",
    "sum(j, 1, if(k*p >= 2, i), j)",
    "if(i <= if(k*p >= 2, m), sum(j, i/3, m/2, 1/k))",
  )

  expect checked_term_by_term("sum(i, 1, n, {body})", rate_points).is_closed()
}

test "a threshold doesn't stop a counter from canceling" {
  body = each("sum(j, 1, i, if(k*p >= 2, j/i/k))", "i*if(k*p >= 2, sum(j, i/3, m/2, 1/k)/i)")
  expect checked_term_by_term("sum(i, 1, n, {body})", rate_points).is_closed()
}

test "a threshold around zero is zero, and takes the rest of its term with it" {
  expect checked_term_by_term("sum(i, 1, n, i + if(k*p >= 2, sum(j, i, i - 1, 1))/i)", rate_points).is_closed()
}
