// An expression is fixed if it has no counter and no sum in it. One never keeps a sum open.

import random
import sums { Limits }
import ./support/coder { coded_nest }
import ./support/fixer { Fixer, changed_nest }
import ./support/model { Tree, text_of, value_of }

// The value of a formula that has to be closed.
fn closed_value(text: Str, pairs: [(Str, Int)]) -> Text {
  formula = sums.close(sums.parse(text))
  expect (text, formula.is_closed()) == (text, true)
  "{formula.evaluate(sums.values(pairs))}"
}

// Checks that the text is closed, and that its formula has each value that it has on a small grid.
fn expect_agrees(text: Str) {
  tree = sums.parse(text)
  formula = sums.close(tree)
  expect (text, formula.is_closed()) == (text, true)
  for (m, n) in [(1, 0), (1, 5), (2, 2), (9, 7)] {
    for k in 0..=3 {
      for p in 0..=3 {
        values = sums.values([("m", m), ("n", n), ("k", k), ("p", p)])
        expected = sums.evaluate(tree, values) catch :division_by_zero { continue }
        expect (text, [m, n, k, p], formula.evaluate(values)) == (text, [m, n, k, p], expected)
      }
    }
  }
}

test "a tiled nest may have a rate" {
  text = "sum(i, 0, n - 1, sum(b, floor(i/8), floor((n - 1)/8), 64/k))"
  expect closed_value(text, [("n", 100), ("k", 2)]) == "23168"
  expect closed_value(text, [("n", 1_000_000_000_000), ("k", 2)]) == "2000000000016000000000000"
  expect closed_value(text, [("n", 0), ("k", 0)]) == "0"
}

test "each term may have a rate of its own" {
  text = "sum(i, 0, n - 1, sum(b, floor(i/8), floor((n - 1)/8), i/p + floor(m/k) + k^m))"
  expect closed_value(text, [("n", 10), ("m", 3), ("k", 2), ("p", 4)]) == "721/4"
}

test "a triangle with tiles of 64 by 48 may have a rate" {
  tile = "sum(i, 64*a, 64*a + 63, sum(j, 48*b, 48*b + 47, if(i <= n - 1, if(j <= i, 1/k))))"
  text = "sum(a, 0, (n - 1)/64, sum(b, 0, (n - 1)/48, {tile}))"
  expect closed_value(text, [("n", 100), ("k", 2)]) == "2525"
  expect closed_value(text, [("n", 1_000_000_000), ("k", 3)]) == "500000000500000000/3"
}

test "a rate may be zero if every inner range is empty" {
  text = "sum(i, 1, n, sum(j, i/3, m/2, 1/k))"
  expect closed_value(text, [("n", 7), ("m", 5), ("k", 2)]) == "9/2"
  expect closed_value(text, [("n", 5), ("m", 1), ("k", 0)]) == "0"
}

test "inner sums with rates may be multiplied, raised and averaged" {
  body = each(
    "sum(j, i/3, m/2, 1/k)*sum(j, i/2, m/3, j/p)",
    "(sum(j, i/3, m/2, 1/k) + i/p)^3",
    "sum(j, p/3, m/2, i/k)/i",
    "i*sum(l, 1, n, sum(j, l/3, m/2, 1/k)/i)",
    "sum(k, k/3, (m + i)/2, k/p)/k",
  )

  expect_agrees("sum(i, 1, n, {body})")
}

test "a fixed factor may be too large to multiply out" {
  expect_agrees("sum(i, 1, n, sum(j, i/3, m/2, k^1001))")
  expect sums.close(sums.parse("sum(i, 1, n, sum(j, i/3, m/2, 2^(j - 2000000)))")).is_closed()
}

test "a rate that's never reached may be too large to work out" {
  text = "sum(i, 1, n, sum(j, i/3, m/2, 1/(2^k - 1)))"
  expect closed_value(text, [("n", 5), ("m", 1), ("k", 1_000_000_000_000)]) == "0"
}

// Closes the tree, and compares its formula with the model at some random points.
fn checked(tree: Tree, seed: u64, limits: Limits = Limits {}) -> sums.Formula {
  text = text_of(tree)
  formula = sums.close(sums.parse(text), limits)
  var rng = random.new(seed)
  for _ in 0..40 {
    (m, n, k, p) = (rng.below(9) - 4, rng.below(9) - 4, rng.below(4) - 1, rng.below(4) - 1)
    values = sums.values([("m", m), ("n", n), ("k", k), ("p", p)])
    expect formula.cases.count(case => case.applies(values)) == 1

    expected = value_of(tree, Map.of_pairs([("m", m), ("n", n), ("k", k), ("p", p)])) else continue
    actual = formula.evaluate(values)
    expect (text, [m, n, k, p], actual.numerator, actual.denominator)
      == (text, [m, n, k, p], expected.top, expected.bottom)
  }

  formula
}

test "a nest stays closed and right when its terms get fixed factors, divisors and guards" (
  seed: u64,
) {
  set_time_limit(120s)
  expect checked(changed_nest(seed, 2), seed).is_closed()
}

test "so does a nest with steps, index expressions and joined tests" (seed: u64) {
  set_time_limit(120s)
  expect checked(coded_nest(seed, 2, has_fixed: true), seed).is_closed()
}

test "so does a deeper one" {
  set_time_limit(120s)
  for seed in 0..30 {
    expect checked(changed_nest(u64(seed), 3), u64(seed)).is_closed()
  }
}

test "any other tree keeps its value when it gets them" (seed: u64) {
  set_time_limit(120s)
  _ = checked(changed_nest(seed, 1 + Int(seed % 2), is_wild: true), seed)
}

type Tiny = u32 where it <= 3

test "under low limits, only a limit is blamed, and the value is kept" (
  seed: u64,
  max_degree: Tiny,
  max_bits: Tiny,
  max_period: Tiny,
) {
  set_time_limit(120s)
  limits = Limits { max_degree, max_bits, max_period }
  expect_only_limits_blamed(checked(changed_nest(seed, 2), seed, limits))
}

test "that goes for steps and index expressions too" (
  seed: u64,
  max_degree: Tiny,
  max_bits: Tiny,
  max_period: Tiny,
) {
  set_time_limit(120s)
  limits = Limits { max_degree, max_bits, max_period }
  expect_only_limits_blamed(checked(coded_nest(seed, 2, has_fixed: true), seed, limits))
}

fn expect_only_limits_blamed(formula: sums.Formula) {
  for open in formula.open_sums {
    has_inner_sum = "{open.sum}".count("sum(") > 1
    expect open.obstacle == :over_limit or (open.obstacle == :open_inner_sum and has_inner_sum)
  }
}

test "a divisor may be a product" {
  text = "sum(l, 0, h, n/((p - 1)*2^l))"
  expect closed_value(text, [("n", 8), ("p", 3), ("h", 3)]) == "15/2"
  expect closed_value(text, [("n", 8), ("p", 1), ("h", -1)]) == "0"
}

test "a product's factors may cancel, or be too large to multiply out" {
  expect_agrees(
    "sum(i, 1, n, {each("i^2/((p - 1)*i)", "1/((k^1001 + 1)*2^i)", "1/if(p >= 2, (p - 1)*2^i)")})"
  )
}

test "dividing by any product of fixed and geometric factors is closed, and right" (seed: u64) {
  set_time_limit(120s)
  var fixer = Fixer { rng: random.new(seed) }
  term = Tree.operation('/', :name("j"), fixer.divisor(1 + Int(seed % 3)))
  inner = Tree.sum(
    "j",
    :operation('/', :name("i"), :number(2)),
    :operation('/', :name("m"), :number(2)),
    term,
  )
  expect checked(:sum("i", :number(-1), :name("n"), inner), seed).is_closed()
}

test "a guard on the parameters needn't be linear" {
  text = "sum(i, 1, n, if(n*m >= 4096, i))"
  expect closed_value(text, [("n", 64), ("m", 64)]) == "2080"
  expect closed_value(text, [("n", 64), ("m", 63)]) == "0"
}

test "a rate may be zero where its guard is false" {
  text = "sum(i, 1, n, if(k*p >= 1, i/k))"
  expect closed_value(text, [("n", 4), ("k", 3), ("p", 1)]) == "10/3"
  expect closed_value(text, [("n", 4), ("k", 0), ("p", 1)]) == "0"
}

test "a guard on a counter still has to be linear" {
  formula = sums.close(sums.parse("sum(i, 1, n, if(i*m >= 4, i))"))
  expect formula.open_sums.map(open => (open.counter, open.obstacle)) == [("i", :unsupported_term)]
  expect formula.evaluate(sums.values([("n", 3), ("m", 2)])).to_int() == 5
}

test "a guard's sides needn't have a value where it's never reached" {
  body = each(
    "if(k*p >= 1, if(n/k >= 2, i))",
    "sum(j, i/3, m/2, if(n/k >= 2, i + j/p))",
    "if(k*p >= 1, sum(j, i/3, m/2, 1/k + if(n/p >= 2, j)))",
    "if(i >= 6, if(floor(n/2) <= floor(m/3)/k, i))",
  )

  expect_agrees("sum(i, 1, n, {body})")
}

test "terms behind a guard that's false may be too large to work out" {
  body = each("i*2^m", "i/(2^m - 1)", "sum(j, i/3, m/2, 2^j/p)")
  pairs = [("n", 5), ("m", 1_000_000_000_000), ("k", 0), ("p", 1)]
  expect closed_value("sum(i, 1, n, 1 + if(k*p >= 1, {body}))", pairs) == "5"
}

test "thresholds on separate terms add no cases" {
  terms = List.filled_by(100, at => "if(n*m >= {at}, i)")
  formula = sums.close(sums.parse("sum(i, 1, n, {terms.join(" + ")})"))
  expect formula.is_closed() and formula.cases.size == 2
  expect formula.evaluate(sums.values([("n", 4), ("m", 10)])).to_int() == 41 * 10
}

test "a threshold may be in an exponent, a floor, a divisor, a bound or another guard" {
  body = each(
    "2^if(k*p >= 2, i)",
    "(1 + if(k*p >= 2, 1))^i",
    "floor((i + if(n/k >= 2, 1))/2)",
    "n/if(k*p >= 2, (p - 1)*2^i)",
    "sum(j, 1, if(k*p >= 2, i), j)",
    "if(i <= if(k*p >= 2, m), sum(j, i/3, m/2, 1/k))",
  )

  expect_agrees("sum(i, 1, n, {body})")
}

test "a threshold doesn't stop a counter from canceling" {
  body = each("sum(j, 1, i, if(k*p >= 2, j/i/k))", "i*if(k*p >= 2, sum(j, i/3, m/2, 1/k)/i)")
  expect_agrees("sum(i, 1, n, {body})")
}

test "a threshold around zero is zero, and takes the rest of its term with it" {
  expect_agrees("sum(i, 1, n, i + if(k*p >= 2, sum(j, i, i - 1, 1))/i)")
}
