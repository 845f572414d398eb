// Sums with an `if`: its comparisons, joined tests, and tests that are fixed but not linear.

import sums
import ./support/checks { checked_term_by_term, closed_value, formula_of }
import ./support/points { rate_points }

test "each comparison is of exact fractions" {
  (symbol, count) = each(
    ("<", [3, 2]),
    ("<=", [3, 3]),
    (">", [6, 6]),
    (">=", [6, 7]),
    ("==", [0, 1]),
    ("!=", [9, 8]),
  )
  text = "sum(i, 1, 9, if(i {symbol} n/2, 1))"
  expect checked_term_by_term(text).is_closed()
  expect [closed_value(text, [("n", 7)]), closed_value(text, [("n", 6)])]
    == ["{count[0]}", "{count[1]}"]
}

test "joined tests stop once the answer is known, and a fixed one keeps no loop" {
  text = "sum(i, 1, n, if(k != 0 and n/k > 2 or i < n/2, i))"
  (n, k, total) = each((7, 0, "6"), (7, 3, "28"), (6, 3, "3"))
  expect closed_value(text, [("n", n), ("k", k)]) == total
  expect "{sums.evaluate(sums.parse(text), sums.values([("n", n), ("k", k)]))}" == total
}

test "only the chosen value is needed" {
  body = each(
    "if(k == 0, i, i/k)",
    "if(k*m == 0 or i > n/2, i, sum(j, i/3, n/2, j/k/m))",
    "1/if(k*m > 2, 2^i, 3^i)",
    "sum(j, 1, if(k*m == 2 and i > 3, i, n), j)",
    "if(i < if(k*m < 2, 3, 5), 1, i)",
  )

  expect checked_term_by_term("sum(i, 1, n, {body})").is_closed()
}

test "a pair that meets both sides of an or counts once" {
  mask = "j <= i and (floor(i/8) == floor(j/8) or mod(j, 8) == 7)"
  text = "sum(i, 0, n - 1, sum(j, 0, n - 1, if({mask}, 1)))"
  expect closed_value(text, [("n", 20)]) == "98"
  expect closed_value(text, [("n", 1_000_000_000)]) == "62500004000000000"
}

test "fixed tests that are joined stay one test" {
  tests = List.filled_by(30, at => "(n*m > {at} or k*m < {at})").join(" and ")
  expect "{formula_of("sum(i, 1, n, if({tests}, 2^i))")}".count("if(") == 2
}

test "a guard on the parameters needn't be linear" {
  text = "sum(i, 1, n, if(n*m >= 4096, i))"
  expect closed_value(text, [("n", 64), ("m", 64)]) == "2080"
  expect closed_value(text, [("n", 64), ("m", 63)]) == "0"
}

test "a rate may be zero where its guard is false" {
  text = "sum(i, 1, n, if(k*p >= 1, i/k))"
  expect closed_value(text, [("n", 4), ("k", 3), ("p", 1)]) == "10/3"
  expect closed_value(text, [("n", 4), ("k", 0), ("p", 1)]) == "0"
}

test "a guard's sides needn't have a value where it's never reached" {
  body = each(
    "if(k*p >= 1, if(n/k >= 2, i))",
    "sum(j, i/3, m/2, if(n/k >= 2, i + j/p))",
    "if(k*p >= 1, sum(j, i/3, m/2, 1/k + if(n/p >= 2, j)))",
    "if(i >= 6, if(floor(n/2) <= floor(m/3)/k, i))",
  )

  expect checked_term_by_term("sum(i, 1, n, {body})", rate_points).is_closed()
}

test "thresholds on separate terms add no cases" {
  terms = List.filled_by(100, at => "if(n*m >= {at}, i)")
  formula = formula_of("sum(i, 1, n, {terms.join(" + ")})")
  expect formula.is_closed() and formula.cases.size == 2
  expect formula.evaluate(sums.values([("n", 4), ("m", 10)])).to_int() == 41 * 10
}

test "a threshold may be in an exponent, a floor, a divisor, a bound or another guard" {
  body = each(
    "2^if(k*p >= 2, i)",
    "(1 + if(k*p >= 2, 1))^i",
    "floor((i + if(n/k >= 2, 1))/2)",
    "n/if(k*p >= 2, (p - 1)*2^i)",
    "sum(j, 1, if(k*p >= 2, i), j)",
    "if(i <= if(k*p >= 2, m), sum(j, i/3, m/2, 1/k))",
  )

  expect checked_term_by_term("sum(i, 1, n, {body})", rate_points).is_closed()
}

test "a threshold doesn't stop a counter from canceling" {
  body = each("sum(j, 1, i, if(k*p >= 2, j/i/k))", "i*if(k*p >= 2, sum(j, i/3, m/2, 1/k)/i)")
  expect checked_term_by_term("sum(i, 1, n, {body})", rate_points).is_closed()
}

test "a threshold around zero is zero, and takes the rest of its term with it" {
  expect checked_term_by_term("sum(i, 1, n, i + if(k*p >= 2, sum(j, i, i - 1, 1))/i)", rate_points)
    .is_closed()
}

test "each test of an else-if chain stops before it divides by zero" {
  var chain = "7"
  for at in 1..=4 {
    chain = "if(k != 0 and n/k > {2 * at} and i > {at}, {at}, {chain})"
  }

  (k, total) = each((0, "70"), (1, "37"), (2, "24"))
  expect closed_value("sum(i, 1, n, {chain})", [("n", 10), ("k", k)]) == total
}
