// Inputs that are much larger than those that the random tests reach.

import big { Integer }
import sums
import ./support/checks { checked_term_by_term, formula_of }

test "a nest that's 30 deep counts the ways to choose 30 with repeats" {
  var text = "1"
  for level in reverse 1..=30 { text = "sum(i{level}, 1, i{level - 1}, {text})" }
  formula = formula_of(text)
  expect formula.cases.size == 2

  // This is 59 choose 30.
  expect formula.evaluate(sums.values([("i0", 30)])).to_int() == 59_132_290_782_430_712
}

test "high powers are summed" {
  set_time_limit(120s)
  expect checked_term_by_term("sum(i, -3, n, i^200 + i^100*(-2/3)^i)", [Map.of_pairs([("n", 20)])])
    .is_closed()
}

test "bounds may have coefficients that don't fit in an Int" {
  formula = formula_of("sum(i, 0, n, sum(j, 0, i, sum(k, 10^30*j, i, 1)))")
  expect formula.is_closed()

  // Below 10^30, only j = 0 counts. From there on, j = 1 adds 1 + 2 + 3.
  var values = sums.Values()
  n = Integer.from_int(10).pow(30).add_int(2)
  values["n"] = n
  expect formula.evaluate(values).to_integer() == n.add_int(1).mul(n.add_int(2)).shr(1).add_int(6)
}

test "long and deep expressions are closed" {
  set_time_limit(120s)
  expect checked_term_by_term("sum(i, 1, n, {"i + ".repeat(10_000)}1)", [Map.of_pairs([("n", 3)])])
    .is_closed()
  expect checked_term_by_term("{"1/(1 + ".repeat(200)}n{")".repeat(200)}", [
    Map.of_pairs([("n", 3)]),
  ]).is_closed()
  expect checked_term_by_term("{"floor(".repeat(499)}n{"/2)".repeat(499)}", [
    Map.of_pairs([("n", -3)]),
  ]).is_closed()
}

test "thresholds don't multiply the work on a sum that stays open anyway" {
  var nest = "1", divisor = "i"
  for level in 0..30 {
    nest = "sum(i{level}, 1, n, if(n*m >= {level}, {nest}/i{level}))"
    divisor += " + if(n*m >= {level}, 1)"
  }

  expect formula_of(nest).open_sums.size == 30
  expect "{formula_of("sum(i, 1, n, 1/({divisor}))")}".count("if(") == 30
}

test "fixed floors don't double a formula with each level or each guard" {
  grown = "{"floor(3*".repeat(40)}n{"/2)".repeat(40)}"
  guards = List.filled_by(40, at => "if(2*floor(n/{at + 3}) <= 3*floor(m/7), 1)")
  text = "sum(i, 1, n, i/(1 + {each(grown, guards.join(" + "))}))"
  expect checked_term_by_term(text, [Map.of_pairs([("n", 30), ("m", 20)])]).is_closed()
  expect "{formula_of(text)}".size < 10 * text.size
}
