// Inputs that are much larger than those that the random tests reach.

import big { Integer }
import sums { Formula }

fn closed(text: Str) -> Formula { sums.close(sums.parse(text)) }

fn agrees(text: Str, pairs: [(Str, Int)]) -> Bool {
  formula = closed(text)
  values = sums.values(pairs)
  formula.is_closed() and formula.evaluate(values) == sums.evaluate(sums.parse(text), values)
}

test "a nest that's 30 deep counts the ways to choose 30 with repeats" {
  var text = "1"
  for level in reverse 1..=30 { text = "sum(i{level}, 1, i{level - 1}, {text})" }
  formula = closed(text)
  expect formula.cases.size == 2

  // This is 59 choose 30.
  expect formula.evaluate(sums.values([("i0", 30)])).to_int() == 59_132_290_782_430_712
}

test "high powers are summed" {
  set_time_limit(120s)
  expect agrees("sum(i, -3, n, i^200 + i^100*(-2/3)^i)", [("n", 20)])
}

test "a counter is split into as many remainders as the limit allows" {
  set_time_limit(120s)
  expect agrees("sum(i, 1, n, floor(3*i/4096))", [("n", 10_000)])
  expect closed("sum(i, 1, n, floor(3*i/4097))").open_sums[0].obstacle == :over_limit
  expect closed("sum(i, 1, n, floor(3*i/10^30))").open_sums[0].obstacle == :over_limit
}

test "bounds may have coefficients that don't fit in an Int" {
  formula = closed("sum(i, 0, n, sum(j, 0, i, sum(k, 10^30*j, i, 1)))")
  expect formula.is_closed()

  // Below 10^30, only j = 0 counts. From there on, j = 1 adds 1 + 2 + 3.
  var values = sums.Values()
  n = Integer.from_int(10).pow(30).add_int(2)
  values["n"] = n
  expect formula.evaluate(values).to_integer() == n.add_int(1).mul(n.add_int(2)).shr(1).add_int(6)
}

test "long and deep expressions are closed" {
  set_time_limit(120s)
  expect agrees("sum(i, 1, n, {"i + ".repeat(10_000)}1)", [("n", 3)])
  expect agrees("{"1/(1 + ".repeat(200)}n{")".repeat(200)}", [("n", 3)])
  expect agrees("{"floor(".repeat(499)}n{"/2)".repeat(499)}", [("n", -3)])
}

test "thresholds don't multiply the work on a sum that stays open anyway" {
  var nest = "1", divisor = "i"
  for level in 0..30 {
    nest = "sum(i{level}, 1, n, if(n*m >= {level}, {nest}/i{level}))"
    divisor += " + if(n*m >= {level}, 1)"
  }

  expect closed(nest).open_sums.size == 30
  expect "{closed("sum(i, 1, n, 1/({divisor}))")}".count("if(") == 30
}

test "fixed floors don't double a formula with each level or each guard" {
  grown = "{"floor(3*".repeat(40)}n{"/2)".repeat(40)}"
  guards = List.filled_by(40, at => "if(2*floor(n/{at + 3}) <= 3*floor(m/7), 1)")
  text = "sum(i, 1, n, i/(1 + {each(grown, guards.join(" + "))}))"
  expect agrees(text, [("n", 30), ("m", 20)])
  expect "{closed(text)}".size < 10 * text.size
}
