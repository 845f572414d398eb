// Which sums are left in place, and how they're listed. Those that a limit keeps open are in
// limits.tests.

import sums
import ./support/checks { case_texts, checked_term_by_term, formula_of, listed_in }

test "a sum that can't be closed is left in place, and identified" {
  formula = formula_of("sum(i, 1, n, i + 1/i)")
  expect "{formula.cases[0].value}" == "1/2*n^2 + 1/2*n + sum(i, 1, n, 1/i)"
  expect not formula.is_closed()
  expect formula.open_sums.map(open => "{open}") == [
    "sum(i, 1, n, 1/i) is left in place, because a term isn't polynomial or geometric in the counter",
  ]
  expect "{formula.evaluate(sums.values([("n", 3)]))}" == "47/6"
}

test "each obstacle is named" {
  expect listed_in(formula_of("sum(i, 1, n*m, i)")) == [("i", :nonlinear_bound)]
  expect listed_in(
    formula_of("sum(i, 1, n, {each("r^i", "2^(i^2)", "1/(i + 1)", "if(i*i <= m, 1)")})")
  ) == [("i", :unsupported_term)]
  expect listed_in(formula_of("sum(i, 1, n, sum(j, 1, i, 1/j))"))
    == [("j", :unsupported_term), ("i", :open_inner_sum)]
  expect listed_in(formula_of("sum(i, 1, n, i^1001)")) == [("i", :over_limit)]
}

test "a sum is closed around an open one that doesn't depend on its counter" {
  expect case_texts("sum(i, 1, n, sum(j, 1, m, 1/j))")[0]
    == "n*sum(j, 1, m, 1/j)  if m >= 1 and n >= 1"
  expect listed_in(formula_of("sum(i, 1, n, sum(j, 1, m, 1/j))")) == [("j", :unsupported_term)]
}

test "a sum that cancels out, or is never reached, isn't listed" {
  expect formula_of("sum(i, 1, n, 1/i) - sum(i, 1, n, 1/i)").is_closed()
  expect formula_of("sum(k, 1, 0, sum(i, 1, n, 1/i))").is_closed()
}

test "a sum is closed around an open one that's behind a threshold" {
  formula = formula_of("sum(i, 1, n, if(n*m >= 4, i*sum(j, 1, m, 1/j)))")
  expect formula.open_sums.map(open => open.counter) == ["j"]
}

test "a guard on a counter still has to be linear" {
  formula = formula_of("sum(i, 1, n, if(i*m >= 4, i))")
  expect listed_in(formula) == [("i", :unsupported_term)]
  expect formula.evaluate(sums.values([("n", 3), ("m", 2)])).to_int() == 5
}

test "a term that stays in its loop doesn't bring a loop over tiles with it" {
  formula = checked_term_by_term("sum(i, 1, n, if(i <= 2*floor(i/2), 1 + 1/i))")
  expect formula.open_sums.map(open => ("{open.sum}", open.obstacle))
    == [("sum(i, 1, n, if(i <= 2*floor(i/2), 1/i))", :unsupported_term)]
}

test "a sum in a test is listed if it's left there" {
  formula = checked_term_by_term("if(m > 0 and sum(i, 1, n, 1/i) > 2, 1, sum(j, 1, n, 1/j^2))")
  expect formula.open_sums.map(open => open.counter).sorted() == ["i", "j"]
}

test "a remainder by a name is left in place" {
  expect checked_term_by_term("sum(i, 1, n, mod(i, k))").open_sums
      .map(open => ("{open.sum}", open.obstacle))
    == [("sum(i, 1, n, mod(i, k))", :unsupported_term)]
}

test "a bound that's clipped by a product isn't linear" {
  expect checked_term_by_term("sum(i, 1, min(n, m*k), i)").open_sums.map(open => open.obstacle)
    == [:nonlinear_bound]
}

test "a step with a name in it is left in place" {
  tree = sums.parse("sum(i, 0, n - 1, p, i)")
  formula = sums.close(tree)
  expect listed_in(formula) == [("i", :nonlinear_bound)]
  expect formula.evaluate(sums.values([("n", 10), ("p", 3)])).to_int() == 18
  expect formula.evaluate(sums.values([("n", 10), ("p", -3)])).to_int() == 0
  expect sums.evaluate(tree, sums.values([("n", 10), ("p", 0)])) fails :invalid_step
}

test "a sum with a step keeps its counter's name if it's left in place" {
  (text, listed) = each(
    ("sum(i, 1, n, 2, i + 1/i)", "i unsupported_term"),
    ("sum(m, m, n, 2, 1/m)", "m unsupported_term"),
    ("sum(i, m, n, 2, sum(m, 1, 3, 1/(i + m)))", "m unsupported_term, i open_inner_sum"),
    ("sum(i, m*k, n, 2, i)", "i nonlinear_bound"),
    ("sum(i, 1, n, sum(i, 0, n, i, i))", "i nonlinear_bound, i open_inner_sum"),
  )

  expect checked_term_by_term(text).open_sums
      .map(open => "{open.counter} {open.obstacle.name}")
      .join(", ")
    == listed
}
