// Sums with `floor`, `ceil` and `mod`, in their terms, bounds and tests.

import sums
import ./support/checks { checked_term_by_term, closed_value, formula_of }

test "a remainder loop is closed" {
  text = "sum(i, 4*floor(n/4), n - 1, 1/k)"
  expect closed_value(text, [("n", each(7, -1)), ("k", 1)]) == "3"
  expect closed_value(text, [("n", 8), ("k", 0)]) == "0"
}

test "what a linear condition can't say stays in the value" {
  expect "{checked_term_by_term("sum(i, 4*floor(n/4), n - 1, 1)")}"
    == "if(4*floor(n/4) <= n - 1, n - 4*floor(n/4))"
  expect "{checked_term_by_term("sum(i, 4*floor(n/4), n, 1)")}" == "n - 4*floor(n/4) + 1"
  expect "{checked_term_by_term("sum(i, 1, 4*floor(n/4), 1)")}"
    == "4*floor(n/4)  if n >= 4\n0  if n <= 3"
}

test "floors may nest in a term" {
  term =
    each("floor(2*floor(i/3)/5)", "i*floor((i + 2*floor(m/3))/4)", "2^floor((i - 2*floor(i/4))/3)")
  expect checked_term_by_term("sum(i, m, n, {term})").is_closed()
}

test "a counter may be inside the floors of a guard or an inner bound" {
  body = each(
    "sum(j, 4*floor(i/4), i - 1, j/k)",
    "sum(j, 12*floor(i/12), i - 1, j/k)",
    "if(i - 11*floor(i/11) >= 3, 2^i)",
    "if(floor(i/2) + floor((m - i)/3) <= 1, i)",
    "if(2*floor((3*floor(i/2) + m)/25) >= k, 1/k)",
    "sum(i, 9*floor(i/9), i, if(i <= 10*floor(i/10) + 2, i))",
  )

  expect checked_term_by_term("sum(i, m, n, {body})").is_closed()
}

test "a range of one step is just its term" {
  expect "{checked_term_by_term("sum(i, 0, n - 1, if(i <= 2*floor(i/2), 1))").cases[0]}"
    == "floor((n + 1)/2)  if n >= 1"
}

test "a checkerboard is closed" {
  text = "sum(i, 1, n, sum(j, -m, m, if(mod(i + j, 2) == 1, 5, 1)))"
  expect closed_value(text, [("n", 3), ("m", 4)]) == "83"
  expect closed_value(text, [("n", 1_000_000_001), ("m", 1_000_000_000)]) == "6000000009000000005"
}

test "ceil and mod may be in terms, bounds and fixed factors" {
  body = each(
    "i*mod(i, 3)",
    "2^mod(mod(i, 7), -3)*ceil(i/4)",
    "0^mod(i, 3) + mod(i/2, 2/3)",
    "sum(j, mod(i, 10), 3*ceil(n/3), 1/k)",
    "i*mod(n, k)/ceil(m/k)",
    "mod(i, if(k*m > 2, 2, 3))",
  )

  expect checked_term_by_term("sum(i, m, n, {body})").is_closed()
}

test "a tiled loop with a guard does each piece of work once" {
  formula = formula_of("sum(t, 0, (n - 1)/64, sum(i, 64*t, 64*t + 63, if(i <= n - 1, 1)))")
  expect formula.is_closed()
  for n in -70..=200 {
    expect formula.evaluate(sums.values([("n", n)])).to_int() == max(n, 0)
  }
}

test "division is exact, so a bound only rounds down with a floor" {
  expect closed_value("sum(i, n/2, n - 1, 1)", [("n", 5)]) == "2"

  as_in_code = "sum(i, floor(n/2), n - 1, 1)"
  expect closed_value(as_in_code, [("n", 5)]) == "3"
  expect "{formula_of(as_in_code)}" == "n - floor(n/2)  if n >= 1\n0  if n <= 0"
}
