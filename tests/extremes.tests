// Sums with `min` and `max`.

import sums
import ./support/checks { checked_term_by_term, closed_value, expect_same_formula, formula_of }

test "a band is closed" {
  text = "sum(i, 0, n - 1, sum(j, max(0, i - p), min(m - 1, i + p, 2*i), 2^min(j, 3)))"
  expect closed_value(text, [("n", 6), ("m", 5), ("p", 2)]) == "89"
  expect closed_value(text, [("n", 6), ("m", 5), ("p", -1)]) == "0"
}

test "min and max may be anywhere, and a tie counts once" {
  body = each(
    "min(i, i, 3, k) + max(i/2, n - i, i/2)^2",
    "sum(j, 3 - 2*min(i, k), ceil(min(i, 7)/2) - 1, j/k)",
    "sum(j, min(i, k), max(i, 2) + min(i, k), j)",
    "sum(i, max(i, 0), min(i + 3, 2*i, n), i)",
    "if(max(i, k) < min(n - i, 5) or mod(min(i, 4), 2) == 1, 1, i)",
    "i*max(n/k, m*m, 1)/min(k*m, 3)",
    "min(i, if(k*m > 2, 3, n))",
    "sum(j, i, min(n, if(k*m > 2, 3, 5)), j)",
  )

  expect checked_term_by_term("sum(i, m, n, {body})").is_closed()
}

test "a clipped loop gets the formula of its rewriting with guards" {
  expect_same_formula(
    "sum(i, 0, n - 1, sum(j, max(0, i - p), min(m, i + p + 1, q) - 1, j))",
    "sum(i, 0, n - 1, sum(j, 0, m - 1, if(j >= i - p, if(j <= i + p, if(j <= q - 1, j)))))",
  )
}

test "a comma in a number starts another argument" {
  expect closed_value("sum(i, 1, min(n, 1000), 1)", [("n", 5000)]) == "1000"
  expect sums.parse("min(n, 1,000)") == sums.parse("min(n, 1, 0)")
  expect "{formula_of("sum(i, 1, min(n, 1,000), 1)")}" == "0"
}
