// Sums with a step.

import ./support/checks { checked_term_by_term, closed_value, expect_same_formula }

test "a tiled triangle may have a rate" {
  tile = "sum(i, a, min(a + 63, n - 1), sum(j, b, min(b + 63, i), 1/k))"
  text = "sum(a, 0, n - 1, 64, sum(b, 0, a, 64, {tile}))"
  expect closed_value(text, [("n", 100), ("k", 2)]) == "2525"
  expect closed_value(text, [("n", 1_000_000_000), ("k", 1)]) == "500000000500000000"
  expect closed_value(text, [("n", 0), ("k", 0)]) == "0"

  by_hand = "sum(i, 64*a, 64*a + 63, if(i <= n - 1, sum(j, 64*b, 64*b + 63, if(j <= i, 1/k))))"
  expect_same_formula(text, "sum(a, 0, (n - 1)/64, sum(b, 0, a, {by_hand}))")
}

test "chunks may be padded" {
  text = "sum(a, 0, n - 1, 65536, 512*ceil(min(65536, n - a)/512))"
  (n, total) = each((100_000, "100352"), (65536, "65536"), (1_000_000_000_001, "1000000000512"))
  expect closed_value(text, [("n", n)]) == total
}

test "an unrolled loop and its remainder are closed" {
  text = "sum(i, 0, n - 1, sum(j, 0, i - 4, 4, 5) + sum(j, 4*floor(i/4), i - 1, 2))"
  expect closed_value(text, [("n", 10)]) == "66"
  expect closed_value(text, [("n", 1_000_000_000)]) == "625000000500000000"
}

test "a step may go either way from a fractional start" {
  (step, n, m, total) = each((3, 3, 11, "26"), (3, 21, 1, "0"), (-3, 3, 11, "0"), (-3, 21, 1, "22"))
  expect closed_value("sum(i, n/2, m, {step}, i)", [("n", n), ("m", m)]) == total
}

test "a step only has to come to a number" {
  step = each("1", "-1", "2^2", "-6/3", "if(m < n, 2, -1)", "if(k*m > 2, 2, 3)")
  expect checked_term_by_term("sum(i, max(m/2, k), n/3, {step}, i*2^i)").is_closed()
}

test "a step of 0 or 1/2 leaves no loop, and only fails where it's reached" {
  text = "if(n > 0, sum(i, 0, n, {each("0", "1/2")}, i), 7)"
  expect closed_value(text, [("n", 0)]) == "7"
  expect closed_value(text, [("n", 1)]) fails :division_by_zero
}

test "a start isn't mixed up with a counter that has the same name" {
  text = each(
    "sum(m, m, n, 2, m)",
    "sum(i, m, n, 3, sum(m, 0, i, i*m))",
    "sum(m, m, n, 2, sum(m_, m, n, 3, sum(m, 0, m_, 2, m*m_)))",
  )

  expect checked_term_by_term(text).is_closed()
}
