// An expression is fixed if it has no counter and no sum in it. One never keeps a sum open.

import sums

// The value of a formula that has to be closed.
fn closed_value(text: Str, pairs: [(Str, Int)]) -> Text {
  formula = sums.close(sums.parse(text))
  expect (text, formula.is_closed()) == (text, true)
  "{formula.evaluate(sums.values(pairs))}"
}

test "a tiled nest may have a rate" {
  text = "sum(i, 0, n - 1, sum(b, floor(i/8), floor((n - 1)/8), 64/k))"
  expect closed_value(text, [("n", 100), ("k", 2)]) == "23168"
  expect closed_value(text, [("n", 1_000_000_000_000), ("k", 2)]) == "2000000000016000000000000"
  expect closed_value(text, [("n", 0), ("k", 0)]) == "0"
}

test "each term may have a rate of its own" {
  text = "sum(i, 0, n - 1, sum(b, floor(i/8), floor((n - 1)/8), i/p + floor(m/k) + k^m))"
  expect closed_value(text, [("n", 10), ("m", 3), ("k", 2), ("p", 4)]) == "721/4"
}

test "a triangle with tiles of 64 by 48 may have a rate" {
  tile = "sum(i, 64*a, 64*a + 63, sum(j, 48*b, 48*b + 47, if(i <= n - 1, if(j <= i, 1/k))))"
  text = "sum(a, 0, (n - 1)/64, sum(b, 0, (n - 1)/48, {tile}))"
  expect closed_value(text, [("n", 100), ("k", 2)]) == "2525"
  expect closed_value(text, [("n", 1_000_000_000), ("k", 3)]) == "500000000500000000/3"
}

test "a rate may be zero if every inner range is empty" {
  text = "sum(i, 1, n, sum(j, i/3, m/2, 1/k))"
  expect closed_value(text, [("n", 7), ("m", 5), ("k", 2)]) == "9/2"
  expect closed_value(text, [("n", 5), ("m", 1), ("k", 0)]) == "0"
}
