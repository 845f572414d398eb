// A short sum gets a short formula, however its tests and bounds are worded. One that didn't would
// also take minutes, and so pass a test's time limit.

import sums { Formula }

fn short_formula(text: Str, max_size: Int) -> Formula {
  formula = sums.close(sums.parse(text))
  size = "{formula}".size + formula.open_sums.sum(open => "{open}".size)
  expect size <= max_size
  formula
}

fn value(formula: Formula, pairs: [(Str, Int)]) -> Int? {
  formula.evaluate(sums.values(pairs)).to_int()
}

test "both bounds may have a test of parity" {
  (step, counts) = each((3, [3, 1]), (1, [9, 3]))
  bounds = "max(a, if(mod(k, 2) == 0, n, 3)), min(b, if(mod(k, 2) == 0, m, 5))"
  formula = short_formula("sum(i, {bounds}, {step}, 1)", 20_000)
  expect formula.is_closed()
  for (a, k, count) in [(0, 2, counts[0]), (0, -1, counts[1]), (6, -1, 0)] {
    expect value(formula, [("a", a), ("k", k), ("b", 9), ("n", 1), ("m", 20)]) == count
  }
}
