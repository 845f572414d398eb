// Loops as they're written in code, with steps, min, max, remainders and tests.

import sums
import ./support/checks { checked_term_by_term, closed_value, formula_of }
import ./support/points { far }

test "a remainder loop is closed" {
  text = "sum(i, 4*floor(n/4), n - 1, 1/k)"
  expect closed_value(text, [("n", each(7, -1)), ("k", 1)]) == "3"
  expect closed_value(text, [("n", 8), ("k", 0)]) == "0"
}

test "what a linear condition can't say stays in the value" {
  expect "{checked_term_by_term("sum(i, 4*floor(n/4), n - 1, 1)")}"
    == "if(4*floor(n/4) <= n - 1, n - 4*floor(n/4))"
  expect "{checked_term_by_term("sum(i, 4*floor(n/4), n, 1)")}" == "n - 4*floor(n/4) + 1"
  expect "{checked_term_by_term("sum(i, 1, 4*floor(n/4), 1)")}" == "4*floor(n/4)  if n >= 4\n0  if n <= 3"
}

test "floors may nest in a term" {
  term =
    each("floor(2*floor(i/3)/5)", "i*floor((i + 2*floor(m/3))/4)", "2^floor((i - 2*floor(i/4))/3)")
  expect checked_term_by_term("sum(i, m, n, {term})").is_closed()
}

test "a counter may be inside the floors of a guard or an inner bound" {
  body = each(
    "sum(j, 4*floor(i/4), i - 1, j/k)",
    "sum(j, 12*floor(i/12), i - 1, j/k)",
    "if(i - 11*floor(i/11) >= 3, 2^i)",
    "if(floor(i/2) + floor((m - i)/3) <= 1, i)",
    "if(2*floor((3*floor(i/2) + m)/25) >= k, 1/k)",
    "sum(i, 9*floor(i/9), i, if(i <= 10*floor(i/10) + 2, i))",
  )

  expect checked_term_by_term("sum(i, m, n, {body})").is_closed()
}

test "a tile may be far wider than the limit on remainders" {
  text = "sum(i, 0, n - 1, if(i - 10^9*floor(i/10^9) >= 2, 1))"
  expect closed_value(text, [("n", 3_000_000_005)]) == "2999999997"
}

test "a term that stays in its loop doesn't bring a loop over tiles with it" {
  formula = checked_term_by_term("sum(i, 1, n, if(i <= 2*floor(i/2), 1 + 1/i))")
  expect formula.open_sums.map(open => ("{open.sum}", open.obstacle))
    == [("sum(i, 1, n, if(i <= 2*floor(i/2), 1/i))", :unsupported_term)]
}

test "a range of one step is just its term" {
  expect "{checked_term_by_term("sum(i, 0, n - 1, if(i <= 2*floor(i/2), 1))").cases[0]}"
    == "floor((n + 1)/2)  if n >= 1"
}

test "each comparison is of exact fractions" {
  (symbol, count) = each(
    ("<", [3, 2]),
    ("<=", [3, 3]),
    (">", [6, 6]),
    (">=", [6, 7]),
    ("==", [0, 1]),
    ("!=", [9, 8]),
  )
  text = "sum(i, 1, 9, if(i {symbol} n/2, 1))"
  expect checked_term_by_term(text).is_closed()
  expect [closed_value(text, [("n", 7)]), closed_value(text, [("n", 6)])]
    == ["{count[0]}", "{count[1]}"]
}

test "joined tests stop once the answer is known, and a fixed one keeps no loop" {
  text = "sum(i, 1, n, if(k != 0 and n/k > 2 or i < n/2, i))"
  (n, k, total) = each((7, 0, "6"), (7, 3, "28"), (6, 3, "3"))
  expect closed_value(text, [("n", n), ("k", k)]) == total
  expect "{sums.evaluate(sums.parse(text), sums.values([("n", n), ("k", k)]))}" == total
}

test "only the chosen value is needed" {
  body = each(
    "if(k == 0, i, i/k)",
    "if(k*m == 0 or i > n/2, i, sum(j, i/3, n/2, j/k/m))",
    "1/if(k*m > 2, 2^i, 3^i)",
    "sum(j, 1, if(k*m == 2 and i > 3, i, n), j)",
    "if(i < if(k*m < 2, 3, 5), 1, i)",
  )

  expect checked_term_by_term("sum(i, 1, n, {body})").is_closed()
}

test "the new words are still names" {
  expect closed_value("sum(min, 1, max, min*or)", [("max", 4), ("or", 2)]) == "20"
}

test "a sum in a test is listed if it's left there" {
  formula = checked_term_by_term("if(m > 0 and sum(i, 1, n, 1/i) > 2, 1, sum(j, 1, n, 1/j^2))")
  expect formula.open_sums.map(open => open.counter).sorted() == ["i", "j"]
}

test "a checkerboard is closed" {
  text = "sum(i, 1, n, sum(j, -m, m, if(mod(i + j, 2) == 1, 5, 1)))"
  expect closed_value(text, [("n", 3), ("m", 4)]) == "83"
  expect closed_value(text, [("n", 1_000_000_001), ("m", 1_000_000_000)]) == "6000000009000000005"
}

test "a pair that meets both sides of an or counts once" {
  mask = "j <= i and (floor(i/8) == floor(j/8) or mod(j, 8) == 7)"
  text = "sum(i, 0, n - 1, sum(j, 0, n - 1, if({mask}, 1)))"
  expect closed_value(text, [("n", 20)]) == "98"
  expect closed_value(text, [("n", 1_000_000_000)]) == "62500004000000000"
}

test "ceil and mod may be in terms, bounds and fixed factors" {
  body = each(
    "i*mod(i, 3)",
    "2^mod(mod(i, 7), -3)*ceil(i/4)",
    "0^mod(i, 3) + mod(i/2, 2/3)",
    "sum(j, mod(i, 10), 3*ceil(n/3), 1/k)",
    "i*mod(n, k)/ceil(m/k)",
    "mod(i, if(k*m > 2, 2, 3))",
  )

  expect checked_term_by_term("sum(i, m, n, {body})").is_closed()
}

test "a remainder by a name is left in place" {
  expect checked_term_by_term("sum(i, 1, n, mod(i, k))").open_sums.map(open => ("{open.sum}", open.obstacle))
    == [("sum(i, 1, n, mod(i, k))", :unsupported_term)]
}

test "a band is closed" {
  text = "sum(i, 0, n - 1, sum(j, max(0, i - p), min(m - 1, i + p, 2*i), 2^min(j, 3)))"
  expect closed_value(text, [("n", 6), ("m", 5), ("p", 2)]) == "89"
  expect closed_value(text, [("n", 6), ("m", 5), ("p", -1)]) == "0"
}

test "min and max may be anywhere, and a tie counts once" {
  body = each(
    "min(i, i, 3, k) + max(i/2, n - i, i/2)^2",
    "sum(j, 3 - 2*min(i, k), ceil(min(i, 7)/2) - 1, j/k)",
    "sum(j, min(i, k), max(i, 2) + min(i, k), j)",
    "sum(i, max(i, 0), min(i + 3, 2*i, n), i)",
    "if(max(i, k) < min(n - i, 5) or mod(min(i, 4), 2) == 1, 1, i)",
    "i*max(n/k, m*m, 1)/min(k*m, 3)",
    "min(i, if(k*m > 2, 3, n))",
    "sum(j, i, min(n, if(k*m > 2, 3, 5)), j)",
  )

  expect checked_term_by_term("sum(i, m, n, {body})").is_closed()
}

fn expect_same_formula(text: Str, by_hand: Str) {
  expect "{formula_of(text)}" == "{formula_of(by_hand)}"
}

test "a clipped loop gets the formula of its rewriting with guards" {
  expect_same_formula(
    "sum(i, 0, n - 1, sum(j, max(0, i - p), min(m, i + p + 1, q) - 1, j))",
    "sum(i, 0, n - 1, sum(j, 0, m - 1, if(j >= i - p, if(j <= i + p, if(j <= q - 1, j)))))",
  )
}

test "a clipped loop that's left in place only runs between its tightest bounds" {
  formula = formula_of("sum(i, max(-n, 1), min(n, m), 1/i)")
  expect "{formula.evaluate(sums.values([("n", 1_000_000_000_000), ("m", 3)]))}" == "11/6"
}

test "a bound that's clipped by a product isn't linear" {
  expect checked_term_by_term("sum(i, 1, min(n, m*k), i)").open_sums.map(open => open.obstacle)
    == [:nonlinear_bound]
}

test "fixed tests that are joined stay one test" {
  tests = List.filled_by(30, at => "(n*m > {at} or k*m < {at})").join(" and ")
  expect "{formula_of("sum(i, 1, n, if({tests}, 2^i))")}".count("if(") == 2
}

test "a tiled triangle may have a rate" {
  tile = "sum(i, a, min(a + 63, n - 1), sum(j, b, min(b + 63, i), 1/k))"
  text = "sum(a, 0, n - 1, 64, sum(b, 0, a, 64, {tile}))"
  expect closed_value(text, [("n", 100), ("k", 2)]) == "2525"
  expect closed_value(text, [("n", 1_000_000_000), ("k", 1)]) == "500000000500000000"
  expect closed_value(text, [("n", 0), ("k", 0)]) == "0"

  by_hand = "sum(i, 64*a, 64*a + 63, if(i <= n - 1, sum(j, 64*b, 64*b + 63, if(j <= i, 1/k))))"
  expect_same_formula(text, "sum(a, 0, (n - 1)/64, sum(b, 0, a, {by_hand}))")
}

test "chunks may be padded" {
  text = "sum(a, 0, n - 1, 65536, 512*ceil(min(65536, n - a)/512))"
  (n, total) = each((100_000, "100352"), (65536, "65536"), (1_000_000_000_001, "1000000000512"))
  expect closed_value(text, [("n", n)]) == total
}

test "an unrolled loop and its remainder are closed" {
  text = "sum(i, 0, n - 1, sum(j, 0, i - 4, 4, 5) + sum(j, 4*floor(i/4), i - 1, 2))"
  expect closed_value(text, [("n", 10)]) == "66"
  expect closed_value(text, [("n", 1_000_000_000)]) == "625000000500000000"
}

test "a step may go either way from a fractional start" {
  (step, n, m, total) = each((3, 3, 11, "26"), (3, 21, 1, "0"), (-3, 3, 11, "0"), (-3, 21, 1, "22"))
  expect closed_value("sum(i, n/2, m, {step}, i)", [("n", n), ("m", m)]) == total
}

test "a step only has to come to a number" {
  step = each("1", "-1", "2^2", "-6/3", "if(m < n, 2, -1)", "if(k*m > 2, 2, 3)")
  expect checked_term_by_term("sum(i, max(m/2, k), n/3, {step}, i*2^i)").is_closed()
}

test "a step with a name in it is left in place" {
  tree = sums.parse("sum(i, 0, n - 1, p, i)")
  formula = sums.close(tree)
  expect formula.open_sums.map(open => (open.counter, open.obstacle)) == [("i", :nonlinear_bound)]
  expect formula.evaluate(sums.values([("n", 10), ("p", 3)])).to_int() == 18
  expect formula.evaluate(sums.values([("n", 10), ("p", -3)])).to_int() == 0
  expect sums.evaluate(tree, sums.values([("n", 10), ("p", 0)])) fails :invalid_step
}

test "a step of 0 or 1/2 leaves no loop, and only fails where it's reached" {
  text = "if(n > 0, sum(i, 0, n, {each("0", "1/2")}, i), 7)"
  expect closed_value(text, [("n", 0)]) == "7"
  expect closed_value(text, [("n", 1)]) fails :division_by_zero
}

test "a start isn't mixed up with a counter that has the same name" {
  text = each(
    "sum(m, m, n, 2, m)",
    "sum(i, m, n, 3, sum(m, 0, i, i*m))",
    "sum(m, m, n, 2, sum(m_, m, n, 3, sum(m, 0, m_, 2, m*m_)))",
  )

  expect checked_term_by_term(text).is_closed()
}

test "a sum with a step keeps its counter's name if it's left in place" {
  (text, listed) = each(
    ("sum(i, 1, n, 2, i + 1/i)", "i unsupported_term"),
    ("sum(m, m, n, 2, 1/m)", "m unsupported_term"),
    ("sum(i, m, n, 2, sum(m, 1, 3, 1/(i + m)))", "m unsupported_term, i open_inner_sum"),
    ("sum(i, m*k, n, 2, i)", "i nonlinear_bound"),
    ("sum(i, 1, n, sum(i, 0, n, i, i))", "i nonlinear_bound, i open_inner_sum"),
  )

  expect checked_term_by_term(text).open_sums.map(open => "{open.counter} {open.obstacle.name}").join(", ")
    == listed
}
