import sums { Formula, Limits }
import ./support/checks { value_at }

const trapezoid = "sum(i, 1, n, sum(j, i, m, 1))"
const banded_lu = "sum(k, 1, n, sum(i, k + 1, min(k + p, n), sum(j, k + 1, min(k + m, n), 2)))"

fn with_facts(text: Str, facts: Str) -> Formula { sums.close_with_facts(sums.parse(text), facts) }

fn at(formula: Formula, n: Int, m: Int = 0, p: Int = 0) -> Text {
  value_at(formula, [("n", n), ("m", m), ("p", p)])
}

test "a case with no conditions left is just its value" {
  formula = with_facts(trapezoid, "n >= 1 and n <= m")
  expect "{formula}" == "m*n - 1/2*n^2 + 1/2*n"
  expect at(formula, 3, 5) == "12"
}

test "positive sizes leave out the empty cases" {
  formula = with_facts(trapezoid, "n > 0 and m > 0")
  expect "{formula}" == "m*n - 1/2*n^2 + 1/2*n  if n <= m\n1/2*m^2 + 1/2*m  if m <= n - 1"
  expect at(formula, 1_000_000, 400) == "80200"
}

test "a fact may be an equation" {
  formula = with_facts(trapezoid, "n == m")
  expect "{formula}" == "m*n - 1/2*n^2 + 1/2*n  if n >= 1\n0  if n <= 0"
  expect at(formula, 4, 4) == "10"
}

test "a condition may follow from the facts and the rest of its line" {
  formula = with_facts(trapezoid, "m <= n/2")
  expect "{formula}" == "1/2*m^2 + 1/2*m  if m >= 1\n0  if n >= 1 and m <= 0\n0  if n <= 0"
  expect at(formula, 7, 3) == "6"
}

test "a banded LU takes one line" {
  formula = with_facts(banded_lu, "p >= 1 and p < m and m < n")
  expect "{formula}" == "2*m*n*p - m^2*p - 1/3*p^3 - m*p + 1/3*p"
  expect at(formula, 10, 3, 2) == "94"
  expect formula.printed_cases().size == 1 and formula.cases.size == 12
}

test "a sum that's left in place is printed and listed" {
  formula = with_facts("sum(i, 1, n, i + 1/i)", "2*n >= 1")
  expect "{formula}" == "1/2*n^2 + 1/2*n + sum(i, 1, n, 1/i)"
  expect formula.open_sums.map(open => open.obstacle) == [:unsupported_term]
  expect at(formula, 3) == "47/6"
}

test "facts are refused, with the reason, unless they are linear and can all be met" {
  expect with_facts(trapezoid, "n >= 1 or m >= 1") fails :uses_or
  expect with_facts(trapezoid, "n != 0") fails :uses_unequal
  expect with_facts(trapezoid, each("n*m >= 1", "mod(n, 4) == 0")) fails :not_linear(_)
  expect with_facts(trapezoid, each("1 <= n <= m", "n")) fails :unreadable(_)
  expect with_facts(trapezoid, "i >= 1") fails :not_a_parameter("i")
  expect with_facts(trapezoid, "q >= 1") fails :not_a_parameter("q")
  expect with_facts(trapezoid, "n < m and m < n") fails :contradictory
}

test "values that break the facts still get the sum's value" {
  formula = with_facts(trapezoid, "n >= 1 and n <= m")
  expect at(formula, 5, 3) == "6" and at(formula, -2, 3) == "0"
}

test "a sum in a case that isn't printed is still listed, since it can still run" {
  formula = with_facts("sum(i, 1, n, 1/i)", "n <= 0")
  expect "{formula}" == "0" and not formula.is_closed()
  expect at(formula, 2) == "3/2"
}

test "of two conditions that say the same, the later one is printed" {
  formula = with_facts("if(m >= 1 and n >= 1, 7)", "n == m")
  expect "{formula.cases[0]}" == "7  if m >= 1 and n >= 1"
  expect "{formula.printed_cases()[0]}" == "7  if n >= 1"
}

test "facts don't change the text of a case's value" {
  expect "{with_facts("sum(i, 4*floor(n/4), n - 1, 1)", "n == 5")}"
    == "if(4*floor(n/4) <= n - 1, n - 4*floor(n/4))"
}

test "a fact may name a parameter that cancels out" {
  expect "{with_facts("m - m + sum(i, 1, n, 1)", "0 < m and m < n")}" == "n"
}

test "a sum may be closed with both facts and limits" {
  formula =
    sums.close_with_facts(sums.parse("sum(i, 1, n, i^3)"), "n > 0", Limits { max_degree: 2 })
  expect "{formula}" == "sum(i, 1, n, i^3)" and formula.open_sums[0].obstacle == :over_limit
}

test "facts that rule out every case are refused" {
  // No whole numbers meet these, but n = 1/2 and m = 0 do.
  facts = "3*n + 2*m >= 1 and 4*n <= m + 2 and m <= 0"
  expect with_facts("sum(i, 1, n, m)", facts) fails :contradictory
}

test "skipped indexes that are known to be in order take one line" {
  text = "sum(i, 1, n, if(i != a and i != b and i != c, 1))"
  formula = with_facts(text, "1 <= a and a < b and b < c and c <= n")
  expect "{formula}" == "n - 3"
  expect value_at(formula, [("n", 10), ("a", 2), ("b", 5), ("c", 7)]) == "7"
  expect value_at(formula, [("n", 10), ("a", 3), ("b", 3), ("c", 11)]) == "9"
}
