import big { Integer }
import sums { Expr, Obstacle }
import ./support/checks { formula_of }

fn cases(text: Str) -> List<Text> { formula_of(text).cases.map(case => "{case}") }

fn obstacles(text: Str) -> List<(Text, Obstacle)> {
  formula_of(text).open_sums.map(open => (open.counter, open.obstacle))
}

test "an empty range is a case of its own, which is zero" {
  expect cases("sum(i, 1, n, i)") == ["1/2*n^2 + 1/2*n  if n >= 1", "0  if n <= 0"]
  expect cases("sum(i, a, b, 3^i)") == ["3/2*3^b - 1/2*3^a  if a <= b", "0  if b <= a - 1"]
  expect cases("sum(i, n, n + 2, i)") == ["3*n + 3"]
}

test "an inner range that may be empty splits the cases" {
  formula = formula_of("sum(i, 1, n, sum(j, i, m, 1))")
  expect formula.parameters == ["m", "n"] and formula.is_closed()
  expect "{formula.case_for(sums.values([("n", 3), ("m", 5)])).value}" == "m*n - 1/2*n^2 + 1/2*n"
  expect "{formula.case_for(sums.values([("n", 5), ("m", 3)])).value}" == "1/2*m^2 + 1/2*m"
  expect "{formula.case_for(sums.values([("n", 5), ("m", -3)])).value}" == "0"
}

test "a tree can be built without text" {
  tree = Expr.sum("i", Expr.from_int(1), :variable("n"), :variable("i"))
  expect sums.close(tree).evaluate(sums.values([("n", 100)])).to_int() == 5050
}

test "parameters and answers may be of any size" {
  n = Integer.from_int(10).pow(30)
  var values = sums.Values()
  values["n"] = n
  expect formula_of("sum(i, 1, n, 2*i - 1)").evaluate(values).to_integer() == n.mul(n)
  expect formula_of("sum(i, 1, n, i*(-1)^i)").evaluate(values).to_integer() == n.shr(1)

  values["m"] = n.sub_int(3)
  expect formula_of("sum(i, m, n, 2^(i - m))").evaluate(values).to_int() == 15
}

test "a parameter with no value is named, even if it canceled out" {
  expect formula_of("n + m - m").evaluate(sums.values([("n", 1)])) fails :missing_value("m")
  expect formula_of("sum(i, 1, n, 1)").cases[0].applies(sums.values([])) fails :missing_value("n")
}

test "a sum that can't be closed is left in place, and identified" {
  formula = formula_of("sum(i, 1, n, i + 1/i)")
  expect "{formula.cases[0].value}" == "1/2*n^2 + 1/2*n + sum(i, 1, n, 1/i)"
  expect not formula.is_closed()
  expect formula.open_sums.map(open => "{open}") == [
    "sum(i, 1, n, 1/i) is left in place, because a term isn't polynomial or geometric in the counter",
  ]
  expect "{formula.evaluate(sums.values([("n", 3)]))}" == "47/6"
}

test "each obstacle is named" {
  expect obstacles("sum(i, 1, n*m, i)") == [("i", :nonlinear_bound)]
  expect obstacles("sum(i, 1, n, {each("r^i", "2^(i^2)", "1/(i + 1)", "if(i*i <= m, 1)")})")
    == [("i", :unsupported_term)]
  expect obstacles("sum(i, 1, n, sum(j, 1, i, 1/j))")
    == [("j", :unsupported_term), ("i", :open_inner_sum)]
  expect obstacles("sum(i, 1, n, i^1001)") == [("i", :over_limit)]
}

test "a sum is closed around an open one that doesn't depend on its counter" {
  expect cases("sum(i, 1, n, sum(j, 1, m, 1/j))")[0] == "n*sum(j, 1, m, 1/j)  if m >= 1 and n >= 1"
  expect obstacles("sum(i, 1, n, sum(j, 1, m, 1/j))") == [("j", :unsupported_term)]
}

test "a sum that cancels out, or is never reached, isn't listed" {
  expect formula_of("sum(i, 1, n, 1/i) - sum(i, 1, n, 1/i)").is_closed()
  expect formula_of("sum(k, 1, 0, sum(i, 1, n, 1/i))").is_closed()
}

test "an empty range is zero even if its terms would divide by zero" {
  values = sums.values([("n", 1), ("m", 0)])
  expect formula_of("sum(i, 2, n, 1/m)").evaluate(values).is_zero()
  expect formula_of("sum(i, n/3, n/2, 1/m)").evaluate(values).is_zero()
  expect formula_of("sum(i, 1, n, 1/m)").evaluate(values) fails :division_by_zero
}

test "a power that's too large to work out stays a power" {
  expect cases("sum(i, 0, 10^18, (1/2)^i)") == ["2 - (1/2)^1000000000000000000"]
}

test "small sizes get no case of their own if the general formula fits them" {
  expect cases("sum(i, 1, n, 1 + sum(j, i + 1, n, 1 + sum(k, j + 1, n, 1)))")
    == ["1/6*n^3 + 5/6*n  if n >= 1", "0  if n <= 0"]
  expect cases("sum(i, 0, n, 2^i) + sum(i, 1, n, 2^i)") == ["4*2^n - 3  if n >= 0", "0  if n <= -1"]
}

test "they keep their case if it doesn't fit, or would divide by zero" {
  expect cases("sum(i, 1, n, 1) + if(n >= 2, 1)").size == 3
  values = sums.values([("n", 1), ("m", 0)])
  expect formula_of("sum(i, 1, n, 1) + sum(i, 2, n, 1/m)").evaluate(values).is_one()
}

test "a geometric term may have a ratio of zero" {
  expect cases("sum(i, 0, n, (i + 5)*0^i)") == ["5  if n >= 0", "0  if n <= -1"]
}

test "a tiled loop with a guard does each piece of work once" {
  formula = formula_of("sum(t, 0, (n - 1)/64, sum(i, 64*t, 64*t + 63, if(i <= n - 1, 1)))")
  expect formula.is_closed()
  for n in -70..=200 {
    expect formula.evaluate(sums.values([("n", n)])).to_int() == max(n, 0)
  }
}

test "an exponent only has to be linear in the counter" {
  expect cases("sum(i, 1, n, 2^(i + n*m))")[0] == "2*2^(n + m*n) - 2*2^(m*n)  if n >= 1"
  expect formula_of("sum(i, 1, n, 2^(i + {each("m/2", "1/m", "m^n", "2^m", "floor(n*m/3)")}))")
    .is_closed()
  expect formula_of("sum(i, 1, n, sum(j, i/3, m/2, 2^(j + n*m)))").is_closed()
}

test "the parts of an exponent are added up before the power is worked out" {
  n = 1_000_000_000
  formula = formula_of("sum(i, a, b, 2^(i - {each("n*n", "2*n*n/m")}))")
  values = sums.values([("a", n * n), ("b", n * n + 3), ("n", n), ("m", 2)])
  expect formula.evaluate(values).to_int() == 15
}
