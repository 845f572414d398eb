// A formula's cases, their text and their values, for plain sums.

import big { Integer }
import sums { Expr }
import ./support/checks { case_texts, closed_value, formula_of }

test "an empty range is a case of its own, which is zero" {
  expect case_texts("sum(i, 1, n, i)") == ["1/2*n^2 + 1/2*n  if n >= 1", "0  if n <= 0"]
  expect case_texts("sum(i, a, b, 3^i)") == ["3/2*3^b - 1/2*3^a  if a <= b", "0  if b <= a - 1"]
  expect case_texts("sum(i, n, n + 2, i)") == ["3*n + 3"]
}

test "an inner range that may be empty splits the cases" {
  formula = formula_of("sum(i, 1, n, sum(j, i, m, 1))")
  expect formula.parameters == ["m", "n"] and formula.is_closed()
  expect "{formula.case_for(sums.values([("n", 3), ("m", 5)])).value}" == "m*n - 1/2*n^2 + 1/2*n"
  expect "{formula.case_for(sums.values([("n", 5), ("m", 3)])).value}" == "1/2*m^2 + 1/2*m"
  expect "{formula.case_for(sums.values([("n", 5), ("m", -3)])).value}" == "0"
}

test "a tree can be built without text" {
  tree = Expr.sum("i", Expr.from_int(1), :variable("n"), :variable("i"))
  expect sums.close(tree).evaluate(sums.values([("n", 100)])).to_int() == 5050
}

test "parameters and answers may be of any size" {
  n = Integer.from_int(10).pow(30)
  var values = sums.Values()
  values["n"] = n
  expect formula_of("sum(i, 1, n, 2*i - 1)").evaluate(values).to_integer() == n.mul(n)
  expect formula_of("sum(i, 1, n, i*(-1)^i)").evaluate(values).to_integer() == n.shr(1)

  values["m"] = n.sub_int(3)
  expect formula_of("sum(i, m, n, 2^(i - m))").evaluate(values).to_int() == 15
}

test "a parameter with no value is named, even if it canceled out" {
  expect formula_of("n + m - m").evaluate(sums.values([("n", 1)])) fails :missing_value("m")
  expect formula_of("sum(i, 1, n, 1)").cases[0].applies(sums.values([])) fails :missing_value("n")
}

test "an empty range is zero even if its terms would divide by zero" {
  values = sums.values([("n", 1), ("m", 0)])
  expect formula_of("sum(i, 2, n, 1/m)").evaluate(values).is_zero()
  expect formula_of("sum(i, n/3, n/2, 1/m)").evaluate(values).is_zero()
  expect formula_of("sum(i, 1, n, 1/m)").evaluate(values) fails :division_by_zero
}

test "small sizes get no case of their own if the general formula fits them" {
  expect case_texts("sum(i, 1, n, 1 + sum(j, i + 1, n, 1 + sum(k, j + 1, n, 1)))")
    == ["1/6*n^3 + 5/6*n  if n >= 1", "0  if n <= 0"]
  expect case_texts("sum(i, 0, n, 2^i) + sum(i, 1, n, 2^i)")
    == ["4*2^n - 3  if n >= 0", "0  if n <= -1"]
}

test "small sizes keep their case if the general formula doesn't fit, or would divide by zero" {
  expect case_texts("sum(i, 1, n, 1) + if(n >= 2, 1)").size == 3
  values = sums.values([("n", 1), ("m", 0)])
  expect formula_of("sum(i, 1, n, 1) + sum(i, 2, n, 1/m)").evaluate(values).is_one()
}

test "a geometric term may have a ratio of zero" {
  expect case_texts("sum(i, 0, n, (i + 5)*0^i)") == ["5  if n >= 0", "0  if n <= -1"]
}

test "an exponent only has to be linear in the counter" {
  expect case_texts("sum(i, 1, n, 2^(i + n*m))")[0] == "2*2^(n + m*n) - 2*2^(m*n)  if n >= 1"
  expect formula_of("sum(i, 1, n, 2^(i + {each("m/2", "1/m", "m^n", "2^m", "floor(n*m/3)")}))")
    .is_closed()
  expect formula_of("sum(i, 1, n, sum(j, i/3, m/2, 2^(j + n*m)))").is_closed()
}

test "min, max and or may be the names of counters and parameters" {
  expect closed_value("sum(min, 1, max, min*or)", [("max", 4), ("or", 2)]) == "20"
}

test "a condition's sides are its low one and then its high one" {
  [first, second] = formula_of("sum(i, 1, n, i)").cases else panic("it has two cases")
  expect first.conditions.map(condition => "{condition.sides()}") == ["(1, n)"]
  expect second.conditions.map(condition => "{condition.sides()}") == ["(n, 0)"]
}
