import sums
import ./support/points { far }

fn value(text: Str, n: Int) -> Text { "{sums.evaluate(sums.parse(text), sums.values([("n", n)]))}" }

test "a sum includes both of its bounds" {
  expect value("sum(i, 1, n, i^2)", 4) == "30"
  expect value("sum(i, -2, n, 2^i)", 1) == "15/4"
  expect value("sum(i, 1, n, sum(j, 1, i, 1/i))", 5) == "5"
}

test "an empty range adds nothing, and its body isn't run" {
  expect value("sum(i, 1, n, 1/0)", each(0, -1, -9)) == "0"
  expect value("if(1 <= n, 1/n)", 0) == "0"
}

test "a counter takes the whole numbers between fractional bounds" {
  expect value("sum(i, 1/2, n/2, i)", 7) == "6"
  expect value("sum(i, n/2, -1/2, i)", -7) == "-6"
  expect value("floor(n/2)", -7) == "-4"
}

test "ceil rounds up, and a remainder has the sign of its divisor" {
  expect [value("ceil(n/2)", 7), value("ceil(n/2)", -7), value("ceil(n/2)", 6)] == ["4", "-3", "3"]
  expect [value("mod(n, 4)", -1), value("mod(n, -4)", 1), value("mod(n, 3/2)", 5)]
    == ["3", "-3", "1/2"]
  expect value("mod(0, n)", 0) fails :division_by_zero
}

test "min and max compare fractions, and need a value for each" {
  expect [value("min(4, n/2, n)", 7), value("max(-4, n/2, n)", -7)] == ["7/2", "-7/2"]
  expect value(each("min(0, 1, 1/n)", "max(1/n, 9)"), 0) fails :division_by_zero
}

test "a step counts up or down from a start that's rounded toward the end" {
  expect value("sum(i, n/2, 23/2, 3, i)", 3) == "26"
  expect value("sum(i, n/2, 1/2, -3, i)", 21) == "22"
  expect value(each("sum(i, n, 4, 3, 1/0)", "sum(i, 4, n, -3, 1/0)"), 5) == "0"
  expect value("sum(n, 0, 7, n, n)", 3) == "9"
}

test "a step that's zero or fractional has no value, even if the range is empty" {
  expect value("sum(i, 1, {each(9, 1, -9)}, n/2, i)", each(0, 1, -3)) fails :invalid_step
}

test "a counter hides a parameter only inside its body" {
  expect value("sum(n, 1, n, n) + 100*n", 3) == "306"
  expect value("sum(n, 1, 0, n) + n", 3) == "3"
}

test "an expression with no value fails" {
  expect value("1/n", 0) fails :division_by_zero
  expect value("4^(n/2)", 1) fails :fractional_exponent
  expect value("2^n", Int.max_value()) fails :power_too_large
  expect value("sum(i, 1, 0, m)", 0) fails :missing_value("m")
}

test "zero times a huge power is zero, and still can't be divided by" {
  expect value(each("0*2^n", "(2^n*0)^n", "4^n - 2^(2*n)"), far) == "0"
  expect value("(0*2^n)^0", far) == "1"
  expect value(each("1/(0*2^n)", "1/(2^n - 2^n)", "0*2^n/0"), far) fails :division_by_zero
}

test "huge powers that don't cancel still fail" {
  expect value(
    each("6^n/2^n", "3^n - 2^n", "2^(n + 1) - 2^n"),
    1_000_000_000_000,
  ) fails :power_too_large
}
