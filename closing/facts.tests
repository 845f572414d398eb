fn read(text: Str) -> Text {
  facts = read_facts(text, ["and", "m", "n"]) catch error { return "{error}" }
  facts.map(fact => "{fact}").join(", ")
}

test "each comparison is tightened for whole numbers" {
  expect read(each("n >= 1", "n > 0", "2*n >= 1", "0 < n/3", "1/2 <= n", "-n < -1/2")) == "n >= 1"
  expect read("m < n/2 and m == 3") == "2*m <= n - 1, m <= 3, m >= 3"
}

test "a side may be multiplied or divided by anything that has no name" {
  expect read("(1 + 1/2)*(n - m)*2 >= -(m - 4)/(1 - 3)") == "7*m <= 6*n + 4"
  expect read("n/1000000000000000000000 > 1") == "n >= 1000000000000000000001"
}

test "facts may be grouped, and no word is reserved" {
  expect read("(n > 0 and (m > 0)) and (and) > 0") == "n >= 1, m >= 1, and >= 1"
}

test "text that isn't comparisons joined by `and` is refused, with its place" {
  (text, column, message) = each(
    ("", 1, "expected a number, a name or ("),
    ("n > 0 and", 10, "expected a number, a name or ("),
    ("n", 2, "expected <, <=, >, >= or =="),
    ("n = 1", 3, "expected <, <=, >, >= or =="),
    ("1 <= n <= m", 8, "comparisons can't be chained, so join them by `and`"),
    ("n > 0, m > 0", 6, "expected `and`, or the end of the facts"),
    ("n*2^-1 > 0", 4, "a fact can't have a power"),
    ("n > 2^3", 6, "a fact can't have a power"),
  )

  expect read(text) == "the facts can't be read: {message}, on line 1, column {column}"
}

test "facts with `or` or != are refused, even in parentheses" {
  expect read_facts(each("n > 0 or n < 0", "n > 0 and (n > 1 or n > 2)"), ["n"]) fails :uses_or
  expect read_facts(each("n != 0", "n > 0 and (n != 1)"), ["n"]) fails :uses_unequal
}

test "a part that isn't linear is named, even if it would cancel out or is a number" {
  part = each("n*m", "(n - n)*m", "n/m", "1/n", "floor(5/2)", "min(n, 1)", "sum(i, 1, n, 1)")
  expect read("1 + 0*({part}) >= 0").ends_with("so it can't have {part}")
  expect read(each("n/0 > 1", "0/(2 - 2) <= n")) == "a fact divides by zero"
}

test "a name has to be a parameter, even if it would cancel out" {
  expect read_facts(each("q >= 1", "n > q - q", "0*q == 0"), ["n"]) fails :not_a_parameter("q")
}

test "facts that contradict each other are refused" {
  text = each("1 < 1", "n > n", "2*n == 1", "n > 0 and n < 1", "n + m > 2 and n < 2 and m < 2")
  expect read_facts(text, ["m", "n"]) fails :contradictory
}

test "facts may be long, but not too deep" {
  expect read_facts("n > 0 and ".repeat(5000) + "n > 1", ["n"]).size == 5001
  expect read("{"1*(0 + ".repeat(498)}n{")".repeat(498)} > 0") == "n >= 1"
  expect read(each("(", "-", "n > 0 and (").repeat(100_000)).contains("more than 500 deep")
}

test "no text of facts causes a panic" (text: Text) { _ = read(text) }
