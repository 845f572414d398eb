test "what's printed reads back to the same text" {
  text = each(
    "sum(i, 1, n, sum(j, i + 1, 2*n - 1, i*j))",
    "1/2*n^2 - 1/2*n",
    "-n^2 + (-1)^n - 2^(-n)",
    "a/b/c - a/(b/c)",
    "if(i <= m, floor((n + 1)/2))",
    "if(a < b and (c == d or (a + b)/2 != c) or a > 1, 5, if(a >= 0, 1, 2))",
    "if(or < and or and > or and if == 0, 1)",
    "ceil(n/2)^mod(-n, mod)",
    "min(a, b, max(c, d, min), e - 1)",
    "sum(i, n - 1, 0, -2, i)",
    "123456789012345678901234567890*row_2",
  )

  expect "{parse(text)}" == text
}

test "operators bind as they do in mathematics" {
  expect parse("a + b*c") == parse("a + (b*c)")
  expect parse("-2^n") == parse("-(2^n)")
  expect parse("a^b^c") == parse("a^(b^c)")
  expect parse("2^-n*3") == parse("(2^(-n))*3")
  expect parse("if(a < b or b < c and c < d, 1)")
    == parse("if((a < b) or ((b < c) and (c) < d), 1)")
  expect parse("if((a)^2 - 1 < b, 1)") == parse("if(((a^2 - 1) < b), 1)")
  expect parse("if(a >= b, 1)") == parse(" if ( b<=a ,\n1 ) ")
}

fn refusal(text: Str) -> Text {
  _ = parse(text) catch e { return "{e.column}: {e.message}" }
  "accepted"
}

test "bad text is refused, with its place" {
  expect refusal("") == "1: expected a number, a name or ("
  expect refusal("sum(1, 1, n, 1)") == "5: expected the counter's name"
  expect refusal("1 + log(n)") == "5: expected sum, if, floor, ceil, mod, min or max before ("
  expect refusal("if(n, 1)") == "5: expected <, <=, >, >=, == or !="
  expect refusal("if(1 < i < n, 1)") == "10: expected `,`"
  expect parse(
    "if({each("a = b", "(a < b) + 1 < c", "a < b and c", "a < b order < c", "(a < b")}, 1)"
  ) fails ParseError { .. }
  expect parse(
    each(
      "2n",
      "1.5",
      "sum(i, 1, n)",
      "sum(i, 1, n, 2, 3, 4)",
      "min(n)",
      "max()",
      "mod(n)",
      "mod(n, 2, 3)",
      "(n",
      "n +",
      "é",
    )
  ) fails ParseError { .. }
}

test "text that's nested too deeply is refused" {
  expect parse("(".repeat(499) + "n" + ")".repeat(499)) == :variable("n")
  expect refusal("if({"(".repeat(499)}{"floor(".repeat(498)}n{")".repeat(997)} < 1, 1)")
    == "accepted"
  expect refusal(each("(", "-", "2^").repeat(100_000)).ends_with("nested more than 500 deep")
  expect refusal("if(" + each("(", "a < b or (", "if(").repeat(100_000)).ends_with("500 deep")
}

test "a long list of arguments or tests isn't nesting" {
  text = each("min({"n, ".repeat(2000)}1)", "if({"a < b or ".repeat(2000)}a < 1, 1)")
  expect "{parse(text)}" == text
}

test "no text makes it panic" (text: Text) { _ = refusal(text) }
