import ../syntax/parse { parse }

fn closed(text: Str) -> Text {
  var closer = Closer { limits: Limits {} }
  "{closer.close(parse(text)).to_expr()}"
}

test "a sum keeps the constraint under which its range isn't empty" {
  expect closed("sum(i, m, n, 1)") == "if(m <= n, n - m + 1)"
  expect closed("sum(i, 1, 100, i)") == "5050"
  expect closed("sum(i, n, n - 1, i)") == "0"
}

test "an inner sum's constraint narrows the outer range" {
  expect closed("sum(i, 1, n, sum(j, i + 1, n, 1))") == "if(2 <= n, 1/2*n^2 - 1/2*n)"
  expect closed("sum(i, 0, n, if(2*i <= n, 1))") == "if(0 <= n, floor(n/2) + 1)"
}

test "a bound may mention an outer variable with the counter's name" {
  expect closed("sum(i, 1, i, if(i >= 3, 1))") == "if(3 <= i, i - 2)"
}

test "a bound or an exponent may be a sum itself" {
  expect closed("sum(i, 1, sum(j, 1, n, 2), 1)") == "if(1 <= n, 2*n)"
  expect closed("2^sum(i, 1, n, 1)") == "if(1 <= n, 2^n) + if(n <= 0, 1)"
}

test "only the terms that can't be closed stay in the sum" {
  expect closed("sum(i, 1, n, 1 + 1/i)") == "if(1 <= n, n + sum(i, 1, n, 1/i))"
  expect closed("sum(i, 1, n, sum(j, i, m, 1/i^2))")
    == "if(1 <= n, sum(i, 1, n, if(i <= m, m/i^2 - 1/i + 1/i^2)))"
}

test "a guard that no counter meets leaves nothing, even if it makes a bound redundant" {
  expect closed("sum(i, 1, n, if(i <= 0, 1))") == "0"
  expect closed("sum(i, 1, n, if(i >= n + 1, 1))") == "0"
}

test "each kind of test gets the form that choice.stet gives for it" {
  (text, written) = each(
    ("if(i <= m, i)", "i where i <= m"),
    ("if(mod(i, 7) < 5, i)", "i where i <= 7*floor(i/7) + 4"),
    ("if(mod(m, 7) < 5, i)", "i*if(m - 7*floor(m/7) < 5, 1)"),
    ("if(n*m >= 4, i)", "i*if(4 <= m*n, 1)"),
    ("if(n*m >= 4, k)", "if(4 <= m*n, k)"),
    ("if(i*m >= 4, i)", "if(4 <= i*m, i)"),
  )

  var closer = Closer { limits: Limits {} }
  [piece] = closer.close_body("i", parse(text)).pieces else panic("it has one piece")
  expect "{piece.value}{piece.constraints.map(each => " where {each}").join("")}" == written
}
