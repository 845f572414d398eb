fn n() -> Expr { :variable("n") }

fn n_plus(offset: Int) -> Expr { :add([n(), Expr.from_int(offset)]) }

test "differences and quotients print as they're usually written" {
  expect "{n_plus(-1)}" == "n - 1"
  expect "{Expr.add([n(), n_plus(1).negated()])}" == "n - (n + 1)"
  expect "{Expr.multiply([n(), n_plus(1).reciprocal()])}" == "n/(n + 1)"
  expect "{Expr.multiply([n(), n()]).reciprocal()}" == "1/(n*n)"
  expect "{n().negated().negated()}" == "-(-n)"
}

test "a power keeps its base and its exponent together" {
  expect "{Expr.power(Expr.from_int(-2), n_plus(1))}" == "(-2)^(n + 1)"
  expect "{Expr.power(:power(n(), n()), Expr.from_int(2)).negated()}" == "-(n^n)^2"
}

test "an empty sum is 0, and an empty product is 1" {
  expect "{Expr.add([])} {Expr.multiply([])}" == "0 1"
  expect Expr.total([]) == Expr.from_int(0) and Expr.product([]) == Expr.from_int(1)
}

test "a counter hides a parameter in the body, but not in the bounds" {
  body = Expr.multiply([n(), :variable("m")])
  expect Expr.sum("n", Expr.from_int(1), :variable("k"), body).parameters() == ["k", "m"]
  expect Expr.sum("n", Expr.from_int(1), n(), body).parameters() == ["m", "n"]
}
