import ./samples { linear }

test "equal expressions are ==, however they were made" (a: i8, b: i8, c: i8, d: i8) {
  expect linear(a, b, 1).add(linear(c, d, 2)) == linear(Int(a) + c, Int(b) + d, 3)
  expect linear(a, b, c).add(linear(a, b, d).neg()).is_constant()
}

test "a name is split off" {
  expect linear(3, -1, 5).split("i") == (whole(3), linear(0, -1, 5))
  expect linear(3, -1, 5).split("m") == (whole(0), linear(3, -1, 5))
}

test "dividing by a common factor rounds the constant down" {
  expect linear(6, -9, 1).common_factor(whole(0)) == whole(3)
  expect divided_down(linear(6, -9, -1), whole(3)) == linear(2, -3, -1)
}

test "it's written with its positive terms first" {
  expect "{linear(-1, 2, -3).to_expr()}" == "2*n - i - 3"
  expect "{linear(0, 0, 0).to_expr()}" == "0"
}
