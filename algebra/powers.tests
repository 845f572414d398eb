import ./affine { terms_of_index }
import ./samples { index }

// Returns a*n + b.
fn line(a: Int, b: Int) -> Terms { terms_of_index(index(0, a, b)) }

fn raised(base: Terms, exponent: Terms) -> Terms { raise(base, exponent, Limits {}) }

test "a constant exponent is multiplied out" {
  expect "{raised(line(1, 1), line(0, 3))}" == "n^3 + 3*n^2 + 3*n + 1"
  expect "{raised(line(2, 0), line(0, -2))}" == "1/4/n^2"
  expect "{raised(line(1, 1), line(0, -2))}" == "1/(n + 1)^2"
  expect raised(line(each(0, 1), each(0, 1)), line(0, 0)) == Terms.one()
}

test "a linear exponent becomes an exponential" {
  expect "{raised(line(0, 2), line(3, -1))}" == "1/2*8^n"
  expect "{raised(raised(line(0, 2), line(1, 0)), line(0, -1))}" == "(1/2)^n"
  expect raised(line(0, -1), line(2, 0)) == Terms.one()
  expect raised(raised(line(0, -1), line(1, 0)), line(0, 2)) == Terms.one()
}

test "any other power is kept as it is" {
  n = line(1, 0)
  expect "{raised(n, n)}" == "n^n"
  expect "{raised(line(0, 2), n.mul(n))}" == "2^(n^2)"
  expect "{raised(line(0, 0), line(0, -1))}" == "1/0"
}

test "a power that passes a limit is kept as it is" {
  huge = Int.max_value()
  expect "{raised(line(1, 1), line(0, huge))}" == "(n + 1)^{huge}"
  expect "{raised(line(0, 2), line(1, huge))}" == "2^{huge}*2^n"
  expect "{raise(line(1, 1), line(0, 2), Limits { max_degree: 1 })}" == "(n + 1)^2"
  expect "{raise(line(1, 1), line(0, 2), Limits { max_degree: 2 })}" == "n^2 + 2*n + 1"
}
