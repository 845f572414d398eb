import ./monomial { Factor }
import ./whole { whole }

fn variable(name: Str) -> Terms { Terms.of_atom(:variable(name)) }

fn number(top: Int, bottom: Int) -> Fraction {
  Fraction.of(whole(top), whole(bottom)) else panic("the tests don't divide by zero")
}

// Returns name^degree * base^name.
fn factor(name: Str, degree: Int, base: Fraction) -> Terms {
  Terms.single(Monomial { factors: [Factor { atom: :variable(name), degree, base }] }, number(1, 1))
}

test "products are multiplied out, and like terms cancel" {
  (m, n) = (variable("m"), variable("n"))
  expect "{n.add(m).mul(n.sub(m))}" == "n^2 - m^2"
  expect "{n.add(Terms.one()).mul(n).mul(Terms.constant(number(1, 2)))}" == "1/2*n^2 + 1/2*n"
  expect m.mul(n) == n.mul(m)
  expect m.mul(n).sub(n.mul(m)).to_constant() == number(0, 1)
  expect n.add(Terms.one()).to_constant() is none
}

test "degrees add up, and bases multiply" {
  expect "{factor("n", 1, number(2, 1)).mul(factor("n", 2, number(-3, 1)))}" == "n^3*(-6)^n"
  expect factor("n", 1, number(2, 1)).mul(factor("n", -1, number(1, 2))) == Terms.one()
}

test "a base and its reciprocal share an exponent" {
  expect "{factor("m", -2, number(1, 2)).mul(factor("n", 0, number(2, 1)))}" == "2^(n - m)/m^2"
  expect "{factor("m", 0, number(1, 2)).mul(factor("n", 0, number(3, 1)))}" == "3^n*(1/2)^m"
}

test "terms that divide by a name may have no value" {
  expect factor("n", 3, number(1, 2)).always_has_value()
  expect not factor("n", -1, number(1, 1)).always_has_value()
}
