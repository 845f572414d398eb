import ./affine { terms_of_quotient }
import ./fraction { Fraction }
import ./samples { index }
import ./whole { whole }

test "a name is replaced in powers, exponents and floors" {
  i = terms_of_index(index(1, 0, 0))
  half = terms_of_quotient(Quotient(index(1, 0, 0), whole(2)))
  doubling = exponential(Fraction.from_int(2), i, Limits {}) else panic("i is linear")
  terms = i.mul(i).add(half).add(doubling)
  expect "{substitute(terms, "i", index(2, 0, 1), Limits {})}" == "2*4^i + 4*i^2 + 5*i + 1"
  expect "{substitute(terms, "i", index(0, 0, 3), Limits {})}" == "18"
  expect substitute(terms, "n", index(0, 0, 3), Limits {}) == terms
}
