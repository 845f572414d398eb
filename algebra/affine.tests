import ../syntax/evaluate { evaluate }
import ./samples { index }

fn quotient(a: Int, b: Int, c: Int, divisor: Int) -> Quotient {
  Quotient(index(a, b, c), whole(divisor))
}

test "whole parts move out of a floor" {
  expect "{terms_of_quotient(quotient(0, 3, -1, 2))}" == "n + floor((n + 1)/2) - 1"
  expect "{terms_of_quotient(quotient(0, -1, 0, 3))}" == "-floor((n + 2)/3)"
  expect "{terms_of_quotient(quotient(0, 4, 3, 2))}" == "2*n + 1"
  expect "{terms_of_quotient(quotient(0, 0, -7, 2))}" == "-4"
}

test "a quotient keeps its value as terms, and back again" (
  a: i8,
  b: i8,
  c: i8,
  d: u8,
  i: i8,
  n: i8,
) {
  original = quotient(a, b, c, Int(d) + 1)
  terms = terms_of_quotient(original)
  values = Map<Text, Integer>.of_pairs([("i", whole(i)), ("n", whole(n))])
  expected = (Int(a) * i + Int(b) * n + c).floor_div(Int(d) + 1)
  expect evaluate(terms.to_expr(), values).to_int() == expected
  expect floor_of(terms) == original
}

test "a floor of a floor is one floor" {
  third = Terms.constant(Fraction.of(whole(1), whole(3)) else panic("3 isn't zero"))
  expect floor_of(terms_of_quotient(quotient(0, 1, 0, 2)).mul(third)) == quotient(0, 1, 0, 6)
}

test "other terms aren't a single quotient" {
  half = terms_of_quotient(quotient(0, 1, 0, 2))
  n = terms_of_index(index(0, 1, 0))
  expect floor_of(n.mul(n)) is none
  expect floor_of(half.mul(n)) is none
}

test "a quotient may have floors inside it" {
  (half, other) = (terms_of_quotient(quotient(0, 1, 0, 2)), terms_of_quotient(quotient(1, 0, 0, 2)))
  terms = half.add(each(copy half, copy other, other.neg()))
  expect floor_of(terms) is some(nested) and terms_of_quotient(nested) == terms
}
