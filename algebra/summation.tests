import ./samples { index }

// Returns i^degree * base^i.
fn term(degree: Int, base: Int) -> Terms {
  factor = Factor { atom: :variable("i"), degree, base: Fraction.from_int(base) }
  Terms.single(Monomial { factors: [factor] }, Fraction.from_int(1))
}

// Returns floor((a*i + b*n + c)/divisor).
fn quotient(a: Int, b: Int, c: Int, divisor: Int = 1) -> Quotient {
  Quotient(index(a, b, c), whole(divisor))
}

fn from_one_to(last: Quotient, terms: Terms, limits: Limits = Limits {}) -> Text {
  summer = Summer { counter: "i", limits }
  "{summer.total(terms, Ends { before: quotient(0, 0, 0), last })}"
}

fn n() -> Quotient { quotient(0, 1, 0) }

test "polynomial and geometric terms are summed" {
  expect from_one_to(n(), Terms.one()) == "n"
  expect from_one_to(n(), term(3, 1)) == "1/4*n^4 + 1/2*n^3 + 1/4*n^2"
  expect from_one_to(n(), term(1, 2)) == "2*n*2^n - 2*2^n + 2"
  expect from_one_to(n(), term(0, -1).mul(terms_of_quotient(n()))) == "1/2*n*(-1)^n - 1/2*n"
}

test "a bound may be rounded, or use the counter's name" {
  expect from_one_to(quotient(0, 1, 0, 2), term(0, 2)) == "2*2^floor(n/2) - 2"
  expect from_one_to(quotient(1, 0, 0), term(1, 1)) == "1/2*i^2 + 1/2*i"
}

test "a term that divides by the counter isn't summed" {
  expect from_one_to(n(), term(-1, 1)) fails :unsupported_term
}

test "a floor of the counter is summed, however large its divisor" {
  expect from_one_to(n(), terms_of_quotient(quotient(1, 0, 0, 1_000_000)))
    == "n*floor(n/1000000) - 500000*floor(n/1000000)^2 - 499999*floor(n/1000000)"
}

test "other floors are summed for each remainder" {
  two_thirds = terms_of_quotient(quotient(2, 0, 0, 3))
  expect from_one_to(quotient(0, 3, 0), two_thirds) == "3*n^2"
  expect from_one_to(quotient(0, 0, 6), two_thirds.mul(terms_of_quotient(quotient(1, 0, 0, 2))))
    == "25"
}

test "too many remainders are an obstacle" {
  terms = terms_of_quotient(quotient(2, 0, 0, 5))
  _ = from_one_to(n(), terms, Limits { max_period: 5 })
  expect from_one_to(n(), terms, Limits { max_period: 4 }) fails :over_limit
}
