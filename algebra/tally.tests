import ../syntax/parse { parse }

fn terms(text: Str) -> Terms { terms_of(parse(text)) }

fn only_monomial(product: Terms) -> Monomial { product.coefficients.keys()[0] }

fn tally(steps: Str, amount: Str, rate: Str) -> Tally {
  Tally { steps: terms(steps), amount: terms(amount), rate: only_monomial(terms(rate)) }
}

// Writes a product of one term as a single tally.
fn merged(product: Terms) -> Text {
  "{Tally.of(only_monomial(product), Fraction.from_int(1)).to_terms()}"
}

test "a rate is only guarded if there may be no steps" {
  expect "{tally("n", "n^2 + 1", "1/k").to_terms()}" == "if(1 <= n, n^2/k + 1/k)"
  expect "{tally("4", "n", "1/k").to_terms()}" == "n/k"
  expect tally("n", "0", "1/k").to_terms().is_zero()
}

test "a tally takes in the factors beside it" {
  inner = tally("n", "n + 1", "1/k").to_terms()
  expect merged(inner.mul(terms("m/p"))) == "if(1 <= n, m*n/k/p + m/k/p)"
  expect merged(inner.mul(tally("m", "m", "k^m").to_terms())) == "if(1 <= m*n, m*n/k*k^m + m/k*k^m)"
  expect merged(tally("n", "2*n", "k^m").to_terms().power(2)) == "if(1 <= n, 4*n^2*(k^m)^2)"
}

test "terms are the same after they're written out and read back" {
  original = terms("(i + floor((2*i - n)/3))^3*(2/3)^(n - 2*i + n*m) - i^2000*(-1)^floor(n/2)")
  expect terms_of(original.to_expr()) == original
}
