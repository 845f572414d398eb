// Puts something else in place of a variable.

import ./affine { terms_of_linear, terms_of_quotient }
import ./limits { Limits }
import ./linear { Linear }
import ./monomial { Factor }
import ./powers { exponential }
import ./quotient { Quotient }
import ./terms { Terms }

// Replaces a name with a linear expression, which may mention that name too.
pub fn substitute(terms: Terms, name: Str, replacement: Linear, limits: Limits) -> Terms {
  require terms.is_plain()

  var replaced = Terms.zero()
  for varying, fixed in terms.grouped_by(name) {
    var product = Terms.one()
    for factor in varying.factors {
      value = if factor.atom is :rounded(quotient) {
        (slope, offset) = quotient.numerator.split(name)
        terms_of_quotient(Quotient(replacement.times(slope).add(offset), quotient.divisor))
      } else {
        terms_of_linear(replacement)
      }

      product = product.mul(factor_at(factor, value, limits))
    }

    replaced.add_all(product.mul(fixed))
  }

  replaced
}

// A factor with `value` in place of its atom.
pub fn factor_at(factor: Factor, value: Terms, limits: Limits) -> Terms {
  geometric = exponential(factor.base, value, limits) else panic("a base is never zero")
  value.power(factor.degree).mul(geometric)
}
