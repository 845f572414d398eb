// Puts something else in place of a variable.

import ./affine { terms_of_linear, terms_of_quotient }
import ./limits { Limits }
import ./linear { Linear }
import ./monomial { Atom, Factor, Monomial, product_at }
import ./point { Point, are_alike, value_of }
import ./powers { exponential }
import ./quotient { Quotient }
import ./ratio { exactly }
import ./terms { Terms, total_of_groups }

// Replaces a name with a linear expression, which may mention that name too.
pub fn substitute(terms: Terms, name: Str, replacement: Linear, limits: Limits) -> Terms {
  require terms.is_plain()
  claim every point: Point {
    every moved: Point {
      if is_moved(point, moved, name, replacement) { result.equals(terms.at(moved), point) }
    }
  }

  var replaced = Terms.zero()
  groups = terms.grouped_by(name).entry_list()
  for done, group in groups {
    invariant every point: Point {
      every moved: Point {
        if is_moved(point, moved, name, replacement) {
          replaced.equals(total_of_groups(groups[..done], point, moved), point)
        }
      }
    }

    replaced.add_all(substitute_in(group.key, name, replacement, limits).mul(group.value))
  }

  replaced
}

// Whether `moved` is the point with the name set to the replacement's value.
pub spec fn is_moved(point: Point, moved: Point, name: Str, replacement: Linear) -> Bool {
  are_alike(point, moved, name) and value_of(name, moved) == replacement.at(point)
}

fn substitute_in(monomial: Monomial, name: Str, replacement: Linear, limits: Limits) -> Terms {
  proved require monomial.only_names(name)
  claim every point: Point {
    every moved: Point {
      if is_moved(point, moved, name, replacement) { result.equals(monomial.at(moved), point) }
    }
  }

  var product = Terms.one()
  for done, factor in monomial.factors {
    invariant every point: Point {
      every moved: Point {
        if is_moved(point, moved, name, replacement) {
          product.equals(product_at(monomial.factors[..done], moved), point)
        }
      }
    }

    value = replaced_atom(factor.atom, name, replacement)
    product = product.mul(factor_at(factor, value, limits))
  }

  product
}

fn replaced_atom(atom: Atom, name: Str, replacement: Linear) -> Terms {
  proved require if atom is :variable(own) { own == name }
  claim every point: Point {
    every moved: Point {
      if is_moved(point, moved, name, replacement) {
        result.equals(atom.at(moved), point) and atom.at(moved).is_whole()
      }
    }
  }

  match atom {
    :variable(_) => terms_of_linear(replacement)
    :rounded(quotient) => {
      (slope, offset) = quotient.numerator.split(name)
      numerator = replacement.times(slope).add(offset)
      prove every point: Point {
        every moved: Point {
          if is_moved(point, moved, name, replacement) {
            numerator.at(point) == quotient.numerator.at(moved)
          }
        }
      }

      terms_of_quotient(Quotient(numerator, quotient.divisor))
    }
    else => panic("the terms are plain")
  }
}

// A factor with `value` in place of its atom.
pub fn factor_at(factor: Factor, value: Terms, limits: Limits) -> Terms {
  claim every point: Point {
    if value.is_defined(point) and value.at(point).is_whole() {
      result.equals(factor.of(value.at(point)), point)
    }
  }

  geometric = exponential(factor.base, value, limits) else panic("a base is never zero")
  value.power(factor.degree).mul(geometric)
}
