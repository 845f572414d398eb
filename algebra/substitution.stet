// Puts something else in place of a variable.

import ./affine { index_of, terms_of_index }
import ./index { Index, floors_at }
import ./limits { Limits }
import ./monomial { Atom, Factor, Monomial, product_at }
import ./point { Point, are_alike, value_of }
import ./powers { exponential }
import ./quotient { Quotient }
import ./terms { Terms, total_of_groups }

// Replaces a name with an Index, which may mention that name too.
pub fn substitute(terms: Terms, name: Str, replacement: Index, limits: Limits) -> Terms {
  require terms.is_plain()
  claim every point: Point {
    every moved: Point {
      if is_moved(point, moved, name, replacement) { result.equals(terms.at(moved), point) }
    }
  }

  var replaced = Terms.zero()
  groups = terms.grouped_by(name).entry_list()
  for done, group in groups {
    invariant every point: Point {
      every moved: Point {
        if is_moved(point, moved, name, replacement) {
          replaced.equals(total_of_groups(groups[..done], point, moved), point)
        }
      }
    }

    replaced.add_all(substitute_in(group.key, name, replacement, limits).mul(group.value))
  }

  replaced
}

// Whether `moved` is the point with the name set to the replacement's value.
pub spec fn is_moved(point: Point, moved: Point, name: Str, replacement: Index) -> Bool {
  are_alike(point, moved, name) and value_of(name, moved) == replacement.at(point)
}

fn substitute_in(monomial: Monomial, name: Str, replacement: Index, limits: Limits) -> Terms {
  claim every point: Point {
    every moved: Point {
      if is_moved(point, moved, name, replacement) { result.equals(monomial.at(moved), point) }
    }
  }

  var product = Terms.one()
  for done, factor in monomial.factors {
    invariant every point: Point {
      every moved: Point {
        if is_moved(point, moved, name, replacement) {
          product.equals(product_at(monomial.factors[..done], moved), point)
        }
      }
    }

    value = replaced_atom(factor.atom, name, replacement)
    product = product.mul(factor_at(factor, value, limits))
  }

  product
}

fn replaced_atom(atom: Atom, name: Str, replacement: Index) -> Terms {
  claim every point: Point {
    every moved: Point {
      if is_moved(point, moved, name, replacement) {
        result.equals(atom.at(moved), point) and atom.at(moved).is_whole()
      }
    }
  }

  index = index_of(atom) else panic("the terms are plain")
  terms_of_index(substitute_in_index(index, name, replacement))
}

pub fn substitute_in_index(index: Index, name: Str, replacement: Index) -> Index {
  claim every point: Point {
    every moved: Point {
      if is_moved(point, moved, name, replacement) { result.at(point) == index.at(moved) }
    }
  }

  (slope, offset) = index.linear.split(name)
  var replaced = Index { linear: offset }.add(replacement.times(slope))
  for done, floor in index.floors {
    invariant every point: Point {
      every moved: Point {
        if is_moved(point, moved, name, replacement) {
          replaced.at(point) == index.linear.at(moved) + floors_at(index.floors[..done], moved)
        }
      }
    }

    numerator = substitute_in_index(floor.quotient.numerator, name, replacement)
    value = Quotient(numerator, floor.quotient.divisor).to_index()
    replaced = replaced.add(value.times(floor.coefficient))
  }

  replaced
}

// A factor with `value` in place of its atom.
pub fn factor_at(factor: Factor, value: Terms, limits: Limits) -> Terms {
  claim every point: Point {
    if value.is_defined(point) and value.at(point).is_whole() {
      result.equals(factor.of(value.at(point)), point)
    }
  }

  geometric = exponential(factor.base, value, limits) else panic("a base is never zero")
  value.power(factor.degree).mul(geometric)
}
