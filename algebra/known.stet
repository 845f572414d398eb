// Rewrites constraints and terms for a place where a name or a floor has a known value.

import ./affine { index_of, terms_of_index }
import ./index { Index, floors_at }
import ./limits { Limits }
import ./monomial { Factor, Monomial, product_at }
import ./point { Point, value_of }
import ./quotient { Quotient }
import ./substitution { factor_at, substitute_in_index }
import ./terms { Terms, total_at }

// Says that a name, or a floor, equals an Index.
pub type Known = name(Text, Index) | floor(Quotient, Index)

pub spec fn Known.holds(self, point: Point) -> Bool {
  match self {
    :name(name, value) => value_of(name, point) == value.at(point)
    :floor(floor, value) => floor.at(point) == value.at(point)
  }
}

pub fn Known.in_index(self, index: Index) -> Index {
  claim every point: Point {
    if @holds(point) { result.at(point) == index.at(point) }
  }

  if self is :name(name, value) { return substitute_in_index(index, name, value) }
  var rewritten = Index { linear: index.linear }
  for done, floor in index.floors {
    invariant every point: Point {
      if @holds(point) {
        rewritten.at(point) == index.linear.at(point) + floors_at(index.floors[..done], point)
      }
    }

    rewritten = rewritten.add(@in_floor(floor.quotient).times(floor.coefficient))
  }

  rewritten
}

fn Known.in_floor(self, floor: Quotient) -> Index {
  claim every point: Point {
    if @holds(point) { result.at(point) == floor.at(point) }
  }

  if self is :floor(known, value) and known == floor { return value }
  Quotient(@in_index(floor.numerator), floor.divisor).to_index()
}

pub fn Known.in_terms(self, terms: Terms, limits: Limits) -> Terms {
  claim every point: Point {
    if @holds(point) and terms.is_defined(point) { result.equals(terms.at(point), point) }
  }

  var rewritten = Terms.zero()
  entries = terms.coefficients.entry_list()
  for done, entry in entries {
    invariant every point: Point {
      if @holds(point) and terms.is_defined(point) {
        rewritten.equals(total_at(entries[..done], point), point)
      }
    }

    rewritten.add_all(Terms.constant(entry.value).mul(@in_monomial(entry.key, limits)))
  }

  rewritten
}

fn Known.in_monomial(self, monomial: Monomial, limits: Limits) -> Terms {
  claim every point: Point {
    if @holds(point) and monomial.is_defined(point) { result.equals(monomial.at(point), point) }
  }

  var product = Terms.one()
  for done, factor in monomial.factors {
    invariant every point: Point {
      if @holds(point) and monomial.is_defined(point) {
        product.equals(product_at(monomial.factors[..done], point), point)
      }
    }

    product = product.mul(@in_factor(factor, limits))
  }

  product
}

fn Known.in_factor(self, factor: Factor, limits: Limits) -> Terms {
  claim every point: Point {
    if @holds(point) and factor.is_defined(point) { result.equals(factor.at(point), point) }
  }

  if factor.is_plain() and index_of(factor.atom) is some(index) {
    rewritten = @in_index(index)
    if rewritten != index { return factor_at(factor, terms_of_index(rewritten), limits) }
  }

  Terms.of_monomial(Monomial { factors: [factor] })
}
