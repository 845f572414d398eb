// Piecewise values, kept as sums of pieces that may overlap. Adding two of those needs no new
// cases, so they're only split into cases that don't overlap when that's needed.

part proofs/pieces

import ../algebra/fraction { Fraction }
import ../algebra/monomial { Atom, Factor }
import ../algebra/point { Point, are_alike }
import ../algebra/ratio { Ratio, exactly }
import ../algebra/terms { Terms }
import ../algebra/totals
import ../syntax/expr { Expr }
import ../syntax/meaning { has_value, meaning, total_of, total_written }
import ./constraint { Constraint, all_hold }
import ./solver { is_impossible, without_redundant }

// Has its value where all the constraints hold, and is zero elsewhere.
pub data Piece { constraints: List<Constraint>, value: Terms }

pub data Piecewise { pieces: List<Piece> = [] }

pub spec fn Piece.at(self, point: Point) -> Ratio {
  if all_hold(@constraints, point) { @value.at(point) } else { exactly(0) }
}

pub spec fn Piece.is_defined(self, point: Point) -> Bool {
  not all_hold(@constraints, point) or @value.is_defined(point)
}

pub spec fn Piece.ignores(self, name: Str) -> Bool {
  every a: Point {
    every b: Point {
      if are_alike(a, b, name) { @at(a) == @at(b) and @is_defined(a) == @is_defined(b) }
    }
  }
}

pub spec fn sum_at(pieces: [Piece], point: Point) -> Ratio {
  totals.total(pieces, piece => piece.at(point))
}

pub spec fn all_defined(pieces: [Piece], point: Point) -> Bool {
  every piece in pieces { piece.is_defined(point) }
}

pub spec fn Piecewise.at(self, point: Point) -> Ratio { sum_at(@pieces, point) }

pub spec fn Piecewise.is_defined(self, point: Point) -> Bool { all_defined(@pieces, point) }

pub spec fn Piecewise.equals(self, value: Ratio, point: Point) -> Bool {
  @is_defined(point) and @at(point) == value
}

pub fn Piecewise.everywhere(take value: Terms) -> Piecewise {
  claim every point: Point {
    if (old value).is_defined(point) { result.equals((old value).at(point), point) }
  }

  var piecewise = Piecewise {}
  piecewise.add_piece([], value)
  piecewise
}

// Leaves out a piece that makes no difference, and merges those with the same constraints.
pub fn Piecewise.add_piece(edit self, constraints: [Constraint], take value: Terms) {
  claim every point: Point {
    holds = all_hold(constraints, point)
    if (old self).is_defined(point) and (not holds or (old value).is_defined(point)) {
      @equals(
        (old self).at(point).plus(if holds { (old value).at(point) } else { exactly(0) }),
        point,
      )
    }
  }

  if value.is_zero() or is_impossible(constraints) { return }
  needed = without_redundant(constraints, [])
  at = @pieces.find_where(piece => are_same(piece.constraints, needed)) else {
    piece = Piece { constraints: needed, value }
    return @pieces.push(piece)
  }

  @pieces[at].value.add_all(value)
  proof grows(old @pieces, @pieces, at, value)
  if @pieces[at].value.is_zero() { _ = @pieces.remove(at) }
}

// Adds another piecewise value, wherever some constraints hold.
pub fn Piecewise.add_where(edit self, constraints: [Constraint], take other: Piecewise) {
  claim every point: Point {
    holds = all_hold(constraints, point)
    if (old self).is_defined(point) and (not holds or (old other).is_defined(point)) {
      @equals(
        (old self).at(point).plus(if holds { (old other).at(point) } else { exactly(0) }),
        point,
      )
    }
  }

  spec pieces = other.pieces
  for done, piece in take other.pieces {
    invariant every point: Point {
      holds = all_hold(constraints, point)
      if (old self).is_defined(point) and (not holds or all_defined(pieces, point)) {
        @equals(
          (old self).at(point).plus(if holds { sum_at(pieces[..done], point) } else { exactly(0) }),
          point,
        )
      }
    }

    proof next_piece(old self, pieces, done)
    @add_piece(constraints + piece.constraints, take piece.value)
  }
}

pub fn Piecewise.mul(self, other: Piecewise) -> Piecewise {
  claim every point: Point {
    if @is_defined(point) and other.is_defined(point) {
      result.equals(@at(point).times(other.at(point)), point)
    }
  }

  var product = Piecewise {}
  for row, left in @pieces {
    invariant every point: Point {
      if @is_defined(point) and other.is_defined(point) {
        product.equals(sum_at(@pieces[..row], point).times(other.at(point)), point)
      }
    }

    product.add_multiple(left, other)
    prove every point: Point {
      sum_at(@pieces[..row + 1], point).times(other.at(point))
        == sum_at(@pieces[..row], point)
          .times(other.at(point))
          .plus(left.at(point).times(other.at(point)))
    } by {
      ratio.distribute(sum_at(@pieces[..row], point), left.at(point), other.at(point))
    }
  }

  product
}

// Adds `left * other`.
fn Piecewise.add_multiple(edit self, left: Piece, other: Piecewise) {
  claim every point: Point {
    if (old self).is_defined(point) and left.is_defined(point) and other.is_defined(point) {
      @equals((old self).at(point).plus(left.at(point).times(other.at(point))), point)
    }
  }

  for done, right in other.pieces {
    invariant every point: Point {
      if (old self).is_defined(point) and left.is_defined(point) and other.is_defined(point) {
        @equals(
          (old self).at(point).plus(left.at(point).times(sum_at(other.pieces[..done], point))),
          point,
        )
      }
    }

    proof next_multiple(old self, left, other.pieces, done)
    @add_piece(copy left.constraints + right.constraints, left.value.mul(right.value))
  }
}

// Each constraint that has a floor moves into its piece's value, as a guard.
pub fn Piecewise.with_linear_constraints(take self) -> Piecewise {
  claim every point: Point {
    if (old self).is_defined(point) { result.equals((old self).at(point), point) }
  }

  if @pieces.all(piece => piece.constraints.all(each => each.is_linear())) { return self }
  var moved = Piecewise {}
  for done, piece in @pieces {
    invariant every point: Point {
      if @is_defined(point) { moved.equals(sum_at(@pieces[..done], point), point) }
    }

    linear = piece.with_linear_constraints()
    moved.add_piece(linear.constraints, linear.value)
  }

  moved
}

fn Piece.with_linear_constraints(self) -> Piece {
  claim every point: Point {
    if @is_defined(point) { result.is_defined(point) and result.at(point) == @at(point) }
  }

  rounded = @constraints.filter(each => not each.is_linear())
  if rounded.is_empty() { return self }
  guarded = Piece { constraints: rounded, value: @value }.to_expr()
  Piece {
    constraints: @constraints.filter(each => each.is_linear()),
    value: Terms.of_atom(Atom.of_expr(guarded, @value.has_oversized())),
  }
}

pub fn Piece.mentions(self, name: Str) -> Bool {
  claim if not result { @ignores(name) }

  @constraints.any(constraint => constraint.slack.mentions(name)) or @value.mentions(name)
}

// Returns none unless it's one number everywhere, other than zero.
pub fn Piecewise.to_constant(self) -> Fraction? {
  claim every point: Point {
    if result is some(number) { @at(point) == number.value() }
  }

  [only] = @pieces else return none
  if only.constraints.is_empty() { only.value.to_constant() } else { none }
}

pub fn Piecewise.has_constraints(self) -> Bool {
  @pieces.any(piece => not piece.constraints.is_empty())
}

pub fn Piecewise.has_constraint_on(self, name: Str) -> Bool {
  claim if not result {
    every piece in @pieces {
      every constraint in piece.constraints { constraint.slack.ignores(name) }
    }
  }

  @pieces.any(piece => piece.constraints.any(constraint => constraint.slack.mentions(name)))
}

pub fn Piecewise.has_factor(self, passes: fn(Factor) -> Bool) -> Bool {
  @pieces.any(piece => piece.value.coefficients.any((monomial, _) => monomial.factors.any(passes)))
}

pub fn Piecewise.to_expr(self) -> Expr {
  claim every point: Point {
    if @is_defined(point) { has_value(result, point) }
  }

  claim every point: Point {
    if @is_defined(point) { meaning(result, point) == @at(point) }
  }

  terms = @pieces.map(piece => piece.to_expr())
  prove every point: Point {
    if @is_defined(point) { total_of(terms, point) == @at(point) }
  } by {
    total_written(terms, @pieces, piece => piece.at(point), point)
  }

  Expr.total(terms)
}

fn Piece.to_expr(self) -> Expr {
  claim every point: Point {
    if @is_defined(point) { has_value(result, point) }
  }

  claim every point: Point {
    if @is_defined(point) { meaning(result, point) == @at(point) }
  }

  var expr = @value.to_expr()
  for constraint in reverse @constraints {
    (low, high) = constraint.sides()
    expr = Expr.only_if(low, high, expr)
  }

  expr
}

pub fn are_same(a: [Constraint], b: [Constraint]) -> Bool {
  claim every point: Point {
    if result { all_hold(a, point) == all_hold(b, point) }
  }

  a.size == b.size
    and a.all(constraint => b.has(constraint))
    and b.all(constraint => a.has(constraint))
}
