// Piecewise values, kept as sums of pieces that may overlap. Adding two of those needs no new
// cases, so they're only split into cases that don't overlap when that's needed.

import ../algebra/terms { Terms }
import ../syntax/expr { Expr }
import ./condition { Condition }
import ./solver { is_impossible, without_redundant }

// Has its value where all the conditions hold, and is zero elsewhere.
pub data Piece { conditions: List<Condition>, value: Terms }

pub data Piecewise { pieces: List<Piece> = [] }

pub fn Piecewise.everywhere(take value: Terms) -> Piecewise {
  var piecewise = Piecewise {}
  piecewise.add_piece([], value)
  piecewise
}

// Leaves out a piece that makes no difference, and merges those with the same conditions.
pub fn Piecewise.add_piece(edit self, conditions: [Condition], take value: Terms) {
  if value.is_zero() or is_impossible(conditions) { return }
  needed = without_redundant(conditions, [])
  at = @pieces.find_where(piece => are_same(piece.conditions, needed))
    else return @pieces.push(Piece { conditions: needed, value })

  @pieces[at].value.add_all(value)
  if @pieces[at].value.is_zero() { _ = @pieces.remove(at) }
}

// Adds another piecewise value, wherever some conditions hold.
pub fn Piecewise.add_where(edit self, conditions: [Condition], take other: Piecewise) {
  for piece in take other.pieces { @add_piece(conditions + piece.conditions, take piece.value) }
}

pub fn Piecewise.mul(self, other: Piecewise) -> Piecewise {
  var product = Piecewise {}
  for left in @pieces {
    for right in other.pieces {
      product.add_piece(copy left.conditions + right.conditions, left.value.mul(right.value))
    }
  }

  product
}

pub fn Piecewise.has_condition_on(self, name: Str) -> Bool {
  @pieces.any(piece => piece.conditions.any(condition => condition.slack.mentions(name)))
}

pub fn Piecewise.to_expr(self) -> Expr { Expr.total(@pieces.map(piece => piece.to_expr())) }

fn Piece.to_expr(self) -> Expr {
  var expr = @value.to_expr()
  for _, condition in reverse @conditions {
    (low, high) = condition.sides()
    expr = :if_at_most(low, high, expr)
  }

  expr
}

// Neither list has a condition twice.
fn are_same(a: [Condition], b: [Condition]) -> Bool {
  a.size == b.size and a.all(condition => b.has(condition))
}
