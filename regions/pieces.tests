import ./samples { piece }

fn sum_of(take pieces: List<Piece>) -> Piecewise {
  var sum = Piecewise {}
  sum.add_where([], Piecewise { pieces })
  sum
}

test "pieces with the same constraints are merged, and may cancel" {
  expect "{sum_of([piece(0, 1, -1, 2), piece(0, 2, -1, 3)]).to_expr()}" == "if(1 <= n, 5)"
  expect sum_of([piece(0, 1, 0, 2), piece(0, 1, 0, -2)]).pieces == []
}

test "a product holds where both of its factors do" {
  left = sum_of([piece(0, 1, -1, 2)])
  right = sum_of([piece(1, 0, 0, 3), piece(0, -1, 0, 5), piece(0, 0, 0, 7)])
  expect "{left.mul(right).to_expr()}" == "if(1 <= n, if(0 <= i, 6)) + if(1 <= n, 14)"
}
