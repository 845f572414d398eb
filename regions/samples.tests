import ../algebra/affine { terms_of_index }
import ../algebra/samples { index }
import ./condition { Condition }
import ./pieces { Piece }

// Has the value `value` where a*i + b*n + c >= 0.
pub fn piece(a: Int, b: Int, c: Int, value: Int) -> Piece {
  conditions: List<Condition> = [Condition.not_negative(index(a, b, c))]
  Piece { conditions, value: terms_of_index(index(0, 0, value)) }
}
