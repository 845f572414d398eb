import ../algebra/affine { terms_of_linear }
import ../algebra/samples { linear }

// Has the value `value` where a*i + b*n + c >= 0.
fn piece(a: Int, b: Int, c: Int, value: Int) -> Piece {
  conditions: List<Condition> = [Condition.not_negative(linear(a, b, c))]
  Piece { conditions, value: terms_of_linear(linear(0, 0, value)) }
}

fn described(pieces: [Piece]) -> List<Text> {
  cases_of(pieces).map(case => "{case.value} if {case.conditions}")
}

test "with no pieces, there's one case, which is zero" { expect described([]) == ["0 if []"] }

test "pieces that overlap are added up" {
  expect described([piece(0, 1, 0, 1), piece(0, 1, -5, 10)])
    == ["11 if [n >= 5]", "1 if [n >= 0, n <= 4]", "0 if [n <= -1]"]
}

test "independent pieces give every combination" {
  expect cases_of([piece(1, 0, 0, 1), piece(0, 1, 0, 10)]).size == 4
}

test "a condition that makes no difference is dropped" {
  expect described([piece(0, 1, 0, 7), piece(0, -1, -1, 7)]) == ["7 if []"]
}
