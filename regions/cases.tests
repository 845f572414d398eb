import ./samples { piece }

fn described(pieces: [Piece]) -> List<Text> {
  cases_of(pieces).map(case => "{case.value} if {case.constraints}")
}

test "with no pieces, there's one case, which is zero" { expect described([]) == ["0 if []"] }

test "pieces that overlap are added up" {
  expect described([piece(0, 1, 0, 1), piece(0, 1, -5, 10)])
    == ["11 if [n >= 5]", "1 if [n >= 0, n <= 4]", "0 if [n <= -1]"]
}

test "independent pieces give every combination" {
  expect cases_of([piece(1, 0, 0, 1), piece(0, 1, 0, 10)]).size == 4
}

test "a constraint that makes no difference is dropped" {
  expect described([piece(0, 1, 0, 7), piece(0, -1, -1, 7)]) == ["7 if []"]
}
