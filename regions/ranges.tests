import ../algebra/samples { index }

// Each triple (a, b, c) stands for a*i + b*n + c >= 0.
fn described(triples: [(Int, Int, Int)]) -> List<Text>? {
  constraints = triples.map(((a, b, c)) => Constraint.not_negative(index(a, b, c)))
  (try ranges_of("i", constraints)).map(range => {
    first = "{range.below.numerator.neg().to_expr()} over {range.below.divisor}"
    last = "{range.above.numerator.to_expr()} over {range.above.divisor}"
    "{first} to {last} if {range.constraints}"
  })
}

test "there's a range for each bound that can be the tightest" {
  expect described([(1, 0, -1), (-1, 1, 0), (-1, 0, 5)])
    == ["1 over 1 to n over 1 if [n <= 5, n >= 1]", "1 over 1 to 5 over 1 if [n >= 6]"]
}

test "a bound that's never tighter than another makes no range" {
  expect described([(1, 0, 0), (-1, 1, 0), (-2, 1, 0)]) == ["0 over 1 to n over 2 if [n >= 0]"]
}

test "a counter that's unbounded has no ranges" { expect described([(1, 1, 0)]) is none }
