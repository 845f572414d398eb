import ../algebra/samples { index }
import ./samples as region_samples { tangle }

// Each triple stands for a*i + b*n + c >= 0.
fn is_refuted(triples: [(Int, Int, Int)]) -> Bool {
  add_up_to_false(triples.map(((a, b, c)) => Constraint.tightened(index(a, b, c))))
}

test "constraints without names are true or false by themselves" {
  expect not is_refuted([]) and not is_refuted([(0, 0, 0)])
  expect is_refuted([(1, 0, 0), (0, 0, -1)])
}

test "a single point is enough to meet the constraints" {
  expect not is_refuted([(1, 0, -1), (-2, 1, 0), (0, -1, 2)])
  expect is_refuted([(1, 0, -1), (-2, 1, 0), (0, -1, 1)])
}

test "a contradiction is found however many constraints it takes, and only if it's there" (
  seed: u64,
) {
  (names, count) = (1 + Int(seed % 5), 1 + Int(seed % 13))
  expect add_up_to_false(tangle(seed, names, count, is_possible: false))
  expect not add_up_to_false(tangle(seed, names, count, is_possible: true))
}
