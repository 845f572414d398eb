import random
import ../algebra/affine { terms_of_index }
import ../algebra/index as indexes { Index }
import ../algebra/samples { index }
import ../algebra/whole { whole }
import ./constraint { Constraint }
import ./pieces { Piece }

// Has the value `value` where a*i + b*n + c >= 0.
pub fn piece(a: Int, b: Int, c: Int, value: Int) -> Piece {
  constraints: List<Constraint> = [Constraint.not_negative(index(a, b, c))]
  Piece { constraints, value: terms_of_index(index(0, 0, value)) }
}

// Returns `count` random constraints that are all just met at one point, and one more, which says
// that some multiples of their slacks add up to at most 0, or else to at most -1.
pub fn tangle(seed: u64, names: Int, count: Int, is_possible: Bool) -> List<Constraint> {
  var rng = random.new(seed), constraints = List<Constraint>()
  var last = Index.of(whole(if is_possible { 0 } else { -1 }))
  offsets = List.filled_by(names, at => Index.variable("x{at}").plus(whole(rng.below(21) - 10)))
  for _ in 0..count {
    var slack = Index.of(whole(0))
    for offset in offsets { slack = slack.add(offset.times(whole(rng.below(9) - 4))) }
    last = last.add(slack.times(whole(-rng.below(4))))
    constraints.push(Constraint.tightened(slack))
  }

  constraints.push(Constraint.tightened(last))
  rng.shuffle(edit constraints)
  constraints
}
