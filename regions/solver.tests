import ../algebra/quotient { Quotient }
import ../algebra/samples { index }
import ./samples as region_samples { tangle }

// Returns a*i + b*n + c >= 0.
fn not_negative(a: Int, b: Int, c: Int) -> Constraint { Constraint.not_negative(index(a, b, c)) }

test "a constraint is tightened to whole numbers, and printed without minus signs" {
  expect "{not_negative(0, 2, -1)}" == "n >= 1"
  expect "{not_negative(0, 2, -1).opposite()}" == "n <= 0"
  expect "{not_negative(-4, 2, -1)}" == "2*i <= n - 1"
}

test "a chain of constraints is followed" {
  inside = [not_negative(1, 0, -1), not_negative(-1, 1, 0)]
  expect implies(inside, not_negative(0, 1, -1))
  expect not implies(inside, not_negative(0, 1, -2))
  expect not is_impossible(inside) and not is_impossible([])
  expect is_impossible(inside + [not_negative(0, -1, 0)])
}

test "no whole number lies between two neighbors" {
  expect is_impossible([not_negative(0, 3, -1), not_negative(0, -3, 2)])
}

test "redundant constraints are dropped, but not both of a pair" {
  (one, five) = (not_negative(0, 1, -1), not_negative(0, 1, -5))
  expect without_redundant([five, one, five, not_negative(0, 0, 3)], []) == [five]
  expect without_redundant([one], [five]) == []
}

test "a search that grows too large gives up without claiming a contradiction" {
  var constraints = List<Constraint>()
  for a in -6..=6 {
    for b in -6..=6 { constraints.push(not_negative(a, b, 0)) }
  }

  expect not is_impossible(constraints)
}

test "a full search finds what a quick one gives up on" {
  constraints = tangle(1, 6, 30, is_possible: false)
  expect is_impossible(constraints, :full) and not is_impossible(constraints)
  expect without_redundant([constraints[0].opposite()], constraints[1..], :full) == []
  expect not is_impossible(tangle(1, 6, 30, is_possible: true), :full)
}

test "a floor is within 1 of what it rounds" {
  remainder = index(0, 1, 0).add(Quotient(index(0, 1, 0), whole(4)).to_index().times(whole(-4)))
  expect implies([], Constraint.not_negative(remainder))
  expect is_impossible([Constraint.not_negative(remainder.plus(whole(-4)))])
  expect not is_impossible([Constraint.not_negative(remainder.plus(whole(-3)))])
}
