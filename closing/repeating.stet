// A constraint *repeats* if it's about the counter's remainder, as mod(i, 7) < 5 is. Tiles give
// each remainder its own first and last step, so each cut in the range adds borders for all of
// them. There are no such borders if the constraint becomes a factor that's 1 or 0, as
// floor(i/7) - floor((i - 5)/7) is.

import ../algebra/affine { terms_of_quotient }
import ../algebra/point { Point }
import ../algebra/quotient { Quotient }
import ../algebra/ratio { Ratio, exactly }
import ../algebra/tally { Tally }
import ../algebra/terms { Terms }
import ../regions/constraint { Constraint, all_hold }
import ../regions/pieces { Piece, Piecewise, sum_at }
import ../regions/solver { implies, implies_all }

// Returns none unless each constraint with a floor of the counter repeats.
pub fn with_repeats_as_factors(body: Piecewise, counter: Str) -> Piecewise? {
  claim every point: Point {
    if result is some(moved) and body.is_defined(point) { moved.equals(body.at(point), point) }
  }

  var moved = Piecewise {}
  for done, piece in body.pieces {
    invariant every point: Point {
      if body.is_defined(point) { moved.equals(sum_at(body.pieces[..done], point), point) }
    }

    plain = try with_factor(piece, counter)
    moved.add_piece(plain.constraints, plain.value)
  }

  moved
}

fn with_factor(piece: Piece, counter: Str) -> Piece? {
  claim every point: Point {
    if result is some(plain) and piece.is_defined(point) {
      plain.is_defined(point) and plain.at(point) == piece.at(point)
    }
  }

  repeating = piece.constraints.filter(each => each.slack.rounds(counter))
  if repeating.is_empty() { return piece }
  Piece {
    constraints: piece.constraints.filter(each => not each.slack.rounds(counter)),
    // A rate such as 1/k mustn't be worked out where the factor is 0.
    value: Tally.counting(try factor_for_all(repeating)).times(piece.value),
  }
}

spec fn one_if(holds: Bool) -> Ratio {
  if holds { exactly(1) } else { exactly(0) }
}

fn factor_for_all(constraints: [Constraint]) -> Terms? {
  claim every point: Point {
    if result is some(factor) { factor.equals(one_if(all_hold(constraints, point)), point) }
  }

  var factor = Terms.one()
  for done, constraint in constraints {
    // A product of floors is slow to sum, and isn't needed for constraints that never fail
    // together.
    own = try factor_for(constraint)
    factor = if implies_all([constraint.opposite()], constraints[..done]) {
      factor.add(own).sub(Terms.one())
    } else {
      factor.mul(own)
    }
  }

  factor
}

// If the slack is always from -d to d - 1, then floor((slack + d)/d) is 1 or 0.
fn factor_for(constraint: Constraint) -> Terms? {
  claim every point: Point {
    if result is some(factor) { factor.equals(one_if(constraint.holds(point)), point) }
  }

  for floor in constraint.slack.floors {
    divisor = floor.quotient.divisor
    raised = (copy constraint.slack).plus(divisor)
    room = constraint.slack.neg().plus(divisor.sub_int(1))
    if implies([], Constraint.tightened(raised)) and implies([], Constraint.tightened(room)) {
      return terms_of_quotient(Quotient(raised, divisor))
    }
  }

  none
}
