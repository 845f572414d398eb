// A test such as i != a makes two pieces, with a *gap* between them. Summing those of several names
// takes a case for each order of the names. It takes far fewer to sum one piece that bridges the
// gap, and to subtract what's in the gap.

import ../algebra/point { Point }
import ../algebra/ratio { exactly }
import ../algebra/terms { Terms }
import ../algebra/whole { whole }
import ./constraint { Constraint }
import ./pieces { Piecewise, are_same }
import ./solver { without_redundant }

// Returns none if there's no gap in the counter's values that can be bridged.
pub fn with_gaps_bridged(body: Piecewise, counter: Str) -> Piecewise? {
  claim every point: Point {
    if result is some(bridged) and body.is_defined(point) { bridged.equals(body.at(point), point) }
  }

  var edges = List<Constraint>()
  for piece in body.pieces {
    for constraint in piece.constraints {
      if constraint.slack.linear.mentions(counter) { edges.push_unique(constraint) }
    }
  }

  var bridged = copy body
  for above in edges {
    // A gap may be empty, as that of 2*i + 1 != 2*a is.
    for width in 0..2 {
      below = Constraint.tightened(above.slack.neg().plus(whole(-1 - width)))
      if edges.has(below) { bridge_all(edit bridged, below, above) }
    }
  }

  if bridged == body { none } else { bridged }
}

// Joins each two pieces that only differ in their side of the gap. A value such as 1/k isn't taken
// into the gap, since it might have to be worked out nowhere else.
fn bridge_all(edit body: Piecewise, below: Constraint, above: Constraint) {
  proved require every point: Point { not (below.holds(point) and above.holds(point)) }
  claim every point: Point {
    if (old body).is_defined(point) { body.equals((old body).at(point), point) }
  }

  for piece in body.pieces.filter(each => each.constraints.has(above)) {
    shared = piece.constraints.filter(each => each != above)
    across = without_redundant(shared + [copy below], [])
    has_twin =
      body.pieces.any(each => are_same(each.constraints, across) and each.value == piece.value)
    if has_twin and piece.value.always_has_value() {
      body.add_where(shared, bridge(below, above, piece.value))
    }
  }
}

// Adding this cancels the value on each side of the gap, and puts it back in the new form.
fn bridge(below: Constraint, above: Constraint, value: Terms) -> Piecewise {
  proved require every point: Point { not (below.holds(point) and above.holds(point)) }
  claim every point: Point {
    if value.is_defined(point) { result.equals(exactly(0), point) }
  } by {
    ratio.cancel(value.at(point), value.at(point))
  }

  var change = Piecewise.everywhere(value)
  change.add_piece([below], value.neg())
  change.add_piece([above], value.neg())
  change.add_piece([below.opposite(), above.opposite()], value.neg())
  change
}
