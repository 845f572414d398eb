// A sum's own bounds, as constraints. They call the counter by an alias, since the bounds may
// mention an outer variable of the same name, as in sum(i, 1, i, ...).

import ../algebra/index { Index }
import ../algebra/point { Point, are_alike }
import ../algebra/quotient { Quotient }
import ../algebra/rounding
import ../algebra/series { Number }
import ../algebra/substitution { substitute_in_index }
import ../regions/constraint { Constraint, all_hold }
import ../regions/pieces { Piece, Piecewise }
import ../regions/ranges { Range, count_having, ranges_of }
import ../regions/solver { implies }
import ./counters { Counters }
import ./run { Run }

// The counter runs from `-below` to `above`.
pub type Span {
  pub readonly counter: Text,
  pub readonly below: Quotient,
  pub readonly above: Quotient,
  pub readonly outer: Counters,
  alias: Text,
  constraints: List<Constraint>,
}
  claim @alias != @counter
  claim every point: Point {
    every i: Number {
      all_hold(@constraints, point.set(@alias, i.value))
        == (-@below.at(point) <= i.value <= @above.at(point))
    }
  }

pub spec fn Span.has(self, i: Int, point: Point) -> Bool {
  -@below.at(point) <= i <= @above.at(point)
}

pub spec fn Span.run(self, point: Point) -> Run {
  Run.of(@counter, -@below.at(point), @above.at(point), point)
}

// Whether the constraints are clear of the alias.
pub spec fn Span.admits(self, constraints: [Constraint]) -> Bool {
  every constraint in constraints { constraint.slack.ignores(@alias) }
}

// Whether the ranges have each number of the span that meets the constraints, once, and no others.
pub spec fn Span.splits_into(
  self,
  ranges: [Range],
  constraints: [Constraint],
  point: Point,
) -> Bool {
  (every range in ranges { range.is_in_order(point) }) and every i: Number {
    is_wanted = @has(i.value, point) and all_hold(constraints, point.set(@counter, i.value))
    count_having(ranges, i.value, point) == if is_wanted { 1 } else { 0 }
  }
}

pub fn Span.new(
  counter: Str,
  below: Quotient,
  above: Quotient,
  body: Piecewise,
  outer: Counters,
) -> Span {
  claim result.counter == counter and result.below == below and result.above == above
  claim every piece in body.pieces { result.admits(piece.constraints) }

  var alias = "{counter}'"

  // allow(may-not-terminate): the alias grows until it's longer than any name.
  while below.numerator.mentions(alias)
      or above.numerator.mentions(alias)
      or body.has_constraint_on(alias) {
    // This is why the alias is never the counter's own name.
    invariant alias.size > counter.size

    alias += "'"
  }

  constraints: List<Constraint> = [
    within(alias, below, is_upper: false),
    within(alias, above, is_upper: true),
  ]
  Span { counter, below, above, outer, alias, constraints }
}

// The same bounds, around another body.
pub fn Span.for_body(self, body: Piecewise) -> Span {
  claim result.counter == @counter and result.below == @below and result.above == @above
  claim every piece in body.pieces { result.admits(piece.constraints) }

  Span(@counter, @below, @above, body, @outer)
}

// The constraint that a name is at most the limit, or else that its negation is.
fn within(name: Str, limit: Quotient, is_upper: Bool) -> Constraint {
  proved require limit.numerator.ignores(name)
  claim every point: Point {
    every i: Number {
      result.holds(point.set(name, i.value))
        == ((if is_upper { i.value } else { -i.value }) <= limit.at(point))
    }
  } by {
    rounding.fits_under(
      if is_upper { i.value } else { -i.value },
      limit.numerator.at(point),
      limit.divisor.value(),
    )
  }

  slope = if is_upper { limit.divisor.neg() } else { limit.divisor }
  Constraint.not_negative(limit.numerator.add(Index.variable(name).times(slope)))
}

// The ranges of the counter in which some more constraints hold.
pub fn Span.ranges(self, more: [Constraint]) -> List<Range> {
  proved require @admits(more)
  claim every point: Point { @splits_into(result, more, point) }

  var constraints = copy @constraints
  for done, constraint in more {
    invariant every point: Point {
      every i: Number {
        all_hold(constraints, point.set(@alias, i.value))
          == (@has(i.value, point) and all_hold(more[..done], point.set(@counter, i.value)))
      }
    }

    constraints.push(@aliased(constraint))
  }

  if ranges_of(@alias, constraints) is some(ranges) { return ranges }

  // The span has both ends, so one is only found to be redundant if no number meets the rest.
  prove every point: Point {
    every i: Number { not all_hold(constraints, point.set(@alias, i.value)) }
  } by {
    distance = Number { value: @above.at(point) + @below.at(point) + 1 }
    (up, down) =
      (Number { value: i.value + distance.value }, Number { value: i.value - distance.value })
    prove if @has(i.value, point) {
      not all_hold(constraints, point.set(@alias, up.value))
        and not all_hold(constraints, point.set(@alias, down.value))
    }
  }

  []
}

// A limit that a floor doesn't pass anywhere in the span. The span's end goes into it before it's
// rounded, so that this adds no floor to any constraint.
pub fn Span.highest(self, floor: Quotient) -> Quotient {
  claim every point: Point {
    every i: Number {
      if @has(i.value, point) { floor.at(point.set(@counter, i.value)) <= result.at(point) }
    }
  }

  (slope, offset) = floor.numerator.split(@counter)
  if offset.mentions(@counter) { panic("the floor is an innermost one") }
  end = if slope.sign() < 0 { @below } else { @above }
  top = end.numerator.times(slope.abs()).add(offset.times(end.divisor))
  prove every point: Point {
    every i: Number {
      if @has(i.value, point) {
        floor.at(point.set(@counter, i.value))
          <= top.at(point).floor_div(floor.divisor.value() * end.divisor.value())
      }
    }
  } by {
    (size, steps) = (slope.abs().value(), if slope.sign() < 0 { -i.value } else { i.value })
    prove floor.numerator.at(point.set(@counter, i.value)) == size * steps + offset.at(point)
    rounding.stays_under(
      steps,
      end.numerator.at(point),
      end.divisor.value(),
      size,
      offset.at(point),
      floor.divisor.value(),
    )
  }

  Quotient(top, floor.divisor.mul(end.divisor))
}

// A name for the piece's tiles.
pub fn Span.unused_name(self, piece: Piece) -> Text {
  claim result != @counter and piece.ignores(result)
  claim @below.numerator.ignores(result) and @above.numerator.ignores(result)

  var name = "{@counter}#"

  // allow(may-not-terminate): it grows until it's longer than any other name.
  while @below.numerator.mentions(name) or @above.numerator.mentions(name) or piece.mentions(name) {
    name += "#"
  }

  name
}

// Drops the constraints that hold throughout the span.
pub fn Span.without_implied(self, more: [Constraint]) -> List<Constraint> {
  proved require @admits(more)
  claim every point: Point {
    every i: Number {
      inner = point.set(@counter, i.value)
      if @has(i.value, point) { all_hold(result, inner) == all_hold(more, inner) }
    }
  }

  var kept = List<Constraint>()
  for constraint in more {
    if not implies(@constraints, @aliased(constraint)) { kept.push(constraint) }
  }

  kept
}

fn Span.aliased(self, constraint: Constraint) -> Constraint {
  proved require constraint.slack.ignores(@alias)
  claim every point: Point {
    every i: Number {
      result.holds(point.set(@alias, i.value)) == constraint.holds(point.set(@counter, i.value))
    }
  } by {
    prove are_alike(point, point.set(@counter, i.value), @counter)
  }

  Constraint.tightened(substitute_in_index(constraint.slack, @counter, Index.variable(@alias)))
}
