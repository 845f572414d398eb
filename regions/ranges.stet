// Works out where a counter starts and ends when several constraints bound it. Which bound is the
// tightest depends on the other names, so there's a range for each choice, with its own
// constraints.
//
// Bounds are compared before they're rounded, which adds no floor to any constraint.

import ../algebra/index { Index }
import ../algebra/point { Point }
import ../algebra/quotient { Quotient }
import ../algebra/rounding
import ../algebra/series { Number }
import ../algebra/whole { whole }
import ./constraint { Constraint, all_hold }
import ./solver { is_impossible, without_redundant }

// Where the constraints hold, the counter runs from `-below` to `above`. With the lower bound
// written as a limit on the counter's negation, both ends are rounded down and share their code.
pub data Range { constraints: List<Constraint>, below: Quotient, above: Quotient }

pub spec fn Range.has(self, counter: Int, point: Point) -> Bool {
  opaque

  all_hold(@constraints, point) and -@below.at(point) <= counter <= @above.at(point)
}

// A formula for a sum is right for an empty range only if it ends just before it starts.
pub spec fn Range.never_runs_backward(self, point: Point) -> Bool {
  if all_hold(@constraints, point) { @above.at(point) + 1 >= -@below.at(point) } else { true }
}

// With an end that isn't rounded, it isn't empty either.
pub spec fn Range.is_in_order(self, point: Point) -> Bool {
  is_exact = @below.divisor.value() == 1 or @above.divisor.value() == 1
  @never_runs_backward(point)
    and (not is_exact or not all_hold(@constraints, point) or @above.at(point) >= -@below.at(point))
}

pub fn Range.has_exact_end(self) -> Bool { @below.is_exact() or @above.is_exact() }

pub spec fn count_having(ranges: [Range], counter: Int, point: Point) -> Int {
  ranges.count(range => range.has(counter, point))
}

// Returns ranges that have each number that meets the constraints exactly once, and no others.
// Returns none if the constraints that matter don't bound the counter at both ends. None of them
// may have the counter inside a floor.
pub fn ranges_of(counter: Str, constraints: [Constraint]) -> List<Range>? {
  claim if result is some(ranges) {
    every point: Point {
      every i: Number {
        count_having(ranges, i.value, point)
          == if all_hold(constraints, point.set(counter, i.value)) { 1 } else { 0 }
      }
    }
  }

  claim if result is some(ranges) {
    every point: Point {
      every range in ranges { range.is_in_order(point) }
    }
  }

  // With none, if any number meets the constraints, then so do others at any distance from it.
  claim every point: Point {
    every i: Number {
      every distance: Number {
        if result is none and all_hold(constraints, point.set(counter, i.value)) {
          all_hold(constraints, point.set(counter, i.value + distance.value))
            or all_hold(constraints, point.set(counter, i.value - distance.value))
        }
      }
    }
  }

  bounds = bounds_of(counter, without_redundant(constraints, []))
  prove every point: Point {
    every i: Number {
      every distance: Number {
        bounds.allow(i.value + distance.value, point)
            == all_hold(constraints, point.set(counter, i.value + distance.value))
          and bounds.allow(i.value - distance.value, point)
            == all_hold(constraints, point.set(counter, i.value - distance.value))
      }
    }
  } by {
    (up, down) =
      (Number { value: i.value + distance.value }, Number { value: i.value - distance.value })
    prove bounds.allow(up.value, point) == all_hold(constraints, point.set(counter, up.value))
    prove bounds.allow(down.value, point) == all_hold(constraints, point.set(counter, down.value))
  }

  if bounds.below.is_empty() or bounds.above.is_empty() { return none }
  bounds.with_equation_first().ranges()
}

// Two bounds that meet, as those of i == 2*k do, go first so that they win every tie. Otherwise
// there would be another range for when i is just at one of its other bounds.
fn Bounds.with_equation_first(take self) -> Bounds {
  claim result.below.size == old @below.size and result.above.size == old @above.size
  claim every point: Point {
    every i: Number {
      result.allow(i.value, point) == (old self).allow(i.value, point)
    }
  }

  zero = Index.of(whole(0))
  for start in 0..@below.size {
    end = @above.find_where(above => in_order(@below[start], above).slack == zero) else continue
    var bounds = self
    bounds.below.swap(0, start)
    bounds.above.swap(0, end)
    return bounds
  }

  self
}

fn Bounds.ranges(self) -> List<Range> {
  proved require not @below.is_empty(), not @above.is_empty()
  claim every point: Point {
    every range in result { range.is_in_order(point) }
  }

  claim every point: Point {
    every i: Number {
      count_having(result, i.value, point) == if @allow(i.value, point) { 1 } else { 0 }
    }
  }

  var ranges = List<Range>()
  for start in 0..@below.size {
    invariant every point: Point {
      every range in ranges { range.is_in_order(point) }
    }

    invariant every point: Point {
      every i: Number {
        count_having(ranges, i.value, point)
          == if @is_done(i.value, start, 0, point) { 1 } else { 0 }
      }
    }

    for end in 0..@above.size {
      invariant every point: Point {
        every range in ranges { range.is_in_order(point) }
      }

      invariant every point: Point {
        every i: Number {
          count_having(ranges, i.value, point)
            == if @is_done(i.value, start, end, point) { 1 } else { 0 }
        }
      }

      range = @range(start, end)
      if not is_impossible(range.constraints) { ranges.push(range) }
    }
  }

  ranges
}

// Whether the number is allowed, by a pair of tightest bounds that comes before this one.
spec fn Bounds.is_done(self, counter: Int, start: Int, end: Int, point: Point) -> Bool {
  (below, above) = (tightest(@below, point), tightest(@above, point))
  @allow(counter, point) and (below < start or (below == start and above < end))
}

// Constraints, sorted by what they say about a counter.
data Bounds { others: List<Constraint>, below: List<Quotient>, above: List<Quotient> }

spec fn Bounds.allow(self, counter: Int, point: Point) -> Bool {
  all_hold(@others, point)
    and (every limit in @below { -counter <= limit.at(point) })
    and every limit in @above { counter <= limit.at(point) }
}

fn bounds_of(counter: Str, constraints: [Constraint]) -> Bounds {
  claim every point: Point {
    every i: Number {
      result.allow(i.value, point) == all_hold(constraints, point.set(counter, i.value))
    }
  }

  var bounds = Bounds { others: [], below: [], above: [] }
  for constraint in constraints { bounds.add(counter, constraint) }

  bounds
}

fn Bounds.add(edit self, counter: Str, constraint: Constraint) {
  claim every point: Point {
    every i: Number {
      @allow(i.value, point)
        == ((old self).allow(i.value, point) and constraint.holds(point.set(counter, i.value)))
    }
  }

  (coefficient, rest) = constraint.slack.split(counter)
  if rest.mentions(counter) { panic("the counter isn't inside a floor") }
  prove every point: Point {
    every i: Number {
      constraint.slack.at(point.set(counter, i.value))
        == coefficient.value() * i.value + rest.at(point)
    }
  }

  if coefficient.is_zero() { return @others.push(constraint) }
  is_upper = coefficient.compare(whole(0)) < 0
  limit = Quotient(rest, coefficient.abs())
  prove every point: Point {
    every i: Number {
      constraint.holds(point.set(counter, i.value))
        == ((if is_upper { i.value } else { -i.value }) <= limit.at(point))
    }
  } by {
    rounding.fits_under(
      if is_upper { i.value } else { -i.value },
      rest.at(point),
      coefficient.abs().value(),
    )
  }

  if is_upper { @above.push(limit) } else { @below.push(limit) }
}

// The range for when the bounds at these two positions are the tightest.
fn Bounds.range(self, start: Size, end: Size) -> Range {
  proved require start < @below.size, end < @above.size
  claim every point: Point { result.is_in_order(point) }
  claim every point: Point {
    every i: Number {
      result.has(i.value, point)
        == (@allow(i.value, point)
          and tightest(@below, point) == start
          and tightest(@above, point) == end)
    }
  }

  (below, above) = (@below[start], @above[end])
  choice = when_tightest(@below, start) + when_tightest(@above, end)
  constraints = without_redundant(@others + choice + [in_order(below, above)], [])
  Range { constraints, below, above }
}

// The constraint that `-below` is at most `above`, before they're rounded.
pub fn in_order(below: Quotient, above: Quotient) -> Constraint {
  claim every point: Point {
    gap = below.at(point) + above.at(point)
    if result.holds(point) { gap >= -1 } else { gap < 0 }
  } by {
    rounding.changes_a_sum_little(
      below.numerator.at(point),
      below.divisor.value(),
      above.numerator.at(point),
      above.divisor.value(),
    )
  }

  claim every point: Point {
    is_exact = below.divisor.value() == 1 or above.divisor.value() == 1
    if is_exact and result.holds(point) { below.at(point) + above.at(point) >= 0 }
  }

  Constraint.not_negative(
    below.numerator.times(above.divisor).add(above.numerator.times(below.divisor))
  )
}

// The constraints under which one limit is the lowest. The earliest wins a tie.
fn when_tightest(limits: [Quotient], chosen: Size) -> List<Constraint> {
  proved require chosen < limits.size
  claim every point: Point {
    all_hold(result, point) == (tightest(limits, point) == chosen)
  }

  var constraints = List<Constraint>()
  for at, other in limits {
    invariant every point: Point {
      all_hold(constraints, point)
        == every earlier in 0..at { beats(limits, chosen, earlier, point) }
    }

    if at < chosen { constraints.push(at_most(other, limits[chosen]).opposite()) }
    if at > chosen { constraints.push(at_most(limits[chosen], other)) }
  }

  constraints
}

fn at_most(a: Quotient, b: Quotient) -> Constraint {
  claim every point: Point { result.holds(point) == is_at_most(a, b, point) }

  Constraint.not_negative(b.numerator.times(a.divisor).add(a.numerator.times(b.divisor).neg()))
}

spec fn is_at_most(a: Quotient, b: Quotient, point: Point) -> Bool {
  claim if result { a.at(point) <= b.at(point) } else { b.at(point) <= a.at(point) } by {
    rounding.keeps_order(
      a.numerator.at(point),
      a.divisor.value(),
      b.numerator.at(point),
      b.divisor.value(),
    )
    rounding.keeps_order(
      b.numerator.at(point),
      b.divisor.value(),
      a.numerator.at(point),
      a.divisor.value(),
    )
  }

  a.numerator.at(point) * b.divisor.value() <= b.numerator.at(point) * a.divisor.value()
}

spec fn beats(limits: [Quotient], one: Int, other: Int, point: Point) -> Bool {
  if not (0 <= one < limits.size and 0 <= other < limits.size) { return false }
  if other < one {
    not is_at_most(limits[other], limits[one], point)
  } else {
    is_at_most(limits[one], limits[other], point)
  }
}

// The position of the lowest limit.
spec fn tightest(limits: [Quotient], point: Point) -> Int {
  opaque

  claim limits.size == 0 or 0 <= result < limits.size
  claim every other in 0..limits.size { beats(limits, result, other, point) }

  if limits.size <= 1 { return 0 }
  last = limits.size - 1
  best = tightest(limits[..last], point)
  if is_at_most(limits[best], limits[last], point) { best } else { last }
}
