// Works out where a counter starts and ends when several conditions bound it. Which bound is the
// tightest depends on the other names, so there's a range for each choice, with its own conditions.
//
// Bounds are compared before they're rounded, which keeps every condition linear.

import ../algebra/quotient { Quotient }
import ../algebra/rounding
import ../algebra/point { Point, value_of }
import ../algebra/whole { Values, whole }
import ./condition { Condition, all_hold }
import ./solver { is_impossible, without_redundant }

// Where the conditions hold, the counter runs from `-below` to `above`. With the lower bound
// written as a limit on the counter's negation, both ends are rounded down and share their code.
pub data Range { conditions: List<Condition>, below: Quotient, above: Quotient }

pub spec fn Range.has(self, counter: Int, point: Point) -> Bool {
  opaque

  all_hold(@conditions, point) and -@below.at(point) <= counter <= @above.at(point)
}

// A formula for a sum is right for an empty range only if it ends just before it starts.
pub spec fn Range.never_runs_backward(self, point: Point) -> Bool {
  if all_hold(@conditions, point) { @above.at(point) + 1 >= -@below.at(point) } else { true }
}

// Returns ranges that have each number that meets the conditions exactly once, and no others.
// Returns none if the conditions that matter don't bound the counter at both ends.
pub fn ranges_of(counter: Str, conditions: [Condition]) -> List<Range>? {
  claim if result is some(ranges) {
    every point: Point {
      ranges.count(range => range.has(value_of(counter, point), point))
        == if all_hold(conditions, point) { 1 } else { 0 }
    }
  }

  claim if result is some(ranges) {
    every point: Point {
      every range in ranges { range.never_runs_backward(point) }
    }
  }

  bounds = bounds_of(counter, without_redundant(conditions, []))
  if bounds.below.is_empty() or bounds.above.is_empty() { return none }

  var ranges = List<Range>()
  for start in 0..bounds.below.size {
    invariant every point: Point {
      every range in ranges { range.never_runs_backward(point) }
    }

    invariant every point: Point {
      ranges.count(range => range.has(value_of(counter, point), point))
        == if all_hold(conditions, point) and tightest(bounds.below, point) < start { 1 } else { 0 }
    }

    for end in 0..bounds.above.size {
      invariant every point: Point {
        every range in ranges { range.never_runs_backward(point) }
      }

      invariant every point: Point {
        ranges.count(range => range.has(value_of(counter, point), point))
          == if all_hold(conditions, point)
              and (tightest(bounds.below, point) < start
                or (tightest(bounds.below, point) == start
                  and tightest(bounds.above, point) < end)) {
                    1
                  } else {
                    0
                  }
      }

      range = bounds.range(start, end)
      prove every point: Point {
        range.has(value_of(counter, point), point)
          == (all_hold(conditions, point)
            and tightest(bounds.below, point) == start
            and tightest(bounds.above, point) == end)
      }

      if not is_impossible(range.conditions) { ranges.push(range) }
    }
  }

  ranges
}

// Conditions, sorted by what they say about a counter.
data Bounds { others: List<Condition>, below: List<Quotient>, above: List<Quotient> }

spec fn Bounds.allow(self, counter: Int, point: Point) -> Bool {
  all_hold(@others, point)
    and (every limit in @below { -counter <= limit.at(point) })
    and every limit in @above { counter <= limit.at(point) }
}

fn bounds_of(counter: Str, conditions: [Condition]) -> Bounds {
  claim every point: Point {
    result.allow(value_of(counter, point), point) == all_hold(conditions, point)
  }

  var bounds = Bounds { others: [], below: [], above: [] }
  for condition in conditions { bounds.add(counter, condition) }

  bounds
}

fn Bounds.add(edit self, counter: Str, condition: Condition) {
  claim every point: Point {
    @allow(value_of(counter, point), point)
      == ((old self).allow(value_of(counter, point), point) and condition.holds(point))
  }

  (coefficient, rest) = condition.slack.split(counter)
  if coefficient.is_zero() { return @others.push(condition) }
  is_upper = coefficient.compare(whole(0)) < 0
  limit = Quotient(rest, coefficient.abs())
  prove every point: Point {
    condition.holds(point)
      == (value_of(counter, point) * (if is_upper { 1 } else { -1 }) <= limit.at(point))
  } by {
    rounding.fits_under(
      value_of(counter, point) * (if is_upper { 1 } else { -1 }),
      rest.at(point),
      coefficient.abs().value(),
    )
  }

  if is_upper { @above.push(limit) } else { @below.push(limit) }
}

// The range for when the bounds at these two positions are the tightest.
fn Bounds.range(self, start: Size, end: Size) -> Range {
  proved require start < @below.size, end < @above.size
  claim every point: Point { result.never_runs_backward(point) }
  claim every point: Point {
    every name: Text {
      result.has(value_of(name, point), point)
        == (@allow(value_of(name, point), point)
          and tightest(@below, point) == start
          and tightest(@above, point) == end)
    }
  }

  (below, above) = (@below[start], @above[end])
  choice = when_tightest(@below, start) + when_tightest(@above, end)
  conditions = without_redundant(@others + choice + [in_order(below, above)], [])
  Range { conditions, below, above }
}

// The condition that `-below` is at most `above`, before they're rounded.
pub fn in_order(below: Quotient, above: Quotient) -> Condition {
  claim every point: Point {
    gap = below.at(point) + above.at(point)
    if result.holds(point) { gap >= -1 } else { gap < 0 }
  } by {
    rounding.changes_a_sum_little(
      below.numerator.at(point),
      below.divisor.value(),
      above.numerator.at(point),
      above.divisor.value(),
    )
  }

  Condition.not_negative(
    below.numerator.times(above.divisor).add(above.numerator.times(below.divisor))
  )
}

// The conditions under which one limit is the lowest. The earliest wins a tie.
fn when_tightest(limits: [Quotient], chosen: Size) -> List<Condition> {
  proved require chosen < limits.size
  claim every point: Point {
    all_hold(result, point) == (tightest(limits, point) == chosen)
  }

  var conditions = List<Condition>()
  for at, other in limits {
    invariant every point: Point {
      all_hold(conditions, point)
        == every earlier in 0..at { beats(limits, chosen, earlier, point) }
    }

    if at < chosen { conditions.push(at_most(other, limits[chosen]).opposite()) }
    if at > chosen { conditions.push(at_most(limits[chosen], other)) }
  }

  conditions
}

fn at_most(a: Quotient, b: Quotient) -> Condition {
  claim every point: Point { result.holds(point) == is_at_most(a, b, point) }

  Condition.not_negative(b.numerator.times(a.divisor).add(a.numerator.times(b.divisor).neg()))
}

spec fn is_at_most(a: Quotient, b: Quotient, point: Point) -> Bool {
  claim if result { a.at(point) <= b.at(point) } else { b.at(point) <= a.at(point) } by {
    rounding.keeps_order(
      a.numerator.at(point),
      a.divisor.value(),
      b.numerator.at(point),
      b.divisor.value(),
    )
    rounding.keeps_order(
      b.numerator.at(point),
      b.divisor.value(),
      a.numerator.at(point),
      a.divisor.value(),
    )
  }

  a.numerator.at(point) * b.divisor.value() <= b.numerator.at(point) * a.divisor.value()
}

spec fn beats(limits: [Quotient], one: Int, other: Int, point: Point) -> Bool {
  if not (0 <= one < limits.size and 0 <= other < limits.size) { return false }
  if other < one {
    not is_at_most(limits[other], limits[one], point)
  } else {
    is_at_most(limits[one], limits[other], point)
  }
}

// The position of the lowest limit.
spec fn tightest(limits: [Quotient], point: Point) -> Int {
  opaque

  claim limits.size == 0 or 0 <= result < limits.size
  claim every other in 0..limits.size { beats(limits, result, other, point) }

  if limits.size <= 1 { return 0 }
  last = limits.size - 1
  best = tightest(limits[..last], point)
  if is_at_most(limits[best], limits[last], point) { best } else { last }
}
