// Works out where a counter starts and ends when several conditions bound it. Which bound is the
// tightest depends on the other names, so there's a range for each choice, with its own conditions.
//
// Bounds are compared before they're rounded, which keeps every condition linear.

import ../algebra/linear { value_of }
import ../algebra/quotient { Quotient }
import ../algebra/rounding
import ../algebra/whole { Values, whole }
import ./condition { Condition, all_hold }
import ./solver { is_impossible, without_redundant }

// Where the conditions hold, the counter runs from `-below` to `above`. With the lower bound
// written as a limit on the counter's negation, both ends are rounded down and share their code.
pub data Range { conditions: List<Condition>, below: Quotient, above: Quotient }

pub spec fn Range.has(self, counter: Int, values: Values) -> Bool {
  opaque

  all_hold(@conditions, values) and -@below.at(values) <= counter <= @above.at(values)
}

// A formula for a sum is right for an empty range only if it ends just before it starts.
pub spec fn Range.never_runs_backward(self, values: Values) -> Bool {
  if all_hold(@conditions, values) { @above.at(values) + 1 >= -@below.at(values) } else { true }
}

// Returns ranges that have each number that meets the conditions exactly once, and no others.
// Returns none if the conditions that matter don't bound the counter at both ends.
pub fn ranges_of(counter: Str, conditions: [Condition]) -> List<Range>? {
  claim if result is some(ranges) {
    every values: Values {
      ranges.count(range => range.has(value_of(counter, values), values))
        == if all_hold(conditions, values) { 1 } else { 0 }
    }
  }

  claim if result is some(ranges) {
    every values: Values {
      every range in ranges { range.never_runs_backward(values) }
    }
  }

  bounds = bounds_of(counter, without_redundant(conditions, []))
  if bounds.below.is_empty() or bounds.above.is_empty() { return none }

  var ranges = List<Range>()
  for start in 0..bounds.below.size {
    invariant every values: Values {
      every range in ranges { range.never_runs_backward(values) }
    }

    invariant every values: Values {
      ranges.count(range => range.has(value_of(counter, values), values))
        == if all_hold(conditions, values) and tightest(bounds.below, values) < start {
          1
        } else {
          0
        }
    }

    for end in 0..bounds.above.size {
      invariant every values: Values {
        every range in ranges { range.never_runs_backward(values) }
      }

      invariant every values: Values {
        ranges.count(range => range.has(value_of(counter, values), values))
          == if all_hold(conditions, values)
              and (tightest(bounds.below, values) < start
                or (tightest(bounds.below, values) == start
                  and tightest(bounds.above, values) < end)) {
                    1
                  } else {
                    0
                  }
      }

      range = bounds.range(start, end)
      prove every values: Values {
        range.has(value_of(counter, values), values)
          == (all_hold(conditions, values)
            and tightest(bounds.below, values) == start
            and tightest(bounds.above, values) == end)
      }

      if not is_impossible(range.conditions) { ranges.push(range) }
    }
  }

  ranges
}

// Conditions, sorted by what they say about a counter.
data Bounds { others: List<Condition>, below: List<Quotient>, above: List<Quotient> }

spec fn Bounds.allow(self, counter: Int, values: Values) -> Bool {
  all_hold(@others, values)
    and (every limit in @below { -counter <= limit.at(values) })
    and every limit in @above { counter <= limit.at(values) }
}

fn bounds_of(counter: Str, conditions: [Condition]) -> Bounds {
  claim every values: Values {
    result.allow(value_of(counter, values), values) == all_hold(conditions, values)
  }

  var bounds = Bounds { others: [], below: [], above: [] }
  for condition in conditions { bounds.add(counter, condition) }

  bounds
}

fn Bounds.add(edit self, counter: Str, condition: Condition) {
  claim every values: Values {
    @allow(value_of(counter, values), values)
      == ((old self).allow(value_of(counter, values), values) and condition.holds(values))
  }

  (coefficient, rest) = condition.slack.split(counter)
  if coefficient.is_zero() { return @others.push(condition) }
  is_upper = coefficient.compare(whole(0)) < 0
  limit = Quotient(rest, coefficient.abs())
  prove every values: Values {
    condition.holds(values)
      == (value_of(counter, values) * (if is_upper { 1 } else { -1 }) <= limit.at(values))
  } by {
    rounding.fits_under(
      value_of(counter, values) * (if is_upper { 1 } else { -1 }),
      rest.at(values),
      coefficient.abs().value(),
    )
  }

  if is_upper { @above.push(limit) } else { @below.push(limit) }
}

// The range for when the bounds at these two positions are the tightest.
fn Bounds.range(self, start: Size, end: Size) -> Range {
  proved require start < @below.size, end < @above.size
  claim every values: Values { result.never_runs_backward(values) }
  claim every values: Values {
    every name: Text {
      result.has(value_of(name, values), values)
        == (@allow(value_of(name, values), values)
          and tightest(@below, values) == start
          and tightest(@above, values) == end)
    }
  }

  (below, above) = (@below[start], @above[end])
  choice = when_tightest(@below, start) + when_tightest(@above, end)
  conditions = without_redundant(@others + choice + [in_order(below, above)], [])
  Range { conditions, below, above }
}

// The condition that `-below` is at most `above`, before they're rounded.
pub fn in_order(below: Quotient, above: Quotient) -> Condition {
  claim every values: Values {
    gap = below.at(values) + above.at(values)
    if result.holds(values) { gap >= -1 } else { gap < 0 }
  } by {
    rounding.changes_a_sum_little(
      below.numerator.at(values),
      below.divisor.value(),
      above.numerator.at(values),
      above.divisor.value(),
    )
  }

  Condition.not_negative(
    below.numerator.times(above.divisor).add(above.numerator.times(below.divisor))
  )
}

// The conditions under which one limit is the lowest. The earliest wins a tie.
fn when_tightest(limits: [Quotient], chosen: Size) -> List<Condition> {
  proved require chosen < limits.size
  claim every values: Values {
    all_hold(result, values) == (tightest(limits, values) == chosen)
  }

  var conditions = List<Condition>()
  for at, other in limits {
    invariant every values: Values {
      all_hold(conditions, values)
        == every earlier in 0..at { beats(limits, chosen, earlier, values) }
    }

    if at < chosen { conditions.push(at_most(other, limits[chosen]).opposite()) }
    if at > chosen { conditions.push(at_most(limits[chosen], other)) }
  }

  conditions
}

fn at_most(a: Quotient, b: Quotient) -> Condition {
  claim every values: Values { result.holds(values) == is_at_most(a, b, values) }

  Condition.not_negative(b.numerator.times(a.divisor).add(a.numerator.times(b.divisor).neg()))
}

spec fn is_at_most(a: Quotient, b: Quotient, values: Values) -> Bool {
  claim if result { a.at(values) <= b.at(values) } else { b.at(values) <= a.at(values) } by {
    rounding.keeps_order(
      a.numerator.at(values),
      a.divisor.value(),
      b.numerator.at(values),
      b.divisor.value(),
    )
    rounding.keeps_order(
      b.numerator.at(values),
      b.divisor.value(),
      a.numerator.at(values),
      a.divisor.value(),
    )
  }

  a.numerator.at(values) * b.divisor.value() <= b.numerator.at(values) * a.divisor.value()
}

spec fn beats(limits: [Quotient], one: Int, other: Int, values: Values) -> Bool {
  if not (0 <= one < limits.size and 0 <= other < limits.size) { return false }
  if other < one {
    not is_at_most(limits[other], limits[one], values)
  } else {
    is_at_most(limits[one], limits[other], values)
  }
}

// The position of the lowest limit.
spec fn tightest(limits: [Quotient], values: Values) -> Int {
  opaque

  claim limits.size == 0 or 0 <= result < limits.size
  claim every other in 0..limits.size { beats(limits, result, other, values) }

  if limits.size <= 1 { return 0 }
  last = limits.size - 1
  best = tightest(limits[..last], values)
  if is_at_most(limits[best], limits[last], values) { best } else { last }
}
