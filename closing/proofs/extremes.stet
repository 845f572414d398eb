part of closer

// Exactly one argument of a min or a max beats all the others.

// Whether one of the first `count` options has this value.
spec fn is_among(value: Ratio, options: [Piecewise], count: Int, point: Point) -> Bool {
  any at in 0..options.size { at < count and options[at].at(point) == value }
}

spec fn are_all_defined(options: [Piecewise], point: Point) -> Bool {
  every option in options { option.is_defined(point) }
}

spec fn is_best(value: Ratio, options: [Piecewise], extreme: Extreme, point: Point) -> Bool {
  are_all_defined(options, point)
    and is_among(value, options, options.size, point)
    and every option in options { extreme.wins().holds(value, option.at(point)) }
}

// Whether an option beats all of its rivals from `start` on.
spec fn beats_from(
  options: [Piecewise],
  own: Int,
  start: Int,
  extreme: Extreme,
  point: Point,
) -> Bool {
  0 <= own < options.size and every at in 0..options.size {
    at < start
      or at == own
      or to_beat(at < own, extreme).holds(options[own].at(point), options[at].at(point))
  }
}

spec fn is_where_it_wins(
  value: Piecewise,
  options: [Piecewise],
  own: Int,
  start: Int,
  extreme: Extreme,
  point: Point,
) -> Bool {
  wanted = if beats_from(options, own, start, extreme, point) {
    options[own].at(point)
  } else {
    exactly(0)
  }

  not are_all_defined(options, point) or value.equals(wanted, point)
}

proof fn wins_once(options: [Piecewise], own: Int, extreme: Extreme) {
  require 0 <= own < options.size
  claim every point: Point {
    every best: Ratio {
      is_first = options[own].at(point) == best and not is_among(best, options, own, point)
      if is_best(best, options, extreme, point) {
        beats_from(options, own, 0, extreme, point) == is_first
      }
    }
  } by {
    prove every option in options {
      (best.is_at_most(option.at(point)) and option.at(point).is_at_most(best))
        == (option.at(point) == best)
    } by {
      ratio.compare(best, option.at(point))
    }
  }
}
