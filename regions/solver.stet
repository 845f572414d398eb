// Finds constraints that contradict each other, by Fourier-Motzkin elimination. A quick search may
// miss a contradiction, which only makes a formula longer. No search finds one that isn't there.
//
// A floor is treated as one more name, which lies within 1 of what it rounds.

import ../algebra/index { Index }
import ../algebra/point { Point }
import ../algebra/whole { whole }
import ./constraint { Constraint, all_hold, when_floor_is }
import ./simplex { add_up_to_false }

// Each elimination can square the number of constraints. Past this many pairs, a quick search
// forgets a name's constraints instead of combining them, and a full one turns to the simplex
// method.
const max_pairs = 400

// A full search finds every contradiction that comes of adding up multiples of the constraints.
pub type Search = quick | full

// If this is true, no whole numbers meet all the constraints.
pub fn is_impossible(constraints: [Constraint], search: Search = :quick) -> Bool {
  claim every point: Point {
    if result { not all_hold(constraints, point) }
  }

  var known = List<Constraint>(), seen = List<Text>()
  for constraint in constraints {
    learn(edit known, constraint)
    learn_floors(edit known, constraint.slack, edit seen)
  }

  // Each pass eliminates one name.
  for _ in 0..count_bounds(known).size {
    invariant every point: Point {
      if all_hold(constraints, point) { all_hold(known, point) }
    }

    if has_false(known) { return true }
    (name, pairs) = easiest_name(known) else break
    if search is :full and pairs > max_pairs { return add_up_to_false(constraints) }
    known = eliminate(known, name)
  }

  has_false(known)
}

// If this is true, the conclusion holds wherever the constraints do.
pub fn implies(constraints: [Constraint], conclusion: Constraint, search: Search = :quick) -> Bool {
  claim every point: Point {
    if result and all_hold(constraints, point) { conclusion.holds(point) }
  }

  constraints.has(conclusion) or is_impossible(constraints + [conclusion.opposite()], search)
}

pub fn implies_all(constraints: [Constraint], conclusions: [Constraint]) -> Bool {
  claim every point: Point {
    if result and all_hold(constraints, point) { all_hold(conclusions, point) }
  }

  for conclusion in conclusions {
    if not implies(constraints, conclusion) { return false }
  }

  true
}

// Drops each constraint that follows from the rest and from what's given.
pub fn without_redundant(
  constraints: [Constraint],
  given: [Constraint],
  search: Search = :quick,
) -> List<Constraint> {
  claim every point: Point {
    if all_hold(given, point) { all_hold(result, point) == all_hold(constraints, point) }
  }

  var kept = List<Constraint>()
  for at, constraint in constraints {
    invariant every point: Point {
      if all_hold(given, point) {
        (all_hold(kept, point) and all_hold(constraints[at..], point))
          == all_hold(constraints, point)
      }
    }

    if not implies(given + copy kept + constraints[at + 1..], constraint, search) {
      kept.push(constraint)
    }
  }

  kept
}

// Whether one of the constraints is plainly false, as -1 >= 0 is.
fn has_false(constraints: [Constraint]) -> Bool {
  constraints.any(
    each => each.slack.is_constant() and each.slack.linear.constant.compare(whole(0)) < 0
  )
}

// Adds a constraint. Of two that differ only in their constants, it keeps the stricter.
fn learn(edit known: List<Constraint>, take new: Constraint) {
  claim every point: Point {
    if all_hold(old known, point) and (old new).holds(point) { all_hold(known, point) }
  }

  at = known.find_where(
    each => each.slack.linear.multiples == new.slack.linear.multiples
      and each.slack.floors == new.slack.floors
  ) else return known.push(new)

  if new.slack.linear.constant.compare(known[at].slack.linear.constant) < 0 { known[at] = new }
}

// Adds the bounds on each floor that hasn't been seen yet.
fn learn_floors(edit known: List<Constraint>, index: Index, edit seen: List<Text>) {
  claim every point: Point {
    if all_hold(old known, point) { all_hold(known, point) }
  }

  for floor in index.floors {
    if seen.has(floor.name) { continue }
    seen.push(floor.name)
    known += when_floor_is(floor.quotient, floor.unit())
    learn_floors(edit known, floor.quotient.numerator, edit seen)
  }
}

data BoundCounts { lower: Int = 0, upper: Int = 0 }

fn BoundCounts.pairs(self) -> Int { @lower * @upper }

fn count_bounds(constraints: [Constraint]) -> Map<Text, BoundCounts> {
  var counts = Map<Text, BoundCounts>()
  for constraint in constraints {
    constraint.slack.each_multiple((name, coefficient) => {
      edit count = counts.get_or_insert(name, BoundCounts {})
      if coefficient.negative { count.upper += 1 } else { count.lower += 1 }
    })
  }

  counts
}

// The name whose elimination makes the fewest new constraints, and how many that is.
fn easiest_name(constraints: [Constraint]) -> (Text, Int)? {
  entries = count_bounds(constraints).entry_list()
  easiest = try entries.min_by(entry => entry.value.pairs())
  (easiest.key, easiest.value.pairs())
}

// Returns what the constraints say about the other names.
fn eliminate(constraints: [Constraint], name: Str) -> List<Constraint> {
  claim every point: Point {
    if all_hold(constraints, point) { all_hold(result, point) }
  }

  var rest = constraints.filter(each => sign_of(each, name) == 0)
  lowers = constraints.filter(each => sign_of(each, name) > 0)
  uppers = constraints.filter(each => sign_of(each, name) < 0)
  if lowers.size * uppers.size > max_pairs { return rest }

  for lower in lowers {
    invariant every point: Point {
      if all_hold(constraints, point) { all_hold(rest, point) }
    }

    for upper in uppers { learn(edit rest, combine(lower, upper, name)) }
  }

  rest
}

fn sign_of(constraint: Constraint, name: Str) -> Int {
  constraint.slack.coefficient_of(name)?.sign() else 0
}

// Adds up a lower and an upper bound on a name, in the proportions that cancel it.
fn combine(lower: Constraint, upper: Constraint, name: Str) -> Constraint {
  claim every point: Point {
    if lower.holds(point) and upper.holds(point) { result.holds(point) }
  }

  rise = (lower.slack.coefficient_of(name) else panic("it bounds the name")).abs()
  fall = (upper.slack.coefficient_of(name) else panic("it bounds the name")).abs()
  Constraint.tightened(lower.slack.times(fall).add(upper.slack.times(rise)))
}
