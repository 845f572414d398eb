// Finds conditions that contradict each other, by Fourier-Motzkin elimination. It may miss a
// contradiction, which only makes a formula longer, but never finds one that isn't there.

import ../algebra/point { Point, value_of }
import ../algebra/whole { Values, whole }
import ./condition { Condition, all_hold }

// Each elimination can square the number of conditions. Past this many pairs, the search forgets
// a name's conditions instead of combining them.
const max_pairs = 400

// If this is true, no whole numbers meet all the conditions.
pub fn is_impossible(conditions: [Condition]) -> Bool {
  claim every point: Point {
    if result { not all_hold(conditions, point) }
  }

  var known = List<Condition>()
  for condition in conditions {
    invariant every point: Point {
      if all_hold(conditions, point) { all_hold(known, point) }
    }

    learn(edit known, condition)
  }

  // Each pass eliminates one name.
  for _ in 0..count_bounds(known).size {
    invariant every point: Point {
      if all_hold(conditions, point) { all_hold(known, point) }
    }

    if has_false(known) { return true }
    name = easiest_name(known) else break
    known = eliminate(known, name)
  }

  has_false(known)
}

// If this is true, the conclusion holds wherever the conditions do.
pub fn implies(conditions: [Condition], conclusion: Condition) -> Bool {
  claim every point: Point {
    if result and all_hold(conditions, point) { conclusion.holds(point) }
  }

  conditions.has(conclusion) or is_impossible(conditions + [conclusion.opposite()])
}

pub fn implies_all(conditions: [Condition], conclusions: [Condition]) -> Bool {
  claim every point: Point {
    if result and all_hold(conditions, point) { all_hold(conclusions, point) }
  }

  for conclusion in conclusions {
    if not implies(conditions, conclusion) { return false }
  }

  true
}

// Drops each condition that follows from the rest and from what's given.
pub fn without_redundant(conditions: [Condition], given: [Condition]) -> List<Condition> {
  claim every point: Point {
    if all_hold(given, point) { all_hold(result, point) == all_hold(conditions, point) }
  }

  var kept = List<Condition>()
  for at, condition in conditions {
    invariant every point: Point {
      if all_hold(given, point) {
        (all_hold(kept, point) and all_hold(conditions[at..], point)) == all_hold(conditions, point)
      }
    }

    if not implies(given + copy kept + conditions[at + 1..], condition) { kept.push(condition) }
  }

  kept
}

// Whether one of the conditions is plainly false, as -1 >= 0 is.
fn has_false(conditions: [Condition]) -> Bool {
  conditions.any(each => each.slack.is_constant() and each.slack.constant.compare(whole(0)) < 0)
}

// Adds a condition. Of two that differ only in their constants, it keeps the stricter.
fn learn(edit known: List<Condition>, take new: Condition) {
  claim every point: Point {
    if all_hold(old known, point) and (old new).holds(point) { all_hold(known, point) }
  }

  at = known.find_where(each => each.slack.multiples == new.slack.multiples)
    else return known.push(new)

  if new.slack.constant.compare(known[at].slack.constant) < 0 { known[at] = new }
}

data BoundCounts { lower: Int = 0, upper: Int = 0 }

fn count_bounds(conditions: [Condition]) -> Map<Text, BoundCounts> {
  var counts = Map<Text, BoundCounts>()
  for condition in conditions {
    for multiple in condition.slack.multiples {
      edit count = counts.get_or_insert(multiple.name, BoundCounts {})
      if multiple.coefficient.negative { count.upper += 1 } else { count.lower += 1 }
    }
  }

  counts
}

// The name whose elimination makes the fewest new conditions.
fn easiest_name(conditions: [Condition]) -> Text? {
  entries = count_bounds(conditions).entry_list()
  entries.min_by(entry => entry.value.lower * entry.value.upper)?.key
}

// Returns what the conditions say about the other names.
fn eliminate(conditions: [Condition], name: Str) -> List<Condition> {
  claim every point: Point {
    if all_hold(conditions, point) { all_hold(result, point) }
  }

  var rest = conditions.filter(each => not each.slack.mentions(name))
  lowers = conditions.filter(each => sign_of(each, name) > 0)
  uppers = conditions.filter(each => sign_of(each, name) < 0)
  if lowers.size * uppers.size > max_pairs { return rest }

  for lower in lowers {
    invariant every point: Point {
      if all_hold(conditions, point) { all_hold(rest, point) }
    }

    for upper in uppers { learn(edit rest, combine(lower, upper, name)) }
  }

  rest
}

fn sign_of(condition: Condition, name: Str) -> Int {
  multiple = condition.slack.multiples.first_where(each => each.name == name) else return 0
  multiple.coefficient.sign()
}

// Adds up a lower and an upper bound on a name, in the proportions that cancel it.
fn combine(lower: Condition, upper: Condition, name: Str) -> Condition {
  claim every point: Point {
    if lower.holds(point) and upper.holds(point) { result.holds(point) }
  }

  rise = lower.slack.split(name).0.abs()
  fall = upper.slack.split(name).0.abs()
  Condition.not_negative(lower.slack.times(fall).add(upper.slack.times(rise)))
}
