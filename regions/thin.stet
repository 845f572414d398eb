// Merges cases that are one value wide into their neighbors. Without this, a nest with work at each
// level has separate cases for n = 1, n = 2 and so on, although one polynomial fits them all.

import ../algebra/index { Index }
import ../algebra/limits { Limits }
import ../algebra/point { Point, value_of }
import ../algebra/ratio { Ratio }
import ../algebra/substitution { substitute }
import ../algebra/terms { equal_terms }
import ../algebra/whole { is_one, whole }
import ./cases { all_give, count_holding }
import ./constraint { Constraint, all_hold }
import ./pieces { Piece }
import ./solver { implies, implies_all, without_redundant }

pub fn merge_thin_cases(take cases: List<Piece>, limits: Limits) -> List<Piece> {
  claim every point: Point {
    if count_holding(old cases, point) == 1 { count_holding(result, point) == 1 }
  }

  claim every point: Point {
    every value: Ratio {
      if all_give(old cases, value, point) { all_give(result, value, point) }
    }
  }

  var wide = List<Piece>(), thin = List<Piece>()
  for at, case in take cases {
    invariant every point: Point {
      count_holding(wide, point) + count_holding(thin, point)
        == count_holding((old cases)[..at], point)
    }

    if is_thin(case.constraints) { thin.push(case) } else { wide.push(case) }
  }

  // A case that has grown may touch a thin one that it didn't before.
  var at: Size = 0
  while at < thin.size {
    invariant every point: Point {
      if count_holding(old cases, point) == 1 {
        count_holding(wide, point) + count_holding(thin, point) == 1
      }
    }

    invariant every point: Point {
      every value: Ratio {
        if all_give(old cases, value, point) {
          all_give(wide, value, point) and all_give(thin, value, point)
        }
      }
    }

    decreases (thin.size, thin.size - at)

    if absorb(edit wide, thin[at], limits) {
      _ = thin.remove(at)
      at = 0
    } else {
      at += 1
    }
  }

  wide + thin
}

// Whether one of the constraints is only ever just met.
fn is_thin(constraints: [Constraint]) -> Bool {
  constraints.any(
    constraint => implies(constraints, Constraint.not_negative(constraint.slack.neg()))
  )
}

// Widens one of the cases to cover the thin one, if there's one that can.
fn absorb(edit cases: List<Piece>, thin: Piece, limits: Limits) -> Bool {
  claim result or identical(cases, old cases)
  claim every point: Point {
    before = count_holding(old cases, point) + if all_hold(thin.constraints, point) { 1 } else { 0 }
    if result and before <= 1 { count_holding(cases, point) == before }
  }

  claim every point: Point {
    every value: Ratio {
      is_right = not all_hold(thin.constraints, point) or thin.value.equals(value, point)
      if is_right and all_give(old cases, value, point) { all_give(cases, value, point) }
    }
  }

  for edge in thin.constraints {
    border = edge.opposite()
    for at in 0..cases.size {
      if not cases[at].constraints.has(border) { continue }
      constraints = widened(cases[at].constraints, border, thin.constraints) else continue
      if agree_at(edge, cases[at], thin, limits) {
        cases[at].constraints = constraints
        return true
      }
    }
  }

  false
}

// Moves a border out by one, if that adds all of the thin case and nothing else.
fn widened(wide: [Constraint], border: Constraint, thin: [Constraint]) -> List<Constraint>? {
  proved require wide.has(border)
  claim if result is some(both) {
    every point: Point {
      all_hold(both, point) == (all_hold(wide, point) or all_hold(thin, point))
    }
  }

  claim every point: Point {
    if result is not none and all_hold(thin, point) { border.slack.at(point) >= -1 }
  }

  moved = Constraint.not_negative(border.slack.plus(whole(1)))
  others = wide.filter(constraint => constraint != border)

  // Most cases aren't next to the thin one, and this finds that out soonest.
  if others.any(constraint => thin.has(constraint.opposite())) or not implies_all(thin, others) {
    return none
  }

  both = others + [moved] + thin.filter(constraint => implies(wide, constraint))
  is_exact = implies_all(thin, both)
    and implies_all(wide, both)
    and implies_all(both + [copy border], wide)
    and implies_all(both + [border.opposite()], thin)
  if is_exact { without_redundant(both, []) } else { none }
}

// Whether two values are the same wherever the edge is only just met. A value that might divide by
// zero is never taken outside its own case.
fn agree_at(edge: Constraint, a: Piece, b: Piece, limits: Limits) -> Bool {
  claim every point: Point {
    if result and edge.slack.at(point) == 0 { a.value.equals(b.value.at(point), point) }
  } by {
    if a.value == b.value { equal_terms(a.value, b.value, point) }
    ratio.cancel(a.value.at(point), b.value.at(point))
  }

  if not a.value.is_plain() or not b.value.is_plain() { return false }
  (name, solution) = solved(edge.slack) else return a.value == b.value
  difference = substitute(a.value.sub(b.value), name, solution, limits)

  difference.is_zero()
}

// Returns a name, and what it equals wherever the expression is zero.
fn solved(index: Index) -> (Text, Index)? {
  claim every point: Point {
    if result is some((name, solution)) and index.at(point) == 0 {
      value_of(name, point) == solution.at(point)
    }
  }

  for multiple in index.linear.multiples {
    (coefficient, rest) = index.split(multiple.name)
    if is_one(coefficient.abs()) { return (multiple.name, rest.times(coefficient.neg())) }
  }

  none
}
