// Turns pieces that may overlap into cases that don't.

import ../algebra/point { Point }
import ../algebra/ratio { Ratio }
import ../algebra/terms { Terms, equal_terms }
import ./constraint { Constraint, all_hold }
import ./pieces { Piece, all_defined, one_more, sum_at, take_out }
import ./solver { is_impossible, without_redundant }

pub spec fn count_holding(pieces: [Piece], point: Point) -> Int {
  pieces.count(piece => all_hold(piece.constraints, point))
}

// Whether every case that holds has this value.
pub spec fn all_give(cases: [Piece], value: Ratio, point: Point) -> Bool {
  every case in cases {
    if all_hold(case.constraints, point) { case.value.equals(value, point) }
  }
}

// Returns pieces with the same sum, of which exactly one holds for any values.
pub fn cases_of(pieces: [Piece]) -> List<Piece> {
  claim every point: Point { count_holding(result, point) == 1 }
  claim every point: Point {
    if all_defined(pieces, point) { all_give(result, sum_at(pieces, point), point) }
  }

  var cases = List<Piece>()
  list_cases(decide(copy pieces, [], Terms.zero()), [], edit cases)
  cases
}

// A fork has a constraint, then what to do if it holds, and then what to do if it doesn't.
type Decision = value(Terms) | fork(Constraint, Decision, Decision)

spec fn Decision.gives(self, wanted: Ratio, point: Point) -> Bool {
  match self {
    :value(value) => value.equals(wanted, point)
    :fork(constraint, then, otherwise) => if constraint.holds(point) {
      then.gives(wanted, point)
    } else {
      otherwise.gives(wanted, point)
    }
  }
}

proof fn equal_decisions(a: Decision, b: Decision, wanted: Ratio, point: Point) {
  require a == b
  claim a.gives(wanted, point) == b.gives(wanted, point)

  if a is :value(left) and b is :value(right) { equal_terms(left, right, point) }
  if a is :fork(_, a_then, a_otherwise) and b is :fork(_, b_then, b_otherwise) {
    equal_decisions(a_then, b_then, wanted, point)
    equal_decisions(a_otherwise, b_otherwise, wanted, point)
  }
}

// Forks until it's known which of the pieces hold. `settled` is the sum of those that already do.
// allow(may-not-terminate): each fork settles one of the pieces' constraints on both of its sides.
fn decide(take pieces: List<Piece>, known: [Constraint], take settled: Terms) -> Decision {
  claim every point: Point {
    if all_hold(known, point)
        and all_defined(old pieces, point)
        and (old settled).is_defined(point) {
      result.gives((old settled).at(point).plus(sum_at(old pieces, point)), point)
    }
  }

  (value, unsettled) = settle(pieces, known, settled)
  first = unsettled.first() else return :value(value)

  // Forking on n >= 1 before n <= m gives simpler cases.
  constraint = first.constraints.min_by(
    each => (each.slack.floors.size, each.slack.linear.multiples.size)
  ) else panic("it's unsettled")
  spec all = unsettled
  spec start = value
  proof take_out(all, 0)
  otherwise = decide(copy unsettled[1..], known + [constraint.opposite()], value)
  then = decide(unsettled, known + [constraint], value)
  prove every point: Point {
    wanted = start.at(point).plus(sum_at(all, point))
    if then == otherwise { then.gives(wanted, point) == otherwise.gives(wanted, point) }
  } by {
    if then == otherwise {
      equal_decisions(then, otherwise, start.at(point).plus(sum_at(all, point)), point)
    }
  }

  if then == otherwise { then } else { :fork(constraint, then, otherwise) }
}

// Adds the pieces that are known to hold to `settled`, and returns that and those that may hold.
fn settle(
  take pieces: List<Piece>,
  known: [Constraint],
  take settled: Terms,
) -> (Terms, List<Piece>) {
  claim every point: Point {
    if all_hold(known, point)
        and all_defined(old pieces, point)
        and (old settled).is_defined(point) {
      adds_up_to(result.0, result.1, (old settled).at(point).plus(sum_at(old pieces, point)), point)
    }
  }

  var value = settled, unsettled = List<Piece>()
  for done, piece in take pieces {
    invariant every point: Point {
      if all_hold(known, point)
          and all_defined(old pieces, point)
          and (old settled).is_defined(point) {
        adds_up_to(
          value,
          unsettled,
          (old settled).at(point).plus(sum_at((old pieces)[..done], point)),
          point,
        )
      }
    }

    proof goes_to_either(old settled, old pieces, done, value, unsettled)
    if is_impossible(known + piece.constraints) { continue }
    constraints = without_redundant(piece.constraints, known)
    if constraints.is_empty() {
      value.add_all(piece.value)
    } else {
      narrowed = Piece { constraints, value: take piece.value }
      proof one_more(unsettled, narrowed)
      unsettled.push(narrowed)
    }
  }

  (value, unsettled)
}

spec fn adds_up_to(value: Terms, pieces: [Piece], total: Ratio, point: Point) -> Bool {
  value.is_defined(point)
    and all_defined(pieces, point)
    and value.at(point).plus(sum_at(pieces, point)) == total
}

proof fn goes_to_either(
  start: Terms,
  pieces: [Piece],
  done: Int,
  value: Terms,
  unsettled: [Piece],
) {
  require 0 <= done < pieces.size
  claim every point: Point {
    (new, total) = (pieces[done].at(point), start.at(point).plus(sum_at(pieces[..done + 1], point)))
    if value.at(point).plus(sum_at(unsettled, point))
        == start.at(point).plus(sum_at(pieces[..done], point)) {
      value.at(point).plus(new).plus(sum_at(unsettled, point)) == total
        and value.at(point).plus(sum_at(unsettled, point).plus(new)) == total
    }
  } by {
    new = pieces[done].at(point)
    ratio.regroup_sum(start.at(point), sum_at(pieces[..done], point), new)
  }
}

// Adds a case for each end of the decision, which is reached under the constraints in `path`.
fn list_cases(decision: Decision, path: [Constraint], edit cases: List<Piece>) {
  claim every point: Point {
    count_holding(cases, point)
      == count_holding(old cases, point) + if all_hold(path, point) { 1 } else { 0 }
  }

  claim every point: Point {
    every wanted: Ratio {
      if all_give(old cases, wanted, point)
          and (not all_hold(path, point) or decision.gives(wanted, point)) {
        all_give(cases, wanted, point)
      }
    }
  }

  match decision {
    :value(value) => if not is_impossible(path) {
      cases.push(Piece { constraints: without_redundant(path, []), value })
    }
    :fork(constraint, then, otherwise) => {
      list_cases(then, path + [copy constraint], edit cases)
      list_cases(otherwise, path + [constraint.opposite()], edit cases)
    }
  }
}
