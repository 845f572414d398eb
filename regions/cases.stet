// Turns pieces that may overlap into cases that don't.

import ../algebra/terms { Terms }
import ../algebra/point { Point, value_of }
import ../algebra/whole { Values }
import ./condition { Condition, all_hold }
import ./pieces { Piece }
import ./solver { is_impossible, without_redundant }

pub spec fn count_holding(pieces: [Piece], point: Point) -> Int {
  pieces.count(piece => all_hold(piece.conditions, point))
}

// Returns pieces with the same sum, of which exactly one holds for any values.
pub fn cases_of(pieces: [Piece]) -> List<Piece> {
  claim every point: Point { count_holding(result, point) == 1 }

  var cases = List<Piece>()
  list_cases(decide(copy pieces, [], Terms.zero()), [], edit cases)
  cases
}

// A fork has a condition, then what to do if it holds, and then what to do if it doesn't.
type Decision = value(Terms) | fork(Condition, Decision, Decision)

// Forks until it's known which of the pieces hold. `settled` is the sum of those that already do.
// allow(may-not-terminate): each fork settles one of the pieces' conditions on both of its sides.
fn decide(take pieces: List<Piece>, known: [Condition], take settled: Terms) -> Decision {
  var value = settled, unsettled = List<Piece>()
  for piece in take pieces {
    if is_impossible(known + piece.conditions) { continue }
    conditions = without_redundant(piece.conditions, known)
    if conditions.is_empty() {
      value = value.add(piece.value)
    } else {
      unsettled.push(Piece { conditions, value: take piece.value })
    }
  }

  first = unsettled.first() else return :value(value)

  // Forking on n >= 1 before n <= m gives simpler cases.
  condition =
    first.conditions.min_by(each => each.slack.multiples.size) else panic("it's unsettled")
  otherwise = decide(copy unsettled[1..], known + [condition.opposite()], value)
  then = decide(unsettled, known + [condition], value)
  if then == otherwise { then } else { :fork(condition, then, otherwise) }
}

// Adds a case for each end of the decision, which is reached under the conditions in `path`.
fn list_cases(decision: Decision, path: [Condition], edit cases: List<Piece>) {
  claim every point: Point {
    count_holding(cases, point)
      == count_holding(old cases, point) + if all_hold(path, point) { 1 } else { 0 }
  }

  match decision {
    :value(value) => if not is_impossible(path) {
      cases.push(Piece { conditions: without_redundant(path, []), value })
    }
    :fork(condition, then, otherwise) => {
      list_cases(then, path + [copy condition], edit cases)
      list_cases(otherwise, path + [condition.opposite()], edit cases)
    }
  }
}
