// A constraint such as i - 8*floor(i/8) >= 5 doesn't give the counter a range. But it does within a
// *tile*, which is a run of steps on which the floor has one value. There the floor is just a name,
// so a piece can be summed over one tile, and then that total over all the tiles.

import ../algebra/index { Index, period_of }
import ../algebra/known { Known }
import ../algebra/limits { Limits }
import ../algebra/point { Point, value_of }
import ../algebra/quotient { Quotient }
import ../algebra/ratio { exactly }
import ../algebra/summation { Period }
import ../algebra/whole { whole }
import ../regions/constraint { Constraint, all_hold, when_floor_is }
import ../regions/pieces { Piece, Piecewise }

// Tiling by one more floor makes a formula about as long as this many times the remainders would.
const remainders_per_floor = 8

// `body` is a piece where the name of the tile equals the floor, and zero elsewhere.
pub data Tiling { floor: Quotient, body: Piecewise }

pub spec fn Tiling.is_of(self, piece: Piece, tile: Str, point: Point) -> Bool {
  wanted = if @floor.at(point) == value_of(tile, point) { piece.at(point) } else { exactly(0) }
  not piece.is_defined(point) or @body.equals(wanted, point)
}

pub fn needs_tiles(constraints: [Constraint], counter: Str) -> Bool {
  constraints.any(constraint => constraint.slack.rounds(counter))
}

pub fn floors_of(constraints: [Constraint], counter: Str) -> List<Quotient> {
  Set.of(constraints.flat_map(constraint => constraint.slack.innermost_floors(counter))).keys()
}

// Returns the floors' period, if it's worth taking each of its remainders in turn.
pub fn short_period(constraints: [Constraint], counter: Str, limits: Limits) -> Period? {
  period = period_of(constraints.map(constraint => constraint.slack), counter)
  longest = whole(remainders_per_floor).pow(floors_of(constraints, counter).size)
  count = try Period.of(try period.to_int())
  if period.compare(longest) <= 0 and count <= limits.max_period { count } else { none }
}

// The body's constraints have at least one floor of the counter fewer than the piece's.
pub fn Tiling.new(piece: Piece, counter: Str, tile: Str, limits: Limits) -> Tiling {
  claim every point: Point { result.is_of(piece, tile, point) }

  if short_period(piece.constraints, counter, limits) is some(period) {
    return by_remainders(piece, counter, period, tile, limits)
  }

  floors = floors_of(piece.constraints, counter)
  var widest = floors.first() else panic("the piece needs tiles")
  for floor in floors {
    if floor.divisor.compare(widest.divisor) > 0 { widest = floor }
  }

  inside = where_known(piece, :floor(widest, Index.variable(tile)), limits)
  var body = Piecewise {}
  body.add_piece(inside.constraints, inside.value)
  Tiling { floor: widest, body }
}

// A tile is one period, and each of its steps gets a piece. That does away with all the floors.
fn by_remainders(piece: Piece, counter: Str, period: Int, tile: Str, limits: Limits) -> Tiling {
  proved require period > 0
  claim every point: Point { result.is_of(piece, tile, point) }

  var body = Piecewise {}
  start = Index.variable(tile).times(whole(period))
  for remainder in 0..period {
    invariant every point: Point {
      is_done = 0 <= value_of(counter, point) - start.at(point) < remainder
      if piece.is_defined(point) {
        body.equals(if is_done { piece.at(point) } else { exactly(0) }, point)
      }
    }

    step = where_known(piece, :name(counter, Index.of(whole(remainder)).add(start)), limits)
    body.add_piece(step.constraints, step.value)
  }

  Tiling { floor: Quotient(Index.variable(counter), whole(period)), body }
}

// The piece where an equation holds, and zero elsewhere.
fn where_known(piece: Piece, known: Known, limits: Limits) -> Piece {
  claim every point: Point {
    wanted = if known.holds(point) { piece.at(point) } else { exactly(0) }
    if piece.is_defined(point) { result.is_defined(point) and result.at(point) == wanted }
  }

  var constraints = match known {
    :name(name, value) => when_floor_is(Quotient(Index.variable(name), whole(1)), value)
    :floor(floor, value) => when_floor_is(floor, value)
  }

  for done, constraint in piece.constraints {
    invariant every point: Point {
      all_hold(constraints, point)
        == (known.holds(point) and all_hold(piece.constraints[..done], point))
    }

    constraints.push(Constraint.not_negative(known.in_index(constraint.slack)))
  }

  Piece { constraints, value: known.in_terms(piece.value, limits) }
}
