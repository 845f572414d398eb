part of pieces

pub proof fn one_more(pieces: [Piece], new: Piece) {
  claim every point: Point {
    sum_at(pieces + [new], point) == sum_at(pieces, point).plus(new.at(point))
  }
}

pub proof fn take_out(pieces: [Piece], at: Int) {
  require 0 <= at < pieces.size
  claim every point: Point {
    sum_at(pieces, point) == sum_at(pieces.without(at), point).plus(pieces[at].at(point))
  } by {
    totals.total_without(pieces, at, piece => piece.at(point))
  }
}

// One piece's value grows by `change`.
proof fn grows(was: [Piece], now: [Piece], at: Int, change: Terms) {
  require 0 <= at < was.size, now.size == was.size, identical(now.without(at), was.without(at))
  require now[at].constraints == was[at].constraints
  require every point: Point {
    now[at].value.at(point) == was[at].value.at(point).plus(change.at(point))
  }

  claim every point: Point {
    added = if all_hold(was[at].constraints, point) { change.at(point) } else { exactly(0) }
    sum_at(now, point) == sum_at(was, point).plus(added)
  } by {
    added = if all_hold(was[at].constraints, point) { change.at(point) } else { exactly(0) }
    totals.total_after_edit(was, now, at, added, piece => piece.at(point))
  }

  claim every point: Point {
    sum_at(now, point) == sum_at(now.without(at), point).plus(now[at].at(point))
  } by {
    take_out(now, at)
  }
}

pub proof fn next_piece(start: Piecewise, pieces: [Piece], done: Int) {
  require 0 <= done < pieces.size
  claim every point: Point {
    start.at(point).plus(sum_at(pieces[..done + 1], point))
      == start.at(point).plus(sum_at(pieces[..done], point)).plus(pieces[done].at(point))
  }
}

proof fn next_multiple(start: Piecewise, left: Piece, pieces: [Piece], done: Int) {
  require 0 <= done < pieces.size
  claim every point: Point {
    scale = left.at(point)
    start.at(point).plus(scale.times(sum_at(pieces[..done + 1], point)))
      == start.at(point)
        .plus(scale.times(sum_at(pieces[..done], point)))
        .plus(scale.times(pieces[done].at(point)))
  } by {
    (scale, earlier, new) = (left.at(point), sum_at(pieces[..done], point), pieces[done].at(point))
    ratio.distribute(earlier, new, scale)
  }
}
