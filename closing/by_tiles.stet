// Sums a piece whose constraints have a floor of the counter, as two simpler sums (tiles.stet).
// The caller didn't write those, so they're never left in place. They close, or else they fail.

part of one_sum

// Sums a piece over one tile, and then sums that over the tiles.
// allow(may-not-terminate): the constraints of both sums have fewer floors than the piece's.
fn sum_by_tiles(span: Span, piece: Piece, limits: Limits) -> Piecewise fails Obstacle {
  claim every point: Point {
    run = span.run(point)
    if succeeds and is_piece_defined(run, piece) { result.equals(piece_total(run, piece), point) }
  }

  tile = span.unused_name(piece)
  tiling = Tiling(piece, span.counter, tile, limits)
  if tiling.floor.numerator.mentions(tile) { panic("the tile's name is a new one") }
  outer = Counters { names: span.outer.names + [copy tile] }
  steps = Span(span.counter, span.below, span.above, tiling.body, outer)
  one_tile =
    with_tallies_merged(sum_or_fail(steps, tiling.body, Summer(span.counter, limits)), outer)
  (below, above) = (span.highest(tiling.floor.neg()), span.highest(tiling.floor))
  tiles = Span(tile, below, above, one_tile, span.outer)
  proof covers_the_span(Tiled { span, piece, tiling, steps, one_tile, tiles })
  sum_or_fail(tiles, one_tile, Summer(tile, limits))
}

// Sums each piece by tiles or by ranges, and fails if any of its terms can't be closed.
fn sum_or_fail(span: Span, body: Piecewise, summer: Summer) -> Piecewise fails Obstacle {
  proved require summer.counter == span.counter
  proved require every piece in body.pieces { span.admits(piece.constraints) }
  claim every point: Point {
    run = span.run(point)
    if succeeds and run.is_defined(body.pieces) { result.equals(run.total(body.pieces), point) }
  }

  var total = Piecewise {}
  proof nothing_left(span, body.pieces[..0])
  for done, piece in body.pieces {
    // The total is that of the pieces so far, over all of the span.
    invariant every point: Point {
      run = span.run(point)
      if run.is_defined(body.pieces) { total.equals(run.total(body.pieces[..done]), point) }
    }

    own = if needs_tiles(piece.constraints, span.counter) {
      sum_by_tiles(span, piece, summer.limits)
    } else {
      sum_by_ranges(span, piece, summer)
    }

    total.add_where([], own)
    proof next_piece(span, body.pieces[..done], body.pieces[..done + 1], piece)
  }

  total
}
