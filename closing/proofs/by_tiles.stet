part of one_sum

// The values in `sum_by_tiles`.
spec data Tiled {
  span: Span,
  piece: Piece,
  tiling: Tiling,
  steps: Span,
  one_tile: Piecewise,
  tiles: Span,
}

// Which tile a step is in.
spec fn Tiled.tile_of(self, i: Int, point: Point) -> Int {
  @tiling.floor.at(point.set(@span.counter, i))
}

spec fn Tiled.term(self, i: Int, point: Point) -> Ratio { @piece.at(point.set(@span.counter, i)) }

spec fn Tiled.term_in(self, tile: Int, i: Int, point: Point) -> Ratio {
  if @tile_of(i, point) == tile { @term(i, point) } else { exactly(0) }
}

spec fn Tiled.term_up_to(self, tile: Int, i: Int, point: Point) -> Ratio {
  if @tile_of(i, point) <= tile { @term(i, point) } else { exactly(0) }
}

spec fn Tiled.has_right_body(self) -> Bool {
  name = @tiles.counter
  name != @span.counter
    and @piece.ignores(name)
    and @tiling.floor.numerator.ignores(name)
    and every point: Point { @tiling.is_of(@piece, name, point) }
}

spec fn Tiled.has_right_steps(self) -> Bool {
  @steps.counter == @span.counter
    and @steps.below == @span.below
    and @steps.above == @span.above
    and @span.below.numerator.ignores(@tiles.counter)
    and @span.above.numerator.ignores(@tiles.counter)
    and every point: Point {
      run = @steps.run(point)
      if run.is_defined(@tiling.body.pieces) {
        @one_tile.equals(run.total(@tiling.body.pieces), point)
      }
    }
}

spec fn Tiled.has_every_tile(self) -> Bool {
  every point: Point {
    every i: Number {
      if @span.has(i.value, point) { @tiles.has(@tile_of(i.value, point), point) }
    }
  }
}

// Each step is in exactly one tile, so the tiles add up to all of the span.
proof fn covers_the_span(tiled: Tiled) {
  require tiled.has_right_body(), tiled.has_right_steps(), tiled.has_every_tile()
  claim every point: Point {
    (run, tiles) = (tiled.span.run(point), tiled.tiles.run(point))
    if is_piece_defined(run, tiled.piece) {
      tiles.is_defined(tiled.one_tile.pieces)
        and tiles.total(tiled.one_tile.pieces) == piece_total(run, tiled.piece)
    }
  } by {
    (run, tiles) = (tiled.span.run(point), tiled.tiles.run(point))
    if is_piece_defined(run, tiled.piece) {
      prove every tile in tiles.before + 1..=tiles.last {
        tiled.one_tile.equals(tiled.total_in(tile, run), tiles.inner(tile))
      } by {
        sums_one_tile(
          tiled,
          run,
          tiled.steps.run(tiles.inner(tile)),
          tiled.tiling.body.pieces,
          tile,
        )
      }

      sums_tiles(tiled, run, tiles, tiled.one_tile.pieces, tiles.last)
      all_tiles(tiled, run, tiled.piece, tiles.last)
    }
  }
}

spec fn Tiled.total_in(self, tile: Int, run: Run) -> Ratio {
  series(run.before, run.last, i => @term_in(tile, i, run.outer))
}

spec fn Tiled.total_up_to(self, tile: Int, run: Run) -> Ratio {
  series(run.before, run.last, i => @term_up_to(tile, i, run.outer))
}

proof fn step_in_tile(tiled: Tiled, tile: Int, i: Int, point: Point) {
  (plain, inner) = (
    point.set(tiled.span.counter, i),
    point.set(tiled.tiles.counter, tile).set(tiled.span.counter, i),
  )

  require tiled.has_right_body(), tiled.piece.is_defined(plain)

  claim tiled.tiling.body.equals(tiled.term_in(tile, i, point), inner)

  prove are_alike(plain, inner, tiled.tiles.counter)
}

proof fn sums_one_tile(tiled: Tiled, run: Run, steps: Run, body: [Piece], tile: Int) {
  inside = run.outer.set(tiled.tiles.counter, tile)

  require tiled.has_right_body(), tiled.has_right_steps(), is_piece_defined(run, tiled.piece)
  require identical(run, tiled.span.run(run.outer)), identical(steps, tiled.steps.run(inside))
  require identical(body, tiled.tiling.body.pieces)

  claim tiled.one_tile.equals(tiled.total_in(tile, run), inside)

  prove are_alike(run.outer, inside, tiled.tiles.counter)
  prove every i in run.before + 1..=run.last {
    tiled.tiling.body.equals(tiled.term_in(tile, i, run.outer), steps.inner(i))
  } by {
    step_in_tile(tiled, tile, i, run.outer)
  }

  prove steps.is_defined(body)
  same_terms(
    run.before,
    run.last,
    i => sum_at(body, steps.inner(i)),
    i => tiled.term_in(tile, i, run.outer),
  )
}

proof fn sums_tiles(tiled: Tiled, run: Run, tiles: Run, totals: [Piece], last: Int) {
  require run.before <= run.last, tiles.before <= last
  require every i in run.before + 1..=run.last { tiles.before < tiled.tile_of(i, run.outer) }
  require every tile in tiles.before + 1..=last {
    sum_at(totals, tiles.inner(tile)) == tiled.total_in(tile, run)
  }

  decreases last - tiles.before
  claim series(tiles.before, last, i => sum_at(totals, tiles.inner(i)))
    == tiled.total_up_to(last, run)

  if last == tiles.before {
    all_zero(run.before, run.last, i => tiled.term_up_to(last, i, run.outer))
  } else {
    sums_tiles(tiled, run, tiles, totals, last - 1)
    next_tile(tiled, run, last - 1, last)
  }
}

proof fn next_tile(tiled: Tiled, run: Run, earlier: Int, tile: Int) {
  require tile == earlier + 1
  claim tiled.total_up_to(tile, run)
    == tiled.total_up_to(earlier, run).plus(tiled.total_in(tile, run))

  is_linear(
    run.before,
    run.last,
    i => tiled.term_up_to(tile, i, run.outer),
    i => tiled.term_up_to(earlier, i, run.outer),
    i => tiled.term_in(tile, i, run.outer),
    exactly(1),
  )
}

proof fn all_tiles(tiled: Tiled, run: Run, piece: Piece, last: Int) {
  require run.before <= run.last, run.counter == tiled.span.counter, identical(piece, tiled.piece)
  require every i in run.before + 1..=run.last { tiled.tile_of(i, run.outer) <= last }
  claim tiled.total_up_to(last, run) == piece_total(run, piece)

  same_terms(
    run.before,
    run.last,
    i => tiled.term_up_to(last, i, run.outer),
    i => piece.at(run.inner(i)),
  )
}
