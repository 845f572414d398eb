// Closes a single sum, whose bounds and body have been rewritten already.

part rewording, proofs/one_sum, proofs/tiles

import ../algebra/affine { floor_of, terms_of_quotient }
import ../algebra/fraction { Fraction }
import ../algebra/index { Index }
import ../algebra/limits { Limits }
import ../algebra/monomial { Atom, Monomial }
import ../algebra/point { Point, are_alike }
import ../algebra/ratio { Ratio, exactly }
import ../algebra/series { Number, all_zero, is_linear, narrows, same_terms, series }
import ../algebra/summation { Obstacle, Summer, monomial_sum }
import ../algebra/tally { Tally, has_each_term }
import ../algebra/terms { Terms, are_defined, total_of_groups }
import ../regions/constraint { Constraint, all_hold }
import ../regions/gaps { with_gaps_bridged }
import ../regions/pieces { Piece, Piecewise, all_defined, sum_at }
import ../regions/ranges { Range, count_having, in_order }
import ../syntax/expr { Expr }
import ../syntax/meaning { each_term, has_terms, has_value, meaning, sum_of }
import ../syntax/parts { count_nodes }
import ./counters { Counters }
import ./merging { with_tallies_merged }
import ./repeating { with_repeats_as_factors }
import ./run { Run, is_sum_of, no_pieces }
import ./span { Span }
import ./tiles { Tiling, floors_of, needs_tiles, short_period }

// Closes the terms that it can. The others stay in one sum, which is added to `obstacles`.
pub fn close_sum(
  counter: Str,
  low: Terms,
  high: Terms,
  body: Piecewise,
  outer: Counters,
  limits: Limits,
  edit obstacles: Map<Expr, Obstacle>,
) -> Piecewise {
  claim every point: Point {
    run = Run.between(counter, low.at(point), high.at(point), point)
    if low.is_defined(point) and high.is_defined(point) and run.is_defined(body.pieces) {
      result.equals(run.total(body.pieces), point)
    }
  }

  (some(below), some(above)) = (floor_of(low.neg()), floor_of(high)) else {
    why = bound_obstacle(low, high)
    return Piecewise.everywhere(leave(counter, low, high, body, why, edit obstacles))
  }

  span = Span(counter, below, above, body, outer)
  var progress = sum_what_closes(span, body, limits)

  proof nothing_left(span, progress.leftover.pieces)
  why = progress.obstacle else return shortest_wording(take progress.closed, span, body, limits)
  left = leave(counter, low, high, progress.leftover, why, edit obstacles)
  progress.closed.add_piece([in_order(below, above)], left)
  take progress.closed
}

// Why two bounds, or a start and a step, can't be used.
pub fn bound_obstacle(a: Terms, b: Terms) -> Obstacle {
  if a.has_oversized() or b.has_oversized() { :over_limit } else { :nonlinear_bound }
}

// The part of a sum that has been closed, and the part of its body that couldn't be.
type Progress {
  closed: Piecewise = Piecewise {},
  leftover: Piecewise = Piecewise {},
  obstacle: Obstacle? = none,
}

spec fn Progress.is_defined(self, run: Run) -> Bool {
  @closed.is_defined(run.outer) and run.is_defined(@leftover.pieces)
}

spec fn Progress.at(self, run: Run) -> Ratio {
  @closed.at(run.outer).plus(run.total(@leftover.pieces))
}

spec fn Progress.has_reason(self) -> Bool { @obstacle is not none or @leftover.pieces.is_empty() }

fn sum_what_closes(span: Span, body: Piecewise, limits: Limits) -> Progress {
  proved require every piece in body.pieces { span.admits(piece.constraints) }
  claim result.has_reason()
  claim every point: Point {
    run = span.run(point)
    if run.is_defined(body.pieces) {
      result.is_defined(run) and result.at(run) == run.total(body.pieces)
    }
  }

  var progress = Progress {}

  for done, piece in body.pieces {
    invariant every point: Point {
      run = span.run(point)
      if run.is_defined(body.pieces) {
        progress.is_defined(run) and progress.at(run) == run.total(body.pieces[..done])
      }
    }

    progress.add_piece(span, piece, limits)
    proof next_piece(span, body.pieces[..done], body.pieces[..done + 1], piece)
  }

  progress
}

fn Progress.add_piece(edit self, span: Span, piece: Piece, limits: Limits) {
  proved require span.admits(piece.constraints), @has_reason()
  claim @has_reason()
  claim every point: Point {
    run = span.run(point)
    if (old self).is_defined(run) and is_piece_defined(run, piece) {
      @is_defined(run) and @at(run) == (old self).at(run).plus(piece_total(run, piece))
    }
  }

  is_tiled = needs_tiles(piece.constraints, span.counter)
  if is_tiled {
    // If this fails, the groups are tried one by one, and those that fail again give the reason.
    total: Piecewise? = sum_by_tiles(span, piece, limits) catch _ { none }
    proof closes_piece(self, span, piece)
    if total is some(closed) { return @closed.add_where([], closed) }
  }

  ranges: List<Range>? = if is_tiled { none } else { span.ranges(piece.constraints) }
  groups = piece.value.grouped_by(span.counter).entry_list()
  proof {
    all_groups(span, piece, groups)
    no_groups(span, piece.constraints, groups[..0])
  }

  for done, group in groups {
    invariant every point: Point {
      run = span.run(point)
      if (old self).is_defined(run) and is_piece_defined(run, piece) {
        @is_defined(run)
          and @at(run)
            == (old self).at(run).plus(groups_total(run, piece.constraints, groups[..done]))
      }
    }

    @add_group(span, piece.constraints, ranges, group.key, group.value, limits)
    proof adds_group(old self, span, piece.constraints, groups[..done], groups[..done + 1], group)
  }
}

// Sums `varying * fixed` over the ranges in which the constraints hold, or else leaves it over.
// There are no ranges if the constraints need tiles.
fn Progress.add_group(
  edit self,
  span: Span,
  constraints: [Constraint],
  ranges: List<Range>?,
  varying: Monomial,
  fixed: Terms,
  limits: Limits,
) {
  proved require span.admits(constraints), @has_reason()
  proved require varying.only_names(span.counter), fixed.ignores(span.counter)
  proved require every point: Point {
    if ranges is some(all) { span.splits_into(all, constraints, point) }
  }

  claim @has_reason()
  claim every point: Point {
    run = span.run(point)
    if (old self).is_defined(run) and is_group_defined(run, constraints, varying, fixed) {
      added = run.total_where(constraints, varying).times(fixed.at(point))
      @is_defined(run) and @at(run) == (old self).at(run).plus(added)
    }
  }

  proof goes_to_either(self, span, constraints, varying, fixed)
  totals = {
    match ranges {
      some(all) =>
        range_totals(span, constraints, all, varying, fixed, Summer(span.counter, limits))
      none => sum_group_by_tiles(span, constraints, varying, fixed, limits)
    }
  } catch e {
    @obstacle = worse_obstacle(@obstacle, e)
    add_to_body(edit @leftover, span, constraints, varying, fixed)
    return
  }

  @closed.add_where([], totals)
}

// Adds `varying * fixed` to a body, where the constraints hold.
fn add_to_body(
  edit body: Piecewise,
  span: Span,
  constraints: [Constraint],
  varying: Monomial,
  fixed: Terms,
) {
  proved require span.admits(constraints), fixed.ignores(span.counter)
  claim every point: Point {
    run = span.run(point)
    if run.is_defined(old body.pieces) and is_group_defined(run, constraints, varying, fixed) {
      added = run.total_where(constraints, varying).times(fixed.at(point))
      run.is_defined(body.pieces)
        and run.total(body.pieces) == run.total(old body.pieces).plus(added)
    }
  } by {
    run = span.run(point)
    if run.is_defined(old body.pieces) and is_group_defined(run, constraints, varying, fixed) {
      prove every i in run.before + 1..=run.last {
        added = run.term(constraints, varying, i).times(fixed.at(point))
        body.equals((old body).at(run.inner(i)).plus(added), run.inner(i))
      } by {
        step = Number { value: i }
        prove span.has(step.value, point)
          and are_alike(point, point.set(span.counter, step.value), span.counter)
      }

      grows_by(run, old body.pieces, body.pieces, constraints, varying, fixed.at(point))
    }
  }

  terms = Terms.single(varying, Fraction.from_int(1)).mul(fixed)
  body.add_piece(span.without_implied(constraints), terms)
}

// Sums a piece over one tile, and then sums that over the tiles.
// allow(may-not-terminate): the constraints of both sums have fewer floors than the piece's.
fn sum_by_tiles(span: Span, piece: Piece, limits: Limits) -> Piecewise fails Obstacle {
  claim every point: Point {
    run = span.run(point)
    if succeeds and is_piece_defined(run, piece) { result.equals(piece_total(run, piece), point) }
  }

  tile = span.unused_name(piece)
  tiling = Tiling(piece, span.counter, tile, limits)
  if tiling.floor.numerator.mentions(tile) { panic("the tile's name is a new one") }
  outer = Counters { names: span.outer.names + [copy tile] }
  steps = Span(span.counter, span.below, span.above, tiling.body, outer)
  one_tile =
    with_tallies_merged(sum_or_fail(steps, tiling.body, Summer(span.counter, limits)), outer)
  (below, above) = (span.highest(tiling.floor.neg()), span.highest(tiling.floor))
  tiles = Span(tile, below, above, one_tile, span.outer)
  proof covers_the_span(Tiled { span, piece, tiling, steps, one_tile, tiles })
  sum_or_fail(tiles, one_tile, Summer(tile, limits))
}

fn sum_group_by_tiles(
  span: Span,
  constraints: [Constraint],
  varying: Monomial,
  fixed: Terms,
  limits: Limits,
) -> Piecewise fails Obstacle {
  proved require span.admits(constraints), fixed.ignores(span.counter)
  claim every point: Point {
    run = span.run(point)
    if succeeds and is_group_defined(run, constraints, varying, fixed) {
      result.equals(run.total_where(constraints, varying).times(fixed.at(point)), point)
    }
  }

  var group = Piecewise {}
  proof nothing_left(span, group.pieces)
  add_to_body(edit group, span, constraints, varying, fixed)
  sum_or_fail(span.for_body(group), group, Summer(span.counter, limits))
}

// Sums each piece by tiles or by ranges, and fails if any of its terms can't be closed.
fn sum_or_fail(span: Span, body: Piecewise, summer: Summer) -> Piecewise fails Obstacle {
  proved require summer.counter == span.counter
  proved require every piece in body.pieces { span.admits(piece.constraints) }
  claim every point: Point {
    run = span.run(point)
    if succeeds and run.is_defined(body.pieces) { result.equals(run.total(body.pieces), point) }
  }

  var total = Piecewise {}
  proof nothing_left(span, body.pieces[..0])
  for done, piece in body.pieces {
    // The total is that of the pieces so far, over all of the span.
    invariant every point: Point {
      run = span.run(point)
      if run.is_defined(body.pieces) { total.equals(run.total(body.pieces[..done]), point) }
    }

    own = if needs_tiles(piece.constraints, span.counter) {
      sum_by_tiles(span, piece, summer.limits)
    } else {
      sum_by_ranges(span, piece, summer)
    }

    total.add_where([], own)
    proof next_piece(span, body.pieces[..done], body.pieces[..done + 1], piece)
  }

  total
}

// Sums each group of a piece's terms over each of the piece's ranges.
fn sum_by_ranges(span: Span, piece: Piece, summer: Summer) -> Piecewise fails Obstacle {
  proved require span.admits(piece.constraints), summer.counter == span.counter
  claim every point: Point {
    run = span.run(point)
    if succeeds and is_piece_defined(run, piece) { result.equals(piece_total(run, piece), point) }
  }

  var total = Piecewise {}, obstacle: Obstacle? = none
  ranges = span.ranges(piece.constraints)
  groups = piece.value.grouped_by(span.counter).entry_list()
  proof {
    all_groups(span, piece, groups)
    no_groups(span, piece.constraints, groups[..0])
  }

  for done, group in groups {
    invariant every point: Point {
      run = span.run(point)
      if obstacle is none and is_piece_defined(run, piece) {
        total.equals(groups_total(run, piece.constraints, groups[..done]), point)
      }
    }

    proof next_group(span, piece.constraints, groups[..done], groups[..done + 1], group)
    totals = range_totals(span, piece.constraints, ranges, group.key, group.value, summer) catch e {
      obstacle = worse_obstacle(obstacle, e)
      continue
    }

    total.add_where([], totals)
  }

  if obstacle is some(why) { fail why }
  total
}

// Raising a limit won't close a sum if another of its terms has an obstacle of its own.
fn worse_obstacle(earlier: Obstacle?, later: Obstacle) -> Obstacle {
  if earlier is some(first) and first != :over_limit { first } else { later }
}

// Returns a piece for each range. The constraints are only for the claim.
fn range_totals(
  span: Span,
  _constraints: [Constraint],
  ranges: [Range],
  varying: Monomial,
  fixed: Terms,
  summer: Summer,
) -> Piecewise fails Obstacle {
  proved require varying.only_names(span.counter), summer.counter == span.counter
  proved require every point: Point { span.splits_into(ranges, _constraints, point) }
  claim every point: Point {
    run = span.run(point)
    if succeeds and is_group_defined(run, _constraints, varying, fixed) {
      result.equals(run.total_where(_constraints, varying).times(fixed.at(point)), point)
    }
  }

  var pieces = List<Piece>()
  proof {
    all_ranges(span, _constraints, ranges, varying)
    no_ranges(span, ranges[..0], varying)
  }

  for done, range in ranges {
    invariant every point: Point {
      run = span.run(point)
      if is_group_defined(run, _constraints, varying, fixed) {
        all_defined(pieces, point)
          and sum_at(pieces, point)
            == ranges_total(run, ranges[..done], varying).times(fixed.at(point))
      }
    }

    piece = Piece {
      constraints: range.constraints,
      value: range_total(range, span.outer, varying, fixed, summer),
    }

    proof {
      range_is_defined(span, _constraints, ranges, done, varying, fixed)
      next_range(span, _constraints, ranges, done, varying, fixed)
    }

    pieces.push(piece)
  }

  Piecewise { pieces }
}

// Sums `varying * fixed` over a range, where `fixed` doesn't depend on the counter.
fn range_total(
  range: Range,
  outer: Counters,
  varying: Monomial,
  fixed: Terms,
  summer: Summer,
) -> Terms fails Obstacle {
  proved require varying.only_names(summer.counter), every point: Point { range.is_in_order(point) }
  claim every point: Point {
    if succeeds {
      is_range_total(result, range, summer.counter, varying, fixed, point)
    }
  }

  if varying.has_tally() { return tallied_total(range, varying, fixed, summer) }

  first = range.below.neg()
  total = summer.sum_between(varying, first, range.above).mul(fixed)

  // When both ends are rounded, the range can be empty although its constraints hold. The total is
  // then zero, but a factor such as 1/m mustn't be worked out.
  if fixed.always_has_value() or range.has_exact_end() { return total }
  (start, end) = (terms_of_quotient(first), terms_of_quotient(range.above))
  guarded = Expr.only_if(start.to_expr(), end.to_expr(), total.to_expr())

  // An outer sum couldn't add up that guard.
  if outer.are_in(guarded) { return tallied_total(range, varying, fixed, summer) }

  Terms.of_atom(Atom.of_expr(guarded, fixed.has_oversized()))
}

fn tallied_total(range: Range, varying: Monomial, fixed: Terms, summer: Summer) -> Terms
    fails Obstacle {
  proved require every point: Point { range.is_in_order(point) }
  claim every point: Point {
    if succeeds {
      is_range_total(result, range, summer.counter, varying, fixed, point)
    }
  }

  tally = Tally.between(varying, range.below.neg(), range.above, summer)
  if range.has_exact_end() { tally.to_terms().mul(fixed) } else { tally.times(fixed) }
}

fn leave(
  counter: Str,
  low: Terms,
  high: Terms,
  body: Piecewise,
  why: Obstacle,
  edit obstacles: Map<Expr, Obstacle>,
) -> Terms {
  claim every point: Point {
    run = Run.between(counter, low.at(point), high.at(point), point)
    if low.is_defined(point) and high.is_defined(point) and run.is_defined(body.pieces) {
      result.equals(run.total(body.pieces), point)
    }
  } by {
    no_pieces(Run.between(counter, low.at(point), high.at(point), point), body.pieces)
  }

  if body.pieces.is_empty() { return Terms.zero() }
  (first, last, term) = (low.to_expr(), high.to_expr(), body.to_expr())
  prove every point: Point {
    run = Run.between(counter, low.at(point), high.at(point), point)
    if run.is_defined(body.pieces) {
      has_terms(term, counter, run.before + 1, high.at(point).floor(), point)
        and sum_of(term, counter, run.before + 1, high.at(point).floor(), point)
          == run.total(body.pieces)
    }
  } by {
    run = Run.between(counter, low.at(point), high.at(point), point)
    each_term(term, counter, run.before + 1, high.at(point).floor(), point)
    if run.is_defined(body.pieces) { is_sum_of(run, body.pieces, term) }
  }

  listed(Expr.summed(counter, first, last, term), body, why, edit obstacles)
}

// Makes an atom of a sum that's left in place, and notes its obstacle.
pub fn listed(
  sum: Expr,
  body: Piecewise,
  why: Obstacle,
  edit obstacles: Map<Expr, Obstacle>,
) -> Terms {
  claim every point: Point {
    if has_value(sum, point) { result.equals(meaning(sum, point), point) }
  }

  obstacles[sum] = why
  is_oversized = why == :over_limit
    or (why == :open_inner_sum and body.pieces.any(piece => piece.value.has_oversized()))
  Terms.of_atom(Atom.of_expr(sum, is_oversized))
}
