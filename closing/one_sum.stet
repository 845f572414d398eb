// Closes a single sum, whose bounds and body have been rewritten already.
//
// 1. If a bound isn't linear, all of the sum is left in place (leaving.stet).
// 2. Each piece of the body is summed by ranges (by_ranges.stet), or by tiles if its constraints
//    have a floor of the counter (by_tiles.stet). `Progress` sets aside the terms that fail.
// 3. If any were set aside, they're left in place, as one sum.
// 4. Otherwise the body may be summed in other wordings, for a shorter total (rewording.stet).

part by_ranges, by_tiles, rewording, proofs/by_ranges, proofs/by_tiles, proofs/one_sum

import ../algebra/affine { floor_of, terms_of_quotient }
import ../algebra/fraction { Fraction }
import ../algebra/index { Index }
import ../algebra/limits { Limits }
import ../algebra/monomial { Atom, Monomial }
import ../algebra/point { Point, are_alike }
import ../algebra/ratio { Ratio, exactly }
import ../algebra/series { Number, all_zero, is_linear, narrows, same_terms, series }
import ../algebra/summation { Obstacle, Summer, monomial_sum }
import ../algebra/tally { Tally, has_each_term }
import ../algebra/terms { Terms, are_defined, total_of_groups }
import ../regions/constraint { Constraint, all_hold }
import ../regions/gaps { with_gaps_bridged }
import ../regions/pieces { Piece, Piecewise, all_defined, sum_at }
import ../regions/ranges { Range, count_having, in_order }
import ../syntax/expr { Expr }
import ../syntax/parts { count_nodes }
import ./counters { Counters }
import ./leaving { bound_obstacle, leave, worse_obstacle }
import ./merging { with_tallies_merged }
import ./repeating { with_repeats_as_factors }
import ./run { Run, no_pieces }
import ./span { Span }
import ./tiles { Tiling, floors_of, needs_tiles, short_period }

// Closes the terms that it can. The others stay in one sum, which is added to `obstacles`.
pub fn close_sum(
  counter: Str,
  low: Terms,
  high: Terms,
  body: Piecewise,
  outer: Counters,
  limits: Limits,
  edit obstacles: Map<Expr, Obstacle>,
) -> Piecewise {
  claim every point: Point {
    run = Run.between(counter, low.at(point), high.at(point), point)
    if low.is_defined(point) and high.is_defined(point) and run.is_defined(body.pieces) {
      result.equals(run.total(body.pieces), point)
    }
  }

  (some(below), some(above)) = (floor_of(low.neg()), floor_of(high)) else {
    why = bound_obstacle(low, high)
    return Piecewise.everywhere(leave(counter, low, high, body, why, edit obstacles))
  }

  span = Span(counter, below, above, body, outer)
  var progress = sum_what_closes(span, body, limits)

  proof nothing_left(span, progress.leftover.pieces)
  why = progress.obstacle else return shortest_wording(take progress.closed, span, body, limits)
  left = leave(counter, low, high, progress.leftover, why, edit obstacles)
  progress.closed.add_piece([in_order(below, above)], left)
  take progress.closed
}

// The part of a sum that has been closed, and the part of its body that couldn't be.
type Progress {
  closed: Piecewise = Piecewise {},
  leftover: Piecewise = Piecewise {},
  obstacle: Obstacle? = none,
}

spec fn Progress.is_defined(self, run: Run) -> Bool {
  @closed.is_defined(run.outer) and run.is_defined(@leftover.pieces)
}

spec fn Progress.at(self, run: Run) -> Ratio {
  @closed.at(run.outer).plus(run.total(@leftover.pieces))
}

spec fn Progress.has_reason(self) -> Bool { @obstacle is not none or @leftover.pieces.is_empty() }

fn sum_what_closes(span: Span, body: Piecewise, limits: Limits) -> Progress {
  proved require every piece in body.pieces { span.admits(piece.constraints) }
  claim result.has_reason()
  claim every point: Point {
    run = span.run(point)
    if run.is_defined(body.pieces) {
      result.is_defined(run) and result.at(run) == run.total(body.pieces)
    }
  }

  var progress = Progress {}

  for done, piece in body.pieces {
    invariant every point: Point {
      run = span.run(point)
      if run.is_defined(body.pieces) {
        progress.is_defined(run) and progress.at(run) == run.total(body.pieces[..done])
      }
    }

    progress.add_piece(span, piece, limits)
    proof next_piece(span, body.pieces[..done], body.pieces[..done + 1], piece)
  }

  progress
}

fn Progress.add_piece(edit self, span: Span, piece: Piece, limits: Limits) {
  proved require span.admits(piece.constraints), @has_reason()
  claim @has_reason()
  claim every point: Point {
    run = span.run(point)
    if (old self).is_defined(run) and is_piece_defined(run, piece) {
      @is_defined(run) and @at(run) == (old self).at(run).plus(piece_total(run, piece))
    }
  }

  is_tiled = needs_tiles(piece.constraints, span.counter)
  if is_tiled {
    // If this fails, the groups are tried one by one, and those that fail again give the reason.
    total: Piecewise? = sum_by_tiles(span, piece, limits) catch _ { none }
    proof closes_piece(self, span, piece)
    if total is some(closed) { return @closed.add_where([], closed) }
  }

  ranges: List<Range>? = if is_tiled { none } else { span.ranges(piece.constraints) }
  groups = piece.value.grouped_by(span.counter).entry_list()
  proof {
    all_groups(span, piece, groups)
    no_groups(span, piece.constraints, groups[..0])
  }

  for done, group in groups {
    invariant every point: Point {
      run = span.run(point)
      if (old self).is_defined(run) and is_piece_defined(run, piece) {
        @is_defined(run)
          and @at(run)
            == (old self).at(run).plus(groups_total(run, piece.constraints, groups[..done]))
      }
    }

    @add_group(span, piece.constraints, ranges, group.key, group.value, limits)
    proof adds_group(old self, span, piece.constraints, groups[..done], groups[..done + 1], group)
  }
}

// Sums `varying * fixed` over the ranges in which the constraints hold, or else leaves it over.
// There are no ranges if the constraints need tiles.
fn Progress.add_group(
  edit self,
  span: Span,
  constraints: [Constraint],
  ranges: List<Range>?,
  varying: Monomial,
  fixed: Terms,
  limits: Limits,
) {
  proved require span.admits(constraints), @has_reason()
  proved require varying.only_names(span.counter), fixed.ignores(span.counter)
  proved require every point: Point {
    if ranges is some(all) { span.splits_into(all, constraints, point) }
  }

  claim @has_reason()
  claim every point: Point {
    run = span.run(point)
    if (old self).is_defined(run) and is_group_defined(run, constraints, varying, fixed) {
      added = run.total_where(constraints, varying).times(fixed.at(point))
      @is_defined(run) and @at(run) == (old self).at(run).plus(added)
    }
  }

  proof goes_to_either(self, span, constraints, varying, fixed)
  totals = {
    match ranges {
      some(all) =>
        range_totals(span, constraints, all, varying, fixed, Summer(span.counter, limits))
      none => sum_group_by_tiles(span, constraints, varying, fixed, limits)
    }
  } catch e {
    @obstacle = worse_obstacle(@obstacle, e)
    add_to_body(edit @leftover, span, constraints, varying, fixed)
    return
  }

  @closed.add_where([], totals)
}

fn sum_group_by_tiles(
  span: Span,
  constraints: [Constraint],
  varying: Monomial,
  fixed: Terms,
  limits: Limits,
) -> Piecewise fails Obstacle {
  proved require span.admits(constraints), fixed.ignores(span.counter)
  claim every point: Point {
    run = span.run(point)
    if succeeds and is_group_defined(run, constraints, varying, fixed) {
      result.equals(run.total_where(constraints, varying).times(fixed.at(point)), point)
    }
  }

  var group = Piecewise {}
  proof nothing_left(span, group.pieces)
  add_to_body(edit group, span, constraints, varying, fixed)
  sum_or_fail(span.for_body(group), group, Summer(span.counter, limits))
}

// Adds `varying * fixed` to a body, where the constraints hold.
fn add_to_body(
  edit body: Piecewise,
  span: Span,
  constraints: [Constraint],
  varying: Monomial,
  fixed: Terms,
) {
  proved require span.admits(constraints), fixed.ignores(span.counter)
  claim every point: Point {
    run = span.run(point)
    if run.is_defined(old body.pieces) and is_group_defined(run, constraints, varying, fixed) {
      added = run.total_where(constraints, varying).times(fixed.at(point))
      run.is_defined(body.pieces)
        and run.total(body.pieces) == run.total(old body.pieces).plus(added)
    }
  } by {
    run = span.run(point)
    if run.is_defined(old body.pieces) and is_group_defined(run, constraints, varying, fixed) {
      prove every i in run.before + 1..=run.last {
        added = run.term(constraints, varying, i).times(fixed.at(point))
        body.equals((old body).at(run.inner(i)).plus(added), run.inner(i))
      } by {
        step = Number { value: i }
        prove span.has(step.value, point)
          and are_alike(point, point.set(span.counter, step.value), span.counter)
      }

      grows_by(run, old body.pieces, body.pieces, constraints, varying, fixed.at(point))
    }
  }

  terms = Terms.single(varying, Fraction.from_int(1)).mul(fixed)
  body.add_piece(span.without_implied(constraints), terms)
}
