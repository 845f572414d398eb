// Sums a piece whose constraints have no floor of the counter, and so just cut the span into
// ranges. Its terms are summed in *groups*, each with one monomial in the counter.

part of one_sum

// Sums each group of a piece's terms over each of the piece's ranges.
fn sum_by_ranges(span: Span, piece: Piece, summer: Summer) -> Piecewise fails Obstacle {
  proved require span.admits(piece.constraints), summer.counter == span.counter
  claim every point: Point {
    run = span.run(point)
    if succeeds and is_piece_defined(run, piece) { result.equals(piece_total(run, piece), point) }
  }

  var total = Piecewise {}, obstacle: Obstacle? = none
  ranges = span.ranges(piece.constraints)
  groups = piece.value.grouped_by(span.counter).entry_list()
  proof {
    all_groups(span, piece, groups)
    no_groups(span, piece.constraints, groups[..0])
  }

  for done, group in groups {
    invariant every point: Point {
      run = span.run(point)
      if obstacle is none and is_piece_defined(run, piece) {
        total.equals(groups_total(run, piece.constraints, groups[..done]), point)
      }
    }

    proof next_group(span, piece.constraints, groups[..done], groups[..done + 1], group)
    totals = range_totals(span, piece.constraints, ranges, group.key, group.value, summer) catch e {
      obstacle = worse_obstacle(obstacle, e)
      continue
    }

    total.add_where([], totals)
  }

  if obstacle is some(why) { fail why }
  total
}

// Returns a piece for each range. The constraints are only for the claim.
fn range_totals(
  span: Span,
  _constraints: [Constraint],
  ranges: [Range],
  varying: Monomial,
  fixed: Terms,
  summer: Summer,
) -> Piecewise fails Obstacle {
  proved require varying.only_names(span.counter), summer.counter == span.counter
  proved require every point: Point { span.splits_into(ranges, _constraints, point) }
  claim every point: Point {
    run = span.run(point)
    if succeeds and is_group_defined(run, _constraints, varying, fixed) {
      result.equals(run.total_where(_constraints, varying).times(fixed.at(point)), point)
    }
  }

  var pieces = List<Piece>()
  proof {
    all_ranges(span, _constraints, ranges, varying)
    no_ranges(span, ranges[..0], varying)
  }

  for done, range in ranges {
    invariant every point: Point {
      run = span.run(point)
      if is_group_defined(run, _constraints, varying, fixed) {
        all_defined(pieces, point)
          and sum_at(pieces, point)
            == ranges_total(run, ranges[..done], varying).times(fixed.at(point))
      }
    }

    piece = Piece {
      constraints: range.constraints,
      value: range_total(range, span.outer, varying, fixed, summer),
    }

    proof {
      range_is_defined(span, _constraints, ranges, done, varying, fixed)
      next_range(span, _constraints, ranges, done, varying, fixed)
    }

    pieces.push(piece)
  }

  Piecewise { pieces }
}

// Sums `varying * fixed` over a range, where `fixed` doesn't depend on the counter.
fn range_total(
  range: Range,
  outer: Counters,
  varying: Monomial,
  fixed: Terms,
  summer: Summer,
) -> Terms fails Obstacle {
  proved require varying.only_names(summer.counter), every point: Point { range.is_in_order(point) }
  claim every point: Point {
    if succeeds {
      is_range_total(result, range, summer.counter, varying, fixed, point)
    }
  }

  if varying.has_tally() { return tallied_total(range, varying, fixed, summer) }

  first = range.below.neg()
  total = summer.sum_between(varying, first, range.above).mul(fixed)

  // When both ends are rounded, the range can be empty although its constraints hold. The total is
  // then zero, but a factor such as 1/m mustn't be worked out.
  if fixed.always_has_value() or range.has_exact_end() { return total }
  (start, end) = (terms_of_quotient(first), terms_of_quotient(range.above))
  guarded = Expr.only_if(start.to_expr(), end.to_expr(), total.to_expr())

  // An outer sum couldn't add up that guard.
  if outer.are_in(guarded) { return tallied_total(range, varying, fixed, summer) }

  Terms.of_atom(Atom.of_expr(guarded, fixed.has_oversized()))
}

fn tallied_total(range: Range, varying: Monomial, fixed: Terms, summer: Summer) -> Terms
    fails Obstacle {
  proved require every point: Point { range.is_in_order(point) }
  claim every point: Point {
    if succeeds {
      is_range_total(result, range, summer.counter, varying, fixed, point)
    }
  }

  tally = Tally.between(varying, range.below.neg(), range.above, summer)
  if range.has_exact_end() { tally.to_terms().mul(fixed) } else { tally.times(fixed) }
}
