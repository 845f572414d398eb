// A *border* is a linear constraint, or its opposite, that a sum's pieces have. The cases can
// multiply with each one, but only once the whole tree is closed. So if a sum comes out with many
// borders, it's cheap to sum its body in other wordings too, and to keep the best total.

part of one_sum

// Up to this many borders seldom make enough cases to matter.
const few_borders = 16

// Returns the total, or else an equal one that should give a shorter formula.
fn best_total(take total: Piecewise, span: Span, body: Piecewise, limits: Limits) -> Piecewise {
  claim every point: Point {
    run = span.run(point)
    if run.is_defined(body.pieces) and (old total).equals(run.total(body.pieces), point) {
      result.equals(run.total(body.pieces), point)
    }
  }

  if count_borders(total) <= few_borders { return total }
  bridged =
    with_gaps_bridged(body, span.counter) else return best_without_tiles(total, span, body, limits)
  proof same_total(span, body, bridged)
  best_without_tiles(better_total(total, span, bridged, limits), span, bridged, limits)
}

fn best_without_tiles(
  take total: Piecewise,
  span: Span,
  body: Piecewise,
  limits: Limits,
) -> Piecewise {
  claim every point: Point {
    run = span.run(point)
    if run.is_defined(body.pieces) and (old total).equals(run.total(body.pieces), point) {
      result.equals(run.total(body.pieces), point)
    }
  }

  // The total would have products of floors, which could take an outer sum over its limit.
  if span.outer.names.any(name => total.has_constraint_on(name)) { return total }
  constraints = body.pieces.flat_map(piece => piece.constraints)
  floors = floors_of(constraints, span.counter).size
  if not is_worth_factors(floors, count_borders(total)) { return total }
  moved = with_repeats_as_factors(body, span.counter) else return total
  proof same_total(span, body, moved)

  // One floor is summed in a few terms, however long its period is.
  best = if floors == 1 { better_total(total, span, moved, limits) } else { total }
  period = short_period(constraints, span.counter, limits) else return best
  better_total(best, span, moved, limits, period)
}

// Each floor multiplies the factors' terms, and their period too.
fn is_worth_factors(floors: Int, borders: Int) -> Bool {
  floors == 1 or (floors == 2 and borders > 3 * few_borders)
}

fn better_total(
  take total: Piecewise,
  span: Span,
  body: Piecewise,
  limits: Limits,
  period: Period? = none,
) -> Piecewise {
  claim every point: Point {
    run = span.run(point)
    if run.is_defined(body.pieces) and (old total).equals(run.total(body.pieces), point) {
      result.equals(run.total(body.pieces), point)
    }
  }

  same_span = Span(span.counter, span.below, span.above, body, span.outer, period)
  other = whole_total(same_span, body, limits) catch _ { return total }

  // The estimate is rough, so a small gain may really be a loss.
  if 1.5 * likely_work(other) < likely_work(total) { other } else { total }
}

// Each end of a range may lie between any two borders, and each case is then tried against its
// neighbors along them.
fn likely_work(total: Piecewise) -> F64 {
  nodes = total.pieces.sum(piece => count_nodes(piece.value.to_expr()))
  F64(count_borders(total)).powi(3) * F64(nodes)
}

fn count_borders(total: Piecewise) -> Int {
  var borders = Set<Index>()
  for piece in total.pieces {
    for each in piece.constraints {
      if each.is_linear() and not borders.has(each.opposite().slack) { borders.add(each.slack) }
    }
  }

  borders.size
}
