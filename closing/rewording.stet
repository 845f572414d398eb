// A *border* is a linear constraint, or its opposite, that a sum's pieces have. The cases can
// multiply with each one, but only once all of the tree is closed. So if a sum comes out with many
// borders, it's cheap to sum its body in other wordings too, and to keep the best total.
//
// Two rewordings are tried, the second on top of the first: bridging the gaps at skipped indexes
// (regions/gaps.stet), and making factors of the constraints that repeat (repeating.stet).

part of one_sum

// Up to this many borders seldom make enough cases to matter.
const few_borders = 16

// Returns the total, or else an equal one that should give a shorter formula.
fn shortest_wording(
  take total: Piecewise,
  span: Span,
  body: Piecewise,
  limits: Limits,
) -> Piecewise {
  claim every point: Point { stays_right(old total, result, span.run(point), body) }

  if count_borders(total) <= few_borders { return total }
  var best = total
  summer = Summer(span.counter, limits)
  if with_gaps_bridged(body, span.counter) is some(bridged) {
    proof same_total(span, body, bridged)
    try_wording(edit best, span, bridged, summer)
    try_repeats_as_factors(edit best, span, bridged, summer)
  } else {
    try_repeats_as_factors(edit best, span, body, summer)
  }

  best
}

// Whether the new total is that of the body, if the old one was.
spec fn stays_right(was: Piecewise, now: Piecewise, run: Run, body: Piecewise) -> Bool {
  wanted = run.total(body.pieces)
  not (run.is_defined(body.pieces) and was.equals(wanted, run.outer))
    or now.equals(wanted, run.outer)
}

fn try_repeats_as_factors(edit best: Piecewise, span: Span, body: Piecewise, summer: Summer) {
  proved require summer.counter == span.counter
  claim every point: Point { stays_right(old best, best, span.run(point), body) }

  // The total would have products of floors, which could take an outer sum over its limit.
  if span.outer.names.any(name => best.has_constraint_on(name)) { return }
  constraints = body.pieces.flat_map(piece => piece.constraints)
  floors = floors_of(constraints, span.counter).size
  if not is_worth_factors(floors, count_borders(best)) { return }
  moved = with_repeats_as_factors(body, span.counter) else return
  proof same_total(span, body, moved)

  // One floor is summed in a few terms, however long its period is.
  if floors == 1 { try_wording(edit best, span, moved, summer) }
  if short_period(constraints, span.counter, summer.limits) is some(period) {
    try_wording(edit best, span, moved, summer.by_remainders(period))
  }
}

// Each floor multiplies the factors' terms, and their period too.
fn is_worth_factors(floors: Int, borders: Int) -> Bool {
  floors == 1 or (floors == 2 and borders > 3 * few_borders)
}

// Sums the body, and makes that the best total if it's clearly better.
fn try_wording(edit best: Piecewise, span: Span, body: Piecewise, summer: Summer) {
  proved require summer.counter == span.counter
  claim every point: Point { stays_right(old best, best, span.run(point), body) }

  other = sum_or_fail(span.for_body(body), body, summer) catch _ { return }

  // The estimate is rough, so a small gain may really be a loss.
  if 1.5 * likely_work(other) < likely_work(best) { best = other }
}

// Each end of a range may lie between any two borders, and each case is then tried against its
// neighbors along them.
fn likely_work(total: Piecewise) -> F64 {
  nodes = total.pieces.sum(piece => count_nodes(piece.value.to_expr()))
  F64(count_borders(total)).powi(3) * F64(nodes)
}

fn count_borders(total: Piecewise) -> Int {
  var borders = Set<Index>()
  for piece in total.pieces {
    for each in piece.constraints {
      if each.is_linear() and not borders.has(each.opposite().slack) { borders.add(each.slack) }
    }
  }

  borders.size
}
