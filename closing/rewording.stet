// A *border* is a linear condition, or its opposite, that a sum's pieces have. The cases can
// multiply with each one, but only once the whole tree is closed. So if a sum comes out with many
// borders, it's cheap to sum its body in other wordings too, and to keep the best total.

part of one_sum

// Up to this many borders never make enough cases to matter.
const few_borders = 8

// Returns the total, or else an equal one that should give a shorter formula.
fn best_total(take total: Piecewise, span: Span, body: Piecewise, limits: Limits) -> Piecewise {
  claim every point: Point {
    run = span.run(point)
    if run.is_defined(body.pieces) and (old total).equals(run.total(body.pieces), point) {
      result.equals(run.total(body.pieces), point)
    }
  }

  if count_borders(total) <= few_borders { return total }
  bridged = with_gaps_bridged(body, span.counter) else return total
  proof same_total(span, body, bridged)
  better_total(total, span, bridged, limits)
}

fn better_total(take total: Piecewise, span: Span, body: Piecewise, limits: Limits) -> Piecewise {
  claim every point: Point {
    run = span.run(point)
    if run.is_defined(body.pieces) and (old total).equals(run.total(body.pieces), point) {
      result.equals(run.total(body.pieces), point)
    }
  }

  same_span = Span(span.counter, span.below, span.above, body, span.outer)
  other = whole_total(same_span, body, limits) catch _ { return total }
  if likely_length(other) < likely_length(total) { other } else { total }
}

// Each end of a range may lie between any two borders.
fn likely_length(total: Piecewise) -> Int {
  count_borders(total).pow(2) * total.pieces.sum(piece => piece.value.coefficients.size)
}

fn count_borders(total: Piecewise) -> Int {
  var borders = Set<Index>()
  for piece in total.pieces {
    for each in piece.conditions {
      if each.is_linear() and not borders.has(each.opposite().slack) { borders.add(each.slack) }
    }
  }

  borders.size
}
