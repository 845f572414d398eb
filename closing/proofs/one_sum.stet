part of one_sum

proof fn nothing_left(span: Span, pieces: [Piece]) {
  claim every point: Point {
    run = span.run(point)
    if pieces.size == 0 or run.last == run.before { run.total(pieces) == exactly(0) }
  } by {
    no_pieces(span.run(point), pieces)
  }
}

proof fn same_total(span: Span, body: Piecewise, reworded: Piecewise) {
  require every point: Point {
    if body.is_defined(point) { reworded.equals(body.at(point), point) }
  }

  claim every point: Point {
    run = span.run(point)
    if run.is_defined(body.pieces) {
      run.is_defined(reworded.pieces) and run.total(reworded.pieces) == run.total(body.pieces)
    }
  } by {
    if span.run(point).is_defined(body.pieces) {
      same_steps(span.run(point), body.pieces, reworded.pieces)
    }
  }
}

proof fn same_steps(run: Run, a: [Piece], b: [Piece]) {
  require run.before <= run.last
  require every i in run.before + 1..=run.last {
    sum_at(a, run.inner(i)) == sum_at(b, run.inner(i))
  }

  claim run.total(a) == run.total(b)

  same_terms(run.before, run.last, i => sum_at(a, run.inner(i)), i => sum_at(b, run.inner(i)))
}

// A body is summed a piece at a time.

spec fn piece_total(run: Run, piece: Piece) -> Ratio {
  series(run.before, run.last, i => piece.at(run.inner(i)))
}

spec fn is_piece_defined(run: Run, piece: Piece) -> Bool {
  every i in run.before + 1..=run.last { piece.is_defined(run.inner(i)) }
}

proof fn next_piece(span: Span, earlier: [Piece], so_far: [Piece], new: Piece) {
  require identical(so_far, earlier + [new])
  claim every point: Point {
    run = span.run(point)
    run.total(so_far) == run.total(earlier).plus(piece_total(run, new))
  } by {
    one_piece(span.run(point), earlier, so_far, new)
  }
}

proof fn one_piece(run: Run, earlier: [Piece], so_far: [Piece], new: Piece) {
  require identical(so_far, earlier + [new])
  claim run.total(so_far) == run.total(earlier).plus(piece_total(run, new))

  is_linear(
    run.before,
    run.last,
    i => sum_at(so_far, run.inner(i)),
    i => sum_at(earlier, run.inner(i)),
    i => new.at(run.inner(i)),
    exactly(1),
  )
}

// A piece is summed a group at a time.

spec fn groups_at(
  run: Run,
  constraints: [Constraint],
  groups: [MapEntry<Monomial, Terms>],
  i: Int,
) -> Ratio {
  if all_hold(constraints, run.inner(i)) {
    total_of_groups(groups, run.outer, run.inner(i))
  } else {
    exactly(0)
  }
}

spec fn groups_total(
  run: Run,
  constraints: [Constraint],
  groups: [MapEntry<Monomial, Terms>],
) -> Ratio {
  series(run.before, run.last, i => groups_at(run, constraints, groups, i))
}

spec fn is_group_defined(
  run: Run,
  constraints: [Constraint],
  varying: Monomial,
  fixed: Terms,
) -> Bool {
  every i in run.before + 1..=run.last {
    inner = run.inner(i)
    if all_hold(constraints, inner) {
      varying.is_defined(inner) and fixed.is_defined(inner) and fixed.is_defined(run.outer)
    }
  }
}

proof fn no_groups(span: Span, constraints: [Constraint], groups: [MapEntry<Monomial, Terms>]) {
  require groups.size == 0
  claim every point: Point {
    groups_total(span.run(point), constraints, groups) == exactly(0)
  } by {
    no_groups_in(span.run(point), constraints, groups)
  }
}

proof fn no_groups_in(run: Run, constraints: [Constraint], groups: [MapEntry<Monomial, Terms>]) {
  require groups.size == 0
  claim groups_total(run, constraints, groups) == exactly(0)

  all_zero(run.before, run.last, i => groups_at(run, constraints, groups, i))
}

spec fn are_groups_of(groups: [MapEntry<Monomial, Terms>], terms: Terms, counter: Str) -> Bool {
  every outer: Point {
    every inner: Point {
      if are_alike(outer, inner, counter) {
        total_of_groups(groups, outer, inner) == terms.at(inner)
          and (not terms.is_defined(inner) or are_defined(groups, outer, inner))
      }
    }
  }
}

proof fn all_groups(span: Span, piece: Piece, groups: [MapEntry<Monomial, Terms>]) {
  require are_groups_of(groups, piece.value, span.counter)
  claim every point: Point { are_all_groups(span.run(point), piece, groups) } by {
    all_groups_in(span.run(point), piece, piece.constraints, groups)
  }
}

spec fn are_all_groups(run: Run, piece: Piece, groups: [MapEntry<Monomial, Terms>]) -> Bool {
  groups_total(run, piece.constraints, groups) == piece_total(run, piece)
    and (not is_piece_defined(run, piece) or every group in groups {
      is_group_defined(run, piece.constraints, group.key, group.value)
    })
}

proof fn all_groups_in(
  run: Run,
  piece: Piece,
  constraints: [Constraint],
  groups: [MapEntry<Monomial, Terms>],
) {
  require are_groups_of(groups, piece.value, run.counter),
    run.before <= run.last,
    identical(constraints, piece.constraints)
  claim are_all_groups(run, piece, groups)

  same_terms(
    run.before,
    run.last,
    i => groups_at(run, constraints, groups, i),
    i => piece.at(run.inner(i)),
  )
}

proof fn next_group(
  span: Span,
  constraints: [Constraint],
  earlier: [MapEntry<Monomial, Terms>],
  so_far: [MapEntry<Monomial, Terms>],
  new: MapEntry<Monomial, Terms>,
) {
  require identical(so_far, earlier + [new])
  claim every point: Point {
    run = span.run(point)
    added = run.total_where(constraints, new.key).times(new.value.at(point))
    groups_total(run, constraints, so_far) == groups_total(run, constraints, earlier).plus(added)
  } by {
    one_group(span.run(point), constraints, earlier, so_far, new.key, new.value)
  }
}

proof fn adds_group(
  start: Progress,
  span: Span,
  constraints: [Constraint],
  earlier: [MapEntry<Monomial, Terms>],
  so_far: [MapEntry<Monomial, Terms>],
  new: MapEntry<Monomial, Terms>,
) {
  require identical(so_far, earlier + [new])
  claim every point: Point {
    run = span.run(point)
    added = run.total_where(constraints, new.key).times(new.value.at(point))
    start.at(run).plus(groups_total(run, constraints, so_far))
      == start.at(run).plus(groups_total(run, constraints, earlier)).plus(added)
  } by {
    run = span.run(point)
    one_group(run, constraints, earlier, so_far, new.key, new.value)
  }
}

proof fn one_group(
  run: Run,
  constraints: [Constraint],
  earlier: [MapEntry<Monomial, Terms>],
  so_far: [MapEntry<Monomial, Terms>],
  varying: Monomial,
  fixed: Terms,
) {
  require identical(so_far, earlier + [MapEntry { key: varying, value: fixed }])
  claim groups_total(run, constraints, so_far) == groups_total(run, constraints, earlier)
    .plus(run.total_where(constraints, varying).times(fixed.at(run.outer)))

  is_linear(
    run.before,
    run.last,
    i => groups_at(run, constraints, so_far, i),
    i => groups_at(run, constraints, earlier, i),
    i => run.term(constraints, varying, i),
    fixed.at(run.outer),
  )
}

// A group is either closed or left over.

proof fn goes_to_either(
  progress: Progress,
  span: Span,
  constraints: [Constraint],
  varying: Monomial,
  fixed: Terms,
) {
  claim every point: Point {
    run = span.run(point)
    (closed, left) = (progress.closed.at(point), run.total(progress.leftover.pieces))
    added = run.total_where(constraints, varying).times(fixed.at(point))
    closed.plus(added).plus(left) == progress.at(run).plus(added)
      and closed.plus(left.plus(added)) == progress.at(run).plus(added)
  }
}

proof fn grows_by(
  run: Run,
  was: [Piece],
  now: [Piece],
  constraints: [Constraint],
  varying: Monomial,
  scale: Ratio,
) {
  require run.before <= run.last
  require every i in run.before + 1..=run.last {
    sum_at(now, run.inner(i))
      == sum_at(was, run.inner(i)).plus(run.term(constraints, varying, i).times(scale))
  }

  claim run.total(now) == run.total(was).plus(run.total_where(constraints, varying).times(scale))

  is_linear(
    run.before,
    run.last,
    i => sum_at(now, run.inner(i)),
    i => sum_at(was, run.inner(i)),
    i => run.term(constraints, varying, i),
    scale,
  )
}

proof fn closes_piece(progress: Progress, span: Span, piece: Piece) {
  claim every point: Point {
    run = span.run(point)
    progress.closed.at(point)
        .plus(piece_total(run, piece))
        .plus(run.total(progress.leftover.pieces))
      == progress.at(run).plus(piece_total(run, piece))
  }
}
