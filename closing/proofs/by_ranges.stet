part of one_sum

// A group is closed a range at a time.

spec fn is_empty(range: Range, point: Point) -> Bool {
  range.above.at(point) < -range.below.at(point)
}

spec fn range_sum(range: Range, counter: Str, monomial: Monomial, point: Point) -> Ratio {
  monomial_sum(monomial, counter, -range.below.at(point) - 1, range.above.at(point), point)
}

// Whether the group has a value at each step of the range.
spec fn is_range_defined(
  range: Range,
  counter: Str,
  varying: Monomial,
  fixed: Terms,
  point: Point,
) -> Bool {
  (is_empty(range, point) or fixed.is_defined(point))
    and has_each_term(varying, counter, -range.below.at(point) - 1, range.above.at(point), point)
}

spec fn is_range_total(
  total: Terms,
  range: Range,
  counter: Str,
  varying: Monomial,
  fixed: Terms,
  point: Point,
) -> Bool {
  if all_hold(range.constraints, point)
      and is_range_defined(range, counter, varying, fixed, point) {
    total.equals(range_sum(range, counter, varying, point).times(fixed.at(point)), point)
  } else {
    true
  }
}

spec fn in_ranges(run: Run, ranges: [Range], monomial: Monomial, i: Int) -> Ratio {
  if count_having(ranges, i, run.outer) > 0 { monomial.at(run.inner(i)) } else { exactly(0) }
}

spec fn in_range(run: Run, range: Range, monomial: Monomial, i: Int) -> Ratio {
  if range.has(i, run.outer) { monomial.at(run.inner(i)) } else { exactly(0) }
}

spec fn ranges_total(run: Run, ranges: [Range], monomial: Monomial) -> Ratio {
  series(run.before, run.last, i => in_ranges(run, ranges, monomial, i))
}

proof fn no_ranges(span: Span, ranges: [Range], monomial: Monomial) {
  require ranges.size == 0
  claim every point: Point {
    ranges_total(span.run(point), ranges, monomial) == exactly(0)
  } by {
    no_ranges_in(span.run(point), ranges, monomial)
  }
}

proof fn no_ranges_in(run: Run, ranges: [Range], monomial: Monomial) {
  require ranges.size == 0
  claim ranges_total(run, ranges, monomial) == exactly(0)

  all_zero(run.before, run.last, i => in_ranges(run, ranges, monomial, i))
}

proof fn all_ranges(span: Span, constraints: [Constraint], ranges: [Range], monomial: Monomial) {
  require every point: Point { span.splits_into(ranges, constraints, point) }
  claim every point: Point {
    ranges_total(span.run(point), ranges, monomial)
      == span.run(point).total_where(constraints, monomial)
  } by {
    all_ranges_in(span, span.run(point), constraints, ranges, monomial)
  }
}

proof fn all_ranges_in(
  span: Span,
  run: Run,
  constraints: [Constraint],
  ranges: [Range],
  monomial: Monomial,
) {
  require identical(run, span.run(run.outer)), span.splits_into(ranges, constraints, run.outer)
  claim ranges_total(run, ranges, monomial) == run.total_where(constraints, monomial)

  same_terms(
    run.before,
    run.last,
    i => in_ranges(run, ranges, monomial, i),
    i => run.term(constraints, monomial, i),
  )
}

proof fn count_at(span: Span, constraints: [Constraint], ranges: [Range], i: Number, point: Point) {
  require span.splits_into(ranges, constraints, point)

  is_wanted = span.has(i.value, point) and all_hold(constraints, point.set(span.counter, i.value))
  claim count_having(ranges, i.value, point) == if is_wanted { 1 } else { 0 }
  claim every range in ranges {
    if range.has(i.value, point) { is_wanted }
  }
}

proof fn range_is_defined(
  span: Span,
  constraints: [Constraint],
  ranges: [Range],
  done: Int,
  varying: Monomial,
  fixed: Terms,
) {
  require 0 <= done < ranges.size,
    every point: Point { span.splits_into(ranges, constraints, point) }

  range = ranges[done]
  claim every point: Point {
    if is_group_defined(span.run(point), constraints, varying, fixed)
        and all_hold(range.constraints, point) {
      is_range_defined(range, span.counter, varying, fixed, point)
    }
  } by {
    count_at(span, constraints, ranges, Number { value: range.above.at(point) }, point)
    prove every i in -range.below.at(point)..=range.above.at(point) {
      if all_hold(range.constraints, point) {
        span.has(i, point) and all_hold(constraints, point.set(span.counter, i))
      }
    } by {
      count_at(span, constraints, ranges, Number { value: i }, point)
    }
  }
}

proof fn next_range(
  span: Span,
  constraints: [Constraint],
  ranges: [Range],
  done: Int,
  varying: Monomial,
  fixed: Terms,
) {
  require 0 <= done < ranges.size,
    every point: Point { span.splits_into(ranges, constraints, point) }

  range = ranges[done]
  claim every point: Point {
    (run, scale) = (span.run(point), fixed.at(point))
    added = if all_hold(range.constraints, point) {
      range_sum(range, span.counter, varying, point).times(scale)
    } else {
      exactly(0)
    }

    ranges_total(run, ranges[..done + 1], varying).times(scale)
      == ranges_total(run, ranges[..done], varying).times(scale).plus(added)
  } by {
    run = span.run(point)
    count_at(span, constraints, ranges, Number { value: -range.below.at(point) }, point)
    count_at(span, constraints, ranges, Number { value: range.above.at(point) }, point)
    prove every i in run.before + 1..=run.last {
      count_having(ranges[..done + 1], i, point) <= 1
    } by {
      count_at(span, constraints, ranges, Number { value: i }, point)
    }

    one_range(run, ranges[..done], ranges[..done + 1], range, varying)
    inside(run, range, span.counter, varying, point)
    ratio.distribute(
      ranges_total(run, ranges[..done], varying),
      range_part(run, range, varying),
      fixed.at(point),
    )
  }
}

spec fn range_part(run: Run, range: Range, monomial: Monomial) -> Ratio {
  series(run.before, run.last, i => in_range(run, range, monomial, i))
}

proof fn one_range(run: Run, earlier: [Range], so_far: [Range], new: Range, monomial: Monomial) {
  require identical(so_far, earlier + [new]), run.before <= run.last
  require every i in run.before + 1..=run.last { count_having(so_far, i, run.outer) <= 1 }
  claim ranges_total(run, so_far, monomial)
    == ranges_total(run, earlier, monomial).plus(range_part(run, new, monomial))

  is_linear(
    run.before,
    run.last,
    i => in_ranges(run, so_far, monomial, i),
    i => in_ranges(run, earlier, monomial, i),
    i => in_range(run, new, monomial, i),
    exactly(1),
  )
}

// A range that's inside the run adds its own sum.
proof fn inside(run: Run, range: Range, counter: Str, monomial: Monomial, point: Point) {
  (first, last) = (-range.below.at(point), range.above.at(point))
  holds = all_hold(range.constraints, point)

  require run.counter == counter, identical(run.outer, point), range.is_in_order(point)
  require not holds or last < first or (run.before < first and last <= run.last)

  claim range_part(run, range, monomial)
    == if holds { range_sum(range, counter, monomial, point) } else { exactly(0) }

  if holds and first <= last {
    narrows(
      run.before,
      run.last,
      first - 1,
      last,
      i => in_range(run, range, monomial, i),
      i => monomial.at(point.set(counter, i)),
    )
  } else {
    all_zero(run.before, run.last, i => in_range(run, range, monomial, i))
  }
}
