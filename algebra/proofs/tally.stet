part of tally

// The steps and the amount are added up over a range, and the rate stays as it is.
spec fn Tally.summed(self, counter: Str, before: Int, last: Int, point: Point) -> Reading {
  Reading {
    ..@reading(point),
    steps: terms_sum(@steps, counter, before, last, point),
    amount: terms_sum(@amount, counter, before, last, point),
  }
}

spec fn Tally.stands_for(self, monomial: Monomial) -> Bool {
  every point: Point {
    if monomial.is_defined(point) { @reading(point).equals(monomial.at(point)) }
  }
}

proof fn sums_everywhere(
  term: Tally,
  monomial: Monomial,
  counter: Str,
  first: Quotient,
  last: Quotient,
) {
  require term.stands_for(monomial), term.rate.ignores(counter)
  claim every point: Point {
    (before, end) = (first.at(point) - 1, last.at(point))
    if before <= end and has_each_term(monomial, counter, before, end, point) {
      term.summed(counter, before, end, point)
        .equals(monomial_sum(monomial, counter, before, end, point))
    }
  } by {
    (before, end) = (first.at(point) - 1, last.at(point))
    if before <= end and has_each_term(monomial, counter, before, end, point) {
      sums_up_to(term, monomial, counter, before, end, point)
    }
  }
}

proof fn sums_up_to(
  term: Tally,
  monomial: Monomial,
  counter: Str,
  before: Int,
  last: Int,
  point: Point,
) {
  require term.stands_for(monomial), term.rate.ignores(counter)
  require before <= last, has_each_term(monomial, counter, before, last, point)
  decreases last - before
  claim term.summed(counter, before, last, point)
    .equals(monomial_sum(monomial, counter, before, last, point))

  if last == before { return }
  inner = point.set(counter, last)
  sums_up_to(term, monomial, counter, before, last - 1, point)
  prove are_alike(point, inner, counter)
  prove term.reading(inner).equals(monomial.at(inner))
  earlier = term.summed(counter, before, last - 1, point)
  ratio.distribute(earlier.amount, term.amount.at(inner), earlier.rate)
}

proof fn next_product(tally: Tally, entries: [MapEntry<Monomial, Fraction>], done: Int) {
  require 0 <= done < entries.size
  claim every point: Point {
    scale = tally.reading(point).value()
    scale.times(total_at(entries[..done + 1], point))
      == scale.times(total_at(entries[..done], point))
        .plus(scale.times(term_at(entries[done], point)))
  } by {
    ratio.distribute(
      total_at(entries[..done], point),
      term_at(entries[done], point),
      tally.reading(point).value(),
    )
  }
}

spec fn total_value(tallies: [Tally], point: Point) -> Ratio {
  totals.total(tallies, tally => tally.reading(point).value())
}

// One of the tallies has had `new` added to it.
proof fn grows(was: [Tally], now: [Tally], at: Int, new: Tally) {
  require 0 <= at < was.size, now.size == was.size, identical(now.without(at), was.without(at))
  claim every point: Point {
    added = new.reading(point).value()
    if now[at].reading(point).value() == was[at].reading(point).value().plus(added) {
      total_value(now, point) == total_value(was, point).plus(added)
    }
  } by {
    added = new.reading(point).value()
    if now[at].reading(point).value() == was[at].reading(point).value().plus(added) {
      totals.total_after_edit(was, now, at, added, tally => tally.reading(point).value())
    }
  }
}
