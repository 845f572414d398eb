// Sums over a range of whole numbers, for claims. None of this runs.

import ./ratio { Ratio, exactly }

// Any whole number. An `every` over an Int would only cover 64 bits.
pub spec data Number { value: Int }

// Adds up f(i) for each i above `before`, up to and including `last`. If `last` is below `before`,
// it counts backward, as a formula would.
pub spec fn series(before: Int, last: Int, f: fn(Int) -> Ratio) -> Ratio {
  opaque

  decreases max(last - before, before - last)

  claim if last == before { result == exactly(0) }

  if last == before { return exactly(0) }
  if last > before {
    series(before, last - 1, f).plus(f(last))
  } else {
    series(before, last + 1, f).minus(f(last + 1))
  }
}

pub proof fn last_term(before: Int, last: Int, f: fn(Int) -> Ratio) {
  claim series(before, last, f) == series(before, last - 1, f).plus(f(last))

  ratio.cancel(series(before, last, f), f(last))
}

// If `running` grows by f(i) at each i, the sum is the difference of two of its values.
pub proof fn telescopes(before: Int, last: Int, f: fn(Int) -> Ratio, running: fn(Int) -> Ratio) {
  require every i: Number { running(i.value) == running(i.value - 1).plus(f(i.value)) }
  decreases max(last - before, before - last)
  claim series(before, last, f) == running(last).minus(running(before))

  ratio.cancel(running(before), running(before))
  if last == before { return }
  i = Number { value: if last > before { last } else { last + 1 } }
  telescopes(before, if last > before { last - 1 } else { last + 1 }, f, running)
  prove running(i.value) == running(i.value - 1).plus(f(i.value))
  ratio.swap_terms(running(i.value - 1), f(i.value), running(before).neg(), exactly(0))
  ratio.cancel(running(i.value - 1).minus(running(before)), f(i.value))
}

pub proof fn same_terms(before: Int, last: Int, f: fn(Int) -> Ratio, g: fn(Int) -> Ratio) {
  require every i in min(before, last) + 1..=max(before, last) { f(i) == g(i) }
  decreases max(last - before, before - last)
  claim series(before, last, f) == series(before, last, g)

  if last > before { same_terms(before, last - 1, f, g) }
  if last < before { same_terms(before, last + 1, f, g) }
}

pub proof fn all_zero(before: Int, last: Int, f: fn(Int) -> Ratio) {
  require every i in min(before, last) + 1..=max(before, last) { f(i) == exactly(0) }
  decreases max(last - before, before - last)
  claim series(before, last, f) == exactly(0)

  if last > before { all_zero(before, last - 1, f) }
  if last < before { all_zero(before, last + 1, f) }
}

pub proof fn is_linear(
  before: Int,
  last: Int,
  both: fn(Int) -> Ratio,
  f: fn(Int) -> Ratio,
  g: fn(Int) -> Ratio,
  scale: Ratio,
) {
  require every i in min(before, last) + 1..=max(before, last) {
    both(i) == f(i).plus(g(i).times(scale))
  }

  decreases max(last - before, before - last)
  claim series(before, last, both)
    == series(before, last, f).plus(series(before, last, g).times(scale))

  if last == before { return }
  i = if last > before { last } else { last + 1 }
  is_linear(before, if last > before { last - 1 } else { last + 1 }, both, f, g, scale)
  last_term(before, i, both)
  last_term(before, i, f)
  last_term(before, i, g)
  (a, b) = (series(before, i - 1, f), series(before, i - 1, g))
  ratio.distribute(b, g(i), scale)
  ratio.swap_terms(a, f(i), b.times(scale), g(i).times(scale))
  ratio.cancel(a.plus(b.times(scale)), both(i))
}

// Terms that are zero outside of a shorter range can be summed over just that.
pub proof fn narrows(
  before: Int,
  last: Int,
  low: Int,
  high: Int,
  wide: fn(Int) -> Ratio,
  f: fn(Int) -> Ratio,
) {
  require before <= low <= high <= last
  require every i in before + 1..=last {
    wide(i) == if low < i <= high { f(i) } else { exactly(0) }
  }

  decreases last - before
  claim series(before, last, wide) == series(low, high, f)

  if last > before {
    narrows(before, last - 1, min(low, last - 1), min(high, last - 1), wide, f)
  }
}
