part of terms

pub spec fn term_at(entry: MapEntry<Monomial, Fraction>, point: Point) -> Ratio {
  entry.value.value().times(entry.key.at(point))
}

// One coefficient grows by `change`.
proof fn grows(
  was: [MapEntry<Monomial, Fraction>],
  now: [MapEntry<Monomial, Fraction>],
  at: Int,
  change: Fraction,
) {
  require 0 <= at < was.size, now.size == was.size, identical(now, was.with_item_at(at, now[at]))
  require now[at].key == was[at].key,
    now[at].value.value() == was[at].value.value().plus(change.value())
  claim every point: Point {
    total_at(now, point) == total_at(was, point).plus(change.value().times(was[at].key.at(point)))
  } by {
    ratio.distribute(was[at].value.value(), change.value(), was[at].key.at(point))
    totals.total_after_edit(
      was,
      now,
      at,
      change.value().times(was[at].key.at(point)),
      entry => term_at(entry, point),
    )
  }
}

proof fn drops_zero(
  was: [MapEntry<Monomial, Fraction>],
  now: [MapEntry<Monomial, Fraction>],
  at: Int,
) {
  require 0 <= at < was.size,
    was[at].value.value() == exactly(0),
    identical(now, was.swap_removed(at))
  claim every point: Point { total_at(now, point) == total_at(was, point) } by {
    totals.total_without(was, at, entry => term_at(entry, point))
    totals.total_in_any_order(now, was.without(at), entry => term_at(entry, point))
  }
}

proof fn next_entry(entries: [MapEntry<Monomial, Fraction>], done: Int, other: Terms) {
  require 0 <= done < entries.size
  claim every point: Point {
    total_at(entries[..done + 1], point).times(other.at(point))
      == total_at(entries[..done], point)
        .times(other.at(point))
        .plus(term_at(entries[done], point).times(other.at(point)))
  } by {
    ratio.distribute(
      total_at(entries[..done], point),
      term_at(entries[done], point),
      other.at(point),
    )
  }
}

proof fn next_multiple(
  start: Terms,
  monomial: Monomial,
  coefficient: Fraction,
  entries: [MapEntry<Monomial, Fraction>],
  done: Int,
) {
  require 0 <= done < entries.size
  claim every point: Point {
    scale = coefficient.value().times(monomial.at(point))
    new = coefficient.value()
      .times(entries[done].value.value())
      .times(monomial.at(point).times(entries[done].key.at(point)))
    start.at(point).plus(scale.times(total_at(entries[..done + 1], point)))
      == start.at(point).plus(scale.times(total_at(entries[..done], point))).plus(new)
  } by {
    scale = coefficient.value().times(monomial.at(point))
    ratio.distribute(total_at(entries[..done], point), term_at(entries[done], point), scale)
    ratio.swap_factors(
      coefficient.value(),
      entries[done].value.value(),
      monomial.at(point),
      entries[done].key.at(point),
    )
    ratio.regroup_sum(
      start.at(point),
      scale.times(total_at(entries[..done], point)),
      scale.times(term_at(entries[done], point)),
    )
  }
}

proof fn next_term(start: Terms, entries: [MapEntry<Monomial, Fraction>], done: Int) {
  require 0 <= done < entries.size
  claim every point: Point {
    start.at(point).plus(total_at(entries[..done + 1], point))
      == start.at(point).plus(total_at(entries[..done], point)).plus(term_at(entries[done], point))
  }
}

proof fn joins_group(
  was: [MapEntry<Monomial, Terms>],
  now: [MapEntry<Monomial, Terms>],
  key: Monomial,
  coefficient: Ratio,
  fixed: Ratio,
  outer: Point,
  inner: Point,
) {
  found = map_index(was, key)
  at = if found < 0 { was.size } else { found }
  earlier = if found < 0 { exactly(0) } else { was[at].value.at(outer) }

  require at < now.size, now[at].key == key
  require identical(now.without(at), if found < 0 { was } else { was.without(at) })
  require now[at].value.at(outer) == earlier.plus(coefficient.times(fixed))

  new = coefficient.times(key.at(inner).times(fixed))
  claim total_of_groups(now, outer, inner) == total_of_groups(was, outer, inner).plus(new)

  ratio.distribute(earlier, coefficient.times(fixed), key.at(inner))
  if found >= 0 {
    totals.total_after_edit(was, now, at, new, group => group_at(group, outer, inner))
  }
}

// The order of the terms makes no difference.
pub proof fn equal_terms(a: Terms, b: Terms, point: Point) {
  require a == b
  claim a.at(point) == b.at(point) and a.is_defined(point) == b.is_defined(point)

  permutation_of_equal_maps(a.coefficients, b.coefficients)
  totals.total_in_any_order(
    a.coefficients.entry_list(),
    b.coefficients.entry_list(),
    entry => term_at(entry, point),
  )
}

proof fn whole_total(entries: [MapEntry<Monomial, Fraction>], point: Point) {
  require every entry in entries {
    entry.value.value().is_whole() and entry.key.at(point).is_whole()
  }

  claim total_at(entries, point).is_whole()

  if entries.last() is some(last) {
    whole_total(entries[..entries.size - 1], point)
    ratio.multiply_wholes(last.value.value().floor(), last.key.at(point).floor())
  }
}

proof fn same_total(entries: [MapEntry<Monomial, Fraction>], name: Str, a: Point, b: Point) {
  require are_alike(a, b, name), every entry in entries { entry.key.ignores(name) }
  claim total_at(entries, a) == total_at(entries, b)

  if entries.size > 0 { same_total(entries[..entries.size - 1], name, a, b) }
}
