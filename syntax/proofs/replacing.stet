part of replacing

pub spec fn is_replaced(new: Expr, was: Expr, name: Str, value: Index) -> Bool {
  every point: Point {
    every moved: Point {
      if is_moved(point, moved, name, value) { is_same(new, point, was, moved) }
    }
  }
}

spec fn is_same_body(
  new: Expr,
  other: Str,
  point: Point,
  was: Expr,
  counter: Str,
  moved: Point,
) -> Bool {
  every i: Number {
    is_same(new, point.set(other, i.value), was, moved.set(counter, i.value))
  }
}

// The three things that can happen to a sum's body.

proof fn stays(body: Expr, counter: Str, name: Str) {
  require counter == name or not is_free(name, body)
  claim every point: Point {
    every moved: Point {
      every i: Number {
        if are_alike(point, moved, name) {
          is_same(body, point.set(counter, i.value), body, moved.set(counter, i.value))
        }
      }
    }
  } by {
    if are_alike(point, moved, name) {
      same_meaning(body, name, point.set(counter, i.value), moved.set(counter, i.value))
    }
  }
}

proof fn goes_inside(new: Expr, was: Expr, counter: Str, name: Str, value: Index) {
  require is_replaced(new, was, name, value), counter != name, value.ignores(counter)
  claim every point: Point {
    every moved: Point {
      every i: Number {
        if is_moved(point, moved, name, value) {
          is_same(new, point.set(counter, i.value), was, moved.set(counter, i.value))
        }
      }
    }
  } by {
    prove are_alike(point, point.set(counter, i.value), counter)
  }
}

proof fn renames(new: Expr, other: Str, was: Expr, counter: Str, unit: Index) {
  require is_replaced(new, was, counter, unit), not is_free(other, was)
  require every point: Point { unit.at(point) == value_of(other, point) }
  claim every point: Point {
    every i: Number {
      is_same(new, point.set(other, i.value), was, point.set(counter, i.value))
    }
  } by {
    both = point.set(other, i.value).set(counter, i.value)
    same_meaning(was, other, both, point.set(counter, i.value))
  }
}

spec fn have_same_parts(new: Expr, point: Point, was: Expr, moved: Point) -> Bool {
  match (new, was) {
    (:sum(other, a, b, inner), :sum(counter, low, high, body)) => is_same(a, point, low, moved)
      and is_same(b, point, high, moved)
      and is_same_body(inner, other, point, body, counter, moved)
    (:stepped_sum(other, a, b, c, inner), :stepped_sum(counter, start, end, step, body)) => is_same(
      a, point, start, moved,
    )
      and is_same(b, point, end, moved)
      and is_same(c, point, step, moved)
      and is_same_body(inner, other, point, body, counter, moved)
    else => false
  }
}

// Two sums are the same if all of their parts are.
proof fn same_loops(new: Expr, point: Point, was: Expr, moved: Point) {
  claim if have_same_parts(new, point, was, moved) { is_same(new, point, was, moved) }

  if not have_same_parts(new, point, was, moved) { return }
  if new is :sum(other, a, b, inner) and was is :sum(counter, _, _, body) {
    (first, last) = (meaning(a, point).ceil(), meaning(b, point).floor())
    same_sums(inner, other, point, body, counter, moved, first, last)
  }

  if new is :stepped_sum(other, a, b, c, inner) and was is :stepped_sum(counter, _, _, _, body) {
    walk = Walk.of(meaning(a, point), meaning(b, point), meaning(c, point))
    same_walks(inner, other, point, body, counter, moved, walk, walk.count())
  }
}

proof fn same_sums(
  new: Expr,
  other: Str,
  point: Point,
  was: Expr,
  counter: Str,
  moved: Point,
  first: Int,
  last: Int,
) {
  require is_same_body(new, other, point, was, counter, moved)
  decreases last - first + 1
  claim sum_of(new, other, first, last, point) == sum_of(was, counter, first, last, moved)
  claim has_terms(new, other, first, last, point) == has_terms(was, counter, first, last, moved)

  if last < first { return }
  same_sums(new, other, point, was, counter, moved, first, last - 1)
}

proof fn same_walks(
  new: Expr,
  other: Str,
  point: Point,
  was: Expr,
  counter: Str,
  moved: Point,
  walk: Walk,
  count: Int,
) {
  require is_same_body(new, other, point, was, counter, moved)
  decreases count
  claim sum_along(new, other, walk, count, point) == sum_along(was, counter, walk, count, moved)
  claim has_terms_along(new, other, walk, count, point)
    == has_terms_along(was, counter, walk, count, moved)

  if count <= 0 { return }
  same_walks(new, other, point, was, counter, moved, walk, count - 1)
}
