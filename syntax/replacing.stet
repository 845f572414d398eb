// Puts an Index in place of a name, throughout a tree.

part proofs/replacing

import ../algebra/index { Index }
import ../algebra/point { Point, are_alike, value_of }
import ../algebra/series { Number }
import ../algebra/substitution { is_moved }
import ./expr { Expr, Test }
import ./meaning {
  all_have_values, has_answer, has_terms, has_terms_along, has_value, is_free, is_true, meaning,
  product_of, same_meaning, sum_along, sum_of, total_of,
}
import ./walk { Walk }

// Whether the first expression is at its point what the second is at its own.
pub spec fn is_same(new: Expr, point: Point, was: Expr, moved: Point) -> Bool {
  meaning(new, point) == meaning(was, moved) and has_value(new, point) == has_value(was, moved)
}

// The value may mention the name too.
// allow(may-not-terminate): renaming a counter doesn't make its body any larger.
pub fn replaced(expr: Expr, name: Str, value: Index) -> Expr {
  claim every point: Point {
    every moved: Point {
      if is_moved(point, moved, name, value) { is_same(result, point, expr, moved) }
    }
  } by {
    same_loops(result, point, expr, moved)
  }

  match expr {
    :number(_) => expr
    :variable(own) => if own == name { value.to_expr() } else { expr }
    :add(terms) => :add(all_replaced(terms, name, value))
    :multiply(factors) => :multiply(all_replaced(factors, name, value))
    :power(a, b) => :power(replaced(a, name, value), replaced(b, name, value))
    :floor(inner) => :floor(replaced(inner, name, value))
    :ceil(inner) => :ceil(replaced(inner, name, value))
    :mod(a, b) => :mod(replaced(a, name, value), replaced(b, name, value))
    :min(a, b) => :min(replaced(a, name, value), replaced(b, name, value))
    :max(a, b) => :max(replaced(a, name, value), replaced(b, name, value))
    :if_at_most(a, b, body) =>
      :if_at_most(replaced(a, name, value), replaced(b, name, value), replaced(body, name, value))
    :if_else(test, a, b) =>
      :if_else(test_replaced(test, name, value), replaced(a, name, value), replaced(b, name, value))
    :sum(counter, low, high, body) => {
      (renamed, inner) = body_replaced(counter, body, name, value)
      :sum(renamed, replaced(low, name, value), replaced(high, name, value), inner)
    }
    :stepped_sum(counter, start, end, step, body) => {
      (renamed, inner) = body_replaced(counter, body, name, value)
      (from, to) = (replaced(start, name, value), replaced(end, name, value))
      :stepped_sum(renamed, from, to, replaced(step, name, value), inner)
    }
  }
}

fn all_replaced(items: [Expr], name: Str, value: Index) -> List<Expr> {
  claim every point: Point {
    every moved: Point {
      if is_moved(point, moved, name, value) { are_same(result, point, items, moved) }
    }
  }

  var all = List<Expr>()
  for item in items { all.push(replaced(item, name, value)) }

  all
}

spec fn are_same(new: [Expr], point: Point, was: [Expr], moved: Point) -> Bool {
  all_have_values(new, point) == all_have_values(was, moved)
    and total_of(new, point) == total_of(was, moved)
    and product_of(new, point) == product_of(was, moved)
}

fn test_replaced(test: Test, name: Str, value: Index) -> Test {
  claim every point: Point {
    every moved: Point {
      if is_moved(point, moved, name, value) {
        is_true(result, point) == is_true(test, moved)
          and has_answer(result, point) == has_answer(test, moved)
      }
    }
  }

  match test {
    :compare(a, comparison, b) =>
      :compare(replaced(a, name, value), comparison, replaced(b, name, value))
    :both(a, b) => :both(test_replaced(a, name, value), test_replaced(b, name, value))
    :either(a, b) => :either(test_replaced(a, name, value), test_replaced(b, name, value))
  }
}

// Returns a sum's counter and its body. The counter is renamed if it would hide a name in the
// value.
fn body_replaced(counter: Str, body: Expr, name: Str, value: Index) -> (Text, Expr) {
  claim every point: Point {
    every moved: Point {
      if is_moved(point, moved, name, value) {
        is_same_body(result.1, result.0, point, body, counter, moved)
      }
    }
  }

  if counter == name or not body.mentions(name) {
    proof stays(body, counter, name)
    return (counter, body)
  }

  if not value.mentions(counter) {
    inner = replaced(body, name, value)

    // The value means the same inside the sum as outside it.
    proof goes_inside(inner, body, counter, name, value)
    return (counter, inner)
  }

  other = other_name(counter, body, value)
  unit = Index.variable(other)
  renamed = replaced(body, counter, unit)
  inner = replaced(renamed, name, value)
  proof {
    renames(renamed, other, body, counter, unit)
    goes_inside(inner, renamed, other, name, value)
  }

  (other, inner)
}

// A name like the counter's, which is in neither the body nor the value.
pub fn other_name(counter: Str, body: Expr, value: Index) -> Text {
  claim result != counter and not is_free(result, body) and value.ignores(result)

  var name = "{counter}_"

  // allow(may-not-terminate): it grows until it's longer than any other name.
  while body.mentions(name) or value.mentions(name) { name += "_" }

  name
}
