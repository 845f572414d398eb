// Walks over all the parts of a tree, at any depth.

import ./expr { Expr }

// Whether the expression passes, or any part of it at any depth.
pub fn has_part(expr: Expr, passes: fn(Expr) -> Bool) -> Bool {
  var is_found = passes(expr)
  expr.each_child(child => { is_found = is_found or has_part(child, passes) })
  is_found
}

pub fn has_extreme(expr: Expr) -> Bool { has_part(expr, part => part is :min(_, _) | :max(_, _)) }

pub fn has_rounding(expr: Expr) -> Bool {
  has_part(expr, part => part is :floor(_) | :ceil(_) | :mod(_, _))
}

// Calls `visit` with each sum's counter and the sum, from the inside out.
pub fn each_sum(expr: Expr, visit: fn(Str, Expr)) {
  expr.each_child(child => each_sum(child, visit))
  if expr.counter() is some(counter) { visit(counter, expr) }
}

pub fn count_nodes(expr: Expr) -> Int {
  var count = 1
  expr.each_child(child => { count += count_nodes(child) })
  count
}

// How deeply its `if`s nest.
pub fn depth_of_guards(expr: Expr) -> Int {
  var deepest = 0
  expr.each_child(child => { deepest = max(deepest, depth_of_guards(child)) })
  if expr is :if_else(_, _, _) | :if_at_most(_, _, _) { deepest + 1 } else { deepest }
}
