// The counters of the sums around the part of a tree that's being closed.

import ../algebra/monomial { Factor }
import ../regions/pieces { Piecewise }
import ../syntax/expr { Expr }

pub data Counters { names: List<Text> = [] }

pub fn Counters.are_in(self, expr: Expr) -> Bool { @names.any(name => expr.mentions(name)) }

// Whether the expression has a sum that depends on one of the counters.
pub fn Counters.are_in_a_sum(self, expr: Expr) -> Bool {
  if expr is :sum(_, _, _, _) { return @are_in(expr) }
  var is_found = false
  expr.each_child(child => { is_found = is_found or @are_in_a_sum(child) })
  is_found
}

pub fn Counters.are_in_pieces(self, piecewise: Piecewise) -> Bool {
  @names.any(
    name => piecewise.has_condition_on(name)
      or piecewise.has_factor(factor => factor.atom.mentions(name))
  )
}

// Whether the factor would keep one of the sums open, as 1/i would.
pub fn Counters.are_stuck_in(self, factor: Factor) -> Bool {
  not factor.is_total() and not factor.is_tally() and @names.any(name => factor.atom.mentions(name))
}
