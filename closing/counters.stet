// The counters of the sums around the part of a tree that's being closed.

import ../algebra/monomial { Factor }
import ../algebra/terms { Terms }
import ../regions/pieces { Piecewise }
import ../syntax/expr { Expr, Test }

pub data Counters { names: List<Text> = [] }

pub fn Counters.are_in(self, expr: Expr) -> Bool { @names.any(name => expr.mentions(name)) }

pub fn Counters.are_in_test(self, test: Test) -> Bool { @names.any(name => test.mentions(name)) }

pub fn Counters.are_in_terms(self, terms: Terms) -> Bool {
  @names.any(name => terms.mentions(name))
}

pub fn Counters.are_in_pieces(self, piecewise: Piecewise) -> Bool {
  @names.any(
    name => piecewise.has_constraint_on(name)
      or piecewise.has_factor(factor => factor.atom.mentions(name))
  )
}

pub fn Counters.are_stuck_in(self, factor: Factor) -> Bool {
  @names.any(name => factor.is_stuck_on(name))
}
