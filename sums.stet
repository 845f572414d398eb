// Closed forms for nested sums.

pub module

import ./algebra/fraction
import ./syntax/expr

pub type PowerError = fraction.PowerError

// An exact fraction of any size.
pub type Fraction = fraction.Fraction

// A tree of sums, or a part of a formula.
pub type Expr = expr.Expr
