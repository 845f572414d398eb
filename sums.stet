// Closed forms for nested sums.

pub module

import ./algebra/fraction

pub type PowerError = fraction.PowerError

// An exact fraction of any size.
pub type Fraction = fraction.Fraction
