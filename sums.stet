// Closed forms for nested sums.

pub module
