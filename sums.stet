// Closed forms for nested sums.

pub module

import scan
import ./algebra/fraction
import ./syntax/expr
import ./syntax/parse as parser

pub type PowerError = fraction.PowerError

// An exact fraction of any size.
pub type Fraction = fraction.Fraction

// A tree of sums, or a part of a formula.
pub type Expr = expr.Expr

// Says what's wrong with a text, and where.
pub type ParseError = scan.ParseError

// Reads text such as "sum(i, 1, n, sum(j, i, m, i*2^j))".
pub fn parse(text: Str) -> Expr fails ParseError { parser.parse(text) }
