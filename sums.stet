// Closed forms for nested sums.

pub module

import scan
import ./algebra/fraction
import ./algebra/whole
import ./syntax/evaluate as evaluator
import ./syntax/expr
import ./syntax/parse as parser

pub type PowerError = fraction.PowerError

// An exact fraction of any size.
pub type Fraction = fraction.Fraction

// A tree of sums, or a part of a formula.
pub type Expr = expr.Expr

// Says what's wrong with a text, and where.
pub type ParseError = scan.ParseError

// Reads text such as "sum(i, 1, n, sum(j, i, m, i*2^j))".
pub fn parse(text: Str) -> Expr fails ParseError { parser.parse(text) }

// The whole number that each parameter stands for. It's a Map from a name to a big.Integer.
pub type Values = whole.Values

pub type EvaluationError = evaluator.EvaluationError

// Makes Values from ordinary Ints, as in `values([("n", 10), ("m", 4)])`.
pub fn values(pairs: [(Str, Int)]) -> Values {
  var named = Values()
  for (name, value) in pairs { named[name] = whole.whole(value) }
  named
}

// Works out an expression directly, so its sums take a step for each of their terms.
pub fn evaluate(tree: Expr, at: Values) -> Fraction fails EvaluationError {
  evaluator.evaluate(tree, at)
}
