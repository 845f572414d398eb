// Rewrites nested sums into piecewise formulas without loops.
//
//     formula = sums.close(sums.parse("sum(i, 1, n, sum(j, i, n, 1))"))
//     Console.print("{formula}")  // 1/2*n^2 + 1/2*n  if n >= 1, and then 0  if n <= 0
//     work = formula.evaluate(sums.values([("n", 1000)]))

pub module

import scan
import ./algebra/fraction
import ./algebra/limits as effort
import ./algebra/linear
import ./algebra/point
import ./algebra/ratio
import ./algebra/summation
import ./algebra/whole
import ./closing/case
import ./closing/facts as knowledge
import ./closing/formula
import ./regions/condition
import ./syntax/comparison
import ./syntax/evaluate as evaluator
import ./syntax/expr
import ./syntax/meaning { has_value, is_true, meaning }
import ./syntax/parse as parser

// A tree of sums, or a part of a formula.
pub type Expr = expr.Expr

// What an `if` tests.
pub type Test = expr.Test
pub type Comparison = comparison.Comparison

// An exact fraction of any size.
pub type Fraction = fraction.Fraction

// The whole number that each parameter stands for. It's a Map from a name to a big.Integer.
pub type Values = whole.Values

// Cases of which exactly one applies, and a list of the sums that were left in place.
pub type Formula = formula.Formula
pub type Case = case.Case
pub type OpenSum = formula.OpenSum
pub type Obstacle = summation.Obstacle

// A linear inequality on the parameters, and its parts.
pub type Condition = condition.Condition
pub type Linear = linear.Linear
pub type Multiple = linear.Multiple

// How far `close` multiplies things out.
pub type Limits = effort.Limits

pub type ParseError = scan.ParseError
pub type FactsError = knowledge.FactsError
pub type EvaluationError = evaluator.EvaluationError
pub type PowerError = fraction.PowerError

// What the claims are written in. Code can't use these.
pub type Point = point.Point
pub type Ratio = ratio.Ratio

// Reads text such as "sum(i, 1, n, sum(j, i, m, i*2^j))".
pub fn parse(text: Str) -> Expr fails ParseError { parser.parse(text) }

// Returns a formula that equals the tree, for all whole numbers at which the tree has a value.
pub fn close(tree: Expr, limits: Limits = Limits {}) -> Formula {
  // The case that applies has the value that the tree has term by term (syntax/meaning.stet).
  claim every at: Point { result.equals(tree, at) }

  // So a caller who works out both never gets two different numbers.
  claim every at: Values {
    if evaluate(tree, at) returns direct and result.evaluate(at) returns closed {
      closed.value() == direct.value()
    }
  }

  claim result.printed_cases() == result.cases

  formula.close(tree, limits)
}

// The same formula, but it prints without the cases that the facts rule out, or the conditions that
// follow from them. Facts are linear comparisons of the parameters, as in "n >= 1 and p < n".
pub fn close_with_facts(tree: Expr, facts: Str, limits: Limits = Limits {}) -> Formula
    fails FactsError {
  // It equals the tree even at values that break the facts.
  claim every at: Point {
    if succeeds { result.equals(tree, at) }
  }

  claim every at: Values {
    if succeeds and evaluate(tree, at) returns direct and result.evaluate(at) returns closed {
      closed.value() == direct.value()
    }
  }

  // A reader whose values meet the facts finds just one line that applies, and it has the right
  // value. Nor are facts called contradictory if there are any such values.
  claim every at: Point {
    if parser.parse_facts(facts) returns test and is_true(test, at) {
      if succeeds { result.prints_right(at) } else { never (fails :contradictory) }
    }
  }

  formula.close_with_facts(tree, facts, limits)
}

// Makes Values from ordinary Ints, as in `values([("n", 10), ("m", 4)])`.
pub fn values(pairs: [(Str, Int)]) -> Values {
  var named = Values()
  for (name, value) in pairs { named[name] = whole.whole(value) }
  named
}

// Works out a tree directly, so its sums take a step for each of their terms.
pub fn evaluate(tree: Expr, at: Values) -> Fraction fails EvaluationError {
  claim if succeeds {
    has_value(tree, :given(at)) and result.value() == meaning(tree, :given(at))
  }

  evaluator.evaluate(tree, at)
}
