// Closes sums, and compares their formulas' values with the right ones.

import big { Integer }
import sums { Formula, Limits, Values }
import ./model { Tree, text_of, value_of }
import ./points { Point, from_to, grid }

pub fn formula_of(text: Str, limits: Limits = Limits {}) -> Formula {
  sums.close(sums.parse(text), limits)
}

pub fn values_at(point: Point) -> Values {
  Map.of_pairs(point.map((name, value) => (copy name, Integer.from_int(value))))
}

pub fn value_at(formula: Formula, pairs: [(Str, Int)]) -> Text {
  "{formula.evaluate(sums.values(pairs))}"
}

// The value of a formula that has to be closed.
pub fn closed_value(text: Str, pairs: [(Str, Int)]) -> Text {
  formula = formula_of(text)
  expect (text, formula.is_closed()) == (text, true)
  value_at(formula, pairs)
}

const usual_points: List<Point> =
  grid([("m", [-5, -1, 0, 2, 9]), ("n", from_to(-3, 14)), ("k", from_to(-1, 2))])

// Closes the text, and compares its formula with `sums.evaluate` wherever that doesn't divide by
// zero. There has to be such a point.
pub fn checked_term_by_term(text: Str, points: [Point] = usual_points) -> Formula {
  tree = sums.parse(text)
  formula = sums.close(tree)
  var is_compared = false
  for point in points {
    values = values_at(point)
    expected = sums.evaluate(tree, values) catch :division_by_zero { continue }
    expect (text, point, formula.evaluate(values)) == (text, point, expected)
    is_compared = true
  }

  expect (text, is_compared) == (text, true)
  formula
}

// Closes the tree, and checks at each point that just one case applies, that it has the model's
// value, and that its text says the same when it's read back.
pub fn checked_against_model(tree: Tree, points: [Point], limits: Limits = Limits {}) -> Formula {
  formula = formula_of(text_of(tree), limits)
  var reread = Map<Size, sums.Expr>()
  for point in points {
    values = values_at(point)
    expect formula.cases.count(case => case.applies(values)) == 1
    at = formula.cases.find_where(case => case.applies(values)) else panic("one case applies")
    expect formula.cases[at].conditions.all(each => reads_as_true("{each}", values))

    actual = compared_with_model(formula, values, tree, point) else continue
    if not reread.has(at) { reread[at] = sums.parse("{formula.cases[at].value}") }
    expect sums.evaluate(reread[at], values) == actual
  }

  formula
}

fn reads_as_true(condition: Str, values: Values) -> Bool {
  sums.evaluate(sums.parse("if({condition}, 1)"), values).is_one()
}

// Expects the formula at `values` to equal the model's tree at `point`, and returns that value. It
// returns none if the tree has no value.
pub fn compared_with_model(
  formula: Formula,
  values: Values,
  tree: Tree,
  point: Point,
) -> sums.Fraction? {
  expected = try value_of(tree, point)
  (text, actual) = (text_of(tree), formula.evaluate(values))
  expect (text, point, actual.numerator, actual.denominator)
    == (text, point, expected.top, expected.bottom)
  actual
}

// The counter and the obstacle of each sum that's left in place.
pub fn listed_in(formula: Formula) -> List<(Text, sums.Obstacle)> {
  formula.open_sums.map(open => (open.counter, open.obstacle))
}

pub fn expect_same_formula(text: Str, by_hand: Str) {
  expect "{formula_of(text)}" == "{formula_of(by_hand)}"
}

pub fn case_texts(text: Str) -> List<Text> { formula_of(text).cases.map(case => "{case}") }
