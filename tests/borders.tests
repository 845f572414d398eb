// Checks formulas inside each of their cases and on both sides of each border, wherever those are.
// A grid around zero never reaches a case that begins at n >= 64.

import big { Integer }
import random { Rng }
import sums { Condition, Formula }
import ./support/chance { one_of }
import ./support/checks { compared_with_model, formula_of, values_at }
import ./support/model { is_affordable, text_of }
import ./support/points { Point }
import ./support/sampler { Sampler }

// Its ratios are 1 and -1, since other powers would be too large to work out this far from zero.
fn tiled_sampler(seed: u64, take names: List<Text>, parameter_count: Size) -> Sampler {
  var rng = random.new(seed)
  tile = one_of([5, 7, 12, 16, 64], edit rng)
  Sampler {
    rng,
    is_wild: false,
    names,
    parameter_count,
    tile,
    ratios: [-1, 1],
    max_ratio_divisor: 1,
  }
}

fn small(number: Integer) -> Int { number.to_int() else panic("the samples fit in an Int") }

fn slack_at(condition: Condition, point: Point) -> Int {
  small(condition.slack.evaluate(values_at(point)) catch _ { panic("each name has a value") })
}

// Changes one parameter, so that the condition is only just met, or else only just missed.
fn moved_to_border(take point: Point, condition: Condition, is_met: Bool, edit rng: Rng) -> Point {
  multiple = one_of(condition.slack.multiples, edit rng)
  slope = small(multiple.coefficient)
  steps = slack_at(condition, point).floor_div(slope.abs()) + if is_met { 0 } else { 1 }
  var moved = point
  moved.get_or_insert(multiple.name, 0) -= steps * slope.sign()
  moved
}

// Starts within `reach` of zero, and mends the conditions that are missed, one at a time.
fn point_inside(conditions: [Condition], names: [Text], reach: Int, edit rng: Rng) -> Point {
  var point = Point()
  for name in names { point[name] = rng.below(2 * reach + 1) - reach }
  for _ in 0..30 {
    missed = conditions.first_where(each => slack_at(each, point) < 0) else break
    moved = moved_to_border(copy point, missed, true, edit rng)
    if moved.all((_, value) => value.abs() <= 100 * reach) { point = moved }
  }

  point
}

// For each case, a point that's usually inside it, and one on each side of each of its borders.
fn points_of(formula: Formula, names: [Text], reach: Int, edit rng: Rng) -> List<Point> {
  var points = List<Point>()
  for case in formula.cases {
    inside = point_inside(case.conditions, names, reach, edit rng)
    for condition in case.conditions {
      for is_met in [true, false] {
        points.push(moved_to_border(copy inside, condition, is_met, edit rng))
      }
    }

    points.push(inside)
  }

  points
}

data Coverage { cases: Int = 0, checked: Int = 0 }

// Compares a formula with the model, and counts the cases in which that was done.
fn compare_at_borders(seed: u64, depth: Int) -> Coverage {
  names: List<Text> = ["m", "n", "p"]
  var sampler = tiled_sampler(seed, copy names, 3), checked = Set<Size>()
  tree = sampler.nest(depth)
  formula = formula_of(text_of(tree))
  expect formula.is_closed() or formula.open_sums[0].obstacle == :over_limit

  for point in points_of(formula, names, 20, edit sampler.rng) {
    var budget = 400
    if not is_affordable(tree, point, edit budget) { continue }
    values = values_at(point)
    expect compared_with_model(formula, values, tree, point) is not none
    checked.add(formula.cases.find_where(case => case.applies(values)) else panic("one applies"))
  }

  Coverage { cases: formula.cases.size, checked: checked.size }
}

test "tiled loops in three parameters are right at the borders of their cases" (seed: u64) {
  set_time_limit(120s)
  _ = compare_at_borders(seed, 1 + Int(seed % 2))
}

// Some cases are empty, and some are too far out for the model.
test "the points at the borders reach most of the cases" {
  set_time_limit(120s)
  runs = List.filled_by(30, seed => compare_at_borders(u64(seed), 2))
  expect runs.sum(run => run.cases) > 100
  expect runs.sum(run => run.checked) * 4 >= runs.sum(run => run.cases) * 3
}

// By induction, these two rules give a sum its value. Neither needs the terms to be added up, so
// they can be checked where no model could go.
test "a sum of any length is zero if it's empty, or else its last term plus the rest" (seed: u64) {
  set_time_limit(120s)
  var sampler = tiled_sampler(seed, ["n", "i"], 1)
  body = text_of(sampler.nest(Int(seed % 2)))
  term = formula_of(body)
  total = formula_of("sum(i, first, last, {body})")
  expect total.is_closed() or total.open_sums[0].obstacle == :over_limit
  if not total.is_closed() { return }

  reach = one_of([100, 1_000_000_000_000], edit sampler.rng)
  for point in points_of(total, ["first", "last", "n"], reach, edit sampler.rng) {
    var values = values_at(point)
    actual = total.evaluate(values)
    if point["last"] < point["first"] {
      expect (body, point, actual) == (body, point, sums.Fraction.from_int(0))
      continue
    }

    values["i"] = Integer.from_int(point["last"])
    values["last"] = Integer.from_int(point["last"] - 1)
    expect (body, point, actual) == (body, point, total.evaluate(values).add(term.evaluate(values)))
  }
}
