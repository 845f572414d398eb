// Finds multiples of some constraints that add up to a contradiction, by the simplex method. Unlike
// elimination, it never makes more constraints than it was given, so it needn't give up.

import big { Integer }
import ../algebra/index { Index }
import ../algebra/linear { Linear, divided_down }
import ../algebra/point { Point }
import ../algebra/whole { whole }
import ./constraint { Constraint, all_hold }

// Whether some multiples of the constraints add up to one that's plainly false, as -1 >= 0 is.
pub fn add_up_to_false(constraints: [Constraint]) -> Bool {
  claim every point: Point {
    if result { not all_hold(constraints, point) }
  }

  // The search isn't proved, so its answer is checked.
  weights = false_equation(rows_of(constraints)) else return false
  var total = Index.of(whole(0))
  for at, constraint in constraints {
    invariant every point: Point {
      if all_hold(constraints, point) { total.at(point) >= 0 }
    }

    total = total.add(constraint.slack.times(coefficient(weights, slack_name(at)).abs()))
  }

  if not (total.is_constant() and total.linear.constant.sign() < 0) {
    panic("the multiples that were found add up to a contradiction")
  }

  true
}

// The search names each constraint's slack. No parameter's name can be mistaken for one of these,
// since those are given a prefix.
fn slack_name(at: Int) -> Text { "{at}" }

// `equation` is zero. It gives the slack named `own`, whose coefficient is negative, in terms of
// the slacks that have no row. So where those are zero, `own` has the sign of the equation's
// constant.
data Row { own: Text, equation: Linear }

// Returns the equations between the constraints' slacks, with the parameters eliminated.
fn rows_of(constraints: [Constraint]) -> List<Row> {
  var rows = List<Row>(), parameters = Set<Text>()
  for at, constraint in constraints {
    var equation = Linear.variable(slack_name(at)).neg().plus(constraint.slack.linear.constant)
    constraint.slack.each_multiple((name, times) => {
      parameter = "parameter {name}"
      equation = equation.add(Linear.variable(parameter).times(times))
      parameters.add(parameter)
    })

    rows.push(Row { own: slack_name(at), equation })
  }

  // A parameter may have any sign, so the equation that gives it can always be met.
  for name in parameters {
    at = rows.find_where(row => row.equation.mentions(name)) else continue
    source = rows.remove(at)
    cancel(edit rows, name, source.equation)
  }

  rows
}

// Returns an equation whose constant and coefficients are all negative, if the rows lead to one.
// allow(may-not-terminate): it always takes the least name, and so can't cycle (Bland's rule).
fn false_equation(take start: List<Row>) -> Linear? {
  var rows = start
  loop {
    at = try rows.find_min_by(row => (not row.equation.constant.negative, row.own[..]))
    equation = rows.remove(at).equation
    if not equation.constant.negative { return none }
    raised =
      equation.multiples.first_where(each => not each.coefficient.negative) else return equation
    cancel(edit rows, raised.name, equation)
    rows.push(Row { own: raised.name, equation: equation.neg() })
  }
}

// Takes a name out of each row, by adding a multiple of an equation that has it.
fn cancel(edit rows: List<Row>, name: Str, source: Linear) {
  pivot = coefficient(source, name)
  for edit row in rows {
    if not row.equation.mentions(name) { continue }
    times = coefficient(row.equation, name).mul_int(-pivot.sign())
    sum = row.equation.times(pivot.abs()).add(source.times(times))

    // Without this, the numbers would double in length at each step.
    common = sum.common_factor(sum.constant)
    row.equation = if common.compare(whole(1)) > 0 { divided_down(sum, common) } else { sum }
  }
}

fn coefficient(equation: Linear, name: Str) -> Integer { equation.split(name).0 }
