// The piecewise formula that callers get.

import ../algebra/fraction { Fraction }
import ../algebra/limits { Limits }
import ../algebra/point { Point }
import ../algebra/summation { Obstacle }
import ../algebra/whole { Values, is_gcd_right }
import ../regions/cases { all_give, cases_of, count_holding }
import ../regions/condition { all_met, condition_of }
import ../regions/constraint { all_hold }
import ../regions/pieces { Piece }
import ../regions/thin { merge_thin_cases }
import ../syntax/evaluate { EvaluationError, evaluate, require_values }
import ../syntax/expr { Expr, Test }
import ../syntax/meaning { has_value, is_true, meaning }
import ../syntax/parse { parse_facts }
import ./case { Case, gives }
import ./closer { Closer }
import ./facts { FactsError, cases_under, read_facts }

// A sum that was left in place, just as it appears in the value of one or more cases.
pub data OpenSum { counter: Text, sum: Expr, obstacle: Obstacle }

pub type Formula {
  // The original tree's parameters, in alphabetical order.
  pub readonly parameters: List<Text>,
  // Those whose value is zero come last.
  pub readonly cases: List<Case>,
  // An inner sum comes before the one that it's in.
  pub readonly open_sums: List<OpenSum>,
  // What's printed in place of `cases`, if facts were given.
  shortened: List<Case>? = none,
}
  // Exactly one case applies to any input.
  claim every point: Point { @cases.count(case => all_met(case.conditions, point)) == 1 }
  // The sums that are listed are just those that are in the cases' values.
  claim are_sums(@open_sums)
  claim every sum: Expr {
    is_listed(sum, @open_sums) == (@cases.count(case => has_sum(case.value, sum)) > 0)
  }

pub spec fn is_listed(sum: Expr, open_sums: [OpenSum]) -> Bool {
  any open in open_sums { open.sum == sum }
}

pub spec fn are_sums(open_sums: [OpenSum]) -> Bool {
  every open in open_sums {
    open.sum is :sum(counter, _, _, _) | :stepped_sum(counter, _, _, _, _)
      and open.counter == counter
  }
}

// Whether `sum` is a sum, and appears anywhere in the expression.
pub spec fn has_sum(expr: Expr, sum: Expr) -> Bool {
  match expr {
    :number(_) | :variable(_) => false
    :add(items) | :multiply(items) => items.count(item => has_sum(item, sum)) > 0
    :power(a, b) | :mod(a, b) | :min(a, b) | :max(a, b) => has_sum(a, sum) or has_sum(b, sum)
    :floor(inner) | :ceil(inner) => has_sum(inner, sum)
    :if_at_most(low, high, body) => has_sum(low, sum) or has_sum(high, sum) or has_sum(body, sum)
    :sum(_, low, high, body) =>
      expr == sum or has_sum(low, sum) or has_sum(high, sum) or has_sum(body, sum)
    :stepped_sum(_, start, end, step, body) => expr == sum
      or has_sum(start, sum)
      or has_sum(end, sum)
      or has_sum(step, sum)
      or has_sum(body, sum)
    :if_else(test, a, b) => test_has_sum(test, sum) or has_sum(a, sum) or has_sum(b, sum)
  }
}

pub spec fn test_has_sum(test: Test, sum: Expr) -> Bool {
  match test {
    :compare(a, _, b) => has_sum(a, sum) or has_sum(b, sum)
    :both(a, b) | :either(a, b) => test_has_sum(a, sum) or test_has_sum(b, sum)
  }
}

OpenSum is Shown {
  fn text(self) -> Text { "{@sum} is left in place, because {@obstacle}" }
}

// The cases that the facts leave open, with the conditions that they don't settle. Without facts,
// these are just `cases`.
pub fn Formula.printed_cases(self) -> [Case] {
  if @shortened is some(cases) { cases } else { @cases }
}

// A line for each case.
Formula is Shown {
  fn text(self) -> Text { @printed_cases().map(case => "{case}").join("\n") }
}

// Whether each case that applies has the tree's value, if the tree has one.
pub spec fn Formula.equals(self, tree: Expr, point: Point) -> Bool {
  not has_value(tree, point) or every case in @cases {
    if all_met(case.conditions, point) {
      has_value(case.value, point) and meaning(case.value, point) == meaning(tree, point)
    }
  }
}

// Whether exactly one printed case applies, and it has the value of the whole case that does.
pub spec fn Formula.prints_right(self, point: Point) -> Bool {
  @printed_cases().count(case => all_met(case.conditions, point)) == 1 and every value: Expr {
    gives(@printed_cases(), value, point) == gives(@cases, value, point)
  }
}

pub fn close(tree: Expr, limits: Limits) -> Formula {
  claim every point: Point { result.equals(tree, point) }
  claim result.printed_cases() == result.cases

  var closer = Closer { limits }, open_sums = List<OpenSum>()
  var pieces =
    merge_thin_cases(cases_of(closer.close(tree).with_linear_constraints().pieces), limits)
  pieces.sort_by(piece => piece.value.is_zero())
  prove every point: Point {
    if has_value(tree, point) { all_give(pieces, meaning(tree, point), point) }
  }

  cases = pieces.map(case_of)
  proof same_count(cases, pieces)
  for case in cases { find_open_sums(case.value, closer.obstacles, edit open_sums) }

  Formula { parameters: tree.parameters(), cases, open_sums }
}

// The formula keeps all its cases, so it's still right at values that break the facts.
pub fn close_with_facts(tree: Expr, text: Str, limits: Limits) -> Formula fails FactsError {
  claim every point: Point {
    if succeeds { result.equals(tree, point) }
  }

  claim every point: Point {
    if parse_facts(text) returns test and is_true(test, point) {
      if succeeds { result.prints_right(point) } else { never (fails :contradictory) }
    }
  }

  known = read_facts(text, tree.parameters())
  formula = close(tree, limits)
  shortened = cases_under(known, formula.cases)
  Formula { ..formula, shortened }
}

fn case_of(piece: Piece) -> Case {
  claim every point: Point {
    all_met(result.conditions, point) == all_hold(piece.constraints, point)
  }

  claim every point: Point {
    if piece.value.is_defined(point) {
      has_value(result.value, point) and meaning(result.value, point) == piece.value.at(point)
    }
  }

  Case { conditions: piece.constraints.map(condition_of), value: piece.value.to_expr() }
}

proof fn same_count(cases: [Case], pieces: [Piece]) {
  require cases.size == pieces.size
  require every at in 0..cases.size {
    every point: Point {
      all_met(cases[at].conditions, point) == all_hold(pieces[at].constraints, point)
    }
  }

  claim every point: Point {
    cases.count(case => all_met(case.conditions, point)) == count_holding(pieces, point)
  }

  if cases.size > 0 {
    same_count(cases[..cases.size - 1], pieces[..pieces.size - 1])
  }
}

// The list is read off the finished formula, so it can't miss a sum, or name one that canceled out.
fn find_open_sums(expr: Expr, obstacles: Map<Expr, Obstacle>, edit found: List<OpenSum>) {
  claim if are_sums(old found) { are_sums(found) }

  claim every sum: Expr {
    is_listed(sum, found) == (is_listed(sum, old found) or has_sum(expr, sum))
  }

  match expr {
    :number(_) | :variable(_) => {}
    :add(items) | :multiply(items) => for done, item in items {
      invariant every sum: Expr {
        is_listed(sum, found)
          == (is_listed(sum, old found) or items[..done].count(each => has_sum(each, sum)) > 0)
      }

      find_open_sums(item, obstacles, edit found)
    }
    :floor(inner) | :ceil(inner) => find_open_sums(inner, obstacles, edit found)
    :power(a, b) | :mod(a, b) | :min(a, b) | :max(a, b) => {
      find_open_sums(a, obstacles, edit found)
      find_open_sums(b, obstacles, edit found)
    }
    :if_at_most(low, high, body)
        | :sum(_, low, high, body)
        | :stepped_sum(_, low, high, _, body) => {
      find_open_sums(low, obstacles, edit found)
      find_open_sums(high, obstacles, edit found)
      if expr is :stepped_sum(_, _, _, step, _) { find_open_sums(step, obstacles, edit found) }
      find_open_sums(body, obstacles, edit found)
    }
    :if_else(test, then, otherwise) => {
      find_in_test(test, obstacles, edit found)
      find_open_sums(then, obstacles, edit found)
      find_open_sums(otherwise, obstacles, edit found)
    }
  }

  if expr is :sum(counter, _, _, _) | :stepped_sum(counter, _, _, _, _) {
    obstacle = obstacles.get(expr) else panic("a sum is only left in place for a reason")
    found.push_unique(OpenSum { counter, sum: expr, obstacle })
  }
}

fn find_in_test(test: Test, obstacles: Map<Expr, Obstacle>, edit found: List<OpenSum>) {
  claim if are_sums(old found) { are_sums(found) }

  claim every sum: Expr {
    is_listed(sum, found) == (is_listed(sum, old found) or test_has_sum(test, sum))
  }

  match test {
    :compare(a, _, b) => {
      find_open_sums(a, obstacles, edit found)
      find_open_sums(b, obstacles, edit found)
    }
    :both(a, b) | :either(a, b) => {
      find_in_test(a, obstacles, edit found)
      find_in_test(b, obstacles, edit found)
    }
  }
}

// Whether the formula has no loops left.
pub fn Formula.is_closed(self) -> Bool {
  claim every sum: Expr {
    if result {
      every case in @cases { not has_sum(case.value, sum) }
    }
  }

  @open_sums.is_empty()
}

// Returns the one case that applies. Every parameter needs a value.
pub fn Formula.case_for(self, values: Values) -> Case fails EvaluationError {
  claim if fails { fails :missing_value(_) }

  claim if succeeds {
    @cases.has(result) and all_met(result.conditions, :given(values))
  }

  require_values(@parameters, values)
  for at, case in @cases {
    // The case that applies is still to come.
    invariant every earlier in @cases[..at] { not all_met(earlier.conditions, :given(values)) }

    if case.applies(values) { return case }
  }

  // The claim on Formula shows that this is never reached.
  prove false
  panic("one case always applies")
}

// Takes no step for each term of a sum, unless that sum was left in place.
pub fn Formula.evaluate(self, values: Values) -> Fraction fails EvaluationError {
  claim every tree: Expr {
    if is_gcd_right() and @equals(tree, :given(values)) and has_value(tree, :given(values)) {
      not (fails :division_by_zero or fails :fractional_exponent or fails :invalid_step)
    }
  }

  claim if succeeds {
    result.value() == meaning(@case_for(values).value, :given(values))
  }

  evaluate(@case_for(values).value, values)
}
