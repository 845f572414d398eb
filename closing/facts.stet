// *Facts* are what a caller knows about a sum's parameters. This reads them as constraints, and
// shortens a formula's cases under them.

import scan { ParseError }
import ../algebra/point { Point }
import ../algebra/ratio
import ../algebra/terms { Terms }
import ../regions/condition { all_met, condition_of, constraint_of }
import ../regions/constraint { Constraint, all_hold }
import ../regions/solver { is_impossible, without_redundant }
import ../syntax/comparison { Comparison }
import ../syntax/expr { Expr, Test }
import ../syntax/meaning { is_true, meaning, product_of, total_of }
import ../syntax/parse { parse_facts }
import ./case { Case, gives }
import ./order { Order }

pub type FactsError =
  | unreadable(ParseError)
  | uses_or
  | uses_unequal
  // The part of a side that's at fault.
  | not_linear(Expr)
  | division_by_zero
  | not_a_parameter(Text)
  | contradictory

FactsError is Shown {
  fn text(self) -> Text {
    match self {
      :unreadable(error) => "the facts can't be read: {error}"
      :uses_or => "facts can only be joined by `and`, not by `or`"
      :uses_unequal => "a fact can compare with <, <=, >, >= or ==, but not with !="
      :not_linear(part) =>
        "a fact can only add, subtract, and multiply or divide by a number, so it can't have {part}"
      :division_by_zero => "a fact divides by zero"
      :not_a_parameter(name) => "{name} is in the facts, but isn't one of the sum's parameters"
      :contradictory => "the facts contradict each other, so no whole numbers meet them"
    }
  }
}

pub fn read_facts(text: Str, parameters: [Text]) -> List<Constraint> fails FactsError {
  claim every point: Point {
    if parse_facts(text) returns test {
      if succeeds { all_hold(result, point) == is_true(test, point) }
    }
  }

  claim every point: Point {
    if fails :contradictory and parse_facts(text) returns test { not is_true(test, point) }
  }

  test = parse_facts(text) catch error { fail :unreadable(error) }
  facts = constraints_of(test, parameters)
  if is_impossible(facts, :full) { fail :contradictory }
  facts
}

fn constraints_of(test: Test, parameters: [Text]) -> List<Constraint> fails FactsError {
  claim never (fails :contradictory)
  claim every point: Point {
    if succeeds { all_hold(result, point) == is_true(test, point) }
  }

  match test {
    :compare(a, comparison, b) =>
      compared(terms_of(a, parameters), comparison, terms_of(b, parameters))
    :both(a, b) => constraints_of(a, parameters) + constraints_of(b, parameters)
    :either(_, _) => fail :uses_or
  }
}

fn compared(a: Terms, comparison: Comparison, b: Terms) -> List<Constraint> fails FactsError {
  claim every point: Point {
    if succeeds and a.is_defined(point) and b.is_defined(point) {
      all_hold(result, point) == comparison.holds(a.at(point), b.at(point))
    }
  } by {
    ratio.compare(a.at(point), b.at(point))
  }

  Order { at_most, at_least } = Order.of(a, b) else panic("both sides are linear")
  match comparison {
    :at_most => [at_most]
    :at_least => [at_least]
    :less => [at_least.opposite()]
    :greater => [at_most.opposite()]
    :equal => [at_most, at_least]
    :unequal => fail :uses_unequal
  }
}

// A side is judged as it's written, so a part that would cancel out is still refused.
fn terms_of(side: Expr, parameters: [Text]) -> Terms fails FactsError {
  claim never (fails :contradictory)
  claim every point: Point {
    if succeeds { result.equals(meaning(side, point), point) }
  }

  match side {
    :number(number) => Terms.constant(number)
    :variable(name) if parameters.has(name) => Terms.of_atom(:variable(name))
    :variable(name) => fail :not_a_parameter(name)
    :add(terms) => {
      var total = Terms.zero()
      for done, term in terms {
        invariant every point: Point { total.equals(total_of(terms[..done], point), point) }

        total.add_all(terms_of(term, parameters))
      }

      total
    }
    :multiply(factors) if factors.count(has_name) <= 1 => {
      var product = Terms.one()
      for done, factor in factors {
        invariant every point: Point { product.equals(product_of(factors[..done], point), point) }

        product = product.mul(terms_of(factor, parameters))
      }

      product
    }
    :power(divisor, :number(exponent)) if exponent.to_int() == -1 and not has_name(divisor) => {
      number = terms_of(divisor, parameters).to_constant() else panic("it has no name in it")
      proof ratio.power_of_reciprocal(number.value(), 1)
      Terms.constant(number.reciprocal() else fail :division_by_zero)
    }
    else => fail :not_linear(side)
  }
}

fn has_name(expr: Expr) -> Bool { not expr.parameters().is_empty() }

// The cases that can come up under the facts, each without the conditions that follow from them.
pub fn cases_under(facts: [Constraint], cases: [Case]) -> List<Case> fails FactsError {
  claim every point: Point {
    if all_hold(facts, point) {
      if succeeds { read_alike(result, cases, point) } else { read_alike([], cases, point) }
    }
  }

  var shortened = List<Case>()
  for done, case in cases {
    invariant every point: Point {
      if all_hold(facts, point) { read_alike(shortened, cases[..done], point) }
    }

    constraints = case.conditions.map(constraint_of)
    if is_impossible(facts + constraints, :full) { continue }
    needed = without_redundant(constraints, facts, :full)
    shortened.push(Case { conditions: needed.map(condition_of), value: case.value })
  }

  // Going case by case can show a contradiction that the facts alone didn't.
  if shortened.is_empty() { fail :contradictory }
  shortened
}

// Whether as many cases apply in each list, and with the same values.
pub spec fn read_alike(a: [Case], b: [Case], point: Point) -> Bool {
  a.count(case => all_met(case.conditions, point))
      == b.count(case => all_met(case.conditions, point))
    and every value: Expr { gives(a, value, point) == gives(b, value, point) }
}
