// Works out an expression's value directly, running each sum term by term.

import big { Integer }
import ../algebra/factored { Factored, FactoredSum }
import ../algebra/fraction { Fraction }
import ../algebra/point { Point }
import ../algebra/whole { Values, is_gcd_right, whole }
import ./comparison { Comparison }
import ./expr { Expr, Test }
import ./meaning {
  all_have_values, each_step, has_terms_along, steps_by_one, sum_along, has_answer, has_power,
  has_terms, has_value, is_true, meaning, product_of, sum_of, total_of,
}
import ./walk { Walk, goes_on, is_step }

// A number of this many bits fills half a gigabyte. Without a limit, a power such as 2^(10^18)
// would end the program when its memory ran out.
const max_power_bits = 1 << 32

pub type EvaluationError =
  | missing_value(Text)
  | division_by_zero
  | fractional_exponent
  | power_too_large
  | invalid_step

EvaluationError is Shown {
  fn text(self) -> Text {
    match self {
      :missing_value(name) => "no value was given for {name}"
      :division_by_zero => "a number is divided by zero"
      :fractional_exponent => "an exponent isn't a whole number"
      :power_too_large => "a power would need more than {max_power_bits} bits"
      :invalid_step => "a sum's step is zero, or isn't a whole number"
    }
  }
}

// Every parameter needs a value, even one that's only in the body of an empty sum.
pub fn evaluate(expr: Expr, values: Values) -> Fraction fails EvaluationError {
  claim if is_gcd_right() and has_value(expr, :given(values)) {
    not (fails :division_by_zero or fails :fractional_exponent or fails :invalid_step)
  }

  claim if succeeds {
    has_value(expr, :given(values)) and result.value() == meaning(expr, :given(values))
  }

  require_values(expr.parameters(), values)
  var scope = copy values
  value_of(expr, edit scope)
}

pub fn require_values(names: [Text], values: Values) fails EvaluationError {
  if names.first_where(name => not values.has(name)) is some(name) { fail :missing_value(name) }
}

spec fn agrees(scope: Values, at: Point) -> Bool {
  every name: Text {
    if scope.get(name) is some(value) { point.value_of(name, at) == value.value() }
  }
}

spec fn are_same(a: Values, b: Values) -> Bool {
  every name: Text { a.get(name) == b.get(name) }
}

fn value_of(expr: Expr, edit scope: Values) -> Fraction fails EvaluationError {
  claim every at: Point {
    if is_gcd_right() and agrees(old scope, at) and has_value(expr, at) {
      not (fails :division_by_zero or fails :fractional_exponent or fails :invalid_step)
    }
  }

  claim if succeeds { are_same(scope, old scope) }
  claim every at: Point {
    if succeeds and agrees(old scope, at) {
      has_value(expr, at) and result.value() == meaning(expr, at)
    }
  }

  factored_value(expr, edit scope).worked_out(max_power_bits) else fail :power_too_large
}

fn factored_value(expr: Expr, edit scope: Values) -> Factored fails EvaluationError {
  claim every at: Point {
    if is_gcd_right() and agrees(old scope, at) and has_value(expr, at) {
      not (fails :division_by_zero or fails :fractional_exponent or fails :invalid_step)
    }
  }

  claim if succeeds { are_same(scope, old scope) }
  claim every at: Point {
    if succeeds and agrees(old scope, at) {
      has_value(expr, at) and result.value() == meaning(expr, at)
    }
  }

  match expr {
    :number(number) => Factored.of(number)
    :variable(name) =>
      Factored.of(Fraction.from_integer(scope.get(name) else panic("every name has a value")))
    :add(terms) => {
      var total = FactoredSum()
      for done, term in terms {
        invariant are_same(scope, old scope)
        invariant every at: Point {
          if agrees(old scope, at) {
            all_have_values(terms[..done], at) and total.value() == total_of(terms[..done], at)
          }
        }

        total.add(factored_value(term, edit scope))
      }

      total.to_factored(max_power_bits) else fail :power_too_large
    }
    :multiply(factors) => {
      var product = Factored.of(Fraction.from_int(1))
      for done, factor in factors {
        invariant are_same(scope, old scope)
        invariant every at: Point {
          if agrees(old scope, at) {
            all_have_values(factors[..done], at)
              and product.value() == product_of(factors[..done], at)
          }
        }

        product.multiply(factored_value(factor, edit scope))
      }

      product
    }
    :power(base, exponent) =>
      power(factored_value(base, edit scope), value_of(exponent, edit scope))
    :floor(inner) => Factored.of(Fraction.from_integer(value_of(inner, edit scope).floor()))
    :ceil(inner) => Factored.of(Fraction.from_integer(value_of(inner, edit scope).ceil()))
    :mod(a, b) => {
      (dividend, divisor) = (value_of(a, edit scope), value_of(b, edit scope))
      times = dividend.mul(divisor.reciprocal() else fail :division_by_zero).floor()
      Factored.of(dividend.sub(divisor.mul(Fraction.from_integer(times))))
    }
    :min(a, b) | :max(a, b) => {
      (first, second) = (value_of(a, edit scope), value_of(b, edit scope))
      wins: Comparison = if expr is :min(_, _) { :at_most } else { :at_least }
      Factored.of(if wins.is_met(first, second) { first } else { second })
    }
    :if_at_most(low, high, body) => {
      slack = value_of(high, edit scope).sub(value_of(low, edit scope))
      if slack.is_negative() { return Factored.of(Fraction.from_int(0)) }
      factored_value(body, edit scope)
    }
    :sum(counter, low, high, body) => {
      first = value_of(low, edit scope).ceil()
      last = value_of(high, edit scope).floor()
      spec walk = Walk { first: first.value(), last: last.value(), step: 1 }
      prove every at: Point {
        sum_along(body, counter, walk, walk.count(), at)
            == sum_of(body, counter, walk.first, walk.last, at)
          and has_terms_along(body, counter, walk, walk.count(), at)
            == has_terms(body, counter, walk.first, walk.last, at)
      } by {
        steps_by_one(body, counter, walk, walk.count(), at)
      }

      Factored.of(add_up(counter, first, last, whole(1), body, edit scope))
    }
    :stepped_sum(counter, start, end, step, body) => {
      (from, to) = (value_of(start, edit scope), value_of(end, edit scope))
      size = value_of(step, edit scope)
      Factored.of(stepped_total(counter, from, to, size, body, edit scope))
    }
    :if_else(test, then, otherwise) => if answer_to(test, edit scope) {
      factored_value(then, edit scope)
    } else {
      factored_value(otherwise, edit scope)
    }
  }
}

fn answer_to(test: Test, edit scope: Values) -> Bool fails EvaluationError {
  claim every at: Point {
    if is_gcd_right() and agrees(old scope, at) and has_answer(test, at) {
      not (fails :division_by_zero or fails :fractional_exponent or fails :invalid_step)
    }
  }

  claim if succeeds { are_same(scope, old scope) }
  claim every at: Point {
    if succeeds and agrees(old scope, at) { has_answer(test, at) and result == is_true(test, at) }
  }

  match test {
    :compare(a, comparison, b) =>
      comparison.is_met(value_of(a, edit scope), value_of(b, edit scope))
    :both(a, b) => answer_to(a, edit scope) and answer_to(b, edit scope)
    :either(a, b) => answer_to(a, edit scope) or answer_to(b, edit scope)
  }
}

fn power(base: Factored, exponent: Fraction) -> Factored fails EvaluationError {
  claim if is_gcd_right() and has_power(base.value(), exponent.value()) {
    not (fails :division_by_zero or fails :fractional_exponent or fails :invalid_step)
  }

  claim if succeeds { has_power(base.value(), exponent.value()) }
  claim if succeeds {
    result.value() == base.value().power(exponent.value().floor())
  }

  times = exponent.to_integer() else fail :fractional_exponent
  base.raised(times) else fail :division_by_zero
}

fn stepped_total(
  counter: Str,
  start: Fraction,
  end: Fraction,
  step: Fraction,
  body: Expr,
  edit scope: Values,
) -> Fraction fails EvaluationError {
  spec walk = Walk.of(start.value(), end.value(), step.value())
  claim every at: Point {
    if is_gcd_right()
        and agrees(old scope, at)
        and is_step(step.value())
        and has_terms_along(body, counter, walk, walk.count(), at) {
      not (fails :division_by_zero or fails :fractional_exponent or fails :invalid_step)
    }
  }

  claim if succeeds { are_same(scope, old scope) and is_step(step.value()) }
  claim every at: Point {
    if succeeds and agrees(old scope, at) {
      adds_up_to(result, body, counter, walk, walk.count(), at)
    }
  }

  size = step.to_integer() else fail :invalid_step
  if size.is_zero() { fail :invalid_step }
  (first, last) = if size.sign() > 0 {
    (start.ceil(), end.floor())
  } else {
    (start.floor(), end.ceil())
  }

  add_up(counter, first, last, size, body, edit scope)
}

spec fn adds_up_to(
  total: Fraction,
  body: Expr,
  counter: Str,
  walk: Walk,
  count: Int,
  at: Point,
) -> Bool {
  has_terms_along(body, counter, walk, count, at)
    and total.value() == sum_along(body, counter, walk, count, at)
}

fn add_up(
  counter: Str,
  first: Integer,
  last: Integer,
  step: Integer,
  body: Expr,
  edit scope: Values,
) -> Fraction fails EvaluationError {
  proved require step.value() != 0
  spec walk = Walk { first: first.value(), last: last.value(), step: step.value() }
  claim every at: Point {
    if is_gcd_right()
        and agrees(old scope, at)
        and has_terms_along(body, counter, walk, walk.count(), at) {
      not (fails :division_by_zero or fails :fractional_exponent or fails :invalid_step)
    }
  } by {
    each_step(body, counter, walk, walk.count(), at)
  }

  claim if succeeds { are_same(scope, old scope) }
  claim every at: Point {
    if succeeds and agrees(old scope, at) {
      adds_up_to(result, body, counter, walk, walk.count(), at)
    }
  }

  var next = first, total = Fraction.from_int(0)
  spec var done = 0
  hidden = scope.swap_remove(counter)
  is_rising = step.sign() > 0
  while (if is_rising { next.compare(last) <= 0 } else { next.compare(last) >= 0 }) {
    invariant every name: Text { name == counter or scope.get(name) == (old scope).get(name) }
    invariant 0 <= done <= max(walk.count(), 0) and next.value() == walk.after(done)
    invariant every at: Point {
      if agrees(old scope, at) { adds_up_to(total, body, counter, walk, done, at) }
    }

    decreases walk.count() - done

    proof goes_on(walk, done)
    scope[counter] = next
    prove every at: Point {
      if agrees(old scope, at) { agrees(scope, at.set(counter, walk.after(done))) }
    }

    total = total.add(value_of(body, edit scope))
    next = next.add(step)
    spec done += 1
  }

  proof goes_on(walk, done)
  if hidden is some(value) { scope[counter] = value } else { _ = scope.swap_remove(counter) }
  total
}
