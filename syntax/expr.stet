// The trees that callers supply, and in which formulas are written.

import big { Integer }
import ../algebra/fraction { Fraction }
import ../algebra/point { Point }
import ../algebra/ratio { exactly }
import ./comparison { Comparison }
import ./meaning {
  all_have_values, has_answer, has_power, has_terms, has_value, is_free, is_free_in_test, is_true,
  meaning, product_of, sum_of, total_of,
}
import ./print

// A difference is a sum with a term that's multiplied by -1, and a quotient is a product with a
// factor that's raised to the power -1.
pub type Expr =
  | number(Fraction)
  | variable(Text)
  | add(List<Expr>)
  | multiply(List<Expr>)
  // The base and the exponent.
  | power(Expr, Expr)
  | floor(Expr)
  | ceil(Expr)
  // mod(a, b) is a - b*floor(a/b).
  | mod(Expr, Expr)
  // With more than two arguments, these nest.
  | min(Expr, Expr)
  | max(Expr, Expr)
  // If the first is at most the second, this is the third. Otherwise it's zero.
  | if_at_most(Expr, Expr, Expr)
  // The counter, the low and high bounds, and the body. The counter takes each whole number from
  // low to high, including both. Only the body sees it, and there it hides any other of its name.
  | sum(Text, Expr, Expr, Expr)
  // The counter, its start, its end, its step and the body. A negative step counts down.
  | stepped_sum(Text, Expr, Expr, Expr, Expr)
  // The first if the test holds, and otherwise the second. Only the chosen one needs a value.
  | if_else(Test, Expr, Expr)

// The second of two tests is only tried if the first leaves the answer open.
pub type Test = compare(Expr, Comparison, Expr) | both(Test, Test) | either(Test, Test)

Expr is Shown {
  fn text(self) -> Text { print.text_of(self) }
}

pub fn Expr.from_int(n: Int) -> Expr {
  claim every point: Point { has_value(result, point) }
  claim every point: Point { meaning(result, point) == exactly(n) }

  :number(Fraction.from_int(n))
}

pub fn Expr.from_integer(take n: Integer) -> Expr {
  claim every point: Point { has_value(result, point) }
  claim every point: Point { meaning(result, point) == exactly((old n).value()) }

  :number(Fraction.from_integer(n))
}

// The sum of some terms, without a node for it unless there are several.
pub fn Expr.total(take terms: List<Expr>) -> Expr {
  claim every point: Point {
    if all_have_values(old terms, point) { has_value(result, point) }
  }

  claim every point: Point { meaning(result, point) == total_of(old terms, point) }

  if terms.size > 1 { :add(terms) } else { terms.pop() else Expr.from_int(0) }
}

// The product of some factors, without a node for it unless there are several.
pub fn Expr.product(take factors: List<Expr>) -> Expr {
  claim every point: Point {
    if all_have_values(old factors, point) { has_value(result, point) }
  }

  claim every point: Point { meaning(result, point) == product_of(old factors, point) }

  if factors.size > 1 { :multiply(factors) } else { factors.pop() else Expr.from_int(1) }
}

pub fn Expr.times(take self, take other: Expr) -> Expr {
  claim every point: Point {
    if has_value(old self, point) and has_value(old other, point) { has_value(result, point) }
  }

  claim every point: Point {
    meaning(result, point) == meaning(old self, point).times(meaning(old other, point))
  } by {
    unfold product_of([old self, old other], point) 3
  }

  :multiply([self, other])
}

pub fn Expr.to_the(take self, take exponent: Expr) -> Expr {
  claim every point: Point {
    if has_value(old self, point)
        and has_value(old exponent, point)
        and has_power(meaning(old self, point), meaning(old exponent, point)) {
      has_value(result, point)
    }
  }

  claim every point: Point {
    meaning(result, point) == meaning(old self, point).power(meaning(old exponent, point).floor())
  }

  :power(self, exponent)
}

// The body where `low` is at most `high`, and zero elsewhere.
pub fn Expr.only_if(take low: Expr, take high: Expr, take body: Expr) -> Expr {
  claim every point: Point {
    if has_value(old low, point)
        and has_value(old high, point)
        and (has_value(old body, point)
          or not meaning(old low, point).is_at_most(meaning(old high, point))) {
      has_value(result, point)
    }
  }

  claim every point: Point {
    holds = meaning(old low, point).is_at_most(meaning(old high, point))
    meaning(result, point) == if holds { meaning(old body, point) } else { exactly(0) }
  }

  :if_at_most(low, high, body)
}

// An `if_else`, or an `if_at_most` if that says the same.
pub fn Expr.choice(take test: Test, take then: Expr, take otherwise: Expr) -> Expr {
  claim every point: Point {
    chosen = if is_true(old test, point) { old then } else { old otherwise }
    has_value(result, point) == (has_answer(old test, point) and has_value(chosen, point))
      and meaning(result, point) == meaning(chosen, point)
  }

  if test is :compare(low, :at_most, high) and otherwise.is_zero() {
    return :if_at_most(low, high, then)
  }

  :if_else(test, then, otherwise)
}

// Whether it's the number 0, as written.
pub fn Expr.is_zero(self) -> Bool { self is :number(number) and number.is_zero() }

pub fn Test.opposite(self) -> Test {
  claim every point: Point {
    has_answer(result, point) == has_answer(self, point)
      and is_true(result, point) == not is_true(self, point)
  }

  match self {
    :compare(a, comparison, b) => :compare(a, comparison.opposite(), b)
    :both(a, b) => :either(a.opposite(), b.opposite())
    :either(a, b) => :both(a.opposite(), b.opposite())
  }
}

pub fn Expr.summed(counter: Str, take low: Expr, take high: Expr, take body: Expr) -> Expr {
  claim every point: Point {
    if has_value(old low, point)
        and has_value(old high, point)
        and has_terms(
          old body,
          counter,
          -meaning(old low, point).neg().floor(),
          meaning(old high, point).floor(),
          point,
        ) {
      has_value(result, point)
    }
  }

  claim every point: Point {
    (first, last) = (-meaning(old low, point).neg().floor(), meaning(old high, point).floor())
    meaning(result, point) == sum_of(old body, counter, first, last, point)
  }

  :sum(counter, low, high, body)
}

pub fn Expr.rounded_down(take self) -> Expr {
  claim every point: Point {
    if has_value(old self, point) { has_value(result, point) }
  }

  claim every point: Point {
    meaning(result, point) == exactly(meaning(old self, point).floor())
  }

  :floor(self)
}

pub fn Expr.negated(take self) -> Expr {
  claim every point: Point {
    if has_value(old self, point) { has_value(result, point) }
  }

  claim every point: Point { meaning(result, point) == meaning(old self, point).neg() }

  Expr.from_int(-1).times(self)
}

pub fn Expr.reciprocal(take self) -> Expr {
  claim every point: Point {
    if has_value(old self, point) and meaning(old self, point) != exactly(0) {
      has_value(result, point)
    }
  }

  claim every point: Point { meaning(result, point) == meaning(old self, point).power(-1) }

  @to_the(Expr.from_int(-1))
}

// Calls `visit` on each node directly below this one, from left to right.
pub fn Expr.each_child(self, visit: fn(Expr)) {
  match self {
    :number(_) | :variable(_) => {}
    :add(items) | :multiply(items) => for item in items { visit(item) }
    :floor(inner) | :ceil(inner) => visit(inner)
    :power(a, b) | :mod(a, b) | :min(a, b) | :max(a, b) => {
      visit(a)
      visit(b)
    }
    :if_at_most(low, high, body) | :sum(_, low, high, body) => {
      visit(low)
      visit(high)
      visit(body)
    }
    :stepped_sum(_, start, end, step, body) => {
      visit(start)
      visit(end)
      visit(step)
      visit(body)
    }
    :if_else(test, then, otherwise) => {
      test.each_side(visit)
      visit(then)
      visit(otherwise)
    }
  }
}

// Calls `visit` on each side of each comparison, from left to right.
pub fn Test.each_side(self, visit: fn(Expr)) {
  match self {
    :compare(a, _, b) => {
      visit(a)
      visit(b)
    }
    :both(a, b) | :either(a, b) => {
      a.each_side(visit)
      b.each_side(visit)
    }
  }
}

// Returns none unless it's a sum, with or without a step.
pub fn Expr.counter(self) -> Str? {
  if self is :sum(counter, _, _, _) | :stepped_sum(counter, _, _, _, _) { counter } else { none }
}

// Whether the name is one of the parameters.
pub fn Expr.mentions(self, name: Str) -> Bool {
  claim result == is_free(name, self)

  match self {
    :number(_) => false
    :variable(own) => own == name
    :add(items) | :multiply(items) => {
      for item in items {
        if item.mentions(name) { return true }
      }

      false
    }
    :power(a, b) | :mod(a, b) | :min(a, b) | :max(a, b) => a.mentions(name) or b.mentions(name)
    :floor(inner) | :ceil(inner) => inner.mentions(name)
    :if_at_most(low, high, body) => low.mentions(name) or high.mentions(name) or body.mentions(name)
    :sum(counter, low, high, body) =>
      low.mentions(name) or high.mentions(name) or (counter != name and body.mentions(name))
    :stepped_sum(counter, start, end, step, body) => start.mentions(name)
      or end.mentions(name)
      or step.mentions(name)
      or (counter != name and body.mentions(name))
    :if_else(test, a, b) => test.mentions(name) or a.mentions(name) or b.mentions(name)
  }
}

pub fn Test.mentions(self, name: Str) -> Bool {
  claim result == is_free_in_test(name, self)

  match self {
    :compare(a, _, b) => a.mentions(name) or b.mentions(name)
    :both(a, b) | :either(a, b) => a.mentions(name) or b.mentions(name)
  }
}

// The names that aren't the counter of a sum around them, in alphabetical order.
pub fn Expr.parameters(self) -> List<Text> {
  var names = Set<Text>(), counters = List<Text>()
  @add_parameters(edit counters, edit names)
  names.keys().sorted()
}

fn Expr.add_parameters(self, edit counters: List<Text>, edit names: Set<Text>) {
  match self {
    :variable(name) => if not counters.has(name) { names.add(name) }
    :sum(counter, low, high, body) | :stepped_sum(counter, low, high, _, body) => {
      if self is :stepped_sum(_, _, _, step, _) { step.add_parameters(edit counters, edit names) }
      low.add_parameters(edit counters, edit names)
      high.add_parameters(edit counters, edit names)
      counters.push(counter)
      body.add_parameters(edit counters, edit names)
      _ = counters.pop()
    }
    else => @each_child(child => child.add_parameters(edit counters, edit names))
  }
}
