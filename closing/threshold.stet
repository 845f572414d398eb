// A *threshold* is a test that has no counter in it and isn't linear, such as n*m >= 4096. It
// can't be a case's condition, so it becomes a factor. For example, if(n*m >= 4096, i/k) becomes
// i*if(n*m >= 4096, 1/k).

import ../algebra/fraction { Fraction }
import ../algebra/monomial { Monomial }
import ../algebra/point { Point }
import ../algebra/ratio { Ratio, exactly }
import ../algebra/tally { Tally }
import ../algebra/terms { Terms, total_at }
import ../regions/pieces { Piecewise, sum_at }
import ../syntax/expr { Expr, Test }
import ../syntax/meaning {
  all_have_values, has_answer, has_value, is_true, meaning, product_of, total_of,
}
import ./counters { Counters }

pub data Threshold { test: Test }

pub spec fn Threshold.is_defined(self, point: Point) -> Bool { has_answer(@test, point) }

pub spec fn Threshold.is_met(self, point: Point) -> Bool { is_true(@test, point) }

pub spec fn Threshold.applied(self, value: Ratio, point: Point) -> Ratio {
  if @is_met(point) { value } else { exactly(0) }
}

// Returns none if the test has a counter in it.
pub fn Threshold.of(test: Test, counters: Counters) -> Threshold? {
  if counters.are_in_test(test) { none } else { Threshold { test } }
}

// The body where the threshold is met, and zero elsewhere.
pub fn Threshold.around(self, body: Piecewise) -> Piecewise {
  claim every point: Point {
    if @is_defined(point) and (not @is_met(point) or body.is_defined(point)) {
      result.equals(@applied(body.at(point), point), point)
    }
  }

  var guarded = Piecewise {}
  for done, piece in body.pieces {
    invariant every point: Point {
      if @is_defined(point) and (not @is_met(point) or body.is_defined(point)) {
        guarded.equals(@applied(sum_at(body.pieces[..done], point), point), point)
      }
    }

    guarded.add_piece(piece.constraints, @around_terms(piece.value))
  }

  guarded
}

fn Threshold.around_terms(self, terms: Terms) -> Terms {
  claim every point: Point {
    if @is_defined(point) and (not @is_met(point) or terms.is_defined(point)) {
      result.equals(@applied(terms.at(point), point), point)
    }
  }

  var guarded = Terms.zero()
  entries = terms.coefficients.entry_list()
  for done, entry in entries {
    invariant every point: Point {
      if @is_defined(point) and (not @is_met(point) or terms.is_defined(point)) {
        guarded.equals(@applied(total_at(entries[..done], point), point), point)
      }
    }

    guarded.add_all(@around_term(entry.key, entry.value))
  }

  guarded
}

// Only the factors that may have no value have to stay behind the guard.
fn Threshold.around_term(self, monomial: Monomial, coefficient: Fraction) -> Terms {
  claim every point: Point {
    if @is_defined(point) and (not @is_met(point) or monomial.is_defined(point)) {
      result.equals(@applied(coefficient.value().times(monomial.at(point)), point), point)
    }
  }

  (summable, rest) = monomial.partition(factor => factor.always_has_value() or factor.is_tally())
  prove every point: Point {
    coefficient.value().times(summable.at(point)).times(rest.at(point))
      == coefficient.value().times(monomial.at(point))
  }

  guard = Terms.of_monomial(rest.only_if(@test))
  if summable.always_has_value() { return Terms.single(summable, coefficient).mul(guard) }
  tally = Tally.of(summable, coefficient).only_if(@test).to_terms()
  if rest.is_one() { tally } else { tally.mul(guard) }
}

// Returns a threshold that's tested whenever the expression is worked out.
pub fn Threshold.first_in(expr: Expr, counters: Counters) -> Threshold? {
  claim every point: Point {
    if result is some(threshold) and has_value(expr, point) { threshold.is_defined(point) }
  }

  match expr {
    :number(_) | :variable(_) | :sum(_, _, _, _) | :stepped_sum(_, _, _, _, _) => none
    :add(items) | :multiply(items) => {
      for item in items {
        if Threshold.first_in(item, counters) is some(threshold) { return threshold }
      }

      none
    }
    :power(a, b) | :mod(a, b) | :min(a, b) | :max(a, b) =>
      Threshold.first_in(a, counters) else Threshold.first_in(b, counters)
    :floor(inner) | :ceil(inner) => Threshold.first_in(inner, counters)
    :if_at_most(low, high, _) => Threshold.of(:compare(low, :at_most, high), counters)
    :if_else(test, _, _) => Threshold.of(test, counters)
  }
}

// What the expression comes to where the threshold is met, or else where it isn't.
// allow(may-not-terminate): each call is on a part of the expression, or on a number.
pub fn Threshold.settled_in(self, expr: Expr, is_met: Bool) -> Expr {
  claim every point: Point {
    if @is_met(point) == is_met and has_value(expr, point) {
      has_value(result, point) and meaning(result, point) == meaning(expr, point)
    }
  }

  match expr {
    // In a sum's body, the same names might mean something else.
    :number(_) | :variable(_) | :sum(_, _, _, _) | :stepped_sum(_, _, _, _, _) => expr
    :add(terms) => :add(@settled_in_all(terms, is_met))
    :multiply(factors) => :multiply(@settled_in_all(factors, is_met))
    :power(base, exponent) => :power(@settled_in(base, is_met), @settled_in(exponent, is_met))
    :floor(inner) => :floor(@settled_in(inner, is_met))
    :ceil(inner) => :ceil(@settled_in(inner, is_met))
    :mod(a, b) => :mod(@settled_in(a, is_met), @settled_in(b, is_met))
    :min(a, b) => :min(@settled_in(a, is_met), @settled_in(b, is_met))
    :max(a, b) => :max(@settled_in(a, is_met), @settled_in(b, is_met))
    :if_at_most(low, high, body) =>
      @settled_choice(:compare(low, :at_most, high), body, Expr.from_int(0), is_met)
    :if_else(test, then, otherwise) => @settled_choice(test, then, otherwise, is_met)
  }
}

fn Threshold.settled_choice(self, test: Test, then: Expr, otherwise: Expr, is_met: Bool) -> Expr {
  claim every point: Point {
    chosen = if is_true(test, point) { then } else { otherwise }
    if @is_met(point) == is_met and has_answer(test, point) and has_value(chosen, point) {
      has_value(result, point) and meaning(result, point) == meaning(chosen, point)
    }
  }

  if test == @test {
    return @settled_in(if is_met { then } else { otherwise }, is_met)
  }

  if test == @test.opposite() {
    return @settled_in(if is_met { otherwise } else { then }, is_met)
  }

  Expr.choice(test, @settled_in(then, is_met), @settled_in(otherwise, is_met))
}

fn Threshold.settled_in_all(self, items: [Expr], is_met: Bool) -> List<Expr> {
  claim every point: Point {
    if @is_met(point) == is_met and all_have_values(items, point) {
      come_to_same(result, items, point)
    }
  }

  var settled = List<Expr>()
  for item in items { settled.push(@settled_in(item, is_met)) }

  settled
}

spec fn come_to_same(a: [Expr], b: [Expr], point: Point) -> Bool {
  all_have_values(a, point)
    and total_of(a, point) == total_of(b, point)
    and product_of(a, point) == product_of(b, point)
}
