// Rewrites a tree from the inside out, as a piecewise value.
//
// One rule keeps a formula from failing where its sum doesn't, say by dividing by zero: a piece
// only holds where the original tree would have worked out every atom in it.

part both_ways, chains, choice, clipping, extremes, steps
part proofs/closer, proofs/clipping, proofs/extremes, proofs/steps

import big { Integer }
import ../algebra/affine { floor_of, floor_terms, mod_terms }
import ../algebra/fraction { Fraction }
import ../algebra/index { Index }
import ../algebra/limits { Limits }
import ../algebra/monomial { Atom, Factor, Monomial }
import ../algebra/point { Point, value_of }
import ../algebra/powers { raise, raise_divisor }
import ../algebra/ratio { Ratio, exactly }
import ../algebra/series { all_zero, narrows }
import ../algebra/substitution { is_moved }
import ../algebra/summation { Obstacle }
import ../algebra/terms { Terms, total_at }
import ../regions/cases { cases_of, count_holding }
import ../regions/constraint { all_hold }
import ../regions/pieces { Piece, Piecewise, sum_at }
import ../syntax/comparison { Comparison }
import ../syntax/expr { Expr, Test }
import ../syntax/extreme {
  Extreme, adds_to_both, arguments, compares_with_both, rounds_both, scales_both,
}
import ../syntax/meaning {
  all_have_values, each_term, is_free, same_meaning, steps_by_one, take_out_expr, has_answer,
  has_power, has_terms, has_terms_along, sum_along, has_value, is_true, meaning, product_of, sum_of,
  total_of,
}
import ../syntax/parts {
  count_nodes, depth_of_guards, each_sum, has_extreme, has_part, has_rounding,
}
import ../syntax/replacing { is_replaced, is_same, other_name, replaced }
import ../syntax/shape { is_index, shape_of }
import ../syntax/walk { Walk, is_step }
import ./branches { Branches, is_choice }
import ./counters { Counters }
import ./leaving { bound_obstacle, listed }
import ./merging { with_tallies_merged }
import ./one_sum { close_sum }
import ./order { Order }
import ./run { Run, is_sum_of }
import ./threshold { Threshold }

// `obstacles` says why each sum that has been left in place couldn't be closed.
pub data Closer {
  limits: Limits,
  obstacles: Map<Expr, Obstacle> = Map(),
  counters: Counters = Counters {},
  // This is set while a part of a formula is being closed again.
  keeps_sums: Bool = false,
}

pub fn Closer.close(edit self, expr: Expr) -> Piecewise {
  claim every point: Point { stands_for(result, expr, point) }

  match expr {
    :number(number) => Piecewise.everywhere(Terms.constant(number))
    :variable(name) => Piecewise.everywhere(Terms.of_atom(:variable(name)))
    :add(terms) => @close_total(terms)
    :multiply(factors) => @close_product(factors)
    :power(base, exponent) => @by_cases(@close(base), @close(exponent), :raise)
    :floor(inner) => rounded_down(@close(inner))
    :ceil(inner) => negated(rounded_down(negated(@close(inner))))
    :mod(a, b) => @by_cases(@close(a), @close(b), :mod)
    :min(_, _) => @close_extreme(expr, :min)
    :max(_, _) => @close_extreme(expr, :max)
    :if_at_most(low, high, body) =>
      @close_if(:compare(low, :at_most, high), Branches { then: @close(body) })
    :if_else(test, then, otherwise) =>
      @close_if(test, Branches { then: @close(then), otherwise: @close(otherwise) })
    :sum(_, _, _, _) | :stepped_sum(_, _, _, _, _) if @keeps_sums => {
      atom = Atom.of_expr(expr, @obstacles.get(expr) is some(:over_limit))
      Piecewise.everywhere(Terms.of_atom(atom))
    }
    :sum(counter, low, high, body) => {
      closed = @close_body(counter, body)
      proof sums_body(counter, low, high, body, closed)
      @sum_over(counter, low, high, closed)
    }
    :stepped_sum(counter, start, end, step, body) =>
      @close_stepped(start, step, Loop { counter, end, body })
  }
}

fn Closer.close_body(edit self, counter: Str, body: Expr) -> Piecewise {
  claim every point: Point { stands_for(result, body, point) }

  @counters.names.push(counter)
  closed = @unstuck(@close(body))
  _ = @counters.names.pop()
  closed
}

// Sums a body that has been closed already.
fn Closer.sum_over(edit self, counter: Str, low: Expr, high: Expr, body: Piecewise) -> Piecewise {
  claim every point: Point { is_sum_over(result, counter, low, high, body, point) }

  @close_clipped(counter, low, high, body)
    else @by_cases(@close(low), @close(high), :sum(counter, body))
}

// Whether the pieces have the expression's value, if it has one.
pub spec fn stands_for(piecewise: Piecewise, expr: Expr, point: Point) -> Bool {
  not has_value(expr, point) or piecewise.equals(meaning(expr, point), point)
}

fn Closer.close_total(edit self, terms: [Expr]) -> Piecewise {
  claim every point: Point {
    if all_have_values(terms, point) { result.equals(total_of(terms, point), point) }
  }

  var total = Piecewise {}
  for term in terms { total.add_where([], @close(term)) }

  total
}

fn Closer.close_product(edit self, factors: [Expr]) -> Piecewise {
  claim every point: Point {
    if all_have_values(factors, point) { result.equals(product_of(factors, point), point) }
  }

  var product = Piecewise.everywhere(Terms.one())
  for factor in factors { product = product.mul(@close(factor)) }

  product
}

// Such a part is no obstacle to a sum, and taking it apart would only make it longer.
fn Closer.is_fixed_and_nonlinear(self, expr: Expr) -> Bool {
  not @counters.are_in(expr) and shape_of(expr) is :no_sum
}

// What to do with two operands, such as the sides of a comparison or the bounds of a sum. None of
// these distributes over pieces.
type Operation =
  | raise
  | mod
  // The sides of an `if`'s comparison.
  | compare(Comparison, Branches)
  // Where a joined test holds, and where it doesn't.
  | rejoin(Branches)
  // The two arguments of a min or a max.
  | extreme(Extreme)
  // An argument of a min or a max, and a rival that it has to beat.
  | contest(Comparison, Branches)
  // A sum's bounds.
  | sum(Text, Piecewise)
  // A sum's start and its step.
  | step(Loop)

// Applies an operation to each case of its two operands.
fn Closer.by_cases(
  edit self,
  first: Piecewise,
  second: Piecewise,
  operation: Operation,
) -> Piecewise {
  spec wanted = Wanted { first, second, operation }
  claim every point: Point {
    if wanted.is_defined(point) { result.equals(wanted.at(point), point) }
  }

  var combined = Piecewise {}
  (lefts, rights) = (cases_of(first.pieces), cases_of(second.pieces))
  for row, left in lefts {
    // Exactly one pair of cases holds, so the answer is added once, when that pair is reached.
    invariant every point: Point {
      if wanted.is_defined(point) {
        combined.equals(wanted.if_found(count_holding(lefts[..row], point) > 0, point), point)
      }
    }

    for column, right in rights {
      invariant every point: Point {
        is_found = count_holding(lefts[..row], point) > 0
          or (all_hold(left.constraints, point) and count_holding(rights[..column], point) > 0)
        if wanted.is_defined(point) { combined.equals(wanted.if_found(is_found, point), point) }
      }

      proof only_one(rights, column)

      combined.add_where(
        copy left.constraints + right.constraints,
        @apply(operation, left.value, right.value),
      )
    }
  }

  combined
}

fn Closer.apply(edit self, operation: Operation, a: Terms, b: Terms) -> Piecewise {
  claim every point: Point { operation.gives(result, a, b, point) }

  if operation is :compare(_, _) | :contest(_, _) | :sum(_, _) | :step(_)
      and @apply_both_ways(operation, a, b) is some(applied) {
    return applied
  }

  match operation {
    :raise => raised(a, b, @counters, @limits)
    :mod => Piecewise.everywhere(mod_terms(a, b))
    :compare(comparison, branches) => close_comparison(a, comparison, b, branches, @counters)
    :rejoin(branches) => rejoined(a, b, branches, @counters)
    :extreme(extreme) => @close_pair(a, b, extreme)
    :contest(comparison, branches) => settle_contest(a, comparison, b, branches, @counters)
    :step(rest) => @count_steps(a, b, rest)
    :sum(counter, body) => with_tallies_merged(
      close_sum(counter, a, b, body, @counters, @limits, edit @obstacles),
      @counters,
    )
  }
}

fn raised(base: Terms, exponent: Terms, counters: Counters, limits: Limits) -> Piecewise {
  claim every point: Point {
    (x, y) = (base.at(point), exponent.at(point))
    if base.is_defined(point) and exponent.is_defined(point) and has_power(x, y) {
      result.equals(x.power(y.floor()), point)
    }
  } by {
    if exponent.at(point).floor() > 0 { ratio.power_of_zero(exponent.at(point).floor()) }
  }

  if base.coefficients.size > 1 and exponent.to_constant() is some(times) and times.is_negative() {
    return Piecewise.everywhere(raise_divisor(base, exponent, counters.names, limits))
  }

  is_ratio_zero =
    base.is_zero() and exponent.to_constant() is none and floor_of(exponent) is not none
  if not is_ratio_zero { return Piecewise.everywhere(raise(base, exponent, limits)) }

  // A ratio of 0 has no reciprocal, so it's handled by cases: 0^e is 1 where e is 0.
  one = Piecewise.everywhere(Terms.one())
  close_comparison(exponent, :equal, Terms.zero(), Branches { then: one }, counters)
}

fn negated(piecewise: Piecewise) -> Piecewise {
  claim every point: Point {
    if piecewise.is_defined(point) { result.equals(piecewise.at(point).neg(), point) }
  }

  piecewise.mul(Piecewise.everywhere(Terms.constant(Fraction.from_int(-1))))
}

fn rounded_down(piecewise: Piecewise) -> Piecewise {
  claim every point: Point {
    if piecewise.is_defined(point) { result.equals(exactly(piecewise.at(point).floor()), point) }
  }

  var rounded = Piecewise {}
  cases = cases_of(piecewise.pieces)
  for done, case in cases {
    invariant every point: Point {
      wanted = if count_holding(cases[..done], point) > 0 { piecewise.at(point).floor() } else { 0 }
      if piecewise.is_defined(point) { rounded.equals(exactly(wanted), point) }
    }

    rounded.add_piece(case.constraints, floor_terms(case.value))
  }

  rounded
}
