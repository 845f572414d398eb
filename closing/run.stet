// One run of a sum's loop, and what it adds up, for claims. None of this runs.

import ../algebra/monomial { Monomial }
import ../algebra/point { Point }
import ../algebra/ratio { Ratio, exactly }
import ../algebra/series { all_zero, series }
import ../regions/constraint { Constraint, all_hold }
import ../regions/pieces { Piece, all_defined, sum_at }
import ../syntax/expr { Expr }
import ../syntax/meaning { meaning, sum_of }

// The counter takes each number above `before`, up to `last`. The other names are as at `outer`.
pub spec data Run { counter: Text, before: Int, last: Int, outer: Point }

pub spec fn Run.of(counter: Str, first: Int, last: Int, outer: Point) -> Run {
  Run { counter, before: first - 1, last: max(last, first - 1), outer }
}

// The run between two bounds, which needn't be whole numbers.
pub spec fn Run.between(counter: Str, low: Ratio, high: Ratio, outer: Point) -> Run {
  Run.of(counter, -low.neg().floor(), high.floor(), outer)
}

pub spec fn Run.inner(self, i: Int) -> Point { @outer.set(@counter, i) }

pub spec fn Run.total(self, pieces: [Piece]) -> Ratio {
  series(@before, @last, i => sum_at(pieces, @inner(i)))
}

pub spec fn Run.is_defined(self, pieces: [Piece]) -> Bool {
  every i in @before + 1..=@last { all_defined(pieces, @inner(i)) }
}

pub spec fn Run.term(self, constraints: [Constraint], monomial: Monomial, i: Int) -> Ratio {
  if all_hold(constraints, @inner(i)) { monomial.at(@inner(i)) } else { exactly(0) }
}

// The total of a monomial, over the steps at which some constraints hold.
pub spec fn Run.total_where(self, constraints: [Constraint], monomial: Monomial) -> Ratio {
  series(@before, @last, i => @term(constraints, monomial, i))
}

pub proof fn no_pieces(run: Run, pieces: [Piece]) {
  claim if pieces.size == 0 or run.last == run.before { run.total(pieces) == exactly(0) }

  if pieces.size == 0 {
    all_zero(run.before, run.last, i => sum_at(pieces, run.inner(i)))
  }
}

// A run adds up to the same as a sum whose body has the pieces' value at each step.
pub proof fn is_sum_of(run: Run, pieces: [Piece], body: Expr) {
  require run.before <= run.last
  require every i in run.before + 1..=run.last {
    meaning(body, run.inner(i)) == sum_at(pieces, run.inner(i))
  }

  claim sum_of(body, run.counter, run.before + 1, run.last, run.outer) == run.total(pieces)

  is_sum_up_to(run, pieces, body, run.last)
}

proof fn is_sum_up_to(run: Run, pieces: [Piece], body: Expr, last: Int) {
  require run.before <= last
  require every i in run.before + 1..=last {
    meaning(body, run.inner(i)) == sum_at(pieces, run.inner(i))
  }

  decreases last - run.before
  claim sum_of(body, run.counter, run.before + 1, last, run.outer)
    == series(run.before, last, i => sum_at(pieces, run.inner(i)))

  if last > run.before { is_sum_up_to(run, pieces, body, last - 1) }
}
