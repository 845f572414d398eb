// Makes random nests as they're written in code. Unless `is_wild`, their bounds and tests are index
// expressions, their steps are numbers, and their terms are polynomial or geometric.

import random { Rng }
import ./chance { one_of }
import ./fixer { Fixer }
import ./model { Check, Tree }

// The parameters are m and n. With `has_fixed`, there are fixed expressions in k and p too.
pub fn coded_nest(seed: u64, depth: Int, has_fixed: Bool = false, is_wild: Bool = false) -> Tree {
  // Each rounding multiplies a formula's length, so a deeper nest gets fewer.
  var coder = Coder { rng: random.new(seed), has_fixed, is_wild, roundings_left: 5 - depth }
  coder.sum(depth)
}

data Coder {
  rng: Rng,
  has_fixed: Bool,
  is_wild: Bool,
  roundings_left: Int,
  names: List<Text> = ["m", "n"],
}

fn Coder.nest(edit self, depth: Int) -> Tree {
  inner = if depth == 0 { @term() } else { @sum(depth) }
  match @rng.below(6) {
    0 => :if_else(@check(), inner, :number(0))
    1 => :if_else(@check(), @term(), inner)
    2 | 3 if @has_fixed => :operation(one_of(['*', '/', '/'], edit @rng), inner, @fixed())
    else => inner
  }
}

fn Coder.sum(edit self, depth: Int) -> Tree {
  (low, high) = (@index(), @index())
  size = if @may_round(3) {
    one_of([2, 3, 4, -2, -3], edit @rng)
  } else {
    one_of([1, 1, 1, -1], edit @rng)
  }

  step: Tree = if @is_wild and @rng.below(4) == 0 { @index() } else { :number(size) }

  // Now and then a counter hides another name.
  counter = if @rng.below(5) == 0 { one_of(@names, edit @rng) } else { "i{@names.size}" }
  @names.push(counter)
  body = @nest(depth - 1)
  _ = @names.pop()
  if step == :number(1) and @rng.below(4) > 0 { return :sum(counter, low, high, body) }
  if size > 0 {
    :stepped_sum(counter, low, high, step, body)
  } else {
    :stepped_sum(counter, high, low, step, body)
  }
}

fn Coder.check(edit self) -> Check {
  if @rng.below(4) == 0 {
    return :joined(@comparison(), one_of(["and", "or"], edit @rng), @check())
  }

  if @rng.below(8) == 0 {
    :joined(@check(), one_of(["and", "or"], edit @rng), @comparison())
  } else {
    @comparison()
  }
}

fn Coder.comparison(edit self) -> Check {
  symbol = one_of(["<", "<=", ">", ">=", "==", "!="], edit @rng)
  if @has_fixed and @rng.below(3) == 0 { return :compare(@fixed(), symbol, @fixed()) }
  :compare(@index(), symbol, @index(depth: 0))
}

fn Coder.term(edit self) -> Tree {
  match @rng.below(7) {
    0 => :operation('*', @index(depth: 1), @index(depth: 1))
    1 => :operation('^', :number(one_of([-1, 2, -3], edit @rng)), :floor(@index(depth: 1)))
    2 if @is_wild => :operation('/', @index(), @linear())
    3 if @is_wild => :call("mod", [@index(), @linear()])
    else => @index()
  }
}

fn Coder.index(edit self, depth: Int = 2) -> Tree {
  if depth == 0 {
    return if @rng.below(4) == 0 { :number(@rng.below(5) - 1) } else { @linear() }
  }

  inner = @index(depth - 1)
  if @rng.below(8) == 0 {
    others = List.filled_by(one_of([1, 1, 2], edit @rng), _ => @index(depth: 0))
    return :call(one_of(["min", "max"], edit @rng), others + [inner])
  }

  if @is_wild and @rng.below(12) == 0 { return :operation('*', inner, :name("m")) }
  if not @may_round(4) { return inner }

  // With 9, a period is too long to be split into remainders.
  size = Tree.number(one_of([2, 2, 3, 4, -3, 9], edit @rng))
  quotient = Tree.operation('/', inner, size)
  match @rng.below(6) {
    0 => quotient
    1 => :call("ceil", [quotient])
    2 => :operation('*', size, :floor(quotient))
    3 => :operation('-', @linear(), :floor(quotient))
    else => :call("mod", [inner, size])
  }
}

fn Coder.linear(edit self) -> Tree {
  // The innermost counter is the likeliest name.
  name = Tree.name(one_of(@names + @names.last_items(1), edit @rng))
  multiple = Tree.operation('*', :number(one_of([1, 1, 1, 1, -1, 2], edit @rng)), name)
  offset: Tree = if @rng.below(3) == 0 {
    :name(one_of(@names, edit @rng))
  } else {
    :number(@rng.below(6) - 2)
  }

  :operation('+', multiple, offset)
}

fn Coder.fixed(edit self) -> Tree {
  var fixer = Fixer { rng: random.new(u64(@rng.below(1 << 32))) }
  if @rng.below(3) > 0 { return fixer.fixed(@rng.below(2)) }
  :call(one_of(["min", "max", "mod"], edit @rng), [fixer.fixed(1), fixer.fixed(0)])
}

// Says yes once in `odds` times, until the roundings are used up.
fn Coder.may_round(edit self, odds: Int) -> Bool {
  if @roundings_left == 0 or @rng.below(odds) > 0 { return false }
  @roundings_left -= 1
  true
}
