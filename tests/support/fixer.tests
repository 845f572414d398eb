// Puts fixed expressions into trees. They're in k and p, and the trees' parameters are m and n.

import random { Rng }
import ./chance { one_of }
import ./model { Tree }
import ./sampler { Sampler }

pub data Fixer { rng: Rng }

// It may be zero, or have no value.
pub fn Fixer.fixed(edit self, depth: Int) -> Tree {
  if depth == 0 {
    return :name(if @rng.below(2) == 0 { "k" } else { "p" })
  }

  (a, b) = (@fixed(@rng.below(depth)), @fixed(@rng.below(depth)))
  match @rng.below(8) {
    0 => :operation('-', a, :number(1))
    1 => :floor(:operation('/', a, b))
    2 => :if_at_most(a, b, @fixed(depth - 1))
    3 => :operation('^', :number(@rng.below(3)), a)
    else => :operation(one_of(['+', '*', '/', '^'], edit @rng), a, b)
  }
}

fn Fixer.scaled(edit self, take term: Tree) -> Tree {
  :operation(if @rng.below(3) == 0 { '*' } else { '/' }, term, @fixed(@rng.below(3)))
}

fn Fixer.now_and_then_guarded(edit self, take term: Tree) -> Tree {
  if @rng.below(4) == 0 { :if_at_most(@fixed(@rng.below(3)), @fixed(1), term) } else { term }
}

// Changes some of the terms, at any depth. Half of the ranges get rounded at both ends, since it
// takes more than a linear condition to tell whether those are empty.
fn Fixer.changed(edit self, tree: Tree) -> Tree {
  inner: Tree = match tree {
    :operation(sign, a, b) if sign is '+' | '*' => :operation(sign, @changed(a), @changed(b))
    :operation('^', a, b) => :operation('^', a, @now_and_then_guarded(b))
    :floor(a) => :floor(@now_and_then_guarded(a))
    :if_at_most(a, b, body) => :if_at_most(a, @now_and_then_guarded(b), @changed(body))
    :sum(counter, a, b, body) if @rng.below(2) == 0 =>
      :sum(counter, :operation('/', a, :number(3)), :operation('/', b, :number(2)), @changed(body))
    :sum(counter, a, b, body) => :sum(counter, a, @now_and_then_guarded(b), @changed(body))
    else => tree
  }

  @now_and_then_guarded(if @rng.below(3) == 0 { @scaled(inner) } else { inner })
}

// A product of fixed and geometric factors, in any order and grouping.
pub fn Fixer.divisor(edit self, depth: Int) -> Tree {
  if depth == 0 {
    if @rng.below(2) == 0 {
      return :operation('+', @fixed(@rng.below(2)), :number(@rng.below(3)))
    }

    exponent = Tree.operation('+', :name(if @rng.below(2) == 0 { "i" } else { "j" }), :name("k"))
    return :operation('^', :number(one_of([-2, 2, 3], edit @rng)), exponent)
  }

  first = @divisor(depth - 1)
  match @rng.below(6) {
    0 => :operation('^', first, :number(one_of([-2, -1, 2], edit @rng)))
    1 => :operation('/', @divisor(@rng.below(depth)), first)
    2 | 3 => :operation('*', @divisor(@rng.below(depth)), first)
    else => :operation('*', first, @divisor(@rng.below(depth)))
  }
}

// A random nest, with fixed factors, divisors and guards in it.
pub fn changed_nest(seed: u64, depth: Int, is_wild: Bool = false) -> Tree {
  var sampler = Sampler { rng: random.new(seed), is_wild }
  tree = sampler.nest(depth)
  var fixer = Fixer { rng: sampler.rng }
  fixer.changed(tree)
}
