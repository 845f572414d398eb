// Makes random nests with unit steps. Unless `is_wild`, their bounds and guards are linear and
// their terms are polynomial or geometric.

import random { Rng }
import ./chance { one_of }
import ./model { Tree }

// The parameters are m and n.
pub fn sampled_nest(seed: u64, depth: Int, is_wild: Bool = false) -> Tree {
  var sampler = Sampler { rng: random.new(seed), is_wild }
  sampler.nest(depth)
}

pub data Sampler {
  rng: Rng,
  is_wild: Bool,
  // The parameters, and then the counters that are in scope.
  names: List<Text> = ["m", "n"],
  parameter_count: Size = 2,
  // If this is set, it's also used as a divisor, a coefficient and an offset, as in a tiled loop.
  tile: Int? = none,
  ratios: List<Int> = [-2, -1, 1, 2, 3],
  max_ratio_divisor: Int = 2,
}

pub fn Sampler.nest(edit self, depth: Int) -> Tree {
  if @rng.below(5) == 0 { return @guarded(@nest(depth)) }
  if depth == 0 { return @term() }
  match @rng.below(10) {
    0 => :operation('+', @sum(depth), @nest(depth - 1))
    1 => :operation('*', @term(), @sum(depth))
    2 if @is_wild => :if_at_most(@bound(), @bound(), @sum(depth))
    3 if @is_wild => :operation(one_of(['-', '*', '/'], edit @rng), @sum(depth), @sum(1))
    else => @sum(depth)
  }
}

// At most one side of the guard is rounded, or it wouldn't be linear.
fn Sampler.guarded(edit self, take body: Tree) -> Tree {
  (plain, other) = (@linear(), @bound())
  if @rng.below(2) == 0 { :if_at_most(plain, other, body) } else { :if_at_most(other, plain, body) }
}

fn Sampler.sum(edit self, depth: Int) -> Tree {
  low = if @rng.below(3) == 0 { @number(-1, 1) } else { @bound() }
  high = @bound()

  // Now and then a counter hides another name.
  counter = if @rng.below(6) == 0 { one_of(@names, edit @rng) } else { "i{@names.size}" }
  @names.push(counter)
  body = @nest(depth - 1)
  _ = @names.pop()
  :sum(counter, low, high, body)
}

fn Sampler.bound(edit self) -> Tree {
  match @rng.below(12) {
    0 => :operation('/', @linear(), @or_tile(@number(2, 3)))
    1 => :floor(:operation('/', @linear(), @or_tile(@number(2, 3))))
    2 if @is_wild => :operation('*', @name(), :name("m"))
    3 if @is_wild => :sum("k", @number(0, 1), @name(), :number(1))
    else => @linear()
  }
}

fn Sampler.linear(edit self) -> Tree {
  var tree = @number(-2, 3)
  if @tile is some(tile) {
    tree = :operation('+', tree, :number(tile * one_of([-1, 0, 0, 1, 2], edit @rng)))
  }

  for _ in 0..=@rng.below(2) {
    coefficient = @or_tile(:number(one_of([1, 1, 1, 1, -1, -1, 2, -2, 3], edit @rng)))
    tree = :operation('+', tree, :operation('*', coefficient, @name()))
  }

  tree
}

fn Sampler.term(edit self) -> Tree {
  match @rng.below(12) {
    0 | 1 => :operation('^', @linear(), @number(0, 3))
    2 | 3 => :operation(
      '^',
      :operation('/', :number(one_of(@ratios, edit @rng)), @number(1, @max_ratio_divisor)),
      @exponent(),
    )
    4 | 5 => :operation(one_of(['+', '*'], edit @rng), @term(), @term())
    6 => :floor(:operation('/', @linear(), @or_tile(@number(2, 4))))
    7 | 8 if @is_wild => :operation('/', @term(), one_of([@name(), @linear()], edit @rng))
    9 if @is_wild => :operation('^', one_of([@name(), @number(-1, 1)], edit @rng), @bound())
    else => one_of([@name(), @number(1, 3)], edit @rng)
  }
}

// Linear in the counters. The rest of it needn't be, so it may have a product of two parameters.
fn Sampler.exponent(edit self) -> Tree {
  (counters, a, b) = (@names[@parameter_count..], @names[0], @names[@parameter_count - 1])
  if counters.has(a) or counters.has(b) or @rng.below(3) > 0 { return @linear() }
  product = Tree.operation('*', :name(a), :name(b))
  if @is_wild and @rng.below(2) == 0 {
    :operation('+', @linear(), :operation('/', product, :number(2)))
  } else {
    :operation(one_of(['+', '-'], edit @rng), @linear(), product)
  }
}

fn Sampler.or_tile(edit self, take number: Tree) -> Tree {
  if @tile is some(tile) and @rng.below(4) == 0 { :number(tile) } else { number }
}

fn Sampler.name(edit self) -> Tree { :name(one_of(@names, edit @rng)) }

fn Sampler.number(edit self, low: Int, high: Int) -> Tree {
  :number(low + @rng.below(high - low + 1))
}
