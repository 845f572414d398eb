// Trees that are built in code, in shapes and with names that no text could give.

import big { Integer }
import random { Rng }
import sums { Comparison, Expr, Fraction, Test }
import ./support/checks { compared_with_model, values_at }
import ./support/coder { coded_nest }
import ./support/fixer { Fixer, changed_nest }
import ./support/model { Check, Tree, value_of }
import ./support/points { around_zero }
import ./support/sampler { sampled_nest }

// Some look like the aliases that counters are given, and some like expressions.
const odd_names: List<Text> = ["i", "i'", "i''", "i'''", "'", "", "2", "i + 1", "floor(i/2)", "é"]

fn number(top: Int, bottom: Int) -> Expr? {
  :number(try Fraction.of(Integer.from_int(top), Integer.from_int(bottom)))
}

// Turns the model's trees into Exprs of the same value.
type Builder { rng: Rng, unused: List<Text>, names: Map<Text, Text> = Map() }

fn Builder.new(seed: u64) -> Builder {
  var rng = random.new(seed), unused = copy odd_names

  // Half of the time, every name is another one with primes after it.
  if rng.below(2) == 0 { unused.truncate(5) }
  rng.shuffle(edit unused)
  Builder { rng, unused }
}

fn Builder.name(edit self, plain: Str) -> Text {
  if not @names.has(plain) { @names[plain] = @unused.pop() else plain }
  @names[plain]
}

fn Builder.build(edit self, tree: Tree) -> Expr {
  expr: Expr = match tree {
    :number(n) => Expr.from_int(n)
    :name(name) => :variable(@name(name))
    :operation('/', :number(top), :number(bottom)) if number(top, bottom) is some(exact) => exact
    :operation('+', a, b) => :add([@build(a), @build(b)])
    :operation('-', a, b) => :add([@build(a), @build(b).negated()])
    :operation('*', a, b) => :multiply([@build(a), @build(b)])
    :operation('/', a, b) => :multiply([@build(b).reciprocal(), @build(a)])
    :operation(_, a, b) => :power(@build(a), @build(b))
    :floor(a) => :floor(@build(a))
    :if_at_most(a, b, body) => :if_at_most(@build(a), @build(b), @build(body))
    :sum(name, a, b, body) => :sum(@name(name), @build(a), @build(b), @build(body))
    :call(name, arguments) => @build_call(name, arguments)
    :if_else(check, a, b) => :if_else(@build_test(check), @build(a), @build(b))
    :stepped_sum(name, a, b, step, body) =>
      :stepped_sum(@name(name), @build(a), @build(b), @build(step), @build(body))
  }

  match @rng.below(12) {
    0 => :add([expr])
    1 => :multiply([expr])
    2 => :add([:add([]), expr, :multiply([:add([]), :multiply([])])])
    3 => :multiply([:multiply([]), expr, :power(:add([]), :add([]))])
    else => expr
  }
}

fn Builder.build_call(edit self, name: Str, arguments: [Tree]) -> Expr {
  var call = @build(arguments[0])
  if name == "ceil" { return :ceil(call) }
  for argument in arguments[1..] {
    call = match name {
      "mod" => :mod(call, @build(argument))
      "min" => :min(call, @build(argument))
      else => :max(call, @build(argument))
    }
  }

  call
}

fn Builder.build_test(edit self, check: Check) -> Test {
  match check {
    :compare(a, symbol, b) => {
      comparison =
        Comparison.all.first_where(each => each.symbol == symbol) else panic("it's one of the six")
      :compare(@build(a), comparison, @build(b))
    }
    :joined(a, "and", b) => :both(@build_test(a), @build_test(b))
    :joined(a, _, b) => :either(@build_test(a), @build_test(b))
  }
}

test "a tree that's built in code keeps its value" (seed: u64, is_wild: Bool) {
  set_time_limit(120s)
  expect_built_agrees(sampled_nest(seed, 1 + Int(seed % 2), is_wild), seed, is_wild)
}

test "a built tree with steps, index expressions and tests keeps its value" (
  seed: u64,
  is_wild: Bool,
) {
  set_time_limit(120s)
  expect_built_agrees(coded_nest(seed, 1 + Int(seed % 2), is_wild: is_wild), seed, is_wild)
}

test "a built tree prints as text that reads back with the same value, or with none" (seed: u64) {
  var builder = Builder { rng: random.new(seed), unused: [] }
  tree = coded_nest(seed, 2, is_wild: true)
  reread = sums.parse("{builder.build(tree)}")
  for point in around_zero(2) {
    actual: Fraction? = sums.evaluate(reread, values_at(point)) catch _ { none }
    expected = value_of(tree, point)
    expect (actual?.numerator, actual?.denominator) == (expected?.top, expected?.bottom)
  }
}

fn expect_built_agrees(tree: Tree, seed: u64, is_wild: Bool) {
  var builder = Builder(seed)
  (first, second) = (builder.name("m"), builder.name("n"))
  built = builder.build(tree)
  formula = sums.close(built)
  expect is_wild or formula.is_closed()

  for point in around_zero(2) {
    values = sums.values([(first, point["m"]), (second, point["n"])])
    actual = compared_with_model(formula, values, tree, point) else continue
    expect sums.evaluate(built, values) == actual
  }
}

test "fixed factors, divisors and guards don't keep a built tree open" (seed: u64) {
  set_time_limit(120s)
  var fixer = Fixer { rng: random.new(seed) }, builder = Builder(seed)
  divided = Tree.sum("i", :number(0), :name("j"), :operation('/', :name("n"), fixer.divisor(2)))
  expect sums.close(builder.build(divided)).is_closed()
  expect sums.close(builder.build(changed_nest(seed, 2))).is_closed()
}

test "an empty sum of terms is 0 and an empty product is 1, wherever they stand" {
  (zero, one) = (Expr.add([]), Expr.multiply([]))
  expect "{sums.close(zero)} {sums.close(one)}" == "0 1"
  expect "{sums.close(:sum("i", zero, one, one))}" == "2"
  expect "{sums.close(:sum("i", one, zero, one))}" == "0"
  expect "{sums.close(:sum("i", one, :variable("n"), zero))}" == "0"
}

test "a counter isn't mixed up with a parameter that has its name and a prime" {
  (a, b, c) = each(("i'", "i''", "i'''"), ("i''", "i'''", "i'"), ("i'''", "i'", "i''"))
  guarded = Expr.if_at_most(:variable("i"), :variable(c), :variable("i"))
  formula = sums.close(:sum("i", :variable(a), :variable(b), guarded))
  expect formula.evaluate(sums.values([(a, 2), (b, 9), (c, 4)])).to_int() == 9
  expect formula.evaluate(sums.values([(a, 2), (b, 3), (c, 4)])).to_int() == 5
}
