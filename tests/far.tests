// Short sums of small terms, at parameters so large that a power of one can't be worked out.

import random { Rng }
import sums
import ./support/checks { closed_value, compared_with_model, formula_of, value_at }
import ./support/coder { coded_nest }
import ./support/fixer { changed_nest }
import ./support/model { Check, Tree, text_of }
import ./support/points { far, from_to, grid }
import ./support/sampler { Sampler }

test "huge powers cancel within a term" {
  expect value_at(formula_of("sum(i, 2*m, n, 2^(i - 2*m))"), [("m", far), ("n", 2 * far + 3)])
    == "15"
  expect value_at(formula_of("sum(i, m/2, n/2, 2^(2*i - m))"), [("m", far), ("n", far + 3)]) == "5"
  expect value_at(formula_of("sum(i, 10^12, n, 2^(i - 10^12))"), [("m", 0), ("n", far + 3)]) == "15"
  expect value_at(formula_of("sum(i, m, n, 24/((n - m)*2^(i - m)))"), [("m", far), ("n", far + 3)])
    == "15"
}

test "an empty range adds zero, even if its terms would be huge" {
  expect value_at(formula_of("sum(i, m/3, n/3, 2^i)"), [("m", far), ("n", far)]) == "0"
  expect value_at(formula_of("sum(i, 1, n, 1) + sum(i, 2, n, 2^m)"), [("m", far), ("n", 1)]) == "1"
}

test "huge powers cancel between an inner sum with a rate and a loop that's left around it" {
  tree = sums.parse("sum(i, m, m + 3, 2^(i - m)/i*sum(j, i/3, (m + 20)/3, (1 + p)/k))")
  values = sums.values([("m", far), ("k", 2), ("p", each(0, 1))])
  expect sums.close(tree).evaluate(values) == sums.evaluate(tree, values)
}

// A multiple of `far`, which is written either as a number or as a parameter.
fn distance(steps: Int, edit rng: Rng) -> Tree {
  unit: Tree = if rng.below(4) == 0 { :number(far) } else { :name("far") }
  :operation('*', :number(steps), unit)
}

// The same terms, with each name moved by its distance. Each counter gets a distance of its own.
fn moved(tree: Tree, distances: Map<Text, Tree>, edit rng: Rng) -> Tree {
  match tree {
    :number(_) => tree
    :name(name) => :operation('-', tree, distances[name])
    :operation(sign, a, b) =>
      :operation(sign, moved(a, distances, edit rng), moved(b, distances, edit rng))
    :floor(a) => :floor(moved(a, distances, edit rng))
    :if_at_most(a, b, body) => :if_at_most(
      moved(a, distances, edit rng),
      moved(b, distances, edit rng),
      moved(body, distances, edit rng),
    )
    :call(name, arguments) => :call(name, arguments.map(each => moved(each, distances, edit rng)))
    :if_else(check, a, b) => :if_else(
      moved_check(check, distances, edit rng),
      moved(a, distances, edit rng),
      moved(b, distances, edit rng),
    )
    :sum(counter, a, b, body) | :stepped_sum(counter, a, b, _, body) => {
      var inner = copy distances
      steps = rng.below(7) - 3
      inner[counter] = distance(steps, edit rng)
      low = Tree.operation('+', moved(a, distances, edit rng), inner[counter])
      high = Tree.operation('+', moved(b, distances, edit rng), inner[counter])
      terms = moved(body, inner, edit rng)
      :stepped_sum(_, _, _, step, _) = tree else return :sum(counter, low, high, terms)
      :stepped_sum(counter, low, high, moved(step, distances, edit rng), terms)
    }
  }
}

fn moved_check(check: Check, distances: Map<Text, Tree>, edit rng: Rng) -> Check {
  match check {
    :compare(a, symbol, b) =>
      :compare(moved(a, distances, edit rng), symbol, moved(b, distances, edit rng))
    :joined(a, word, b) =>
      :joined(moved_check(a, distances, edit rng), word, moved_check(b, distances, edit rng))
  }
}

// Checks the text's formula against the model's value for a tree, wherever that has one. The text's
// m and n are larger than the tree's, by the offsets.
fn expect_same(text: Str, tree: Tree, m_offset: Int = 0, n_offset: Int = 0) {
  formula = formula_of(text)
  for point in grid([("m", from_to(-2, 2)), ("n", from_to(-2, 2)), ("k", [2]), ("p", [1])]) {
    (m, n) = (point["m"] + m_offset, point["n"] + n_offset)
    values = sums.values([("m", m), ("n", n), ("k", 2), ("p", 1), ("far", far)])
    _ = compared_with_model(formula, values, tree, point)
  }
}

fn expect_same_far_away(tree: Tree, edit rng: Rng) {
  (m_steps, n_steps) = (rng.below(7) - 3, rng.below(7) - 3)
  var distances = Map<Text, Tree>()
  distances["m"] = distance(m_steps, edit rng)
  distances["n"] = distance(n_steps, edit rng)
  for name in ["k", "p"] { distances[name] = :number(0) }
  expect_same(text_of(moved(tree, distances, edit rng)), tree, m_steps * far, n_steps * far)
}

test "a sum keeps its value when its ranges are moved far away" (seed: u64, is_wild: Bool) {
  set_time_limit(120s)
  var sampler = Sampler { rng: random.new(seed), is_wild, ratios: [-6, -2, 2, 3, 4, 12] }
  expect_same_far_away(sampler.nest(1 + Int(seed % 2)), edit sampler.rng)
}

test "a sum with fixed factors, divisors and guards keeps its value far away" (
  seed: u64,
  is_wild: Bool,
) {
  set_time_limit(120s)
  var rng = random.new(seed)
  expect_same_far_away(changed_nest(seed, 2, is_wild), edit rng)
}

test "a sum with steps, index expressions and tests keeps its value far away" (
  seed: u64,
  has_fixed: Bool,
) {
  set_time_limit(120s)
  var rng = random.new(seed)
  expect_same_far_away(coded_nest(seed, 1 + Int(seed % 2), has_fixed), edit rng)
}

test "terms that are never reached may be of any size" (seed: u64) {
  set_time_limit(120s)
  var sampler = Sampler { rng: random.new(seed), is_wild: false, names: ["m", "n", "i"] }
  low = Tree.operation('/', :name("m"), :number(1 + sampler.rng.below(3)))
  high = Tree.operation('/', :name("n"), :number(1 + sampler.rng.below(3)))
  wider = Tree.sum("i", :operation('-', low, :number(1)), high, sampler.nest(0))
  huge = Tree.operation('*', sampler.nest(0), :operation('^', :number(6), :name("far")))

  // With this in place of the huge terms, the model only has a value where none is reached.
  no_value = Tree.operation('/', :number(1), :number(0))
  expect_same(
    text_of(:operation('+', wider, :sum("i", low, high, huge))),
    :operation('+', wider, :sum("i", low, high, no_value)),
  )
}

test "a rate that's never reached may be too large to work out" {
  text = "sum(i, 1, n, sum(j, i/3, m/2, 1/(2^k - 1)))"
  expect closed_value(text, [("n", 5), ("m", 1), ("k", 1_000_000_000_000)]) == "0"
}

test "terms behind a guard that's false may be too large to work out" {
  body = each("i*2^m", "i/(2^m - 1)", "sum(j, i/3, m/2, 2^j/p)")
  pairs = [("n", 5), ("m", 1_000_000_000_000), ("k", 0), ("p", 1)]
  expect closed_value("sum(i, 1, n, 1 + if(k*p >= 1, {body}))", pairs) == "5"
}

test "the parts of an exponent are added up before the power is worked out" {
  n = 1_000_000_000
  formula = formula_of("sum(i, a, b, 2^(i - {each("n*n", "2*n*n/m")}))")
  values = sums.values([("a", n * n), ("b", n * n + 3), ("n", n), ("m", 2)])
  expect formula.evaluate(values).to_int() == 15
}
