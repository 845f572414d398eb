// A short sum gets a short formula, however its tests and bounds are worded. One that didn't would
// also take minutes, and so pass a test's time limit.

import random { Rng }
import sums { Formula }
import ./support/chance { one_of }
import ./support/checks { checked_term_by_term, formula_of, listed_in, value_at }
import ./support/points { Point, scattered }

// Returns the formula, if it and its list of open sums print in at most `max_size` bytes.
fn short(take formula: Formula, max_size: Int) -> Formula {
  size = "{formula}".size + formula.open_sums.sum(open => "{open}".size)
  expect size <= max_size
  formula
}

// Random points, at which each of the text's parameters is from -3 to `highest`.
fn points_for(text: Str, highest: Int = 12) -> List<Point> {
  scattered(30, 1, sums.parse(text).parameters().map(name => (copy name, -3, highest)))
}

data Writer { rng: Rng }

fn Writer.new(seed: Int) -> Writer { Writer { rng: random.new(u64(seed)) } }

fn Writer.in_any_order(edit self, parts: [Text], separator: Str) -> Text {
  var shuffled = copy parts
  @rng.shuffle(edit shuffled)
  shuffled.join(separator)
}

test "both bounds may have a test of parity" {
  (step, counts) = each((3, [3, 1]), (1, [9, 3]))
  bounds = "max(a, if(mod(k, 2) == 0, n, 3)), min(b, if(mod(k, 2) == 0, m, 5))"
  formula = short(formula_of("sum(i, {bounds}, {step}, 1)"), 30_000)
  expect formula.is_closed()
  for (a, k, count) in [(0, 2, counts[0]), (0, -1, counts[1]), (6, -1, 0)] {
    expect value_at(formula, [("a", a), ("k", k), ("b", 9), ("n", 1), ("m", 20)]) == "{count}"
  }
}

fn Writer.guarded_bound(edit self, name: Str, other: Str) -> Text {
  size = 2 + @rng.below(4)
  guard = one_of(
    [
      "mod(k, {size}) == 0",
      "mod(k + p, {size}) != 1",
      "{size}*floor(k/{size}) < k",
      "mod(k, {size}) == 0 or mod(p, 3) == 1",
      "k*p > {size}",
    ],
    edit @rng,
  )

  arguments = @in_any_order([name, "if({guard}, {other}, {@rng.below(9)})"], ", ")
  "{one_of(["min", "max"], edit @rng)}({arguments})"
}

test "any fixed guards may be in the min or the max of both bounds" {
  set_time_limit(120s)
  var writer = Writer(each(0..20))
  (start, end) = (writer.guarded_bound("a", "n"), writer.guarded_bound("b", "m"))
  step = one_of(["1", "2", "3", "-3"], edit writer.rng)
  text = "sum(i, {start}, {end}, {step}, 1)"
  expect short(checked_term_by_term(text, points_for(text)), 200_000).is_closed()
}

// An else-if chain that gives the number beside the first test that holds.
fn chain(branches: [(Text, Int)], last: Int = 0) -> Text {
  opened = branches.map(((test, number)) => "if({test}, {number}, ").join("")
  "{opened}{last}{")".repeat(branches.size)}"
}

test "a chain's tests may each join a threshold to a test of the counter" {
  branches = List.filled_by(16, at => ("n*m >= {16 - at} and i >= {16 - at}", 16 - at))
  formula = short(formula_of("sum(i, 1, n, {chain(branches)})"), 100_000)
  expect formula.is_closed()
  expect value_at(formula, [("n", 10), ("m", 1)]) == "55"
  expect value_at(formula, [("n", 20), ("m", 1)]) == "200"
  expect value_at(formula, [("n", 20), ("m", 0)]) == "0"
}

test "a table of tiers is left in place about as it was written" {
  tiers = List.filled_by(20, at => ("i*k >= {100 * at + 100} and i*k < {100 * at + 200}", at + 1))
  formula = short(formula_of("sum(i, 1, n, {chain(tiers)})"), 2000)
  expect listed_in(formula) == [("i", :unsupported_term)]
  expect value_at(formula, [("n", 50), ("k", 50)]) == "420"
  expect value_at(formula, [("n", 10), ("k", 70)]) == "34"
}

// Each branch has its own number in place of #.
fn Writer.chain_of(edit self, comparisons: [Text]) -> Text {
  (word, is_rising) = (one_of([" and ", " and ", " or "], edit @rng), @rng.below(2) == 0)
  var branches = List<(Text, Int)>()
  for at in 1..=12 {
    number = if is_rising { at } else { 13 - at }
    branches.push((@in_any_order(comparisons, word).replace("#", "{number}"), number))
  }

  chain(branches, @rng.below(2))
}

test "no joined tests double a chain's formula with each branch" {
  set_time_limit(120s)
  unusual = each("n*m >= #", "mod(m, 13) >= #", "i*k >= #", "i*k < #", "i >= if(m*k > #, 3, 5)")
  other =
    each("i >= #", "i <= #", "i != #", "m >= #", "mod(i, 2) == 0", "mod(k, 13) < #", "i*m < #")
  var writer = Writer(unusual.size * other.size + each(0..2))
  text = "sum(i, 1, n, {writer.chain_of([unusual, other])})"
  expect short(checked_term_by_term(text, points_for(text)), 100_000).is_closed()
    or text.contains("i*")
}

test "a chain is closed if its nonlinear tests of the counter are never reached" {
  (test, rest) = (each("i < 0 and i*k > 3", "i > 0 or i*k > 3"), "if(n*m > 2 and i > 2, i, 2)")
  text = "sum(i, 1, n, if({test}, 1, {rest}))"
  expect short(checked_term_by_term(text, points_for(text)), 1000).is_closed()
}

test "a loop may skip four named indexes" {
  set_time_limit(120s)
  body = each(
    "if(i != a and i != b and i != c and i != d, 1)",
    "if(i == a or i == b or i == c or i == d, 0, 1)",
  )

  formula = short(formula_of("sum(i, 1, n, {body})"), 50_000)
  expect formula.is_closed()
  expect value_at(formula, [("n", 10), ("a", 1), ("b", 2), ("c", 3), ("d", 4)]) == "6"
  expect value_at(formula, [("n", 10), ("a", 3), ("b", 3), ("c", 11), ("d", 10)]) == "8"
}

// Three names need about 50 cases, to say which are in the range and which are equal.
test "skipping named indexes adds no cases for the gaps between them, however it's worded" {
  set_time_limit(120s)
  var writer = Writer(each(0..12))
  var body = one_of(["1", "i", "3*i + p", "2^i"], edit writer.rng)
  for name in ["a", "b", "c"] {
    index = one_of([copy name, copy name, "{name} + 2", "2*{name}"], edit writer.rng)
    body = one_of(
      [
        "if(i != {index}, {body})",
        "if({index} == i, 0, {body})",
        "if(i == {index}, 5, {body})",
        "if(i > {index} or i < {index}, {body})",
        "({body})*if({index} != i, 1)",
      ],
      edit writer.rng,
    )
  }

  text =
    "sum(i, {one_of(["1, n", "m, n", "n, 0, -1", "1, n, 2", "m, n, 3"], edit writer.rng)}, {body})"
  formula = short(checked_term_by_term(text, points_for(text)), 30_000)
  expect (text, formula.is_closed(), formula.cases.size <= 60) == (text, true, true)
}

test "a rate may be zero if every index is skipped" {
  text = "sum(i, 1, n, if(i != a and i != b and i != c, 1 + 6/k))"
  formula = short(checked_term_by_term(text, points_for(text)), 100_000)
  expect value_at(formula, [("n", 2), ("a", 2), ("b", 1), ("c", 2), ("k", 0)]) == "0"
}

test "working days are counted" {
  set_time_limit(120s)
  holidays = [1, 18, 46, 151, 170, 185, 249, 284, 315, 329].map(day => "i != {day}").join(" and ")
  formula = short(formula_of("sum(i, m, n, if(mod(i, 7) < 5 and {holidays}, 1))"), 100_000)
  expect formula.is_closed()
  for (m, n, days) in [(1, 365, 251), (100, 200, 70), (-10, 18, 19), (18, 18, 0)] {
    expect value_at(formula, [("m", m), ("n", n)]) == "{days}"
  }
}

test "a weekday's rate may change each month" {
  set_time_limit(120s)
  rate = chain(List.filled_by(11, at => ("i <= {30 * at + 30}", at + 1)), 12)
  formula = short(formula_of("sum(i, m, n, if(mod(i, 7) < 5, {rate}))"), 100_000)
  expect formula.is_closed()
  for (m, n, pay) in [(1, 365, 1713), (100, 200, 401), (9, 3, 0)] {
    expect value_at(formula, [("m", m), ("n", n)]) == "{pay}"
  }
}

// Each end may be in any of the five stretches between four days, or on one of those days.
test "a test that repeats adds few cases to a range that's cut, whatever its period" {
  set_time_limit(120s)
  repeating = each(
    "mod(i, 7) < 5",
    "mod(i + 3, 7) != 0 and mod(i + 3, 7) != 6",
    "(mod(i, 7) == 1 or mod(i, 7) == 3 or mod(i, 7) == 5)",
    "mod(i + k, 7) >= 2",
    "mod(i, 30) < 22",
    "mod(i, 24) >= 9 and mod(i, 24) < 17",
    "mod(5 - i, 10^6) > 20",
    "mod(i, 7) < 5 and mod(i, 2) == 0",
  )

  var writer = Writer(repeating.size + each(0..3))
  days = List.filled_by(4, at => 25 * at + writer.rng.below(25))
  tests = days.map(day => "i != {day}") + [copy repeating]
  term = one_of(["1", "1", "i", "8/k"], edit writer.rng)
  body = one_of(
    [
      "if({writer.in_any_order(tests, " and ")}, {term})",
      "if({repeating}, {term}*{chain(days.map(day => ("i <= {day}", day + 1)), 7)})",
    ],
    edit writer.rng,
  )

  text = "sum(i, m, n, {body})"
  formula = short(checked_term_by_term(text, points_for(text, highest: 110)), 100_000)
  expect (text, formula.is_closed(), formula.cases.size <= 60) == (text, true, true)
}

test "a rate may be zero if there's no working day" {
  days = "mod(i, 7) < 5 and i != 4 and i != 7 and i != 30 and i != 50"
  formula = short(formula_of("sum(i, m, n, if({days}, 1/k))"), 100_000)
  expect value_at(formula, [("m", 4), ("n", 7), ("k", 0)]) == "0"
}

test "skipped names may be mixed with skipped numbers" {
  text = "sum(i, m, n, if(i != 2 and i != a and i != 7 and i != b, 1))"
  formula = short(checked_term_by_term(text, points_for(text)), 10_000)
  expect formula.is_closed()
}

test "a term that's skipped may be too large to work out" {
  set_time_limit(120s)
  skipping = each(
    "i != a and i != b and i != c",
    "mod(i, 7) > 1 and i != 4 and i != 16 and i != 30 and i != 53",
    "mod(i, 30) > 10 and i != 14 and i != 47 and i != 80 and i != 115",
  )

  formula = short(formula_of("sum(i, m, n, if({skipping}, {each("2^i", "3^p")}))"), 100_000)
  expect value_at(formula, formula.parameters.map(name => (name[..], 1_000_000_000_000))) == "0"
}
