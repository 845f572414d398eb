// Compares formulas with the model, on random trees and a grid of parameters.

import sums { Formula, Limits }
import ./support/coder { coded_nest }
import ./support/model { Tree, text_of, value_of }
import ./support/sampler { sampled_nest }

// Closes the tree, and checks its formula for each m and n from -reach to reach.
fn checked(tree: Tree, reach: Int, limits: Limits = Limits {}) -> Formula {
  text = text_of(tree)
  formula = sums.close(sums.parse(text), limits)
  reread = formula.cases.map(case => sums.parse("{case.value}"))
  for m in -reach..=reach {
    for n in -reach..=reach {
      values = sums.values([("m", m), ("n", n)])
      expect formula.cases.count(case => case.applies(values)) == 1
      at = formula.cases.find_where(case => case.applies(values)) else panic("one case applies")
      expect formula.cases[at].conditions.all(each => reads_as_true("{each}", values))

      expected = value_of(tree, Map.of_pairs([("m", m), ("n", n)])) else continue
      actual = formula.evaluate(values)
      expect (text, m, n, actual.numerator, actual.denominator)
        == (text, m, n, expected.top, expected.bottom)
      expect sums.evaluate(reread[at], values) == actual
    }
  }

  formula
}

fn reads_as_true(condition: Str, values: sums.Values) -> Bool {
  sums.evaluate(sums.parse("if({condition}, 1)"), values).is_one()
}

test "linear bounds with polynomial or geometric terms are closed, and right" (seed: u64) {
  set_time_limit(120s)
  expect checked(sampled_nest(seed, 1 + Int(seed % 2)), 3).is_closed()
}

test "so are deeper nests" {
  set_time_limit(120s)
  for seed in 0..60 {
    expect checked(sampled_nest(u64(seed), 3), 2).is_closed()
  }
}

test "any other tree keeps its value, and each sum that's left is listed" (seed: u64) {
  set_time_limit(120s)
  expect_all_listed(checked(sampled_nest(seed, 1 + Int(seed % 2), is_wild: true), 2))
}

test "nests with steps, index expressions and tests are closed, and right" (seed: u64) {
  set_time_limit(120s)
  expect checked(coded_nest(seed, 1 + Int(seed % 2)), 3).is_closed()
}

test "so are single loops over several periods, and deeper nests" {
  set_time_limit(120s)
  for seed in 0..40 {
    expect checked(coded_nest(u64(seed), 1), 10).is_closed()
    expect checked(coded_nest(u64(seed), 3), 2).is_closed()
  }
}

test "with any other steps and terms they keep their values, and what's left is listed" (
  seed: u64,
) {
  set_time_limit(120s)
  formula = checked(coded_nest(seed, 1 + Int(seed % 2), is_wild: true), 2)
  expect_all_listed(formula)
  expect formula.open_sums.all(open => not open.counter.ends_with("_"))
}

fn expect_all_listed(formula: Formula) {
  var rest = "{formula}"
  for _, open in reverse formula.open_sums {
    expect "{formula}".contains("{open.sum}")
    rest = rest.replace("{open.sum}", "")
  }

  expect not rest.contains("sum(")
}

type Tiny = u32 where it <= 3

test "low limits leave sums in place, but never change a value" (
  seed: u64,
  max_degree: Tiny,
  max_bits: Tiny,
  max_period: Tiny,
) {
  set_time_limit(120s)
  _ = checked(sampled_nest(seed, 2), 2, Limits { max_degree, max_bits, max_period })
}
