// Compares formulas with the model, on random trees and a grid of parameters.

import sums { Formula }
import ./support/checks { checked_against_model }
import ./support/coder { coded_nest }
import ./support/points { around_zero }
import ./support/sampler { sampled_nest }

test "linear bounds with polynomial or geometric terms are closed, and right" (seed: u64) {
  set_time_limit(120s)
  expect checked_against_model(sampled_nest(seed, 1 + Int(seed % 2)), around_zero(3)).is_closed()
}

test "linear nests three deep are closed, and right" {
  set_time_limit(120s)
  for seed in 0..60 {
    expect checked_against_model(sampled_nest(u64(seed), 3), around_zero(2)).is_closed()
  }
}

test "a nest with any bounds and terms keeps its value, and its open sums are listed" (seed: u64) {
  set_time_limit(120s)
  expect_all_listed(
    checked_against_model(sampled_nest(seed, 1 + Int(seed % 2), is_wild: true), around_zero(2))
  )
}

test "nests with steps, index expressions and tests are closed, and right" (seed: u64) {
  set_time_limit(120s)
  expect checked_against_model(coded_nest(seed, 1 + Int(seed % 2)), around_zero(3)).is_closed()
}

test "nests with steps are closed and right over several periods, and three deep" {
  set_time_limit(120s)
  for seed in 0..40 {
    expect checked_against_model(coded_nest(u64(seed), 1), around_zero(10)).is_closed()
    expect checked_against_model(coded_nest(u64(seed), 3), around_zero(2)).is_closed()
  }
}

test "a nest with any steps and terms keeps its value, and its open sums are listed" (seed: u64) {
  set_time_limit(120s)
  formula =
    checked_against_model(coded_nest(seed, 1 + Int(seed % 2), is_wild: true), around_zero(2))
  expect_all_listed(formula)
  expect formula.open_sums.all(open => not open.counter.ends_with("_"))
}

fn expect_all_listed(formula: Formula) {
  var rest = "{formula}"
  for _, open in reverse formula.open_sums {
    expect "{formula}".contains("{open.sum}")
    rest = rest.replace("{open.sum}", "")
  }

  expect not rest.contains("sum(")
}
