// A limit may leave a sum in place. It's then named as the obstacle, and it never changes a value.

import sums { Formula, Limits }
import ./support/checks { checked_against_model }
import ./support/coder { coded_nest }
import ./support/fixer { changed_nest }
import ./support/points { around_zero, scattered_with_rates }
import ./support/sampler { sampled_nest }

type Tiny = u32 where it <= 3

data LowLimits { max_degree: Tiny, max_bits: Tiny, max_period: Tiny }

fn LowLimits.to_limits(self) -> Limits {
  Limits { max_degree: @max_degree, max_bits: @max_bits, max_period: @max_period }
}

fn expect_only_limits_blamed(formula: Formula) {
  for open in formula.open_sums {
    has_inner_sum = "{open.sum}".count("sum(") > 1
    expect open.obstacle == :over_limit or (open.obstacle == :open_inner_sum and has_inner_sum)
  }
}

test "under low limits, a linear nest keeps its value and blames only a limit" (seed: u64, low: LowLimits) {
  set_time_limit(120s)
  tree = sampled_nest(seed, each(1, 2))
  expect_only_limits_blamed(checked_against_model(tree, around_zero(2), low.to_limits()))
}

test "under low limits, a nest with fixed parts keeps its value and blames only a limit" (seed: u64, low: LowLimits) {
  set_time_limit(120s)
  tree = changed_nest(seed, 2)
  expect_only_limits_blamed(checked_against_model(tree, scattered_with_rates(seed), low.to_limits()))
}

test "under low limits, a nest with steps keeps its value and blames only a limit" (seed: u64, low: LowLimits) {
  set_time_limit(120s)
  tree = coded_nest(seed, 2, has_fixed: true)
  expect_only_limits_blamed(checked_against_model(tree, scattered_with_rates(seed), low.to_limits()))
}
