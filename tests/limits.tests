// A limit may leave a sum in place. It's then named as the obstacle, and it never changes a value.

import sums { Formula, Limits, Obstacle }
import ./support/checks {
  case_texts, checked_against_model, checked_term_by_term, closed_value, formula_of, listed_in,
  value_at,
}
import ./support/coder { coded_nest }
import ./support/fixer { changed_nest }
import ./support/model { text_of }
import ./support/points { around_zero, far, rate_points, scattered_with_rates }
import ./support/sampler { sampled_nest }

fn obstacles(text: Str, limits: Limits = Limits {}) -> List<Obstacle> {
  formula_of(text, limits).open_sums.map(open => open.obstacle)
}

test "a limit is named wherever in the sum it's passed" {
  text = each(
    "sum(i, 1, 2^20*n, i)",
    "sum(i, n/1024, m, i)",
    "sum(i, 1, n, 2^20, i)",
    "sum(i, 1, n, max(i, 2^20))",
    "sum(i, 1, n, if(mod(i, 2^20) == 0 or i < m, i))",
    "sum(i, 1, n, if(i <= 2^20, i))",
    "sum(i, 1, n, floor(i/1024))",
    "sum(i, 1, n, (1/1024)^i)",
    "sum(i, 1, n, 1/2^(20*i))",
    "sum(i, 1, n, (-1)^(2^20*i))",
    "sum(i, 1, n, 1/(2^20*2^i - 1048576*2^i + 3^i))",
    "sum(i, 1, n, sum(j, i/3, m/2, i^9/k))",
  )

  expect obstacles(text).is_empty()
  expect (text, obstacles(text, Limits { max_degree: 8, max_bits: 8 })) == (text, [:over_limit])
}

test "a default limit is named if it's passed in a bound or by an inner sum" {
  text = each("sum(i, 1, 2^1000001, i)", "sum(i, 1, n, sum(j, 3*i/4097, m/2, 1/k))")
  expect obstacles(text) == [:over_limit]
}

test "a min that a limit keeps from being settled leaves a sum for each argument" {
  text = "sum(i, 1, min(n, 2^20), i)"
  expect obstacles(text).is_empty()
  expect obstacles(text, Limits { max_bits: 8 }) == [:over_limit, :over_limit]
}

test "raising the limit closes a remainder of a remainder" {
  text = "sum(i, 1, n, mod(mod(i, 64), 10))"
  expect obstacles(text, Limits { max_period: 63 }) == [:over_limit]
  expect obstacles(text, Limits { max_period: 64 }).is_empty()
}

test "a sum in a bound passes its limit on" {
  text = "sum(i, 1, sum(j, 1, 3, sum(k, 1, j, floor(2*k/9))), i)"
  expect obstacles(text).is_empty()
  expect obstacles(text, Limits { max_period: 8 }) == [:over_limit, :open_inner_sum, :over_limit]
}

test "a term that no limit would close is named first, wherever it stands" {
  expect obstacles("sum(i, 1, n, {each("i^1001 + 1/i", "1/i + i^1001")})") == [:unsupported_term]
  expect obstacles("sum(i, 1, n, i^1001 + 1/i) - sum(i, 1, n, 1/i + i^1001)").is_empty()
}

test "a term that no limit would close is named first inside a tile too" {
  terms = each("i^1001 + 1/i", "1/i + i^1001")
  expect obstacles("sum(i, 1, n, if(mod(i, {each(2, 100)}) == 0, {terms}))") == [:unsupported_term]
}

test "a threshold isn't blamed for what's behind it" {
  expect obstacles("sum(i, 1, n, if(n*m >= 4, i^1001))") == [:over_limit]
  expect obstacles("sum(i, 1, if(n*m >= 4, 2^1000001), i)") == [:over_limit]
}

test "a limit isn't blamed if it's nowhere near" (seed: u64) {
  set_time_limit(120s)
  expect not obstacles(text_of(sampled_nest(seed, 1 + Int(seed % 2), is_wild: true)))
    .has(:over_limit)
}

test "a counter is split into as many remainders as the limit allows" {
  set_time_limit(120s)
  expect checked_term_by_term("sum(i, 1, n, floor(3*i/4096))", [Map.of_pairs([("n", 10_000)])])
    .is_closed()
  expect formula_of("sum(i, 1, n, floor(3*i/4097))").open_sums[0].obstacle == :over_limit
  expect formula_of("sum(i, 1, n, floor(3*i/10^30))").open_sums[0].obstacle == :over_limit
}

test "a tile may be far wider than the limit on remainders" {
  text = "sum(i, 0, n - 1, if(i - 10^9*floor(i/10^9) >= 2, 1))"
  expect closed_value(text, [("n", 3_000_000_005)]) == "2999999997"
}

test "a fixed factor may be too large to multiply out" {
  expect checked_term_by_term("sum(i, 1, n, sum(j, i/3, m/2, k^1001))", rate_points).is_closed()
  expect formula_of("sum(i, 1, n, sum(j, i/3, m/2, 2^(j - 2000000)))").is_closed()
}

test "a power that's too large to work out stays a power" {
  expect case_texts("sum(i, 0, 10^18, (1/2)^i)") == ["2 - (1/2)^1000000000000000000"]
}

test "a large step takes a geometric term over a limit" {
  inner = "sum(i, a, a + 3, 2^(i - a))"
  expect closed_value("sum(a, 0, n - 1, 1024, {inner})", [("n", 3_000_000)]) == "43950"

  formula = formula_of("sum(a, 0, n - 1, 1048576, {inner})")
  expect listed_in(formula) == [("a", :over_limit)]
  expect value_at(formula, [("n", 3_000_000)]) == "45"
}

test "a sum may be over even the highest limits" {
  most = u32.max_value()
  limits = Limits { max_degree: most, max_bits: most, max_period: most }
  formula = formula_of("sum(i, 1, n, floor(i*2654435761/2^32))", limits)
  expect listed_in(formula) == [("i", :over_limit)]
  expect value_at(formula, [("n", 100)]) == "3071"
}

test "working days are closed for any dates, and with no remainders allowed" {
  text = "sum(i, m, n, if(mod(i, 7) < 5 and i != 1 and i != 18 and i != 46 and i != 151, 1))"
  expect closed_value(text, [("m", -far), ("n", far)]) == "1428571428568"

  formula = formula_of(text, Limits { max_period: 1 })
  expect formula.is_closed()
  expect value_at(formula, [("m", 1), ("n", 365)]) == "257"
}

type Tiny = u32 where it <= 3

data LowLimits { max_degree: Tiny, max_bits: Tiny, max_period: Tiny }

fn LowLimits.to_limits(self) -> Limits {
  Limits { max_degree: @max_degree, max_bits: @max_bits, max_period: @max_period }
}

fn expect_only_limits_blamed(formula: Formula) {
  for open in formula.open_sums {
    has_inner_sum = "{open.sum}".count("sum(") > 1
    expect open.obstacle == :over_limit or (open.obstacle == :open_inner_sum and has_inner_sum)
  }
}

test "under low limits, a linear nest keeps its value and blames only a limit" (
  seed: u64,
  low: LowLimits,
) {
  set_time_limit(120s)
  tree = sampled_nest(seed, each(1, 2))
  expect_only_limits_blamed(checked_against_model(tree, around_zero(2), low.to_limits()))
}

test "under low limits, a nest with fixed parts keeps its value and blames only a limit" (
  seed: u64,
  low: LowLimits,
) {
  set_time_limit(120s)
  tree = changed_nest(seed, 2)
  expect_only_limits_blamed(
    checked_against_model(tree, scattered_with_rates(seed), low.to_limits())
  )
}

test "under low limits, a nest with steps keeps its value and blames only a limit" (
  seed: u64,
  low: LowLimits,
) {
  set_time_limit(120s)
  tree = coded_nest(seed, 2, has_fixed: true)
  expect_only_limits_blamed(
    checked_against_model(tree, scattered_with_rates(seed), low.to_limits())
  )
}
