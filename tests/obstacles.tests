// Checks the reason that's given for a sum that a limit keeps open.

import sums { Limits, Obstacle }
import ./support/checks { formula_of }
import ./support/model { text_of }
import ./support/sampler { sampled_nest }

fn obstacles(text: Str, limits: Limits = Limits {}) -> List<Obstacle> {
  formula_of(text, limits).open_sums.map(open => open.obstacle)
}

test "a limit is named wherever in the sum it's passed" {
  text = each(
    "sum(i, 1, 2^20*n, i)",
    "sum(i, n/1024, m, i)",
    "sum(i, 1, n, 2^20, i)",
    "sum(i, 1, n, max(i, 2^20))",
    "sum(i, 1, n, if(mod(i, 2^20) == 0 or i < m, i))",
    "sum(i, 1, n, if(i <= 2^20, i))",
    "sum(i, 1, n, floor(i/1024))",
    "sum(i, 1, n, (1/1024)^i)",
    "sum(i, 1, n, 1/2^(20*i))",
    "sum(i, 1, n, (-1)^(2^20*i))",
    "sum(i, 1, n, 1/(2^20*2^i - 1048576*2^i + 3^i))",
    "sum(i, 1, n, sum(j, i/3, m/2, i^9/k))",
  )

  expect obstacles(text).is_empty()
  expect (text, obstacles(text, Limits { max_degree: 8, max_bits: 8 })) == (text, [:over_limit])
}

test "that goes for the default limits too" {
  text = each("sum(i, 1, 2^1000001, i)", "sum(i, 1, n, sum(j, 3*i/4097, m/2, 1/k))")
  expect obstacles(text) == [:over_limit]
}

test "a min that a limit keeps from being settled leaves a sum for each argument" {
  text = "sum(i, 1, min(n, 2^20), i)"
  expect obstacles(text).is_empty()
  expect obstacles(text, Limits { max_bits: 8 }) == [:over_limit, :over_limit]
}

test "raising the limit closes a remainder of a remainder" {
  text = "sum(i, 1, n, mod(mod(i, 64), 10))"
  expect obstacles(text, Limits { max_period: 63 }) == [:over_limit]
  expect obstacles(text, Limits { max_period: 64 }).is_empty()
}

test "a sum in a bound passes its limit on" {
  text = "sum(i, 1, sum(j, 1, 3, sum(k, 1, j, floor(2*k/9))), i)"
  expect obstacles(text).is_empty()
  expect obstacles(text, Limits { max_period: 8 }) == [:over_limit, :open_inner_sum, :over_limit]
}

test "a term that no limit would close is named first, wherever it stands" {
  expect obstacles("sum(i, 1, n, {each("i^1001 + 1/i", "1/i + i^1001")})") == [:unsupported_term]
  expect obstacles("sum(i, 1, n, i^1001 + 1/i) - sum(i, 1, n, 1/i + i^1001)").is_empty()
}

test "a limit isn't blamed if it's nowhere near" (seed: u64) {
  set_time_limit(120s)
  expect not obstacles(text_of(sampled_nest(seed, 1 + Int(seed % 2), is_wild: true))).has(:over_limit)
}

test "a threshold isn't blamed for what's behind it" {
  expect obstacles("sum(i, 1, n, if(n*m >= 4, i^1001))") == [:over_limit]
  expect obstacles("sum(i, 1, if(n*m >= 4, 2^1000001), i)") == [:over_limit]

  formula = formula_of("sum(i, 1, n, if(n*m >= 4, i*sum(j, 1, m, 1/j)))")
  expect formula.open_sums.map(open => open.counter) == ["j"]
}
