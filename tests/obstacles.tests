// Checks the reason that's given for a sum that a limit keeps open.

import sums { Limits, Obstacle }

fn obstacles(text: Str, limits: Limits = Limits {}) -> List<Obstacle> {
  sums.close(sums.parse(text), limits).open_sums.map(open => open.obstacle)
}

test "a limit is named wherever in the sum it's passed" {
  text = each(
    "sum(i, 1, 2^20*n, i)",
    "sum(i, n/1024, m, i)",
    "sum(i, 1, n, if(i <= 2^20, i))",
    "sum(i, 1, n, floor(i/1024))",
    "sum(i, 1, n, (1/1024)^i)",
    "sum(i, 1, n, 1/2^(20*i))",
    "sum(i, 1, n, (-1)^(2^20*i))",
    "sum(i, 1, n, 1/(2^20*2^i + 2^i))",
    "sum(i, 1, n, sum(j, i/3, m/2, k^9))",
  )

  expect obstacles(text).is_empty()
  expect (text, obstacles(text, Limits { max_degree: 8, max_bits: 8 })) == (text, [:over_limit])
}

test "that goes for the default limits too" {
  text = each("sum(i, 1, 2^1000001, i)", "sum(i, 1, n, sum(j, i/3, m/2, 2^(j - 2000000)))")
  expect obstacles(text) == [:over_limit]
}
