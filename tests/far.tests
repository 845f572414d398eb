// Short sums of small terms, at parameters so large that a power of one can't be worked out.

import sums

const far = 1_000_000_000_000

fn value(text: Str, m: Int, n: Int) -> Int? {
  sums.close(sums.parse(text)).evaluate(sums.values([("m", m), ("n", n)])).to_int()
}

test "huge powers cancel within a term" {
  expect value("sum(i, 2*m, n, 2^(i - 2*m))", far, 2 * far + 3) == 15
  expect value("sum(i, m/2, n/2, 2^(2*i - m))", far, far + 3) == 5
  expect value("sum(i, 10^12, n, 2^(i - 10^12))", 0, far + 3) == 15
}

test "an empty range adds zero, even if its terms would be huge" {
  expect value("sum(i, m/3, n/3, 2^i)", far, far) == 0
  expect value("sum(i, 1, n, 1) + sum(i, 2, n, 2^m)", far, 1) == 1
}
