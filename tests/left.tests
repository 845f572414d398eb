// A loop that's left in place runs no more steps than the one that was written.

import sums

const far = 1_000_000_000_000

fn value(text: Str, pairs: [(Str, Int)]) -> Text {
  "{sums.close(sums.parse(text)).evaluate(sums.values(pairs))}"
}

test "a loop over the first few indexes may have a guard in its start" {
  end = each("min(n, 10)", "min(10, n)")
  text = "sum(i, if(mod(m, 2) == 0, 2, 1), {end}, 1/i)"
  expect value(text, [("n", far), ("m", 2)]) == "4861/2520"
  expect value(text, [("n", far), ("m", 3)]) == "7381/2520"
  expect value(text, [("n", 1), ("m", 2)]) == "0"
  expect value("sum(i, if(m*k > 4, 2, 1), {end}, 1/i)", [("n", far), ("m", 2), ("k", 3)])
    == "4861/2520"
}

test "a loop over the last few may have one in its end" {
  start = each("max(1, n - 3)", "max(n - 3, 1)")
  text = "sum(i, {start}, if(mod(n, 2) == 0, n, n - 1), 1/(n + 1 - i))"
  expect value(text, [("n", far)]) == "25/12"
  expect value(text, [("n", far + 1)]) == "13/12"
}
