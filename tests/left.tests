// A loop that's left in place runs no more steps than the one that was written.

import sums { Expr, Test, Values }
import ./support/checks { formula_of, value_at, values_at }
import ./support/coder { coded_nest }
import ./support/model { text_of }
import ./support/points { far, scattered }

test "a loop over the first few indexes may have a guard in its start" {
  end = each("min(n, 10)", "min(10, n)")
  text = "sum(i, if(mod(m, 2) == 0, 2, 1), {end}, 1/i)"
  expect value_at(formula_of(text), [("n", far), ("m", 2)]) == "4861/2520"
  expect value_at(formula_of(text), [("n", far), ("m", 3)]) == "7381/2520"
  expect value_at(formula_of(text), [("n", 1), ("m", 2)]) == "0"
  expect value_at(formula_of("sum(i, if(m*k > 4, 2, 1), {end}, 1/i)"), [
    ("n", far),
    ("m", 2),
    ("k", 3),
  ]) == "4861/2520"
}

test "a loop over the last few indexes may have a guard in its end" {
  start = each("max(1, n - 3)", "max(n - 3, 1)")
  text = "sum(i, {start}, if(mod(n, 2) == 0, n, n - 1), 1/(n + 1 - i))"
  expect value_at(formula_of(text), [("n", far)]) == "25/12"
  expect value_at(formula_of(text), [("n", far + 1)]) == "13/12"
}

fn holds(test: Test, at: Values) -> Bool {
  sums.evaluate(:if_else(test, Expr.from_int(1), Expr.from_int(0)), at).to_int() == 1
}

// Notes, for each counter, the most steps that one run of a loop takes.
fn count_steps(expr: Expr, at: Values, edit longest: Map<Text, Int>) fails sums.EvaluationError {
  match expr {
    :sum(counter, low, high, body) =>
      count_steps(:stepped_sum(counter, low, high, Expr.from_int(1), body), at, edit longest)
    :stepped_sum(counter, start, end, step, body) => {
      count_steps(:add([start, end, step]), at, edit longest)
      steps = sums.evaluate(:stepped_sum(counter, start, end, step, Expr.from_int(1)), at).to_int()
        else panic("the samples stay small")
      longest[counter] = max(steps, longest.get(counter) else 0)

      (from, size) = (sums.evaluate(start, at), sums.evaluate(step, at).floor())
      var next = if size.negative { from.floor() } else { from.ceil() }, inner = copy at
      for _ in 0..steps {
        inner[counter] = next
        count_steps(body, inner, edit longest)
        next = next.add(size)
      }
    }
    :if_at_most(low, high, body) =>
      count_steps(:if_else(:compare(low, :at_most, high), body, Expr.from_int(0)), at, edit longest)
    :if_else(test, then, otherwise) => {
      var parts: List<Expr> = [if holds(test, at) { then } else { otherwise }]
      test.each_side(side => parts.push(side))
      count_steps(:add(parts), at, edit longest)
    }
    else => {
      var parts = List<Expr>()
      expr.each_child(child => parts.push(child))
      for part in parts { count_steps(part, at, edit longest) }
    }
  }
}

fn expect_no_more_steps(text: Str) {
  tree = sums.parse(text)
  formula = sums.close(tree)
  for point in scattered(20, 1, [("m", -3, 8), ("n", -3, 8), ("k", -3, 8), ("p", -3, 8)]) {
    at = values_at(point)
    _ = sums.evaluate(tree, at) catch :division_by_zero | :fractional_exponent | :invalid_step {
      continue
    }

    var written = Map<Text, Int>(), left = Map<Text, Int>()
    count_steps(tree, at, edit written)
    count_steps(formula.case_for(at).value, at, edit left)
    for counter, steps in left {
      expect (text, point, counter, steps <= (written.get(counter) else 0))
        == (text, point, counter, true)
    }
  }
}

test "a clipped loop runs no more steps, wherever it ends up in the formula" {
  guard = each("mod(m, 2) == 0", "m*k > 4", "m > 2")
  range = each(
    "if({guard}, 2, 1), min(n, 3)",
    "max(1, n - 2), if({guard}, n, n - 1)",
    "max(1, if({guard}, k, 2)), min(n, if({guard}, 3, p))",
    "if({guard}, 2, 1), min(2*n, 5, p), 2",
    "if({guard}, n, 7), max(1, k), -1",
    "1, min(n, 3)",
  )

  body = each("1/i", "i + if({guard}, 1/i)", "sum(j, i/3, m/2, 1/k)/i", "sum(j, 1, min(n, i), 1/j)")
  expect_no_more_steps("sum(i, {range}, {body})")
}

test "an inner loop doesn't run for outer steps that are skipped" {
  skipping = each("i != k and i != p and i != 2", "mod(i, 4) < 2 and i != 0 and i != 4 and i != 9")
  expect_no_more_steps("sum(i, m, n, if({skipping}, sum(j, 1, 5, 1/j)))")
}

test "no loop of a random nest runs more steps than it was written with" (seed: u64) {
  set_time_limit(120s)
  expect_no_more_steps(text_of(coded_nest(seed, 1 + Int(seed % 2), has_fixed: true, is_wild: true)))
}

test "a clipped loop that's left in place only runs between its tightest bounds" {
  formula = formula_of("sum(i, max(-n, 1), min(n, m), 1/i)")
  expect "{formula.evaluate(sums.values([("n", 1_000_000_000_000), ("m", 3)]))}" == "11/6"
}

test "a bound shortens a loop that's left in place, but a guard doesn't" {
  (text, steps) = each(("sum(i, 1, n, if(i <= 3, 1/i))", 50), ("sum(i, 1, min(n, 3), 1/i)", 3))
  at = sums.values([("n", 50)])
  var longest = Map<Text, Int>()
  count_steps(formula_of(text).case_for(at).value, at, edit longest)
  expect longest["i"] == steps
}
