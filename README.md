# sums

Rewrites nested sums into formulas without loops, so that a cost estimator or a buffer planner can tell how much work a nest of loops does without running it. All arithmetic is exact, at any size.

Add the package with `stet add PATH/TO/THIS/FOLDER local/sums`, and then:

```stet
import local/sums

fn main() {
  formula = sums.close(sums.parse("sum(i, 1, n, sum(j, i, m, 1))"))
  Console.print("{formula}")
  Console.print("{formula.evaluate(sums.values([("n", 1_000_000), ("m", 400)]))}")
}
```
```
m*n - 1/2*n^2 + 1/2*n  if n >= 1 and n <= m
1/2*m^2 + 1/2*m  if m <= n - 1 and m >= 1
0  if n >= 1 and m <= 0
0  if n <= 0
80200
```

demo/main.stet does the same for a sum on its command line:

    stet build demo/main.stet -o tmp/demo
    tmp/demo 'sum(level, 0, h, sum(i, 1, n - level, 2^level))' h=20 n=100

## Writing a sum
Use whole numbers, names, `+ - * / ^`, parentheses and these:

| Form | Meaning |
|-|-|
| `sum(i, low, high, body)` | Adds up `body` for each whole number `i` from `low` to `high`, including both. It's 0 if there are none. |
| `floor(x)` | `x`, rounded down. |
| `if(a <= b, body)`, or with `>=` | `body` if that's true, and otherwise 0. |

A name that isn't a counter is a parameter, and stands for any whole number, even a negative one. To skip the text, build an `Expr` yourself, as in `sums.Expr.sum("i", sums.Expr.from_int(1), :variable("n"), :variable("i"))`.

A sum is closed if its bounds are linear, like `2*i - n + 1`, `n/64` or `floor(n/64)`, and its terms are sums and products of polynomials, floors of linear expressions, and geometric terms whose ratio is a number, like `(2/3)^(n - i)`. Where a counter has a coefficient, the formula may have floors in it.

## Using the formula
| Name | What it is |
|-|-|
| `formula.cases` | Each has `conditions`, which are linear inequalities, and a `value`, which is an `Expr`. `condition.sides()` gives `(low, high)` for `low <= high`. |
| `formula.case_for(values)` | The one case that applies. |
| `formula.evaluate(values)` | The exact value, as a `Fraction`, which has `to_int()`. `values` maps each of `formula.parameters` to a `big.Integer`, and `sums.values` makes one from Ints. |
| `formula.is_closed()` | Whether all the loops are gone. |
| `formula.open_sums` | Each sum that was left in place, with its `counter` and its `obstacle`. |
| `sums.evaluate(tree, values)` | The value of the original tree, term by term. |

A sum that can't be closed stays in the formula, where `evaluate` runs it term by term. The terms around it are still closed, so `sum(i, 1, n, i + 1/i)` gives `1/2*n^2 + 1/2*n + sum(i, 1, n, 1/i)` for `n >= 1`. Its obstacle is one of these:

| Obstacle | Example |
|-|-|
| `nonlinear_bound` | `sum(i, 1, n*m, i)` |
| `unsupported_term` | `sum(i, 1, n, 1/i)` or `sum(i, 0, n, r^i)` |
| `open_inner_sum` | The outer sum of `sum(i, 1, n, sum(j, 1, i, 1/j))` |
| `over_limit` | `sum(i, 1, n, i^1001)`, which `sums.close(tree, sums.Limits { max_degree: 2000 })` closes. algebra/limits.stet describes the three limits. |

## Speed
An ordinary nest closes in milliseconds. A triangular nest that's 100 deep takes about a second, and so does `(i + 1)^300`, while `(i + 1)^1000` takes a minute and a half. Loops with unrelated bounds double the number of cases with each loop, so 14 of them side by side make 16,384 cases, in about 6 seconds. Close those separately, and add up their values. The limits don't bound the time, so don't close text from strangers without a time limit of your own.

## What's proved, and what's tested
**Proved:**
- Exactly one case of a formula applies, for any values. A case that `case_for` returns is that one.
- When several conditions bound a counter, the ranges that it's split into have each number that meets them exactly once, and no other. Under its own conditions, none of those ranges has a negative length. That a bounded counter does get split, into ranges that no longer mention it, is only tested.
- A condition is only found to be redundant or impossible if it really is, for all whole numbers.
- Adding and multiplying fractions is exact. Where a common factor is canceled, here or in a condition, that it leaves no remainder is checked on every call.

**Checked on every call:** each formula for a sum of `i^k` or `i^k * r^i` grows by exactly its term at each step. The check itself is proved.

**Only tested,** mostly by comparing the formulas for random trees with a separate term-by-term model, on a grid of parameters:
- The whole formula equals the sum, and an empty range adds zero to it. That covers multiplying terms out, summing floors, putting the right value in each case, and evaluating, parsing and printing.
- Linear bounds with polynomial or geometric terms leave no loop, and each sum that's left is listed.
