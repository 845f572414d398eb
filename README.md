# sums

Rewrites nested sums into formulas without loops, so that a cost estimator or a buffer planner can tell how much work a nest of loops does without running it. All arithmetic is exact, at any size.

Add the package with `stet add PATH/TO/THIS/FOLDER local/sums`, and then:

```stet
import local/sums

fn main() {
  formula = sums.close(sums.parse("sum(i, 1, n, sum(j, i, m, 1))"))
  Console.print("{formula}")
  Console.print("{formula.evaluate(sums.values([("n", 1_000_000), ("m", 400)]))}")
}
```
```
m*n - 1/2*n^2 + 1/2*n  if n >= 1 and n <= m
1/2*m^2 + 1/2*m  if m <= n - 1 and m >= 1
0  if n >= 1 and m <= 0
0  if n <= 0
80200
```

demo/main.stet does the same for a sum on its command line:

    stet build demo/main.stet -o tmp/demo
    tmp/demo 'sum(level, 0, h, sum(i, 1, n - level, 2^level))' h=20 n=100

## Writing a sum
Use whole numbers, names, `+ - * / ^`, parentheses and these:

| Form | Meaning |
|-|-|
| `sum(i, low, high, body)` | Adds up `body` for each whole number `i` from `low` to `high`, including both. It's 0 if there are none. |
| `floor(x)` | `x`, rounded down. |
| `if(a <= b, body)`, or with `>=` | `body` if that's true, and otherwise 0. |

A name that isn't a counter is a parameter, and stands for any whole number, even a negative one. To skip the text, build an `Expr` yourself, as in `sums.Expr.sum("i", sums.Expr.from_int(1), :variable("n"), :variable("i"))`.

A sum is closed if its bounds are linear, like `2*i - n + 1`, `n/64` or `floor(n/64)`, and its terms are sums and products of polynomials, floors of linear expressions, and geometric terms whose ratio is a number, like `(2/3)^(n - i)` or `2^(i + n*m)`. It may have linear guards, like `if(i <= n - 1, …)` or `if(2*i >= floor(n/3), …)`. A bound, or a guard on a counter, may have one floor, but not two, or a multiple such as `4*floor(n/4)`. Where a counter has a coefficient, the formula may have floors in it.

An expression is *fixed* if it has no counter and no sum in it, like `p - 1`, `floor(m/k)` or `k^m`. These never keep a sum open:
- Multiplying or dividing any term or inner sum by a fixed expression, as in `64/k`.
- Dividing by a product of fixed and geometric factors, as in `n/((p - 1)*2^i)`.
- A guard whose sides are both fixed, as in `if(n*m >= 4096, i)`. If it isn't linear, it stays in the case's value as an `if`.

A divisor may be zero in a term that's never reached. So where no linear condition can say whether a nest is empty, a case's value has an `if` that tests it, such as `if(1 <= steps, work/k)`.

## Using the formula
| Name | What it is |
|-|-|
| `formula.cases` | Each has `conditions`, which are linear inequalities, and a `value`, which is an `Expr`. `condition.sides()` gives `(low, high)` for `low <= high`. |
| `formula.case_for(values)` | The one case that applies. |
| `formula.evaluate(values)` | The exact value, as a `Fraction`, which has `to_int()`. `values` maps each of `formula.parameters` to a `big.Integer`, and `sums.values` makes one from Ints. |
| `formula.is_closed()` | Whether all the loops are gone. |
| `formula.open_sums` | Each sum that was left in place, with its `counter` and its `obstacle`. |
| `sums.evaluate(tree, values)` | The value of the original tree, term by term. |

A sum that can't be closed stays in the formula, where `evaluate` runs it term by term. The terms around it are still closed, so `sum(i, 1, n, i + 1/i)` gives `1/2*n^2 + 1/2*n + sum(i, 1, n, 1/i)` for `n >= 1`. Its obstacle is one of these:

| Obstacle | Example |
|-|-|
| `nonlinear_bound` | `sum(i, 1, n*m, i)` |
| `unsupported_term` | `sum(i, 1, n, 1/i)` or `sum(i, 0, n, r^i)` |
| `open_inner_sum` | The outer sum of `sum(i, 1, n, sum(j, 1, i, 1/j))` |
| `over_limit` | `sum(i, 1, n, i^1001)`, which `sums.close(tree, sums.Limits { max_degree: 2000 })` closes. algebra/limits.stet describes the three limits. |

`over_limit` means that higher limits are worth trying. They may close the sum, or show that it has another obstacle.

## Speed
An ordinary nest closes in milliseconds. A triangular nest that's 100 deep takes about a second, and so does `(i + 1)^300`, while `(i + 1)^1000` takes a minute and a half. Loops with unrelated bounds double the number of cases with each loop, so 14 of them side by side make 16,384 cases, in about 6 seconds. Loops that only differ in where they start add a case each, and 1,000 of them take a minute. Close either kind separately, and add up their values. A floor of several counters is split into remainders for each one, so `floor((3*j + 5*i)/1024)` takes half a minute. In a tiled nest, the terms with each different divisor are summed separately, and their steps are counted too, so `1/k` about doubles the formula's length. Fixed guards that aren't linear add no cases, but each one inside a bound, a floor or an exponent doubles the work on that part. The limits don't bound the time, so don't close text from strangers without a time limit of your own.

## What's proved, and what's tested
The proofs cover every call that returns. That a call does return, without a panic, is only tested.

**Proved,** for any tree, any limits and any whole numbers:
- **The formula equals the sum.** Wherever the tree has a value, the case that applies has exactly that value, with any sums that were left in place. An empty range adds zero. The claims are on `close` in sums.stet, and syntax/meaning.stet says what a tree's value is, term by term.
- Where the tree has a value, the case that applies doesn't divide by zero or have a fractional exponent.
- If `sums.evaluate` or `formula.evaluate` gives a number, it's the exact value of the tree, or of the case that applies. So the two never give different numbers.
- Exactly one case of a formula applies. A case that `case_for` returns is that one.
- `open_sums` has each sum that's in the formula, with its counter, and no others. So a formula that `is_closed` has no loop.
- A fraction's sum, difference, product, floor, reciprocal and power are exact. A power is only refused as too large if it would pass the limit.

**Proved if the standard library's `gcd` is right,** which is only tested:
- Fractions are in lowest terms, so `==` compares their values.
- Where the tree has a value, evaluating it or its formula never fails with `division_by_zero` or `fractional_exponent`. It can still fail with `missing_value` or `power_too_large`.

**Checked on every call,** with a panic if it's false:
- Each formula for a sum of `i^k` or `i^k * r^i` grows by exactly its term at each step. The check itself is proved.
- Canceling a common factor leaves no remainder.
- A geometric term's ratio isn't zero once it's multiplied out, and each sum that's left in place has an obstacle.

**Only tested:**
- Linear bounds and guards with polynomial or geometric terms leave no loop. Nor do fixed factors, divisors and guards. The proofs would allow any sum to be left in place.
- A sum that's left in place has the right obstacle.
- A formula can be worked out wherever its sum's terms are small, however large the parameters are. The proofs would allow evaluating to fail with `power_too_large` at any time.
- `formula.parameters` are the tree's, and the formula needs a value for no other name.
- Parsing, and printing a tree or a formula as text.

The tests compare the formulas for random trees with a separate term-by-term model. They do that on a grid around zero, on both sides of the borders of tiled loops' cases, with the ranges moved 10^12 away, with fixed factors, divisors and guards put in, and for trees that only code can build. Sums that are too long for the model are checked to grow by their last term.
