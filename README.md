# sums

This package rewrites nested sums into formulas without loops, so that a cost estimator or a buffer planner can tell how much work a nest of loops does without running it. All arithmetic is exact, at any size.

## Closing a sum
To *close* a sum is to find its formula. Add the package to your project with `stet add PATH/TO/THIS/FOLDER local/sums`, and run this program:

```stet
import local/sums

fn main() {
  formula = sums.close(sums.parse("sum(i, 1, n, sum(j, i, m, 1))"))
  Console.print("{formula}")
  Console.print("{formula.evaluate(sums.values([("n", 1_000_000), ("m", 400)]))}")
}
```

It prints a line for each of the formula's *cases*, of which exactly one applies to any `n` and `m`, and then the value:

```
m*n - 1/2*n^2 + 1/2*n  if n >= 1 and n <= m
1/2*m^2 + 1/2*m  if m <= n - 1 and m >= 1
0  if n >= 1 and m <= 0
0  if n <= 0
80200
```

demo/main.stet does the same for a sum on its command line:

    stet build demo/main.stet -o tmp/demo
    tmp/demo 'sum(level, 0, h, sum(i, 1, n - level, 2^level))' h=20 n=100

## Writing a sum
Use whole numbers, names, `+ - * / ^`, parentheses and these:

| Form | Meaning |
|-|-|
| `sum(i, low, high, body)` | Adds up `body` for each whole number `i` from `low` to `high`, including both. It's 0 if there are none. |
| `sum(i, start, end, step, body)` | With a positive step, `i` begins at `start` rounded up, and goes on while it's at most `end`. With a negative step, it begins at `start` rounded down, and goes on while it's at least `end`. It has no value if the step is zero or fractional. |
| `floor(x)`, `ceil(x)` | `x`, rounded down or up. |
| `mod(a, b)` | `a - b*floor(a/b)`, so `mod(-1, 4)` is 3. It has no value if `b` is 0. |
| `min(a, b, …)`, `max(a, b, …)` | Of two or more arguments, which must all have values. |
| `if(test, a, b)` | `a` if the test holds, and otherwise `b`. Only the chosen one needs a value. |
| `if(test, a)` | The same, with 0 for `b`. |

A test compares exact fractions with `<`, `<=`, `>`, `>=`, `==` or `!=`. Tests may be joined by `and` and `or`, and grouped in parentheses. `and` binds tighter. They go from left to right and stop once the answer is known, so `k != 0 and n/k > 2` is false at k = 0.

A nest can't always be copied from code as it stands, because `/` is exact. For a size that isn't negative, code's `n/2` is `floor(n/2)`. At n = 5, `sum(i, floor(n/2), n - 1, 1)` is 3, but `sum(i, n/2, n - 1, 1)` is 2.

Numbers have no separators. Write `min(n, 1000)`, since `min(n, 1,000)` is the least of `n`, 1 and 0.

This nest is a tiled triangle, which does `k` cells in each unit of time:

```c
for (a = 0; a < n; a += 64)
  for (b = 0; b <= a; b += 64)
    for (i = a; i < min(a + 64, n); i++)
      for (j = b; j <= min(b + 63, i); j++)
        time += 1.0 / k;
```
```
sum(a, 0, n - 1, 64,
  sum(b, 0, a, 64,
    sum(i, a, min(a + 64, n) - 1,
      sum(j, b, min(b + 63, i), 1/k))))
```

Its formula has no loop, and gives 2525 at n = 100, k = 2. These are closed too:

| Loop | Sum |
|-|-|
| Padded chunks | `sum(a, 0, n - 1, 65536, 512*ceil(min(65536, n - a)/512))` |
| An unrolled loop and its remainder | `sum(j, 0, n - 4, 4, 5) + sum(j, 4*floor(n/4), n - 1, 2)` |
| A checkerboard | `sum(i, 1, n, sum(j, 1, m, if(mod(i + j, 2) == 1, 5, 1)))` |

A name that isn't a counter is a parameter, and stands for any whole number, even a negative one. To skip the text, build an `Expr` yourself, as in `sums.Expr.sum("i", sums.Expr.from_int(1), :variable("n"), :variable("i"))`. syntax/expr.stet has a case for each form, such as `:stepped_sum("i", start, end, step, body)`, `:min(a, b)` and `:if_else(:compare(a, :less, b), x, y)`.

## What's closed
An *index expression* is made of numbers, names, `+`, `-`, multiplying or dividing by a number, `floor`, `ceil`, `min`, `max`, and `mod` by a number, nested in any way.

A sum is closed if its bounds and tests are index expressions, its steps are numbers, and its terms are polynomial or geometric in index expressions, like `i*mod(i, 3)`, `2^min(i, 10)`, `(2/3)^(n - i)` or `2^(i + n*m)`. A ratio has to be a number. Terms may be added, multiplied, and chosen by an `if`. A step with a name in it, `mod(i, p)`, or an exponent that can be fractional may leave a sum in place. So may passing one of the limits below.

A case's conditions are always linear. What they can't express stays in its value, so `sum(i, 4*floor(n/4), n - 1, 1)` gives `if(4*floor(n/4) <= n - 1, n - 4*floor(n/4))`.

An expression is *fixed* if it has no counter and no sum in it, like `p - 1`, `floor(m/k)` or `k^m`. These never keep a sum open:
- Multiplying or dividing any term or inner sum by a fixed expression, as in `64/k`.
- Dividing by a product of fixed and geometric factors, as in `n/((p - 1)*2^i)`.
- A comparison whose sides are both fixed, as in `if(n*m >= 4096, i)`, also when it's joined to other tests. If it isn't linear, it stays in the case's value as an `if`.

A divisor may be zero in a term that's never reached. So where no linear condition can say whether a nest is empty, a case's value has an `if` that tests it, such as `if(1 <= steps, work/k)`.

## Using the formula
| Name | What it is |
|-|-|
| `formula.cases` | Each has `conditions`, which are linear inequalities, and a `value`, which is an `Expr`. `condition.sides()` gives `(low, high)` for `low <= high`. |
| `formula.case_for(values)` | The one case that applies. |
| `formula.evaluate(values)` | The exact value, as a `Fraction`, which has `to_int()`. `values` maps each of `formula.parameters` to a `big.Integer`, and `sums.values` makes one from Ints. |
| `formula.is_closed()` | Whether all the loops are gone. |
| `formula.open_sums` | Each sum that was left in place, with its `counter` and its `obstacle`. |
| `sums.evaluate(tree, values)` | The value of the original tree, term by term. |

## Sums that are left in place
A sum that can't be closed stays in the formula, where `evaluate` runs it term by term, in no more steps than the loop that you wrote. The terms around it are still closed, so `sum(i, 1, n, i + 1/i)` gives `1/2*n^2 + 1/2*n + sum(i, 1, n, 1/i)` for `n >= 1`. Its obstacle is one of these:

| Obstacle | Example |
|-|-|
| `nonlinear_bound` | `sum(i, 1, n*m, i)` or `sum(i, 0, n, p, i)` |
| `unsupported_term` | `sum(i, 1, n, 1/i)` or `sum(i, 0, n, r^i)` |
| `open_inner_sum` | The outer sum of `sum(i, 1, n, sum(j, 1, i, 1/j))` |
| `over_limit` | `sum(i, 1, n, i^1001)`, which `sums.close(tree, sums.Limits { max_degree: 2000 })` closes. algebra/limits.stet describes the three limits. |

`over_limit` means that higher limits are worth trying. They may close the sum, or show that it has another obstacle. But some sums stay `over_limit` at the highest limits, as `sum(i, 1, n, floor(i*2654435761/2^32))` does.

A step's size matters if the term is geometric, since the ratio is raised to it. `sum(a, 0, n - 1, 1024, sum(i, a, a + 3, 2^(i - a)))` is closed, but with a step of 1048576 it's `over_limit`.

A guard doesn't shorten a loop that's left in place, but a bound does. `sum(i, 1, n, if(i <= 3, 1/i))` runs `n` steps, and `sum(i, 1, min(n, 3), 1/i)` at most three.

## Saying what you know
Give *facts* about the parameters, and the formula prints shorter. This banded LU takes twelve lines without them:

```stet
lu = sums.parse("sum(k, 1, n, sum(i, k + 1, min(k + p, n), sum(j, k + 1, min(k + m, n), 2)))")
formula = sums.close_with_facts(lu, "p >= 1 and p < m and m < n")
Console.print("{formula}")
```
```
2*m*n*p - m^2*p - 1/3*p^3 - m*p + 1/3*p
```

A case that the facts rule out isn't printed. Nor is a condition that follows from the facts and the other conditions printed on its line. The rest keeps its order and text. It finds all that follows by adding up multiples of the inequalities, with each first tightened for whole numbers, so that `n > 0` is `n >= 1`.

Only the printing changes. The formula keeps all its `cases` and `open_sums`, so `evaluate` is right even at values that break the facts, where the printed text may not be. `formula.printed_cases()` gives the cases as they're printed. Limits go after the facts, as in `sums.close_with_facts(tree, "n > 0", sums.Limits { max_degree: 2000 })`.

Facts are comparisons with `<`, `<=`, `>`, `>=` or `==`, joined by `and`. Each side is made of numbers, names, `+`, `-`, parentheses, and multiplying or dividing by a number. Other facts fail with a `sums.FactsError`, which prints the reason:

| Error | Example |
|-|-|
| `unreadable` | `n`, `1 <= n <= m` or `n < 2^10` |
| `uses_or` | `n >= 1 or m >= 1` |
| `uses_unequal` | `n != 0` |
| `not_linear` | `n*m >= 1` or `mod(n, 4) == 0` |
| `division_by_zero` | `n/0 < 1` |
| `not_a_parameter` | `k >= 1` in the sum above, where `k` is a counter |
| `contradictory` | `n < m and m < n`, or `2*n == 1` |

## Speed
An ordinary nest closes in milliseconds. One with steps, `min` or `max` is about as quick, and as short, as its rewriting into unit steps and guards. Weekdays less ten holidays, a loop that skips four named indexes, and an else-if chain of 20 branches each take under a second. A triangular nest that's 100 deep takes a few seconds.

Closing is slow where the cases or the terms multiply. It can take minutes, or gigabytes, in these cases:
- Many names have to be compared, as in a `min` of 16 names, more than a dozen loops with unrelated bounds, or a loop that skips five or more named indexes. Close unrelated loops separately, and add up their values.
- Several periods meet, as in nested steps of 2, 3, 5 and 7, three loops that are each tiled twice, or a calendar with two long cycles.
- A floor or a cycle depends on several counters, as in `floor((3*j + 5*i)/1024)`, or in monthly weekday rates in an inner loop.
- A high power is multiplied out, as in `(i + 1)^1000` or `(1 + (r - f)/1200)^360`.
- A `min` or a `max` of several sums is in a bound, or is nested a dozen deep.

Facts don't speed any of that up, since they're applied afterward. Evaluating takes a step for each term only in a loop that was left in place, so `sum(i, 1, n, 1/i)` takes minutes at n = 100000. The limits don't bound the time, so don't close text from strangers without a time limit of your own.

## What's proved, and what's tested
All the proofs share two gaps:
- They're about trees, facts and formulas as data. Reading those from text, and printing them as text, is only tested.
- They cover every call that returns. That a call does return, without a panic, is only tested, and nothing bounds its time or memory.

**Proved,** for any tree, any limits and any whole numbers:
- **The formula equals the sum.** Wherever the tree has a value, the case that applies has exactly that value, with any sums that were left in place. An empty range adds zero. The claims are on `close` in sums.stet, and syntax/meaning.stet says what a tree's value is, term by term, in each of the forms.
- Where the tree has a value, the case that applies doesn't divide by zero, or reach a fractional exponent or a step that's zero or fractional. Where the tree has none, the formula may fail, or may still give a number, as that of `sum(i, 1, n, k*(m/k))` does at k = 0.
- If `sums.evaluate` or `formula.evaluate` gives a number, it's the exact value of the tree, or of the case that applies. So the two never give different numbers.
- Exactly one case of a formula applies. A case that `case_for` returns is that one.
- With facts, all of that still holds for `cases`, `case_for` and `evaluate`, even at values that break the facts. What's printed may be wrong at those values.
- Every case that can come up under the facts is in `printed_cases()`. At values that meet the facts, exactly one printed case applies, and it has the formula's value. Without facts, the printed cases are just the `cases`.
- Facts that some whole numbers meet are never refused as `contradictory`.
- `open_sums` has each sum that's in any case, printed or not, with its counter, and no others. So a formula that `is_closed` has no loop.
- A fraction's sum, difference, product, floor, reciprocal and power are exact. `Fraction.power` only refuses a power as too large if it would pass the limit that it's given.

**Proved if the standard library's `gcd` is right,** which is only tested:
- Fractions are in lowest terms, so `==` compares their values.
- Where the tree has a value, evaluating it or its formula never fails with `division_by_zero`, `fractional_exponent` or `invalid_step`. It can still fail with `missing_value` or `power_too_large`.

**Checked on every call,** with a panic if it's false:
- Each formula for a sum of `i^k` or `i^k * r^i` grows by exactly its term at each step. The check itself is proved.
- Where it takes the simplex method to find a contradiction among many facts, the multiples that it finds do add up to one. The check itself is proved.
- The sides of a fact that's accepted are linear, and its divisors are numbers.
- Canceling a common factor leaves no remainder.
- A case's conditions have no floor, and nor is a counter inside one when its range is worked out.
- A geometric term's ratio isn't zero once it's multiplied out, and each sum that's left in place has an obstacle.

**Only tested:**
- Index expressions, steps that are numbers, and polynomial or geometric terms leave no loop. Nor do fixed factors, divisors and comparisons. The proofs would allow any sum to be left in place.
- A nest with steps, `min` or `max` is as short as its rewriting by hand. That's tested on two nests.
- A sum that's left in place has the right obstacle, and runs no more steps than the loop that was written.
- Working days, skipped indexes, else-if chains and guarded bounds get short formulas, however they're worded.
- A formula can be worked out wherever its sum's terms have few digits, however large the parameters are. The proofs would allow evaluating to fail with `power_too_large` at any time.
- `formula.parameters` are the tree's, and the formula needs a value for no other name.
- With facts, needless cases and conditions are left out, and the rest keep their order and text. The proofs would allow them all to be printed.
- Which facts are refused, and with what error. The proofs would allow any to be refused as, say, `not_linear`.

The tests compare the formulas for random trees with a separate term-by-term model. They do that on a grid around zero, on both sides of the borders of tiled loops' cases, with the ranges moved 10^12 away, with fixed factors, divisors and guards put in, with steps, index expressions and joined tests, and for trees that only code can build. Sums that are too long for the model are checked to grow by their last term. What's printed under random facts is read back, and checked on a grid and against a plain elimination.

## Where things are
Programs import sums.stet, which has the public names and the main claims.

| Folder | What it holds |
|-|-|
| syntax/ | The trees, what they mean, and the code that reads, prints and evaluates them. |
| algebra/ | Exact fractions, terms that are multiplied out, and the formulas for their sums. |
| regions/ | Inequalities and their solver, and the piecewise values and ranges that are made of them. |
| closing/ | The rewriting itself. Start at closer.stet, which walks a tree. Then choice.stet closes an `if`, and one_sum.stet closes a sum. |
| tests/ | Tests of the package as a caller sees it, with a file for each subject. tests/support/ has the shared checks, the makers of random sums, and the model, which calls nothing of the package's. |
| demo/ | A small program that uses the package. |
| proofs/ | Proofs that Stet saved after a long search. The lemmas that are written by hand are in a proofs/ folder beside their code. |
