# Notes

## Open questions about the spec
- **Does rule 7 cover terms that only close by canceling a divisor such as `i + 1`?** It's taken not to, since that factor only shows once the divisor is factored. So `1/(k*(i + 1)) - 1/k/(i + 1)` is left in place and identified, although it's zero.
- **Does it cover a sum that can't be closed, but is never reached?** It's taken not to. `if(m <= 0, sum(i, 1, m, 1/i))` is 0, but with a nonlinear guard between the `if` and the sum, that sum is still listed. It never runs.

## Rules that must always hold
1. Whatever whole numbers I choose for the parameters, if my sum has a value, the formula gives exactly that value. That includes a rate of zero in a term that's never reached, because its range is empty or its guard is false.
2. A range that's empty adds nothing, and never a negative amount.
3. Exactly one case applies to any input.
4. If my bounds are linear and my terms are polynomial or geometric, the formula has no loop, unless it would pass a limit that I can raise.
5. Every sum that's still in the formula is listed, with the reason.
6. No number is ever rounded or overflows.
7. A fixed factor, divisor or guard never keeps a loop in my formula. An expression is *fixed* if it has no counter and no sum in it. This goes for trees that are built in code too, and a limit may still keep a sum open, as `over_limit`.
   - A nest that's closed stays closed when any terms of its bodies, inner sums included, are multiplied or divided by fixed expressions.
   - Dividing by a product is closed whenever dividing by each of its factors in turn is, in any order or grouping.
   - A guard whose two sides are fixed never keeps a sum open. If it isn't linear, it stays in the case's value as an `if`.

## Other rules
- Negative parameters are whole numbers.
- Where the sum itself has no value, the formula may fail or give a number.
- These may stay in place, identified: a ratio that's a parameter (`r^i`), a ratio that only shows once a sum is factored (`1/(m*2^i + 2^i)`), and `0^(i + n*m)`.
- A bound, or a guard on a counter, with two floors or a multiple of one isn't linear. So the remainder loop `sum(i, 4*floor(n/4), n - 1, 1)` is left in place.
- A sum that's inside a bound, a floor, an exponent or a divisor isn't a term of the nest. A fixed factor there may make a bound nonlinear or a ratio a parameter, as in `2^sum(j, 1, i, k)`.
- In a sum's body, its counter hides any outer name that's the same. In its bounds, the name still means the outer one.
- `0^0` is 1. Dividing by zero has no value, and nor has any exponent that isn't a whole number, even in `4^(1/2)`.
- Evaluating needs a value for every parameter of the tree, even one that canceled out. Extra values are ignored.
- Evaluating fails with `power_too_large` if a power is sure to need more than 2^32 bits. Powers cancel first, within a product and between terms that are added with `+` or `-`, so `2^n*(1/4)^m`, `2*2^n - 2^m` and `(2^n - 2^m)/2^m` can be worked out wherever they're small.
- If one term of a sum is over a limit and another has a different obstacle, the sum is listed with the second.
- Text that's nested more than 500 deep is refused. A tree that's built in code is only limited by the stack, and panics if that runs out.
- Cases whose value is zero come last. There may be several, and a case may have conditions that no whole numbers meet.
- A case's conditions are always linear. So where both ends of a range are rounded, as in `sum(i, n/3, m/3, 1)`, a case may include inputs at which the range is empty, and its value there is zero.
- A sum that's left in place keeps its counter's name, but its bounds and body are multiplied out, and any inner sums that can be closed are.
