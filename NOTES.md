# Notes

## Open questions about the spec
None.

## Rules that must always hold
README.md says what an *index expression* is, and when an expression is *fixed*.

1. Whatever whole numbers I choose for the parameters, if my sum has a value, the formula gives exactly that value, with nothing rounded or overflowed. So an empty range adds nothing, and never a negative amount. A rate may be zero in a term that's never reached, because its range is empty or its guard is false.
2. Exactly one case applies to any input.
3. If my bounds and tests are index expressions, my steps are numbers, and my terms are polynomial or geometric in index expressions or chosen among those by an `if`, the formula has no loop. The exception is a sum that would pass a limit, which is listed as `over_limit`, and may be so even at the highest limits.
4. A fixed factor, divisor or comparison never keeps a loop in my formula, unless it passes a limit. This goes for trees that are built in code too.
   - A nest that's closed stays closed when any terms of its bodies, inner sums included, are multiplied or divided by fixed expressions.
   - Dividing by a product is closed whenever dividing by each of its factors in turn is, in any order or grouping.
   - A comparison whose two sides are fixed never keeps a sum open, also when it's joined to other tests.
5. Every sum that's still in the formula is listed, with the reason.
6. Each run of a loop that's left in place takes no more steps than the loop that I wrote. A formula is multiplied out, so the same loop may be in several of its terms, and then runs for each.
7. Facts only change what's printed, and every case that can come up under them is printed. At values that break them, the formula still gives my sum's value, and `cases`, `case_for`, `open_sums` and `is_closed` still cover the cases that aren't printed. If I give no facts, all the cases and conditions are printed, and no time is spent on facts.

## Other rules

### Writing a sum
- No word is reserved. `min`, `mod`, `and`, `or` and the rest are names wherever a name can stand.
- In a sum's body, its counter hides any outer name that's the same. In its bounds and its step, the name still means the outer one.
- Text that's nested more than 500 deep is refused. The parentheses that a test or a comparison starts with are counted apart from the rest. A tree that's built in code is only limited by the stack, and panics if that runs out.

### Evaluating
- `0^0` is 1. Dividing by zero has no value, and nor has any exponent that isn't a whole number, even in `4^(1/2)`.
- If a step is zero or fractional, evaluating the tree fails with `invalid_step`, even where the range would be empty. If that step is a number, the formula is `1/0`, which has no loop, and fails wherever it's reached.
- Evaluating needs a value for every parameter of the tree, even one that canceled out. Extra values are ignored.
- Evaluating fails with `power_too_large` if a power is sure to need more than 2^32 bits. Powers cancel first, within a product and between terms that are added with `+` or `-`, so `2^n*(1/4)^m`, `2*2^n - 2^m` and `(2^n - 2^m)/2^m` can be worked out wherever they're small.

### Cases
- Cases whose value is zero come last. There may be several, and a case may have conditions that no whole numbers meet.
- Where both ends of a range are rounded, as in `sum(i, n/3, m/3, 1)`, a case may include inputs at which the range is empty, and its value there is zero.

### Sums that are left in place
- A ratio that only shows once a sum is factored (`1/(m*2^i + 2^i)`) may leave a sum in place, and so may `0^(i + n*m)`.
- An exponent counts as one that can be fractional if it still has a fractional coefficient once it's multiplied out and the steps are put in, even if it's always whole. So `sum(i, 0, n, 2, 2^(i/2))` is closed, but `2^((i + floor(i/2) + ceil(i/2))/2)` may stay in place.
- Terms that only close by canceling a divisor such as `i + 1` are left in place, even `1/(k*(i + 1)) - 1/k/(i + 1)`, which is zero.
- A sum that's inside a bound, a floor, an exponent or a divisor isn't a term of the nest. A fixed factor there may make a bound nonlinear or a ratio a parameter, as in `2^sum(j, 1, i, k)`.
- A sum that can't be closed may be listed although it's never reached, if a nonlinear guard stands between it and the condition that rules it out. It never runs.
- If one term of a sum is over a limit and another has a different obstacle, the sum is listed with the second.
- A sum that's left in place keeps its counter's name, but its bounds and body are multiplied out, and any inner sums that can be closed are. If its step is a number, the counter usually counts the steps, so `sum(i, 1, n, 2, 1/i)` is left as `sum(i, 0, 1/2*n - 1/2, 1/(2*i + 1))`.

### Facts
- Facts may be grouped in parentheses, as in `(n >= 1) and (m >= 1)`.
- Facts are judged as they're written. So `2^3`, `floor(5/2)` and `(n - n)*m` are refused, and so is `q - q` if `q` isn't a parameter. A factor or a divisor with no name in it, such as `(1 + 1/2)`, is a number. Empty text is refused.
- More may be found than follows by adding up multiples of the facts, so any facts that no whole numbers meet may be refused. A formula never prints as nothing.
- If the facts make two conditions on a line say the same, the later one is printed.
- Facts never change a case's value, even an `if` in it that they settle, and never merge two cases.
