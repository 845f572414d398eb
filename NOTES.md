# Notes

## Open questions about the spec
None.

## Rules that must always hold
1. Whatever whole numbers I choose for the parameters, if my sum has a value, the formula gives exactly that value. That includes a rate of zero in a term that's never reached, because its range is empty or its guard is false.
2. A range that's empty adds nothing, and never a negative amount.
3. Exactly one case applies to any input.
4. If my bounds and tests are index expressions, my steps are numbers and my terms are polynomial or geometric, the formula has no loop, unless it would pass a limit that I can raise.
   - An *index expression* is made of numbers, names, `+`, `-`, multiplying or dividing by a number, `floor`, `ceil`, `min`, `max`, and `mod` by a number, nested in any way.
   - Terms may be polynomial or geometric in index expressions, and may be chosen by an `if`.
5. Every sum that's still in the formula is listed, with the reason.
6. No number is ever rounded or overflows.
7. A fixed factor, divisor or comparison never keeps a loop in my formula. An expression is *fixed* if it has no counter and no sum in it. This goes for trees that are built in code too, and a limit may still keep a sum open, as `over_limit`.
   - A nest that's closed stays closed when any terms of its bodies, inner sums included, are multiplied or divided by fixed expressions.
   - Dividing by a product is closed whenever dividing by each of its factors in turn is, in any order or grouping.
   - A comparison whose two sides are fixed never keeps a sum open, also when it's joined to other tests. If it isn't linear, it stays in the case's value as an `if`.
8. Every case that can come up under my facts is printed.
9. If I give no facts, my formula prints all its cases and conditions, and no time is spent on facts.
10. A loop that's left in place runs no more steps than the loop that I wrote.
11. Facts only change what's printed. At values that break them, the formula still gives my sum's value, and `cases`, `case_for`, `open_sums` and `is_closed` still cover the cases that aren't printed.
12. A sum that's closed stays closed in later versions, though its formula's text and cases may change.

## Other rules
- Negative parameters are whole numbers.
- Where the sum itself has no value, the formula may fail or give a number.
- These may stay in place, identified: a ratio that's a parameter (`r^i`), a ratio that only shows once a sum is factored (`1/(m*2^i + 2^i)`), and `0^(i + n*m)`.
- So may a sum with a name in its step (`nonlinear_bound`), with `mod(i, p)`, or with an exponent that can be fractional.
- An exponent counts as one that can be fractional if it still has a fractional coefficient once it's multiplied out and the steps are put in, even if it's always whole. So `sum(i, 0, n, 2, 2^(i/2))` is closed, but `2^((i + floor(i/2) + ceil(i/2))/2)` may stay in place, listed.
- Terms that only close by canceling a divisor such as `i + 1` are left in place and identified, even `1/(k*(i + 1)) - 1/k/(i + 1)`, which is zero.
- A sum that can't be closed may be listed although it's never reached, if a nonlinear guard stands between it and the condition that rules it out. It never runs.
- A nest with steps, `min` or `max` is about as quick to close, and as short, as its rewriting into unit steps and nested guards.
- A step doesn't see its own sum's counter. If it's zero or fractional, evaluating the tree fails with `invalid_step`, even where the range would be empty.
- The formula for a sum whose step is a number such as 0 or 1/2 is `1/0`, which has no loop, and fails wherever it's reached.
- No word is reserved. `min`, `mod`, `and`, `or` and the rest are names wherever a name can stand.
- A sum that's inside a bound, a floor, an exponent or a divisor isn't a term of the nest. A fixed factor there may make a bound nonlinear or a ratio a parameter, as in `2^sum(j, 1, i, k)`.
- In a sum's body, its counter hides any outer name that's the same. In its bounds, the name still means the outer one.
- `0^0` is 1. Dividing by zero has no value, and nor has any exponent that isn't a whole number, even in `4^(1/2)`.
- Evaluating needs a value for every parameter of the tree, even one that canceled out. Extra values are ignored.
- Evaluating fails with `power_too_large` if a power is sure to need more than 2^32 bits. Powers cancel first, within a product and between terms that are added with `+` or `-`, so `2^n*(1/4)^m`, `2*2^n - 2^m` and `(2^n - 2^m)/2^m` can be worked out wherever they're small.
- If one term of a sum is over a limit and another has a different obstacle, the sum is listed with the second.
- Text that's nested more than 500 deep is refused. The parentheses that a test or a comparison starts with are counted apart from the rest. A tree that's built in code is only limited by the stack, and panics if that runs out.
- Cases whose value is zero come last. There may be several, and a case may have conditions that no whole numbers meet.
- A case's conditions are always linear, and what they can't express stays in its value, as an `if`. So where both ends of a range are rounded, as in `sum(i, n/3, m/3, 1)`, a case may include inputs at which the range is empty, and its value there is zero.
- A sum that's left in place keeps its counter's name, but its bounds and body are multiplied out, and any inner sums that can be closed are. If its step is a number, the counter usually counts the steps, so `sum(i, 1, n, 2, 1/i)` is left as `sum(i, 0, 1/2*n - 1/2, 1/(2*i + 1))`.
- Rule 10 is about each run of a loop. A formula is multiplied out, so the same loop may be in several of its terms, and then runs for each.
- Facts may be grouped in parentheses, as in `(n >= 1) and (m >= 1)`.
- However many facts there are, all that follows by adding up multiples of the tightened inequalities is found. More may be, so any facts that no whole numbers meet may be refused. A formula never prints as nothing.
- Facts are judged as they're written. So `2^3`, `floor(5/2)`, `(n - n)*m` and `n/0` are refused, and so is `q - q` if `q` isn't a parameter. A factor or a divisor with no name in it, such as `(1 + 1/2)`, is a number. Empty text is refused.
- If the facts make two conditions on a line say the same, the later one is printed.
- Facts never change a case's value, even an `if` in it that they settle, and never merge two cases.
