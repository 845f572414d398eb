# Notes

## Open questions about the spec
- **May a geometric term's ratio be a parameter?** The spec asks for "fractional coefficients", and the closed form of `sum(i, 0, n, r^i)` divides by `r - 1`. So a ratio has to be a number, and a sum like this one is left in place and identified.
- **Are negative parameters "whole numbers"?** They're taken to be, so a formula covers them too.
- **What if the sum itself has no value,** as when a term divides by zero? The spec doesn't say. There the formula may fail, or may give a number, since `i/i` cancels to 1.
- **Is a bound or a guard linear if it has two floors, or a multiple of one?** It's taken not to be. So the remainder loop `sum(i, 4*floor(n/4), n - 1, 1)` is left in place and identified, and so is a sum with the guard `floor(i/2) <= floor(m/3)`. Closing them in general would take conditions with floors in them.
- **How far does "polynomial or geometric" go, in rule 4?** It's taken to mean the forms in README.md. These are left in place and identified, although a person could close them:
  - A guard that isn't linear, even if it has no counter, as in `sum(i, 1, n, if(n*m >= 1, i))`.
  - A ratio that only shows after factoring, as in `1/(m*2^i + 2^i)`. A divisor is multiplied out first, so that includes `n/((m + 1)*2^i)`, although `n/(m + 1)/2^i` is closed.
  - A ratio of zero whose exponent isn't linear, as in `0^(i + n*m)`.
  - A sum around a range that depends on its counter and is rounded at both ends, if a factor may have no value, as in `sum(i, 1, n, sum(j, i/3, m/2, 1/k))`.

## Rules that must always hold
1. Whatever whole numbers I choose for the parameters, if my sum has a value, the formula gives exactly that value.
2. A range that's empty adds nothing, and never a negative amount.
3. Exactly one case applies to any input.
4. If my bounds are linear and my terms are polynomial or geometric, the formula has no loop, unless it would pass a limit that I can raise.
5. Every sum that's still in the formula is listed, with the reason.
6. No number is ever rounded or overflows.

## Other rules
- In a sum's body, its counter hides any outer name that's the same. In its bounds, the name still means the outer one.
- `0^0` is 1. Dividing by zero has no value, and nor has any exponent that isn't a whole number, even in `4^(1/2)`.
- Evaluating needs a value for every parameter of the tree, even one that canceled out. Extra values are ignored.
- Evaluating fails with `power_too_large` if a power is sure to need more than 2^32 bits. Powers cancel first, within a product and between terms that are added with `+` or `-`, so `2^n*(1/4)^m` and `2*2^n - 2^m` can be worked out wherever they're small.
- If one term of a sum is over a limit and another has a different obstacle, the sum is listed with the second.
- Text that's nested more than 500 deep is refused. A tree that's built in code is only limited by the stack, and panics if that runs out.
- Cases whose value is zero come last. There may be several, and a case may have conditions that no whole numbers meet.
- A case's conditions are always linear. So where both ends of a range are rounded, as in `sum(i, n/3, m/3, 1)`, a case may include inputs at which the range is empty, and its value there is zero.
- A sum that's left in place keeps its counter's name, but its bounds and body are multiplied out, and any inner sums that can be closed are.
