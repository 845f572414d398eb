# Notes

## Open questions about the spec
- **May a geometric term's ratio be a parameter?** The spec asks for "fractional coefficients", and the closed form of `sum(i, 0, n, r^i)` divides by `r - 1`. So a ratio has to be a number, and a sum like this one is left in place and identified.
- **Are negative parameters "whole numbers"?** They're taken to be, so a formula covers them too.
- **What if the sum itself has no value,** as when a term divides by zero? The spec doesn't say. There the formula may fail, or may give a number, since `i/i` cancels to 1.
- **May a formula's powers be too large to work out where the sum's aren't?** Rule 1 says no, but today they can be. `sum(i, 2*m, n, 2^(i - 2*m))` becomes `2*2^n*(1/4)^m - 1`, which is right. At m = 10^12 and n = 2*m + 3, evaluating that fails with `power_too_large`, although the sum is 15. Exponents are only added up first for one base and its reciprocal.
- **How far does "polynomial or geometric" go, in rule 4?** It's taken to mean the forms in README.md. These are left in place and identified, although a person could close them:
  - A guard that isn't linear, even if it has no counter, as in `sum(i, 1, n, if(n*m >= 1, i))`.
  - A ratio that only shows after factoring, as in `1/(m*2^i + 2^i)`, and a ratio of zero whose exponent isn't linear, as in `0^(i + n*m)`.
  - A sum around a range that depends on its counter and is rounded at both ends, if a factor may have no value, as in `sum(i, 1, n, sum(j, i/3, m/2, 1/k))`.

## Rules that must always hold
1. Whatever whole numbers I choose for the parameters, if my sum has a value, the formula gives exactly that value.
2. A range that's empty adds nothing, and never a negative amount.
3. Exactly one case applies to any input.
4. If my bounds are linear and my terms are polynomial or geometric, the formula has no loop, unless it would pass a limit that I can raise.
5. Every sum that's still in the formula is listed, with the reason.
6. No number is ever rounded or overflows.

## Other rules
- In a sum's body, its counter hides any outer name that's the same. In its bounds, the name still means the outer one.
- `0^0` is 1. Dividing by zero has no value, and nor has any exponent that isn't a whole number, even in `4^(1/2)`.
- Evaluating needs a value for every parameter of the tree, even one that canceled out. Extra values are ignored.
- Evaluating fails with `power_too_large` if a power is sure to need more than 2^32 bits.
- Text that's nested more than 500 deep is refused. A tree that's built in code has no such limit.
- Cases whose value is zero come last. There may be several, and a case may have conditions that no whole numbers meet.
- A case's conditions are always linear. So where both ends of a range are rounded, as in `sum(i, n/3, m/3, 1)`, a case may include inputs at which the range is empty, and its value there is zero.
- A sum that's left in place keeps its counter's name, but its bounds and body are multiplied out, and any inner sums that can be closed are.
