# Notes

## Open questions about the spec
- **May a geometric term's ratio be a parameter?** The spec asks for "fractional coefficients", and the closed form of `sum(i, 0, n, r^i)` divides by `r - 1`. So a ratio has to be a number, and a sum like this one is left in place and identified.
- **Are negative parameters "whole numbers"?** They're taken to be, so a formula covers them too.
- **What if the sum itself has no value,** as when a term divides by zero? The spec doesn't say. There the formula may fail, or may give a number, since `i/i` cancels to 1.

## Rules that must always hold
1. Whatever whole numbers I choose for the parameters, if my sum has a value, the formula gives exactly that value.
2. A range that's empty adds nothing, and never a negative amount.
3. Exactly one case applies to any input.
4. If my bounds are linear and my terms are polynomial or geometric, the formula has no loop, unless it would pass a limit that I can raise.
5. Every sum that's still in the formula is listed, with the reason.
6. No number is ever rounded or overflows.
