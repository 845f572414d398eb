# Reviews

## 2027-01-08, at 345cace
No wrong value and no panic was found, and no bug in facts. Four kinds of short input take minutes or gigabytes to close, and README.md's section on speed warns of none of them.

### What was tried
All of it went through a built caller, with the default limits, on 4 cores with up to four runs at once.
- 6,000 random trees in all the forms, with hidden counters and fixed factors. Their values and their printed text were compared with a separate evaluator. The 4,000 that rules 4 and 7 cover were checked to leave no loop, unless for a limit. One tree, with an open sum up to `n^k/2`, was stopped after 5 s.
- 2,000 random sums with facts, on a grid and against a separate elimination. No case was missing, out of order or needless.
- The ticket's printed cases and refusals, and odd facts: fractional and negative divisors, huge numbers, names such as `and`, 5,000 parentheses and 8,000 facts.
- About 100 sums by hand: tiled products, convolutions, calendars, else-if chains, and powers that cancel at n = 10^12.

### Bugs, worst first
1. **A loop that skips four named indexes doesn't close in 400 s.**
   - Input: `sum(i, 1, n, if(i != a and i != b and i != c and i != d, 1))`. The same goes for `sum(i, 1, n, if(i == a or i == b or i == c or i == d, 0, 1))`.
   - Right: a formula with no loop (rule 4), in seconds, that gives 6 at n = 10, a = 1, b = 2, c = 3, d = 4. The same count closes in 0.9 s, with 300 cases, when it's written `sum(i, 1, n, 1 - if(i == a or i == b or i == c or i == d, 1))`.
   - Seen: both were stopped after 400 s, with no answer. Three `!=` take 1.3 s.
2. **An else-if chain with `and` in its tests takes gigabytes.**
   - Input: `sum(i, 1, n, if(n*m >= 16 and i >= 16, 16, if(n*m >= 15 and i >= 15, 15, … if(n*m >= 1 and i >= 1, 1, 0))))`.
   - Right: a formula that gives 55 at n = 10, m = 1, at once. With each test turned around, as `i >= 16 and n*m >= 16`, it takes 0.05 s and prints 59 KB. README.md only warns of fixed guards inside a bound, a floor or an exponent.
   - Seen: it was stopped when its memory passed 8 GB. With 14 branches it takes 16 s and 3.9 GB, and prints 42 MB.
   - A table of tiers does the same, though its sum only has to be left in place: `sum(i, 1, n, if(i*k >= 100 and i*k < 200, 1, if(i*k >= 200 and i*k < 300, 2, … 0)))`. With 16 tiers, the formula and its listed sum print 4.8 MB. With 20, it passed 8 GB.
3. **A `max` of sums that are divided by a rate triples with each level of nesting.**
   - Input: the finish time of a pipeline. Stage 1 is `sum(i, 1, n, i^1)/k`, and stage s is `max(T + c, sum(i, 1, n, i^s)/k)`, where `T` is the text of the stage before. Close stage 13.
   - Right: a formula of a few KB, at once, since each sum is a short polynomial. Twelve stages with `n^s` in place of each sum print 185 bytes in under 0.01 s.
   - Seen: 10 stages take 4 s and print 2 MB. 12 take 41 s and 4.2 GB, and print 18 MB. 13 were stopped at 8 GB.
4. **Each argument of a `min` or a `max` doubles the cases.**
   - Input: `sum(i, 1, min(p1, p2, …, p16), 1)`, or just `max(p1, p2, …, p18)`.
   - Right: a few dozen cases, in seconds. The first has only 17 different values, and the second needs one case for each argument.
   - Seen: 65,536 cases in 127 s, and 131,072 cases in 233 s. It shows in `max(p0, p1, p2, p3)`, which has 8 cases.

### Known gaps, for the owner to decide
- **A formula can give a number where its sum divides by zero.** `sum(i, 1, n, k*(m/k))` gives 15 at n = 3, m = 5, k = 0, where `sums.evaluate` fails. NOTES.md allows it, but a rate of zero goes unnoticed.
- **Text that's printed under facts doesn't mention them.** With `n >= 1 and n <= m`, `sum(i, 1, n, sum(j, i, m, 1))` prints `m*n - 1/2*n^2 + 1/2*n`. Someone who copies that gets -15 at n = 10, m = 3, where the sum and `evaluate` give 6. The ticket asks for this text.
- **Facts don't help to close a sum.** `sum(i, 0, n, p, 1)` keeps its loop with `p == 4`. And `sum(i, 1, n, 1/i)` prints `0` with `n <= 0`, but still lists an open sum.
- **A guard doesn't shorten a sum that's left in place.** The formula for `sum(i, 1, n, if(i <= 3, 1/i))` takes 3 s at n = 10^7 to add up three terms, and was stopped after 30 s at n = 10^12. With `min(n, 3)` as its bound, it answers at once.
- **No limit bounds time or memory.** A matrix product with all three loops tiled by 256 and then by 32 takes 41 s, and prints 47 MB for what is `n*m*p`. With one level of tiles it takes 0.05 s.
