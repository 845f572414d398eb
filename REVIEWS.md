# Reviews

## 2027-01-08, at 345cace
No wrong value and no panic was found, and no bug in facts. Four kinds of short input take minutes or gigabytes to close, and README.md's section on speed warns of none of them.

### What was tried
All of it went through a built caller, with the default limits, on 4 cores with up to four runs at once.
- 6,000 random trees in all the forms, with hidden counters and fixed factors. Their values and their printed text were compared with a separate evaluator. The 4,000 that rules 4 and 7 cover were checked to leave no loop, unless for a limit. One tree, with an open sum up to `n^k/2`, was stopped after 5 s.
- 2,000 random sums with facts, on a grid and against a separate elimination. No case was missing, out of order or needless.
- The ticket's printed cases and refusals, and odd facts: fractional and negative divisors, huge numbers, names such as `and`, 5,000 parentheses and 8,000 facts.
- About 100 sums by hand: tiled products, convolutions, calendars, else-if chains, and powers that cancel at n = 10^12.

### Bugs, worst first
1. **A loop that skips four named indexes doesn't close in 400 s.**
   - Input: `sum(i, 1, n, if(i != a and i != b and i != c and i != d, 1))`. The same goes for `sum(i, 1, n, if(i == a or i == b or i == c or i == d, 0, 1))`.
   - Right: a formula with no loop (rule 4), in seconds, that gives 6 at n = 10, a = 1, b = 2, c = 3, d = 4. The same count closes in 0.9 s, with 300 cases, when it's written `sum(i, 1, n, 1 - if(i == a or i == b or i == c or i == d, 1))`.
   - Seen: both were stopped after 400 s, with no answer. Three `!=` take 1.3 s.
2. **An else-if chain with `and` in its tests takes gigabytes.**
   - Input: `sum(i, 1, n, if(n*m >= 16 and i >= 16, 16, if(n*m >= 15 and i >= 15, 15, … if(n*m >= 1 and i >= 1, 1, 0))))`.
   - Right: a formula that gives 55 at n = 10, m = 1, at once. With each test turned around, as `i >= 16 and n*m >= 16`, it takes 0.05 s and prints 59 KB. README.md only warns of fixed guards inside a bound, a floor or an exponent.
   - Seen: it was stopped when its memory passed 8 GB. With 14 branches it takes 16 s and 3.9 GB, and prints 42 MB.
   - A table of tiers does the same, though its sum only has to be left in place: `sum(i, 1, n, if(i*k >= 100 and i*k < 200, 1, if(i*k >= 200 and i*k < 300, 2, … 0)))`. With 16 tiers, the formula and its listed sum print 4.8 MB. With 20, it passed 8 GB.
3. **A `max` of sums that are divided by a rate triples with each level of nesting.**
   - Input: the finish time of a pipeline. Stage 1 is `sum(i, 1, n, i^1)/k`, and stage s is `max(T + c, sum(i, 1, n, i^s)/k)`, where `T` is the text of the stage before. Close stage 13.
   - Right: a formula of a few KB, at once, since each sum is a short polynomial. Twelve stages with `n^s` in place of each sum print 185 bytes in under 0.01 s.
   - Seen: 10 stages take 4 s and print 2 MB. 12 take 41 s and 4.2 GB, and print 18 MB. 13 were stopped at 8 GB.
4. **Each argument of a `min` or a `max` doubles the cases.**
   - Input: `sum(i, 1, min(p1, p2, …, p16), 1)`, or just `max(p1, p2, …, p18)`.
   - Right: a few dozen cases, in seconds. The first has only 17 different values, and the second needs one case for each argument.
   - Seen: 65,536 cases in 127 s, and 131,072 cases in 233 s. It shows in `max(p0, p1, p2, p3)`, which has 8 cases.

### Known gaps, for the owner to decide
- **A formula can give a number where its sum divides by zero.** `sum(i, 1, n, k*(m/k))` gives 15 at n = 3, m = 5, k = 0, where `sums.evaluate` fails. NOTES.md allows it, but a rate of zero goes unnoticed.
- **Text that's printed under facts doesn't mention them.** With `n >= 1 and n <= m`, `sum(i, 1, n, sum(j, i, m, 1))` prints `m*n - 1/2*n^2 + 1/2*n`. Someone who copies that gets -15 at n = 10, m = 3, where the sum and `evaluate` give 6. The ticket asks for this text.
- **Facts don't help to close a sum.** `sum(i, 0, n, p, 1)` keeps its loop with `p == 4`. And `sum(i, 1, n, 1/i)` prints `0` with `n <= 0`, but still lists an open sum.
- **A guard doesn't shorten a sum that's left in place.** The formula for `sum(i, 1, n, if(i <= 3, 1/i))` takes 3 s at n = 10^7 to add up three terms, and was stopped after 30 s at n = 10^12. With `min(n, 3)` as its bound, it answers at once.
- **No limit bounds time or memory.** A matrix product with all three loops tiled by 256 and then by 32 takes 41 s, and prints 47 MB for what is `n*m*p`. With one level of tiles it takes 0.05 s.

## 2027-01-08, at a9c513f
This review looked where the one above didn't. It found no wrong value and no panic. Two kinds of formula take minutes or days to evaluate, and five more kinds of short input take about a minute or longer to close.

### What was tried
All of it went through a built caller, on 4 cores with up to four runs at once. Facts weren't tried again.
- 4,500 random sums of polynomial and geometric terms, with fixed guards in their bounds, exponents and divisors. A third had ranges moved 10^12 away, and a third had limits as low as 0. Each was compared with `sums.evaluate` at 8 points. No formula failed where its sum had a value, or kept a loop except for a limit. Five were stopped after 4 s.
- 1,500 more, with terms that stay in place, and a loose `min` or `max` of 10^10 in their bounds. 47 were stopped after 2 s, which turned up bug 3 and more cases of bug 1.
- About 150 sums by hand: working days, interest, ways to make change, page crossings, 30 nested roundings, 10,000 names, long open sums and the highest limits.

### Bugs, worst first
These all have the default limits.

1. **Closing turns a loop of nine steps into one of 10^12.**
   - Input: close `sum(i, if(mod(m, 2) == 0, 2, 1), min(n, 10), 1/i)`, and evaluate it at n = 10^12, m = 2.
   - Right: 4861/2520, at once, since it's 1/2 + … + 1/10.
   - Seen: the formula has `sum(i, 2, n, if(i <= 10, 1/i))`. It takes 4.4 s at n = 10^7, so about five days at 10^12, where it was stopped after 20 s. Unlike in the known gap above, the user did write the limit as a bound.
   - The test `m*k > 4` does the same, and then writing `min(10, n)` answers at once. Likewise, `sum(i, max(1, n - 3), if(mod(n, 2) == 0, n, n - 1), 1/i)` was stopped at n = 10^12, but answers at once with `max(n - 3, 1)`.
2. **Counting the working days between two dates doesn't close in 240 s.**
   - Input: `sum(i, m, n, if(mod(i, 7) < 5 and i != 1 and i != 18 and i != 46 and i != 151 and i != 170 and i != 185 and i != 249 and i != 284 and i != 315 and i != 329, 1))`.
   - Right: a formula with no loop (rule 4), in seconds, that gives 251 at m = 1, n = 365. The same count takes 0.03 s as `if(mod(i, 7) < 5, 1 - if(i == 1 or i == 18 or …, 1))`.
   - Seen: it was stopped after 240 s. Four holidays take 15 s. Unlike bug 1 of the review above, it skips plain numbers, and takes 0.12 s without the `mod`.
   - A daily rate that changes each month does the same, with no `!=`: `sum(i, m, n, if(mod(i, 7) < 5, if(i <= 30, 1, if(i <= 60, 2, … if(i <= 330, 11, 12)))))`. It should give 1713 at those values, and was stopped after 240 s. Without the `mod` it takes 0.06 s.
3. **One loop with the same test of parity in both bounds takes gigabytes.**
   - Input: `sum(i, max(a, if(mod(k, 2) == 0, n, 3)), min(b, if(mod(k, 2) == 0, m, 5)), 3, 1)`.
   - Right: a formula that gives 3 at a = 0, b = 9, k = 2, n = 1, m = 20, at once. README.md says that each such guard only doubles the work. With the `if` moved outside the sum, it prints 0.4 KB in under 0.01 s. With `k*k > 4` as the test, it takes 0.02 s.
   - Seen: it was stopped after 240 s, having used 4.5 GB. Without the step, it was stopped after 40 s and 1.6 GB.
4. **An open sum of 100,000 fractions doesn't evaluate in 240 s.**
   - Input: README.md's own `sum(i, 1, n, 1/i)`, at n = 100000.
   - Right: the exact fraction, in seconds. A plain loop over Python's `Fraction` takes 7.5 s.
   - Seen: it was stopped after 240 s. At n = 20000 it takes 7.5 s.
5. **A fixed factor of compound interest doesn't close in 240 s.**
   - Input: `sum(i, 1, n, i*(1 + (r - f)/1200)^360)`, for 30 years at a rate less a fee.
   - Right: `1/2*n^2 + 1/2*n` times the factor (rule 7), at once, which is 55 at n = 10, r = f. The power has no counter in it, and is well within `max_degree`.
   - Seen: it was stopped after 240 s. With `r` in place of `r - f`, it takes 0.7 s.
6. **A loop up to the least of a name and three sums takes two minutes to be left in place.**
   - Input: `sum(i, 1, min(n, sum(j, 1, m, j), sum(j, 1, k, j), sum(j, 1, p, j)), 1)`.
   - Right: the loop, listed as `nonlinear_bound`, at once. That's what happens with `m*(m + 1)/2` and so on in place of the inner sums.
   - Seen: 116 s, and 159 KB of text. `open_sums` also lists loops that can never run, whose bounds *add up* the arguments of the `min`. Even `sum(i, 1, min(n, sum(j, 1, m, j)), 1)` lists `sum(i, 1, 1/2*m^2 + 1/2*m + n, 1)`.
7. **Four nested loops with steps of 2, 3, 5 and 7 take 47 s and 1.3 GB.**
   - Input: `sum(a, 0, n, 2, sum(b, a, n, 3, sum(c, b, n, 5, sum(d, c, n, 7, 1))))`.
   - Right: a formula that gives 2374 at n = 50, in about a second. The steps 7, 5, 3, 2 give the same count, in 0.17 s and 62 KB. README.md warns that different moduli multiply the work, but says that the size of a step doesn't matter.
   - Seen: the right value, from a formula of 11 MB.

### Known gaps, for the owner to decide
- **A bound that's copied from code can count differently.** README.md says that a nest can be copied from code, but `/` is exact and a low bound rounds up. `for (i = n/2; i < n; i++)` runs 3 times at n = 5, and `sum(i, n/2, n - 1, 1)` gives 2.
- **A thousands separator in a `min` or a `max` starts another argument.** `sum(i, 1, min(n, 1,000), 1)` gives 0 at n = 5000.
- **The size of a step matters if the term is geometric.** `sum(a, 0, n - 1, 1048576, sum(i, a, a + 3, 2^(i - a)))` adds 15 for each tile, but stays open as `over_limit`.
- **A limit can't always be raised far enough,** although rule 4 says "a limit that I can raise". `sum(i, 1, n, floor(i*2654435761/2^32))` is still `over_limit` with all three limits at their highest.
- **A ratio with two periods is slow, within the limits.** Discounted pay on weekdays, with a yearly raise, is `sum(i, 0, n, if(mod(i, 7) < 5, (103/100)^floor(i/365)*(9999/10000)^i))`. It takes 106 s and prints 75 MB. Any two of its three parts take about 0.1 s or less.
