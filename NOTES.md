# Notes
## Rules that must always hold
1. Whatever the machine can get from members of my operands is in the set that I get back.
2. I'm only warned of a NaN, an infinity or a zero if some members of that operation's operands really give it.
3. A set has exactly the values that I put in it, and counts each once, with the two zeros apart.
4. A comparison puts each member on the side where the machine would put it, and loses none.
5. Narrowing never removes a value that could give the sum that I asked for, and never adds one.
6. A check never clears an input that goes wrong: safe means that there's none, and undecided leaves each in one of its parts. A safe answer's set has every result.
7. Unsafe is never a false alarm. The values given are allowed, and on the machine they go wrong just as I'm told.
8. The same formula, sets and budget give the same answer, in about the same time, whatever else the builder has made and in whatever order the steps were written.
9. A step that's hard to clear never keeps a check from looking at the others: every step that's in doubt gets a share of the budget.

## Other rules
- The machine is the one that runs Stet's own F32 and F64: IEEE 754, rounding to the nearest with ties to even, with subnormal numbers, and with no fused operations.
- An operation with an empty operand gives an empty set, and a split against an empty set has two empty sides.
- `min` and `max` are Stet's own: NaN if either operand is, with -0.0 below 0.0. The `_ignoring_nan` forms give their first operand when both are zeros.
- `to_ints` follows `to_int`: it drops the fraction and then checks the range, so -0.9 converts to 0 in a range from 0.
- `ranges()`, `least()` and `greatest()` ignore NaN, so the last two give none for a set that has nothing else. They give plain floats. A zero among them has the right sign, but Stet's own printing and `==` don't show it, as a set's do.
- Remainders, fused multiply-add and functions such as `exp` aren't offered, and only sums and differences can be narrowed.
- A formula has only the steps and inputs that its result is built from, and building it takes time in step with its own size. So an input that was named but never used is "not in the formula". One that's only in a branch that's never taken is still needed.
- Writing the same step twice gives one step, so it runs once, and a guard on one covers the other.
- Steps run, inputs are listed and labels are numbered from left to right, with each step's operands before it. A choice's order is the two steps compared, and then its two branches, of which it runs only the one that it takes.
- An error about an input names it. A bad input or budget is an error even if a set is empty.
- A larger budget never undoes a decision, and twice the number of combinations of input values always decides.
