# Notes
## Open questions
None.

## Rules that must always hold
1. Whatever the machine can get from members of my operands is in the set that I get back.
2. I'm only warned of a NaN, an infinity or a zero if some members of that operation's operands really give it.
3. A set has exactly the values that I put in it, and counts each once, with the two zeros apart.
4. A comparison puts each member on the side where the machine would put it, and loses none.
5. Narrowing never removes a value that could give the sum that I asked for, and never adds one.
6. A check never clears an input that goes wrong: safe means that there's none, and undecided leaves each in one of its parts. A safe answer's set has every result.
7. Unsafe is never a false alarm. The values given are allowed, and on the machine they go wrong just as I'm told.
8. The same formula, sets and budget give the same answer, in about the same time, whatever else the builder has made and in whatever order the steps were written.
9. A step that's hard to clear never keeps a check from looking at the others: every step that's in doubt gets a share of the budget.

## Other rules
- The machine is the one that runs Stet's own F32 and F64: IEEE 754, rounding to the nearest with ties to even, with subnormal numbers, and with no fused operations.
- An operation with an empty operand gives an empty set, and a split against an empty set has two empty sides.
- `min` and `max` are Stet's own: NaN if either operand is, with -0.0 below 0.0. The `_ignoring_nan` forms give their first operand when both are zeros.
- `to_ints` follows `to_int`: it drops the fraction and then checks the range, so -0.9 converts to 0 in a range from 0.
- `least()` and `greatest()` ignore NaN, and give none for a set that has nothing else.
- `ranges()`, `least()` and `greatest()` give plain floats. A zero among them has the right sign, but Stet's own printing and `==` don't show it, as a set's do.
- Remainders, fused multiply-add and functions such as `exp` aren't offered, and only sums and differences can be narrowed.
- A formula's step runs once, operands run left to right, and a choice runs only the branch that it takes.
- A run goes wrong at its first division by zero, overflow or invalid step, or else if its result is NaN.
- A check is undecided only when its budget is spent. A larger budget never undoes a decision, and twice the number of combinations of input values always decides.
- A check's time and memory grow in step with its budget and the formula's size. Building a formula takes time in step with its own size.
- An input that's missing, given twice or not in the formula is an error that names it. A budget below 1 is an error too. Both are errors even if a set is empty.
- A formula has only the steps and inputs that its result is built from, so an input that was named but never used is "not in the formula". One that's only in a branch that's never taken is still needed.
- Writing the same step twice gives one step, so a guard on one covers the other, and it counts once towards the formula's size.
- A formula's inputs are listed, and its labels numbered, from left to right, with each step's operands before it. A choice's order is the two steps compared, and then its two branches.
