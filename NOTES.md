# Notes
## Open questions
- **Should a result's number of ranges be limited?** It isn't, so a weighted sum of some 30 inputs that are each 0 or 1 can use up a machine's memory, unless the caller uses `coarsened()`. Arithmetic could coarsen by itself past some limit. That would keep the rules below, but would fill gaps without saying so.
- **Should rounding leave out the numbers between 0 and 1?** The `floor()` of [0, 10] has them, which SPEC.md allows. So dividing by it seems to overflow even after a test of `n != 0`. Leaving them out would end that false warning, for up to two more ranges in a result.
- **Which machine?** SPEC.md doesn't say. It's taken to be the one that runs Stet's own F32 and F64: IEEE 754, rounding to the nearest with ties to even, with subnormal numbers, and with no fused operations. Other rounding modes and flush-to-zero aren't modelled.
- **How many members is NaN?** One. Its sign and payload aren't tracked, since IEEE 754 doesn't say which NaN an operation gives.
- **Does a range from 0.0 include -0.0?** No. SPEC.md keeps the zeros distinct, so in a range -0.0 comes just before 0.0. Comparisons still treat them as equal, as the machine does.

## Rules that must always hold
1. Whatever the machine can get from members of my operands is in the set that I get back.
2. I'm only warned of a NaN, an infinity or a zero if some members of that operation's operands really give it.
3. A set has exactly the values that I put in it, and counts each once, with the two zeros apart.
4. A comparison puts each member on the side where the machine would put it, and loses none.
5. Narrowing never removes a value that could give the sum that I asked for, and never adds one.

## Other rules
- An operation with an empty operand gives an empty set, and a split against an empty set has two empty sides.
- `min` and `max` are Stet's own: NaN if either operand is, with -0.0 below 0.0. The `_ignoring_nan` forms give their first operand when both are zeros.
- `to_ints` follows `to_int`: it drops the fraction and then checks the range, so -0.9 converts to 0 in a range from 0.
- `least()` and `greatest()` ignore NaN, and give none for a set that has nothing else.
- `ranges()`, `least()` and `greatest()` give plain floats. A zero among them has the right sign, but Stet's own printing and `==` don't show it, as a set's do.
- Remainders, fused multiply-add and functions such as `exp` aren't offered, and only sums and differences can be narrowed.
