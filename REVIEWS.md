# Reviews
## 2027-01-09, at 60a5a7d
Two bugs. Neither clears an input that goes wrong or gives a false alarm.

I called the package from a separate, optimized program. I tried guards on sizes against constants, other steps and the step itself, formulas at the limit on guards, several formulas from one builder, and printing and counting at the extremes. 200,000 drawn formulas with nested guards, made to be safe, were all safe at a budget of 1. Of 3,000,000 drawn narrowings at the edges of the floats, none took a millisecond.

Below, floats are F64, each input is in [-1000, 1000], and d = b - a.

### Bug 1: a check's time and answer depend on the builder's other formulas
**Input.** Make this formula of about 55 steps, and check it with a budget of 1,000:
```stet
(x, y, one, half) = (f.input("x"), f.input("y"), f.constant(1.0), f.constant(0.5))
var t = f.plus(f.sqrt(f.minus(f.abs(x), x)), y)
for _ in 0..16 { t = f.choice(x, :less, y, f.plus(t, one), f.times(t, half)) }
```
Do that once with a new builder. Do it again with one that has first made the ticket's case 8 with 100,000 terms, calling `f.constant` in each term for its 0, 1 and 1e-9.

**Right answer.** About the same time, since it's the same formula. NOTES.md says that a formula has only the steps that its result is built from, and that a check's time grows in step with its budget and the formula's size. The ticket requires that too, and `build` invites several formulas from one builder.

**What it did.** It took 0.16 s with the new builder, and **215 s** with the used one, for the same answer. With 10 choices, after case 8's own 1,000 terms, it's 0.1 s against 4.1 s.

The answer can change as well, though NOTES.md says that it's always the same. At a budget of 1, A + B from the first gap below is undecided with a new builder, and safe with one that has first made case 8.

### Bug 2: a size that's compared with its own step keeps values that can't reach the branch
**Input.** "If d\*d < d then sqrt(1 - d\*d), else 0", with a budget of 1.

**Right answer.** Safe, since only 0 < d < 1 passes. README.md says that, with no splitting, "the two steps compared have only the values that can reach the branch", and that the sides aren't taken to be independent where "each is the same step or a size of it". The formula is far below the limit on guards.

**What it did.** It's undecided, and still is after a budget of 2,000,000 (23 s). With `squared(d)` under the root and d\*d in the guard, it's safe at 1. With a plain input for d, it's undecided at 1 in both widths. Likewise, "if d\*d > abs(d) then 1 / abs(d), else 0" is undecided at 1 and at 1,000, though with 1 / d it's safe at 1.

### Gaps for the owner to decide
README.md or NOTES.md names each of these, or a test expects it.
1. **Passing the limit in one place costs guards elsewhere.** Let s = "if 1 / d < 1 then 1 / d, else 1", and A be the sum of "if abs(d) > k then s, else 0" for k from 1 to 5. Let B be 10 of bug 1's choices, starting from t = x. They share no input, and each is safe at a budget of 1. A + B is undecided at 1. At 100,000 it's safe, but its results reach -3.8e168, where A's and B's stay within 1,013 in size.
2. **A guard that isn't understood may stay undecided at a large budget.** These are all safe, and undecided at 200,000:
   - "If a - b > 1e-9 then 1 / (b - a), else 0". Only a guard on a difference's size covers it the other way round.
   - "If abs(a - b) > b - a then sqrt(a - b), else 0".
   - "If abs(d) > 2 \* d then sqrt(-d), else 0", which is the open question in NOTES.md.
3. **A check can blame a fraction for an input that's meant to be whole.** With n in `from_ints(1, 10)`, 1 / (n - 2.5) is unsafe "when n = 2.5". No Int converts to that, but the set has it.
4. **An empty input makes any formula safe.** With n in `empty()`, the same formula is "safe, with results in {}". `between` refuses swapped ends to prevent just that, but an `intersection` or a `split` can still give an empty set without a warning.
