# Reviews
## 2027-01-09, at 60a5a7d
Two bugs. Neither clears an input that goes wrong or gives a false alarm.

I called the package from a separate, optimized program. I tried guards on sizes against constants, other steps and the step itself, formulas at the limit on guards, several formulas from one builder, and printing and counting at the extremes. 200,000 drawn formulas with nested guards, made to be safe, were all safe at a budget of 1. Of 3,000,000 drawn narrowings at the edges of the floats, none took a millisecond.

Below, floats are F64, each input is in [-1000, 1000], and d = b - a.

### Bug 1: a check's time and answer depend on the builder's other formulas
**Input.** Make this formula of about 55 steps, and check it with a budget of 1,000:
```stet
(x, y, one, half) = (f.input("x"), f.input("y"), f.constant(1.0), f.constant(0.5))
var t = f.plus(f.sqrt(f.minus(f.abs(x), x)), y)
for _ in 0..16 { t = f.choice(x, :less, y, f.plus(t, one), f.times(t, half)) }
```
Do that once with a new builder. Do it again with one that has first made the ticket's case 8 with 100,000 terms, calling `f.constant` in each term for its 0, 1 and 1e-9.

**Right answer.** About the same time, since it's the same formula. NOTES.md says that a formula has only the steps that its result is built from, and that a check's time grows in step with its budget and the formula's size. The ticket requires that too, and `build` invites several formulas from one builder.

**What it did.** It took 0.16 s with the new builder, and **215 s** with the used one, for the same answer. With 10 choices, after case 8's own 1,000 terms, it's 0.1 s against 4.1 s.

The answer can change as well, though NOTES.md says that it's always the same. At a budget of 1, A + B from the first gap below is undecided with a new builder, and safe with one that has first made case 8.

### Bug 2: a size that's compared with its own step keeps values that can't reach the branch
**Input.** "If d\*d < d then sqrt(1 - d\*d), else 0", with a budget of 1.

**Right answer.** Safe, since only 0 < d < 1 passes. README.md says that, with no splitting, "the two steps compared have only the values that can reach the branch", and that the sides aren't taken to be independent where "each is the same step or a size of it". The formula is far below the limit on guards.

**What it did.** It's undecided, and still is after a budget of 2,000,000 (23 s). With `squared(d)` under the root and d\*d in the guard, it's safe at 1. With a plain input for d, it's undecided at 1 in both widths. Likewise, "if d\*d > abs(d) then 1 / abs(d), else 0" is undecided at 1 and at 1,000, though with 1 / d it's safe at 1.

### Gaps for the owner to decide
README.md or NOTES.md names each of these, or a test expects it.
1. **Passing the limit in one place costs guards elsewhere.** Let s = "if 1 / d < 1 then 1 / d, else 1", and A be the sum of "if abs(d) > k then s, else 0" for k from 1 to 5. Let B be 10 of bug 1's choices, starting from t = x. They share no input, and each is safe at a budget of 1. A + B is undecided at 1. At 100,000 it's safe, but its results reach -3.8e168, where A's and B's stay within 1,013 in size.
2. **A guard that isn't understood may stay undecided at a large budget.** These are all safe, and undecided at 200,000:
   - "If a - b > 1e-9 then 1 / (b - a), else 0". Only a guard on a difference's size covers it the other way round.
   - "If abs(a - b) > b - a then sqrt(a - b), else 0".
   - "If abs(d) > 2 \* d then sqrt(-d), else 0", which is the open question in NOTES.md.
3. **A check can blame a fraction for an input that's meant to be whole.** With n in `from_ints(1, 10)`, 1 / (n - 2.5) is unsafe "when n = 2.5". No Int converts to that, but the set has it.
4. **An empty input makes any formula safe.** With n in `empty()`, the same formula is "safe, with results in {}". `between` refuses swapped ends to prevent just that, but an `intersection` or a `split` can still give an empty set without a warning.

## 2027-01-09, at 19de7e8
Two more bugs, both about wasted time. Neither clears an input that goes wrong or gives a false alarm. The numbers carry on from the review above, whose findings I didn't try again.

I added the package to a separate, optimized program, and looked at how a check spends its budget, at many formulas from one builder, at sets with many ranges, and at odd names. These showed nothing wrong:
- 100,000 drawn guards on derived steps, in both widths and written in any order, kept just the values that a plain model did.
- 20,000 drawn formulas that reuse steps under many guards, made to be safe, were all safe at a budget of 1. Larger ones, of 100,000 drawn pieces, took 5 s at most.
- Sets matched the machine on signaling NaNs, both zeros, and 3,000,000 Ints at or near a rounding tie. Millions of printed floats read back exactly.
- Steps from different builders were told apart by each operand, comparison, constant and name.

Below, floats are F64.

### Bug 3: a plain division by zero is missed if a safe term comes after it
**Input.** 1 / (y - 0.3) + sqrt(max(a, b) - min(a, b)), with y in [0, 1], and a and b in [0, 1000].

**Right answer.** Unsafe: a division by zero at y = 0.3, whatever a and b are, and found in moments. The division alone is found within a budget of 300. With the two terms swapped, it's found within 1,000, in 1 ms. A check may be undecided when its budget is spent, but this is minutes of work where a millisecond would do. The owner asked for checks so as not to "hunt by hand for a failing input".

**What it did.** It's undecided at 200,000, and still is at 60,000,000, after **136 s and 3.4 GB**, with 6,993,431 parts left.

It isn't bad luck. I drew 20 constants in place of 0.3, and tried each with three safe terms: the one above, "if abs(a) <= b then sqrt(b\*b - a\*a), else 0" with a in [-1000, 1000], and sqrt(abs(a) - a) with a in [1, 1000]. At 200,000, all 60 were undecided with the division first, and none was with it last.

If the terms share their input, neither order helps. With x in [0, 1000], 1 / (x - 123.4) is unsafe within a budget of 200. With sqrt(abs(x) - x) added on either side, it's undecided at 2,000,000.

### Bug 4: building many small formulas from one builder takes quadratic time
**Input.** For each i below 100,000, write "if abs(d) > 1e-9 then 1 / d, else 0" with its own inputs a_i and b_i, and d = b_i - a_i. `build` it, and check it at a budget of 1, with both in [-1000, 1000]. Use one builder throughout, as a program that checks each cell of a sheet might.

**Right answer.** About as long as with a new builder for each, which is 0.5 s in all. Each formula has 9 steps, and `build` says that "one builder can make several formulas", each with "just the steps and inputs that lead there".

**What it did.** It gave the same answers after **400 to 450 s**. 5,000 formulas take 0.3 s against 0.03 s. This isn't bug 1, since over 99% of the time is in `build` and not in `check`.

### Gaps for the owner to decide
5. **An input with many ranges costs memory in every part, even if no doubt depends on it.** Check sqrt(max(a, b) - min(a, b)) \* n at a budget of 100,000, with a and b in [0, 1000]. With n in `from_ints(1, 1_000_000)`, it takes 0.2 s and 7 MB. With n in `of` the whole numbers from 1 to 10,000, it takes 4.7 s and **4 GB**, to leave the same number of parts. Memory grew in step with the set, so 100,000 numbers would need about 40 GB, which I didn't run. Listing whole numbers is the natural way round gap 3. README.md says that a check's cost follows "its sets" too, but NOTES.md and the ticket name only the budget and the formula's size.
6. **Narrowing can take much longer than README.md suggests.** It says that two sets of 3,000 ranges take about a second, and that narrowing takes 15 s where it keeps millions of ranges. Let g be [-100, 100] without the square roots of 0 to 2,999, which leaves 3,001 ranges. `narrow_sum(g, g, finite())` takes 12 s, and `narrow_sum(g, g, g)` takes 63 s. Both just return g twice. On the same machine, README.md's own case takes 13 s, and `g.plus(g)` 0.2 s.
7. **Terms that share no input multiply the budget that's needed.** With x in [0, 1], sqrt(x - x\*x) is safe at 200. A sum of three such terms, each with its own input, is undecided at 200,000, and a sum of four is at 2,000,000.
8. **A printed answer can be unclear.** An answer can say "invalid at sqrt(#1)", and only the printed formula says what #1 is. Names are printed bare, so 1 divided by an input named "price/unit" prints as `1 / price/unit`, and an input named "#1" looks just like a label.
