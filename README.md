# floatset
This package checks whether a floating-point formula can go wrong. You describe the formula, and give a set of allowed values for each input. It tells you whether any of those values can make the formula divide by zero, overflow or give NaN, and if so, which. It follows the machine's own F32 and F64 arithmetic, with its rounding, signed zeros and infinities. You can also do arithmetic on the sets themselves.

## Checking a formula
Add the package to a project with `stet add PATH/TO/floatset local/floatset`. Save this program there as main.stet, and run it with `stet run main.stet`.

```stet
import local/floatset { FloatSet, FormulaBuilder }

fn main() {
  var f = FormulaBuilder<F64>()
  x = f.input("x")
  sets = [(Text("x"), FloatSet.between(-1.0, 4.0))]

  root = f.sqrt(x)
  Console.print("{f.build(root).check(sets, 1000)}")

  // If x >= 1 then sqrt(x), else 1.
  one = f.constant(1.0)
  guarded = f.choice(x, :greater_or_equal, one, root, one)
  Console.print("{f.build(guarded).check(sets, 1000)}")
}
```
The square root alone is unsafe, and the guard makes it safe:
```text
unsafe: invalid at sqrt(x), with operand -1, when x = -1
safe, with results in {[1, 2]}
```

Each call on a builder gives a step of the formula, and `build` makes the formula that ends with a given step. A builder has `input`, `constant`, `choice(a, comparison, b, c, d)`, and the calls in the table below that do arithmetic, choose or round. A choice's comparison is its guard. A formula can be printed, and `run([("x", 0.5)])` gives its result for one value of each input.

A run goes wrong at its first division by zero, overflow or invalid step, or else if its result is NaN. To find out whether any run does, `check` splits the allowed inputs into parts. Its budget, which is 1000 above, is the most parts that it may examine. It gives one of three answers:
- `:safe(results)` means that no run goes wrong. The set has every possible result.
- `:unsafe(counterexample)` gives the inputs' `values` for a run that goes wrong, the `problem`, and any `failing` step.
- `:undecided(parts)` means that the budget was spent. Each part that's left can be passed to `check` again.

`run` and `check` fail with a `BadInput` for an input that's missing, given twice or not in the formula, or a budget below 1.

**An empty input makes any formula safe,** since there's then no run at all. `between` refuses swapped ends for that reason, but an `intersection` or a `split` can give an empty set with no warning.

## Working with sets
An operation on sets gives a set with everything that the machine can produce from their members.

```stet
import local/floatset { FloatSet, narrow_sum }

fn main() {
  x = FloatSet.between(-1.0, 4.0).including([F64.infinity()])
  Console.print("{x.sqrt().has_nan()}")  // true

  // With the test x >= 1, the square root is safe.
  tested = x.split(:greater_or_equal, 1.0)
  Console.print("{tested.passing.sqrt()}")  // {[1, 2], Infinity}

  // Which y leave 1e16 + y equal to 1e16?
  large = FloatSet.of([1e16])
  (_, ys) = narrow_sum(large, FloatSet<F64>.all(), large)
  Console.print("{ys} has {ys.count()} floats")  // {[-1, 1]} has 9214364837600034818 floats
}
```
demo/main.stet has more examples, and `stet run demo/main.stet` runs them.

A `FloatSet<F32>` or a `FloatSet<F64>` can be any set of that type's values. -0.0 and 0.0 are different members, so `between(0.0, 1.0)` leaves out -0.0. Every NaN counts as the same member.

| To | Call |
|-|-|
| Make a set | `between(low, high)`, `of(values)`, `finite()`, `all()`, `empty()` |
| Combine sets | `including(values)`, `union`, `intersection`, `without` |
| Read one | `has(x)`, `has_nan()`, `has_infinity()`, `has_all(other)`, `is_empty()`, `count()`, `least()`, `greatest()`, `ranges()`, `==` |
| Do arithmetic | `plus`, `minus`, `times`, `divided_by`, `negated()`, `abs()`, `squared()`, `sqrt()` |
| Choose | `min`, `max`, `min_ignoring_nan`, `max_ignoring_nan` |
| Round | `floor()`, `ceil()`, `trunc()`, `round()`, `round_half_even()` |
| Convert | `to_f32()`, `to_f64()`, `from_ints(low, high)`, and `to_ints(low, high)`, which also gives the members that don't convert |
| Compare | `split(comparison, bound)` and `split_against(comparison, others)`, which give a `passing` and a `failing` set |
| Narrow | `narrow_sum(xs, ys, sums)`, `narrow_difference(xs, ys, differences)` |
| Have fewer ranges | `coarsened()` |

`between`, `from_ints` and `to_ints` fail with a `BadRange` if the ends are swapped or one is NaN.

## What's proved
Each of these is proved for both F32 and F64. Some rest on three facts about floats that are only tested, which the next section lists.
- **A check never clears an input that goes wrong.** Safe means that there's none, and its set has every result. Undecided leaves each in one of its parts. This rests on all three facts.
- **Unsafe is never a false alarm.** The values are members of the sets that you gave, and the run goes wrong in the way, at the step and with the operands given. A member may be one that you didn't mean: `from_ints(1, 10)` has 2.5.
- **`run`** gives the formula's result on the machine.
- **Sets.** The calls that make or combine sets, in the first two rows of the table above, give exactly the values that they should. `count()` is the number of a set's members. `has_nan`, `has_infinity`, `has_all`, `is_empty`, `least` and `greatest` answer correctly. `ranges()` gives the members in order, in the fewest ranges. `coarsened()` loses no member, and adds no zero, infinity or NaN.
- **No result is lost.** Arithmetic, square roots, minimums, maximums, rounding and conversions have every result that the machine can produce. This rests on facts 1 and 2. The sign of a zero from `to_f32` is only tested.
- **No warning is false.** Each zero, infinity or NaN in such a result, and each end of its ranges, really comes from members of the operands. For rounding and `to_f32`, that leaves out the sign of a zero, which is only tested. `to_ints` refuses exactly the members that don't convert, and its ranges are in order and never touch.
- **Comparisons.** A split's sides have exactly the members that can pass and that can fail.
- **Narrowing** adds no value, and keeps every solution, given fact 1. Each zero, infinity, NaN and end of a range that it keeps is part of a solution, so an impossible sum gives empty sets.
- **No call on sets panics or runs forever,** unless memory runs out. This covers the calls in the table above, which proved.stet lists.

The proofs about `check` and `run` start from the formula as it was built. That a builder makes the formula that you described is only tested.

## What's only tested
The tests try every member of small sets on the machine, and samples of wide ones, mostly near the places where floats overflow, underflow or change their spacing. These things are tested, but not proved:
- A builder makes the formula that you described, whatever else it has made.
- A check decides when it should. That covers how it uses and shares its budget, and how much it sees of a guard.
- `run` and `check` fail only for a bad input or budget, with the right `BadInput`, and a formula's calls end and don't panic.
- Printing and `==` are right, including how a failing step is written, and a call fails with the right `BadRange`.
- A result keeps its gaps. The proofs pin the ends of its ranges, but would allow two ranges of the same sign to be joined.
- A zero from rounding or from `to_f32` has the right sign.
- Calls are quick, and `coarsened()` leaves few ranges. The proof that a call ends puts no limit on its time or memory.

The prover knows too little about floats to show these three facts, so they're only tested. If one step's answer rests on a fact, so do those of the steps that use it.
1. **A sum that cancels leaves a whole number of the gaps between floats** (core/spacing.stet). A sum cancels if it isn't zero, and is smaller in size than both operands. Only such sums need this fact, so `plus` and `minus` always find one that overflows, or is NaN or zero. But an answer that 1 / (x - y) can't overflow may rest on it.
2. **Rounding to a whole number keeps a number's sign, even if it gives a zero, and gives nothing between 0 and 1 in size** (core/rounding.stet). Without this fact, it's proved whether a result of `floor`, `ceil`, `trunc`, `round` or `round_half_even` has a zero, but not which one. So the sign of an infinity from 1 / x.floor() rests on it. Only a check uses the gap between 0 and 1.
3. **b - a is the negation of a - b** (core/symmetry.stet). Only a check uses this, and only for a difference whose size a guard compares, in a formula that has it both ways round.

Each fact is tried beside every power of two, and on drawn values. slow/every_f32.stet also tries the five rounding functions on every finite F32.

## Finer points
### Builders and printing
One builder can make many formulas, and what else it has made never changes a formula, its answers or the time that they take. Giving it another builder's step panics.

A step that's reused or long prints as a label, such as `#1`. So after its first line, an unsafe answer has the printed formula's "where" line for each label that it mentions, directly or through another. Names print bare, even "price/unit" or "#1", so such a name can look like a division or a label.

### Which guards are understood
A check understands the guards below without splitting the inputs, so a budget of 1 is enough. That goes for all six comparisons, in both branches and both widths.
- **After any comparison,** the two steps compared have only the values that can reach the branch. Their difference, either way round, has only the signs that the comparison allows. So `a < b` keeps `b - a` above zero.
- **A size** is `abs(d)`, the square of `d`, or `d * d`. If one is compared, `d` itself has only the values that can reach the branch, so `abs(d) > 1e-9` protects `1 / d`. The size may be on either side, or there may be one on each, and it may be compared with a constant or any other step.
- **The size of a difference** also covers that difference the other way round. So `abs(a - b) > 1e-9` protects `1 / (b - a)`. That only goes for a size: `a - b > 1e-9` isn't understood to protect `1 / (b - a)`.

The two sides are taken to be independent, unless each is the same step or a size of it. So `abs(x) > x` shows that `x` is negative, but `abs(x) > 2 * x` doesn't, and `x * x < x` keeps both `x` and `x * x` below 1. A guard reaches no further in: `abs(d) - 1 > 0` says nothing about `d`, and nor does a size of `abs(d)`. Past 16 ranges, a step's values are `coarsened()`.

**The limit.** A step that's reused under many different guards is looked at again under each, and where that would pass 16 times the formula's size, time wins: the step keeps only the guards that several of its branches share. A step that's written twice counts once towards that size. Passing the limit in one place can cost guards elsewhere, so two terms that are each safe at a budget of 1 may have a sum that isn't. The check may then need to split the inputs, but it's never wrong.

### How the budget is shared
A step is in doubt if it may fail for all that the check can tell without splitting the inputs. So is an input or a constant whose NaN may be the result. Every step that's in doubt gets a share of the budget, wherever it's written, so one that's hard to clear can't keep a check from looking at the others. The shares take turns of 256 parts each, and a step gives up its share once it's cleared. A step that's built from another doubtful one has two, and one more share works on the formula as a whole.

**The limits.** A share isn't a promise to find a failure.
- With n shares, a failure needs about n times the budget that it would alone. A turn or two usually finds a plain division by zero, so a budget of 100,000 is enough for about 200 shares. Below 256 times n, the last steps get no turn.
- A step that's hard to clear may spend its own share where it can't fail, and miss a place where it can.
- Terms that share no input multiply the budget that's needed to clear them. With x in [0, 1], sqrt(x - x * x) is safe at a budget of 200, but a sum of three such terms, each with its own input, is undecided at 200,000.

### Reading an operation's answer
- **"No" is certain.** If a result has no NaN, then no input gives one. The same goes for any other value. Look at each step for an overflow, since a later one can hide it, as 1 / Infinity does.
- **"Yes" is exact for one operation.** The ends of a result's ranges, and any zero, infinity or NaN in it, really come from members of the operands. Other numbers inside a range may not, so a result's `count()` is an upper bound on how many can be produced.
- **Over a whole formula, "yes" means "maybe".** Operands are taken to be independent, so `x.minus(x)` isn't just 0. Use `squared()` for x * x, or have the whole formula checked.
- **A set doesn't know that its members are whole.** The `floor()` of [0, 10] is [0, 10], so after a test of `n > 0` it still has 5e-324, and 1 / n seems to overflow. Test `n >= 1` instead.

### Time and memory
A check's time and memory follow its budget times the size of the formula and its sets. Every undecided part holds a copy of each input's set, so an input with 10,000 listed values can take 4 GB at a budget of 100,000.

The work of a call on sets depends on their numbers of ranges, and not of members. On a range or two, arithmetic takes a microsecond or two, and narrowing about 30. Arithmetic on two sets of 3,000 ranges each takes about a second, but narrowing such sets can take a minute. bench/main.stet times some of these calls.

**The number of ranges can multiply at each step, and nothing limits it.** Inputs with just two values, such as `from_ints(0, 1)`, are enough. A weighted sum of 26 of them can take 2 GB, and each further term nearly doubles that. In a long formula or a loop, call `coarsened()` after each step.
