// What a check answers for each way that a run can go wrong, and for bad or empty inputs.
import floatset { BadInput, FloatSet, FormulaBuilder, Verdict }
import ./helpers/verdicts { budget, counterexample_of, results_of }

test "an overflow is found even though a later step hides it" {
  var f = FormulaBuilder<F32>()
  product = f.times(f.input("x"), f.input("x"))
  (formula, large) = (f.build(f.divided_by(f.constant(1.0), product)), F32(1.0).ldexp(64))
  told = counterexample_of(formula.check([("x", FloatSet<F32>.between(1.0, large))], budget))
  expect told.values == [("x", large)] and told.problem == :overflow
  expect told.failing?.step == product and formula.run(told.values) == 0.0
}

test "a NaN input only goes wrong if it reaches the result" {
  var f = FormulaBuilder<F64>()
  (x, xs) = (f.input("x"), FloatSet.between(0.0, 1.0).including([F64.nan()]))
  expect "{f.build(f.sqrt(x)).check([("x", xs)], budget)}"
    == "unsafe: a NaN result with no failing step, when x = NaN"
  expect f.build(f.max_ignoring_nan(x, f.constant(0.0))).check([("x", xs)], budget) is :safe(_)
}

test "a NaN constant only goes wrong if its branch can be reached" {
  var f = FormulaBuilder<F64>()
  x = f.input("x")
  formula = f.build(f.choice(x, :equal, f.constant(0.3), f.constant(F64.nan()), x))
  expect "{formula.check([("x", FloatSet.between(0.0, 1.0))], budget)}"
    == "unsafe: a NaN result with no failing step, when x = 0.3"
  expect "{formula.check([("x", FloatSet.between(0.5, 1.0))], 1)}"
    == "safe, with results in \{[0.5, 1]}"
}

test "an infinite input may pass through, but not cancel" {
  var f = FormulaBuilder<F64>()
  (x, xs) = (f.input("x"), FloatSet.between(0.0, 1.0).including([F64.infinity()]))
  sum = f.build(f.plus(x, f.constant(1.0)))
  expect "{sum.check([("x", xs)], budget)}" == "safe, with results in \{[1, 2], Infinity}"
  expect "{f.build(f.minus(x, x)).check([("x", xs)], budget)}"
    == "unsafe: invalid at x - x, with operands Infinity and Infinity, when x = Infinity"
}

test "rounding makes the variance of two large numbers negative" {
  var f = FormulaBuilder<F64>()
  (x, y, two) = (f.input("x"), f.input("y"), f.constant(2.0))
  m = f.divided_by(f.plus(x, y), two)
  root = f.sqrt(f.minus(f.divided_by(f.plus(f.times(x, x), f.times(y, y)), two), f.times(m, m)))
  large = FloatSet.between(100000000.0, 100000001.0)
  told = counterexample_of(f.build(root).check([("x", large), ("y", large)], budget))
  expect told.problem == :invalid and told.failing?.step == root
  expect f.build(root).run([("x", 100000000.1), ("y", 100000000.2)]).is_nan()
}

test "a range of Ints has the fractions between them, and a list of them doesn't" {
  var f = FormulaBuilder<F64>()
  formula = f.build(f.divided_by(f.constant(1.0), f.minus(f.input("n"), f.constant(2.5))))
  told = counterexample_of(formula.check([("n", FloatSet<F64>.from_ints(1, 10))], budget))
  expect told.problem == :division_by_zero and told.values == [("n", 2.5)]

  results = results_of(formula.check([("n", FloatSet.of(List.filled_by(10, i => F64(i + 1))))], 1))
  expect results.count() == 10 and results.least() == -2.0 and results.greatest() == 2.0
}

test "the first step to fail is the first to run, and not the first that was written" {
  var f = FormulaBuilder<F64>()
  root = f.sqrt(f.constant(-1.0))
  sum = f.plus(f.divided_by(f.constant(1.0), f.input("x")), root)
  expect "{f.build(root).check([], 1)}" == "unsafe: invalid at sqrt(-1), with operand -1"
  expect "{f.build(sum).check([("x", FloatSet.of([-0.0]))], 1)}"
    == "unsafe: a division by zero at 1 / x, with operands 1 and -0, when x = -0"
}

test "an unsafe answer lists the inputs from left to right, however they were named or given" {
  var f = FormulaBuilder<F64>()
  (w, x, y, z) = (f.input("w"), f.input("x"), f.input("y"), f.input("z"))
  sets = [("w", 4.0), ("x", -3.0), ("y", 2.0), ("z", 1.0)].map(
    ((name, value)) => (Text(name), FloatSet.of([value]))
  )
  expect "{f.build(f.choice(z, :less, y, f.sqrt(x), w)).check(sets, 1)}"
    == "unsafe: invalid at sqrt(x), with operand -3, when z = 1, y = 2, x = -3, w = 4"
}

test "an undecided answer prints each part" {
  part: List<(Text, FloatSet<F64>)> = [
    ("x", FloatSet.between(-0.0, 1.0)),
    ("y", FloatSet.of([2.0])),
  ]
  expect "{Verdict<F64>.undecided([part])}"
    == "undecided, with 1 part not yet cleared:\n  x in \{[-0, 1]}, y in \{2}"
}

test "an empty set is safe with no results, even if the run would never read it" {
  var f = FormulaBuilder<F64>()
  zero = f.constant(0.0)
  formula = f.build(f.choice(zero, :equal, zero, f.divided_by(zero, zero), f.input("x")))
  expect "{formula.check([("x", FloatSet<F64>.empty())], 1)}" == "safe, with results in \{}"
}

test "a check refuses bad inputs and budgets, even beside an empty set" {
  var f = FormulaBuilder<F64>()
  sum = f.build(f.plus(f.input("x"), f.input("y")))
  set = each(FloatSet.of([1.0]), FloatSet<F64>.empty())
  expect sum.check([("x", set)], 1) fails :missing("y")
  expect sum.check([("x", set), ("y", set), ("y", set)], 1) fails :given_twice("y")
  expect sum.check([("x", set), ("y", set), ("z", set)], 1) fails :not_in_formula("z")
  expect sum.check([("x", set), ("y", set)], each(0, Int.min_value())) fails :budget_below_one
  expect sum.check([("x", set), ("y", set)], Int.max_value()) is :safe(_)
}

test "a bad input or budget says what's wrong" {
  expect "{BadInput.given_twice("x")}" == "the input x is given twice"
  expect "{BadInput.not_in_formula("x")}" == "the input x is not in the formula"
  expect "{BadInput.budget_below_one}" == "a check needs a budget of at least 1"
}
