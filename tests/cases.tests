// The owner's cases for checking a formula.
import floatset { Comparison, FloatSet, Formula, FormulaBuilder, Step, Verdict }
import ./helpers/verdicts { budget, counterexample_of, results_of }
import ./helpers/terms { inputs }

test "an overflow is found even though a later step hides it" {
  var f = FormulaBuilder<F32>()
  product = f.times(f.input("x"), f.input("x"))
  (formula, large) = (f.build(f.divided_by(f.constant(1.0), product)), F32(1.0).ldexp(64))
  told = counterexample_of(formula.check([("x", FloatSet<F32>.between(1.0, large))], budget))
  expect told.values == [("x", large)] and told.problem == :overflow
  expect told.failing?.step == product and formula.run(told.values) == 0.0
}

test "a quadratic's root is only safe under a guard" {
  var f = FormulaBuilder<F64>()
  (a, b, c, zero) = (f.input("a"), f.input("b"), f.input("c"), f.constant(0.0))
  d = f.minus(f.times(b, b), f.times(f.times(f.constant(4.0), a), c))
  root = f.divided_by(f.minus(f.sqrt(d), b), f.times(f.constant(2.0), a))
  sets = inputs(["a", "b", "c"], 1.0, 100.0)
  told = counterexample_of(f.build(root).check(sets, budget))
  expect told.problem == :invalid and told.failing?.operation == :sqrt
  expect f.build(f.choice(d, :greater_or_equal, zero, root, zero)).check(sets, 1) is :safe(_)
}

fn check_rate(comparison: Comparison, low: F64, parts: Int) -> Verdict<F64> {
  var f = FormulaBuilder<F64>()
  (end, start, times) = (f.input("end"), f.input("start"), FloatSet.between(low, 1000.0))
  rate = f.divided_by(f.constant(1.0), f.minus(end, start))
  formula = f.build(f.choice(end, comparison, start, rate, f.constant(0.0)))
  formula.check([("end", times), ("start", times)], parts)
}

test "1 / (end - start) is safe if end > start, away from zero" {
  results = results_of(check_rate(:greater, 1.0, 1))
  expect results.has(0.0) and results.has(1.0.ldexp(52))

  equal = counterexample_of(check_rate(:greater_or_equal, 1.0, budget))
  expect equal.problem == :division_by_zero and equal.values[0].1 == equal.values[1].1

  tiny = counterexample_of(check_rate(:greater, 0.0, budget))
  expect tiny.problem == :overflow and tiny.failing?.operation == :divided_by
}

test "a floor that isn't 0 is safe to divide by" {
  var f = FormulaBuilder<F64>()
  (n, zero) = (f.floor(f.input("x")), f.constant(0.0))
  formula = f.build(f.choice(n, :not_equal, zero, f.divided_by(f.constant(1.0), n), zero))
  verdict = formula.check([("x", FloatSet.between(0.0, 10.0))], each(1, budget))
  expect "{verdict}" == "safe, with results in \{0, [0.1, 1]}"
}

test "a NaN input only goes wrong if it reaches the result" {
  var f = FormulaBuilder<F64>()
  (x, xs) = (f.input("x"), FloatSet.between(0.0, 1.0).including([F64.nan()]))
  expect "{f.build(f.sqrt(x)).check([("x", xs)], budget)}"
    == "unsafe: a NaN result with no failing step, when x = NaN"
  expect f.build(f.max_ignoring_nan(x, f.constant(0.0))).check([("x", xs)], budget) is :safe(_)
}

test "an infinite input may pass through, but not cancel" {
  var f = FormulaBuilder<F64>()
  (x, xs) = (f.input("x"), FloatSet.between(0.0, 1.0).including([F64.infinity()]))
  sum = f.build(f.plus(x, f.constant(1.0)))
  expect "{sum.check([("x", xs)], budget)}" == "safe, with results in \{[1, 2], Infinity}"
  expect "{f.build(f.minus(x, x)).check([("x", xs)], budget)}"
    == "unsafe: invalid at x - x, with operands Infinity and Infinity, when x = Infinity"
}

test "rounding makes the variance of two large numbers negative" {
  var f = FormulaBuilder<F64>()
  (x, y, two) = (f.input("x"), f.input("y"), f.constant(2.0))
  m = f.divided_by(f.plus(x, y), two)
  root = f.sqrt(f.minus(f.divided_by(f.plus(f.times(x, x), f.times(y, y)), two), f.times(m, m)))
  large = FloatSet.between(100000000.0, 100000001.0)
  told = counterexample_of(f.build(root).check([("x", large), ("y", large)], budget))
  expect told.problem == :invalid and told.failing?.step == root
  expect f.build(root).run([("x", 100000000.1), ("y", 100000000.2)]).is_nan()
}

test "a weighted sum of 1,000 inputs is safe with a budget of 1" {
  var f = FormulaBuilder<F64>(), total = f.constant(0.0), sets = List<(Text, FloatSet<F64>)>()
  var greatest = 0.0
  for i in 1..=1000 {
    total = f.plus(total, f.times(f.sqrt(f.constant(F64(i))), f.input("x_{i}")))
    sets.push(("x_{i}", FloatSet.of([0.0, 1.0])))
    greatest += F64(i).sqrt()
  }

  verdict = f.build(total).check(sets, 1)
  expect "{verdict}" == "safe, with results in \{0, [1, {greatest}]}"
}

// Returns the formula, and its first sum.
fn repeated_mean() -> (Formula<F64>, Step) {
  var f = FormulaBuilder<F64>(), y = f.input("x")
  first_sum = f.plus(y, y)
  for _ in 0..200 { y = f.divided_by(f.plus(y, y), f.constant(2.0)) }
  (f.build(y), first_sum)
}

test "y = (y + y) / 2, taken 200 times, is safe with a budget of 1" {
  verdict = repeated_mean().0.check([("x", FloatSet.between(1.0, 2.0))], 1)
  expect "{verdict}" == "safe, with results in \{[1, 2]}"
}

test "on large inputs it overflows at the first sum" {
  (formula, first_sum) = repeated_mean()
  told = counterexample_of(formula.check([("x", FloatSet.between(1.0, 1e308))], budget))
  expect told.failing?.step == first_sum and "{told}".starts_with("an overflow at x + x, ")
}
