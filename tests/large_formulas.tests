// Long, deep and much-reused formulas are checked without blowing up.
import floatset { FloatSet, Formula, FormulaBuilder, Step }
import ./helpers/terms { guarded_sum }
import ./helpers/verdicts { budget, counterexample_of }

test "a weighted sum of 1,000 inputs is safe with a budget of 1" {
  var f = FormulaBuilder<F64>(), total = f.constant(0.0), sets = List<(Text, FloatSet<F64>)>()
  var greatest = 0.0
  for i in 1..=1000 {
    total = f.plus(total, f.times(f.sqrt(f.constant(F64(i))), f.input("x_{i}")))
    sets.push(("x_{i}", FloatSet.of([0.0, 1.0])))
    greatest += F64(i).sqrt()
  }

  verdict = f.build(total).check(sets, 1)
  expect "{verdict}" == "safe, with results in \{0, [1, {greatest}]}"
}

test "a sum of 1,000 guarded divisions is safe with a budget of 1" {
  var f = FormulaBuilder<F64>()
  (total, sets) = guarded_sum(edit f, 1000)
  expect f.build(total).check(sets, 1) is :safe(_)
}

// Returns the formula, and its first sum.
fn repeated_mean() -> (Formula<F64>, Step) {
  var f = FormulaBuilder<F64>(), y = f.input("x")
  first_sum = f.plus(y, y)
  for _ in 0..200 { y = f.divided_by(f.plus(y, y), f.constant(2.0)) }
  (f.build(y), first_sum)
}

test "y = (y + y) / 2, taken 200 times, is safe with a budget of 1" {
  verdict = repeated_mean().0.check([("x", FloatSet.between(1.0, 2.0))], 1)
  expect "{verdict}" == "safe, with results in \{[1, 2]}"
}

test "on large inputs it overflows at the first sum" {
  (formula, first_sum) = repeated_mean()
  told = counterexample_of(formula.check([("x", FloatSet.between(1.0, 1e308))], budget))
  expect told.failing?.step == first_sum and "{told}".starts_with("an overflow at x + x, ")
}

test "choices can nest 10,000 deep" {
  var f = FormulaBuilder<F64>(), inner = f.constant(0.0)
  x = f.input("x")
  for i in 0..10_000 {
    start = f.constant(F64(i))
    inner = f.choice(x, :greater, start, f.sqrt(f.minus(x, start)), inner)
  }

  expect f.build(inner).check([("x", FloatSet.between(-1e6, 1e6))], 1) is :safe(_)
}
