// Checks that spend their budget well, and no more than they're given.
import floatset { FloatSet, FormulaBuilder }
import ./helpers/verdicts { counterexample_of }
import ./helpers/terms { inputs, root_of_excess }

test "inputs that have no bearing on a doubt aren't split" {
  var f = FormulaBuilder<F64>()
  (x, unit) = (f.input("x"), FloatSet.between(0.0, 1.0))
  var total = f.sqrt(f.minus(x, f.squared(x))), sets: List<(Text, FloatSet<F64>)> = [("x", unit)]
  for i in 0..10 {
    total = f.plus(total, f.input("y_{i}"))
    sets.push(("y_{i}", unit))
  }

  expect f.build(total).check(sets, 1000) is :safe(_)
}

test "a guard that never passes is settled by splitting its own input" {
  var f = FormulaBuilder<F64>()
  (x, y) = (f.input("x"), f.input("y"))
  formula = f.build(f.choice(y, :less, f.squared(y), f.sqrt(x), x))
  expect formula.check(
    [("x", FloatSet.between(-2.0, -1.0)), ("y", FloatSet.between(0.0, 1.0))],
    1000,
  ) is :safe(_)
}

test "a thin surface of failing inputs is found" {
  var f = FormulaBuilder<F64>()
  product = f.times(f.times(f.input("x"), f.input("y")), f.input("z"))
  formula = f.build(f.divided_by(f.constant(1.0), f.minus(product, f.constant(12.345))))
  sets = inputs(["x", "y", "z"], 1.0, 10.0)
  expect counterexample_of(formula.check(sets, 5000)).problem == :division_by_zero
}

test "a failure is found beside safe parts that can't be cleared" {
  var f = FormulaBuilder<F64>()
  x = f.input("x")
  hard = root_of_excess(edit f, x)
  failing = f.sqrt(f.minus(f.abs(f.minus(x, f.constant(1.3))), f.constant(0.001)))
  verdict = f.build(f.plus(hard, failing)).check([("x", FloatSet.between(1.0, 2.0))], 5000)
  expect counterexample_of(verdict).failing?.step == failing
}

test "an undecided check has examined just as many parts as its budget" {
  var f = FormulaBuilder<F64>()
  (x, budget) = (f.input("x"), each(1, 2, 100))
  verdict = f.build(root_of_excess(edit f, x)).check([("x", FloatSet.between(1.0, 2.0))], budget)
  expect verdict is :undecided(parts) and parts.size == budget + 1
}

test "twice the number of values decides, even if only single ones can be cleared" {
  var f = FormulaBuilder<F64>()
  (x, xs) = (f.input("x"), FloatSet.of(List.filled_by(600, i => 3.0.powi(i - 300))))
  expect f.build(root_of_excess(edit f, x)).check([("x", xs)], 1200) is :safe(_)
}
