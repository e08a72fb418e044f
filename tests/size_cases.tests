// The owner's cases for a guard on a size.
import floatset { FloatSet, FormulaBuilder, Step }
import ./helpers/verdicts { budget, counterexample_of, results_of }
import ./helpers/terms { guarded_sum, inputs, inverse_above }

fn difference(edit f: FormulaBuilder<F64>) -> Step { f.minus(f.input("b"), f.input("a")) }

test "a test of abs(d) protects a division by d" {
  var f = FormulaBuilder<F64>()
  d = difference(edit f)
  share = f.divided_by(f.minus(f.input("x"), f.input("a")), d)
  formula = f.build(f.choice(f.abs(d), :less, f.constant(1e-9), f.constant(0.0), share))
  results = results_of(formula.check(inputs<F64>(["a", "b", "x"]), 1))
  expect results.has_all(FloatSet.of([0.0, 0.5, -0.5]))
  expect FloatSet.between(-2.1e12, 2.1e12).has_all(results)
}

test "a test of abs(a - b) protects a division by b - a" {
  var f = FormulaBuilder<F64>()
  (a, b) = (f.input("a"), f.input("b"))
  (size, share) = (f.abs(f.minus(a, b)), f.divided_by(f.minus(f.input("x"), a), f.minus(b, a)))
  formula = f.build(f.choice(f.constant(1e-9), :less_or_equal, size, share, f.constant(0.0)))
  expect formula.check(inputs<F64>(["a", "b", "x"]), 1) is :safe(_)
}

test "a test of abs(det) protects a division by det, in 32 bits" {
  var f = FormulaBuilder<F32>()
  (p, q, r, s) = (f.input("p"), f.input("q"), f.input("r"), f.input("s"))
  (det, zero) = (f.minus(f.times(p, s), f.times(q, r)), f.constant(0.0))
  last = f.choice(f.abs(det), :greater_or_equal, f.constant(1e-6), f.divided_by(p, det), zero)
  expect f.build(last).check(inputs<F32>(["p", "q", "r", "s"]), 1) is :safe(_)
}

test "a test of d * d, or of its square, protects a division by d" {
  var f = FormulaBuilder<F64>()
  d = difference(edit f)
  square = if each(true, false) { f.times(d, d) } else { f.squared(d) }
  formula = f.build(inverse_above(edit f, d, square, f.constant(0.25)))
  results = results_of(formula.check(inputs<F64>(["a", "b"]), 1))
  expect results.has_all(FloatSet.of([0.0, 1.0, -1.0]))
  expect FloatSet.between(-2.1, 2.1).has_all(results)
}

test "sqrt(2 + d) is safe if abs(d) <= 1" {
  var f = FormulaBuilder<F64>()
  d = difference(edit f)
  root = f.sqrt(f.plus(f.constant(2.0), d))
  formula = f.build(f.choice(f.abs(d), :less_or_equal, f.constant(1.0), root, f.constant(0.0)))
  expect results_of(formula.check(inputs<F64>(["a", "b"]), 1)).has_all(FloatSet.of([0.0, 1.0]))
}

test "sqrt(2 + d) is unsafe if d * d <= 9" {
  var f = FormulaBuilder<F64>()
  d = difference(edit f)
  (root, zero) = (f.sqrt(f.plus(f.constant(2.0), d)), f.constant(0.0))
  formula = f.build(f.choice(f.times(d, d), :less_or_equal, f.constant(9.0), root, zero))
  told = counterexample_of(formula.check(inputs<F64>(["a", "b"]), budget))
  expect told.problem == :invalid and told.failing?.step == root
  expect formula.run(told.values).is_nan() and formula.run([("a", 2.5), ("b", 0.0)]).is_nan()
}

test "a size can be compared with a step that isn't a constant" {
  var f = FormulaBuilder<F64>()
  (d, tolerance) = (difference(edit f), f.times(f.constant(1e-9), f.input("a")))
  formula = f.build(inverse_above(edit f, d, f.abs(d), tolerance))
  expect formula.check(inputs(["a", "b"], 1.0), 1) is :safe(_)
}

test "a size says nothing about a sign" {
  var f = FormulaBuilder<F64>()
  d = difference(edit f)
  formula = f.build(f.choice(f.abs(d), :greater, f.constant(1e-9), f.sqrt(d), f.constant(0.0)))
  told = counterexample_of(formula.check(inputs<F64>(["a", "b"]), budget))
  expect told.problem == :invalid and told.failing?.step == f.sqrt(d)
}

test "a guard on a size protects nothing outside its choice" {
  var f = FormulaBuilder<F64>()
  d = difference(edit f)
  guarded = inverse_above(edit f, d, f.abs(d), f.constant(1e-9))
  formula = f.build(f.plus(guarded, f.divided_by(f.constant(1.0), d)))
  told = counterexample_of(formula.check(inputs(["a", "b"], 1.0), budget))
  expect told.problem == :division_by_zero and told.values[0].1 == told.values[1].1
}

test "a sum of 1,000 guarded divisions is safe with a budget of 1" {
  var f = FormulaBuilder<F64>()
  (total, sets) = guarded_sum(edit f, 1000)
  expect f.build(total).check(sets, 1) is :safe(_)
}

fn check_own_step<T: Float + Ordered>(is_difference: Bool) {
  var f = FormulaBuilder<T>()
  d = if is_difference { f.minus(f.input("b"), f.input("a")) } else { f.input("x") }
  sets = if is_difference { inputs<T>(["a", "b"]) } else { inputs<T>(["x"]) }
  (square, size, zero, one) = (f.times(d, d), f.abs(d), f.constant(0.0), f.constant(1.0))
  for (last, reached) in [
    (f.choice(square, :less, d, f.sqrt(f.minus(one, square)), zero), T(1.0)),
    (f.choice(square, :greater, size, f.divided_by(one, size), zero), T(0.5)),
  ] {
    results = results_of(f.build(last).check(sets, 1))
    expect results.has(0.0) and results.has(reached)
    expect FloatSet<T>.between(0.0, 1.0).has_all(results)
  }
}

test "a size that's compared with its own step protects what's built from that size" {
  is_difference = each(true, false)
  check_own_step<F32>(is_difference)
  check_own_step<F64>(is_difference)
}

test "it doesn't if the two may be equal" {
  var f = FormulaBuilder<F64>()
  (x, zero, one) = (f.input("x"), f.constant(0.0), f.constant(1.0))
  (square, size) = (f.times(x, x), f.abs(x))
  for (last, pole) in [
    (f.choice(square, :less_or_equal, x, f.divided_by(one, f.minus(one, square)), zero), 1.0),
    (f.choice(square, :greater_or_equal, size, f.divided_by(one, size), zero), 0.0),
  ] {
    told = counterexample_of(f.build(last).check(inputs<F64>(["x"]), budget))
    expect told.problem == :division_by_zero and told.values[0].1 == pole
  }
}
