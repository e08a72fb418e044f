// What a check understands of a plain comparison. With a budget of 1, nothing can be split.
import floatset { Comparison, FloatSet, FormulaBuilder, Verdict }
import random
import ./helpers/branches { all_branches }
import ./helpers/samples { draw_small }
import ./helpers/terms { inputs }
import ./helpers/verdicts { budget, counterexample_of, results_of }

test "a quadratic's root is only safe under a guard" {
  var f = FormulaBuilder<F64>()
  (a, b, c, zero) = (f.input("a"), f.input("b"), f.input("c"), f.constant(0.0))
  d = f.minus(f.times(b, b), f.times(f.times(f.constant(4.0), a), c))
  root = f.divided_by(f.minus(f.sqrt(d), b), f.times(f.constant(2.0), a))
  sets = inputs(["a", "b", "c"], 1.0, 100.0)
  told = counterexample_of(f.build(root).check(sets, budget))
  expect told.problem == :invalid and told.failing?.operation == :sqrt
  expect f.build(f.choice(d, :greater_or_equal, zero, root, zero)).check(sets, 1) is :safe(_)
}

fn check_rate(comparison: Comparison, low: F64, parts: Int) -> Verdict<F64> {
  var f = FormulaBuilder<F64>()
  (end, start, times) = (f.input("end"), f.input("start"), FloatSet.between(low, 1000.0))
  rate = f.divided_by(f.constant(1.0), f.minus(end, start))
  formula = f.build(f.choice(end, comparison, start, rate, f.constant(0.0)))
  formula.check([("end", times), ("start", times)], parts)
}

test "1 / (end - start) is safe if end > start, away from zero" {
  results = results_of(check_rate(:greater, 1.0, 1))
  expect results.has(0.0) and results.has(1.0.ldexp(52))

  equal = counterexample_of(check_rate(:greater_or_equal, 1.0, budget))
  expect equal.problem == :division_by_zero and equal.values[0].1 == equal.values[1].1

  tiny = counterexample_of(check_rate(:greater, 0.0, budget))
  expect tiny.problem == :overflow and tiny.failing?.operation == :divided_by
}

test "a floor that isn't 0 is safe to divide by" {
  var f = FormulaBuilder<F64>()
  (n, zero) = (f.floor(f.input("x")), f.constant(0.0))
  formula = f.build(f.choice(n, :not_equal, zero, f.divided_by(f.constant(1.0), n), zero))
  verdict = formula.check([("x", FloatSet.between(0.0, 10.0))], each(1, budget))
  expect "{verdict}" == "safe, with results in \{0, [0.1, 1]}"
}

test "each thing compared has just the values that reach a branch" (seed: u64) {
  var rng = random.new(seed), f = FormulaBuilder<F64>()
  (xs, ys) = (draw_small<F64>(edit rng).members + [1.0], draw_small<F64>(edit rng).members + [1.0])
  sets: List<(Text, FloatSet<F64>)> = [("x", FloatSet.of(xs)), ("y", FloatSet.of(ys))]
  (x, y) = (f.input("x"), f.input("y"))
  for branch in all_branches() {
    expected = xs.filter(a => ys.any(b => branch.is_taken(a, b)))
    branch.expect_values(edit f, (x, y), x, sets, expected)
  }
}

test "a difference has just the signs that a comparison allows, either way round" {
  var f = FormulaBuilder<F64>()
  (x, y, branch) = (f.input("x"), f.input("y"), each(all_branches()))
  results = branch.results(edit f, (x, y), f.minus(x, y), inputs(["x", "y"], 1.0, 3.0))
  for gap in [-1.0, 0.0, 1.0] { expect results.has(gap) == branch.is_taken(gap, 0.0) }
}

test "a guard on a difference itself doesn't cover it the other way round" {
  var f = FormulaBuilder<F64>()
  (a, b, set) = (f.input("a"), f.input("b"), FloatSet.between(-1000.0, 1000.0))
  (limit, zero, one) = (f.constant(1e-9), f.constant(0.0), f.constant(1.0))
  same = f.choice(f.minus(a, b), :greater, limit, f.divided_by(one, f.minus(a, b)), zero)
  expect "{f.build(same).check([("a", set), ("b", set)], 1)}"
    == "safe, with results in \{0, [0.0005, 999999999.9999998]}"

  reversed = f.choice(f.minus(a, b), :greater, limit, f.divided_by(one, f.minus(b, a)), zero)
  expect f.build(reversed).check([("a", set), ("b", set)], 1) is :undecided(parts)
    and parts.size == 2
}

test "infinities only cancel in a branch where they can be equal" {
  var f = FormulaBuilder<F64>()
  (x, y, set) = (f.input("x"), f.input("y"), FloatSet.between(1.0, F64.infinity()))
  sets: List<(Text, FloatSet<F64>)> = [("x", set), ("y", set)]
  expect f.build(f.choice(x, :greater, y, f.minus(x, y), x)).check(sets, 1) is :safe(_)
  expect f.build(f.choice(x, :less_or_equal, y, x, f.minus(x, y))).check(sets, 1) is :safe(_)
  expect f.build(f.choice(x, :less, y, x, f.minus(x, y))).check(sets, 1000) is :unsafe(_)
}

test "a guard covers a difference that has already been used" {
  var f = FormulaBuilder<F32>()
  (x, y, set) = (f.input("x"), f.input("y"), FloatSet<F32>.between(1.0, 9.0))
  sum = f.plus(f.minus(x, y), f.choice(x, :less, y, x, f.sqrt(f.minus(x, y))))
  expect f.build(sum).check([("x", set), ("y", set)], 1) is :safe(_)
}

test "a reused step is covered by each branch's guard, and by none outside" {
  var f = FormulaBuilder<F64>()
  (x, zero, set) = (f.input("x"), f.constant(0.0), FloatSet.between(-9.0, 9.0))
  triple = f.times(x, f.constant(3.0))
  root = f.choice(x, :less, zero, f.sqrt(f.negated(triple)), f.sqrt(triple))
  expect f.build(root).check([("x", set)], 1) is :safe(_)
  expect f.build(f.plus(root, f.sqrt(triple))).check([("x", set)], 1000) is :unsafe(_)
}

test "a step that meets itself gives no false alarm" {
  var f = FormulaBuilder<F64>()
  (x, set) = (f.input("x"), FloatSet.of([-2.0, 2.0]))
  for (step, expected) in [
    (f.plus(x, x), "\{-4, 4}"),
    (f.minus(x, x), "\{0}"),
    (f.times(x, x), "\{4}"),
    (f.divided_by(x, x), "\{1}"),
  ] {
    expect "{results_of(f.build(step).check([("x", set)], 1))}" == expected
  }
}

test "a step that 200 branches share is covered by each one's guard" {
  var f = FormulaBuilder<F64>(), total = f.constant(0.0)
  (x, root) = (f.input("x"), f.sqrt(f.input("x")))
  for i in 0..200 {
    total = f.plus(total, f.choice(x, :greater, f.constant(F64(i)), root, x))
  }

  expect f.build(total).check([("x", FloatSet.between(-999.0, 999.0))], 1) is :safe(_)
}

test "200 choices that each use the last in both branches keep their guards, without doubling" {
  var f = FormulaBuilder<F64>(), total = f.sqrt(f.input("x"))
  (zero, set) = (f.constant(0.0), FloatSet.between(-9.0, 9.0))
  var sets: List<(Text, FloatSet<F64>)> = [("x", set)]
  for i in 0..200 {
    x = f.input("x_{i}")
    triple = f.times(x, f.constant(3.0))
    (down, up) = (f.minus(total, f.sqrt(f.negated(triple))), f.plus(total, f.sqrt(triple)))
    total = f.choice(x, :less, zero, down, up)
    sets.push(("x_{i}", set))
  }

  expect f.build(f.choice(f.input("x"), :less, zero, zero, total)).check(sets, 1) is :safe(_)
}
