// With a budget of 1 nothing can be split, so these show what a check understands by itself.
import floatset { FloatSet, FormulaBuilder }
import random
import ./helpers/verdicts { results_of }
import ./helpers/branches { all_branches }
import ./helpers/terms { inputs }
import ./helpers/samples { draw_small }

test "each thing compared has just the values that reach a branch" (seed: u64) {
  var rng = random.new(seed), f = FormulaBuilder<F64>()
  (xs, ys) = (draw_small<F64>(edit rng).members + [1.0], draw_small<F64>(edit rng).members + [1.0])
  sets: List<(Text, FloatSet<F64>)> = [("x", FloatSet.of(xs)), ("y", FloatSet.of(ys))]
  (x, y) = (f.input("x"), f.input("y"))
  for branch in all_branches() {
    expected = xs.filter(a => ys.any(b => branch.is_taken(a, b)))
    branch.expect_values(edit f, (x, y), x, sets, expected)
  }
}

test "a difference has just the signs that a comparison allows, either way round" {
  var f = FormulaBuilder<F64>()
  (x, y, branch) = (f.input("x"), f.input("y"), each(all_branches()))
  results = branch.results(edit f, (x, y), f.minus(x, y), inputs(["x", "y"], 1.0, 3.0))
  for gap in [-1.0, 0.0, 1.0] { expect results.has(gap) == branch.is_taken(gap, 0.0) }
}

test "a guard on a difference itself doesn't cover it the other way round" {
  var f = FormulaBuilder<F64>()
  (a, b, set) = (f.input("a"), f.input("b"), FloatSet.between(-1000.0, 1000.0))
  (limit, zero, one) = (f.constant(1e-9), f.constant(0.0), f.constant(1.0))
  same = f.choice(f.minus(a, b), :greater, limit, f.divided_by(one, f.minus(a, b)), zero)
  expect "{f.build(same).check([("a", set), ("b", set)], 1)}"
    == "safe, with results in \{0, [0.0005, 999999999.9999998]}"

  reversed = f.choice(f.minus(a, b), :greater, limit, f.divided_by(one, f.minus(b, a)), zero)
  expect f.build(reversed).check([("a", set), ("b", set)], 1) is :undecided(parts)
    and parts.size == 2
}

test "infinities only cancel in a branch where they can be equal" {
  var f = FormulaBuilder<F64>()
  (x, y, set) = (f.input("x"), f.input("y"), FloatSet.between(1.0, F64.infinity()))
  sets: List<(Text, FloatSet<F64>)> = [("x", set), ("y", set)]
  expect f.build(f.choice(x, :greater, y, f.minus(x, y), x)).check(sets, 1) is :safe(_)
  expect f.build(f.choice(x, :less_or_equal, y, x, f.minus(x, y))).check(sets, 1) is :safe(_)
  expect f.build(f.choice(x, :less, y, x, f.minus(x, y))).check(sets, 1000) is :unsafe(_)
}

test "a guard covers a difference that has already been used" {
  var f = FormulaBuilder<F32>()
  (x, y, set) = (f.input("x"), f.input("y"), FloatSet<F32>.between(1.0, 9.0))
  sum = f.plus(f.minus(x, y), f.choice(x, :less, y, x, f.sqrt(f.minus(x, y))))
  expect f.build(sum).check([("x", set), ("y", set)], 1) is :safe(_)
}

test "a reused step is covered by each branch's guard, and by none outside" {
  var f = FormulaBuilder<F64>()
  (x, zero, set) = (f.input("x"), f.constant(0.0), FloatSet.between(-9.0, 9.0))
  triple = f.times(x, f.constant(3.0))
  root = f.choice(x, :less, zero, f.sqrt(f.negated(triple)), f.sqrt(triple))
  expect f.build(root).check([("x", set)], 1) is :safe(_)
  expect f.build(f.plus(root, f.sqrt(triple))).check([("x", set)], 1000) is :unsafe(_)
}

test "a step that meets itself gives no false alarm" {
  var f = FormulaBuilder<F64>()
  (x, set) = (f.input("x"), FloatSet.of([-2.0, 2.0]))
  for (step, expected) in [
    (f.plus(x, x), "\{-4, 4}"),
    (f.minus(x, x), "\{0}"),
    (f.times(x, x), "\{4}"),
    (f.divided_by(x, x), "\{1}"),
  ] {
    expect "{results_of(f.build(step).check([("x", set)], 1))}" == expected
  }
}

test "a step that 200 branches share is covered by each one's guard" {
  var f = FormulaBuilder<F64>(), total = f.constant(0.0)
  (x, root) = (f.input("x"), f.sqrt(f.input("x")))
  for i in 0..200 {
    total = f.plus(total, f.choice(x, :greater, f.constant(F64(i)), root, x))
  }

  expect f.build(total).check([("x", FloatSet.between(-999.0, 999.0))], 1) is :safe(_)
}

test "200 choices that each use the last in both branches keep their guards, without doubling" {
  var f = FormulaBuilder<F64>(), total = f.sqrt(f.input("x"))
  (zero, set) = (f.constant(0.0), FloatSet.between(-9.0, 9.0))
  var sets: List<(Text, FloatSet<F64>)> = [("x", set)]
  for i in 0..200 {
    x = f.input("x_{i}")
    triple = f.times(x, f.constant(3.0))
    (down, up) = (f.minus(total, f.sqrt(f.negated(triple))), f.plus(total, f.sqrt(triple)))
    total = f.choice(x, :less, zero, down, up)
    sets.push(("x_{i}", set))
  }

  expect f.build(f.choice(f.input("x"), :less, zero, zero, total)).check(sets, 1) is :safe(_)
}

test "choices can nest 10,000 deep" {
  var f = FormulaBuilder<F64>(), inner = f.constant(0.0)
  x = f.input("x")
  for i in 0..10_000 {
    start = f.constant(F64(i))
    inner = f.choice(x, :greater, start, f.sqrt(f.minus(x, start)), inner)
  }

  expect f.build(inner).check([("x", FloatSet.between(-1e6, 1e6))], 1) is :safe(_)
}
