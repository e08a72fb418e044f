import floatset { BadInput, Comparison, FormulaBuilder }
import random { Rng }
import sim
import tasks
import ./helpers/model { Model, built, draw_recipe, draw_value, inputs_of }
import ./helpers/samples { is_same }

fn check_run<T: Float + Ordered>(edit rng: Rng) {
  lines = draw_recipe<T>(edit rng, rng.below(8))
  values = inputs_of(lines).map(name => (name, draw_value<T>(edit rng)))
  var plain = Model<T>(values)
  expect is_same(built(lines).0.run(values), plain.run(lines, lines.size - 1))
}

test "running a formula gives the machine's result" (seed: u64) {
  var rng = random.new(seed)
  for _ in 0..20 {
    check_run<F32>(edit rng)
    check_run<F64>(edit rng)
  }
}

test "a run names an input that's missing, given twice or not in the formula" {
  var f = FormulaBuilder<F64>()
  _ = f.input("unused")
  sum = f.build(f.plus(f.input("x"), f.input("y")))
  expect sum.run([("y", 1.0), ("x", 2.0)]) == 3.0
  expect sum.run([("x", 1.0)]) fails :missing("y")
  expect sum.run([("x", 1.0), ("y", 1.0), ("x", 1.0)]) fails :given_twice("x")
  expect sum.run([("x", 1.0), ("y", 1.0), ("unused", 1.0)]) fails :not_in_formula("unused")
  expect "{BadInput.missing("y")}" == "the input y is missing"
}

test "a step that's written twice is one step, but the zeros are two" {
  var f = FormulaBuilder<F64>()
  expect f.sqrt(f.input("x")) == f.sqrt(f.input("x"))
  expect f.constant(0.0) != f.constant(-0.0)
}

test "a builder refuses another's step" {
  var f = FormulaBuilder<F64>(), g = FormulaBuilder<F64>()
  _ = f.sqrt(f.input("x"))
  foreign = g.sqrt(g.input("y"))
  sim.allow_panics(1)
  expect tasks.isolated(() => f.build(foreign)) fails _
}

test "a formula prints with its grouping and the signs of its zeros" {
  var f = FormulaBuilder<F32>()
  (x, y) = (f.input("x"), f.input("y"))
  expect "{f.build(f.sqrt(f.minus(x, f.times(x, x))))}" == "sqrt(x - x * x)"
  expect "{f.build(f.plus(f.plus(x, y), f.constant(0.1)))}" == "(x + y) + 0.1"
  expect "{f.build(f.divided_by(f.negated(f.minus(x, y)), y))}" == "(-(x - y)) / y"
  expect "{f.build(f.max(f.negated(f.constant(-1.0)), f.constant(-0.0)))}" == "max(-(-1), -0)"
  expect "{f.build(f.plus(f.choice(x, :less, y, x, y), x))}" == "(if x < y then x else y) + x"
  for at, sign in ["<", "<=", "==", "!=", ">=", ">"] {
    expect "{f.build(f.choice(x, Comparison.all[at], y, y, x))}" == "if x {sign} y then y else x"
  }
}

test "a step that's reused is printed once" {
  var f = FormulaBuilder<F64>()
  (n, zero) = (f.floor(f.input("x")), f.constant(0.0))
  inverse = f.build(f.choice(n, :not_equal, zero, f.divided_by(f.constant(1.0), n), zero))
  expect "{inverse}" == "if #1 != 0 then 1 / #1 else 0\n  where #1 = floor(x)"
}

test "a deep formula is run, and printed in short lines" {
  var f = FormulaBuilder<F64>(), total = f.input("x")
  for _ in 0..100_000 { total = f.plus(total, f.constant(1.0)) }
  formula = f.build(total)
  expect formula.run([("x", 0.5)]) == 100_000.5
  expect "{formula}".lines().all(line => line.size < 100)
}
