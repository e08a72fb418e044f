// Compares the answers for drawn formulas with the model's runs.
import floatset { BadInput, Comparison, Counterexample, FloatSet, FormulaBuilder, Verdict }
import random { Rng }
import ./helpers/verdicts { counterexample_of, results_of }
import ./helpers/machine { Unary }
import ./helpers/model { Line, Model, add_size_guard, built, draw_recipe, draw_value, inputs_of }
import ./helpers/samples { Sample, draw_wide, is_same, run_from }

// Every way to take one listed member for each input.
fn combinations<T: Float + Ordered>(inputs: [(Text, Sample<T>)]) -> List<List<(Text, T)>> {
  var points: List<List<(Text, T)>> = [[]]
  for (name, sample) in inputs {
    points = points.flat_map(point => sample.members.map(x => point + [(copy name, x)]))
  }

  points
}

fn has_values<T: Float + Ordered>(sets: [(Text, FloatSet<T>)], values: [(Text, T)]) -> Bool {
  sets.size == values.size
    and sets.all(((name, set)) => values.any(value => value.0 == name and set.has(value.1)))
}

fn expect_real<T: Float + Ordered>(lines: [Line<T>], told: Counterexample<T>) {
  var plain = Model<T>(told.values)
  value = plain.run(lines, lines.size - 1)
  if plain.faults.first() is some(fault) {
    failing = told.failing else panic("the failing step is missing")
    expect told.problem == fault.problem and failing.step == built(lines).1[fault.line]
    expect failing.operation.name == fault.operation
      and failing.operands.size == fault.operands.size
    for at, x in fault.operands { expect is_same(failing.operands[at], x) }
  } else {
    expect value.is_nan() and told.problem == :nan_result and told.failing is none
  }
}

fn checked<T: Float + Ordered>(
  lines: [Line<T>],
  inputs: [(Text, Sample<T>)],
  budget: Int,
) -> Verdict<T> {
  sets = inputs.map(((name, sample)) => (copy name, sample.set))
  verdict = built(lines).0.check(sets, budget)
  if verdict is :unsafe(told) {
    expect has_values(sets, told.values)
    expect_real(lines, told)
  }

  for values in combinations(inputs) {
    var plain = Model<T>(values)
    value = plain.run(lines, lines.size - 1)
    goes_wrong = value.is_nan() or not plain.faults.is_empty()
    if verdict is :safe(results) { expect not goes_wrong and results.has(value) }
    if verdict is :undecided(parts) and goes_wrong {
      expect parts.any(part => has_values(part, values))
    }
  }

  // Examining a part leaves at most two in its place.
  if verdict is :undecided(parts) { expect 1 <= parts.size <= budget + 1 }
  verdict
}

fn draw_few<T: Float + Ordered>(edit rng: Rng) -> Sample<T> {
  var members = List<T>()
  for _ in 0..1 + rng.below(3) {
    members.append(run_from(draw_value<T>(edit rng), 1 + rng.below(3)))
  }

  Sample { set: FloatSet.of(members), members }
}

fn check_small<T: Float + Ordered>(edit rng: Rng, lines: [Line<T>]) {
  inputs = inputs_of(lines).map(name => (copy name, draw_few<T>(edit rng)))
  var enough = 2
  for (_, sample) in inputs { enough *= Int(sample.set.count()) }
  decided = checked(lines, inputs, enough)
  expect decided is not :undecided(_)
  for budget in [1, 1 + rng.below(enough), enough] {
    verdict = checked(lines, inputs, budget)
    expect verdict is :undecided(_) or "{verdict}" == "{decided}"
  }
}

test "on small sets, a check agrees with running every combination" (seed: u64) {
  var rng = random.new(seed)
  for _ in 0..10 {
    check_small(edit rng, draw_recipe<F32>(edit rng, rng.below(8)))
    check_small(edit rng, draw_recipe<F64>(edit rng, rng.below(8)))
  }
}

test "so it does when there are too many ways through the choices to follow each" (seed: u64) {
  var rng = random.new(seed), lines = draw_recipe<F64>(edit rng, 2)
  first_lines = lines.size
  for _ in 0..12 {
    (a, b, last) = (rng.below(first_lines), rng.below(first_lines), lines.size - 1)
    lines.push(:unary(Unary.all[rng.below(Unary.all.size)], last))
    lines.push(:choice(a, Comparison.all[rng.below(Comparison.all.size)], b, last, last + 1))
  }

  check_small(edit rng, lines)
}

fn check_wide<T: Float + Ordered>(edit rng: Rng) {
  lines = draw_recipe<T>(edit rng, rng.below(8))
  inputs = inputs_of(lines).map(name => (copy name, draw_wide<T>(edit rng)))
  _ = checked(lines, inputs, 1 + rng.below(30))
}

test "on wide sets, a check agrees with running sampled members" (seed: u64) {
  var rng = random.new(seed)
  for _ in 0..5 {
    check_wide<F32>(edit rng)
    check_wide<F64>(edit rng)
  }
}

fn check_size_guards<T: Float + Ordered>(edit rng: Rng) {
  var lines = draw_recipe<T>(edit rng, rng.below(3))
  for _ in 0..1 + rng.below(3) { add_size_guard(edit rng, edit lines) }
  check_small(edit rng, lines)
  _ = checked(
    lines,
    inputs_of(lines).map(name => (copy name, draw_wide<T>(edit rng))),
    1 + rng.below(30),
  )
}

test "with guards on sizes, a check agrees with the runs on small sets and wide ones" (seed: u64) {
  var rng = random.new(seed)
  for _ in 0..5 {
    check_size_guards<F32>(edit rng)
    check_size_guards<F64>(edit rng)
  }
}

test "a check refuses bad inputs and budgets, even beside an empty set" {
  var f = FormulaBuilder<F64>()
  sum = f.build(f.plus(f.input("x"), f.input("y")))
  set = each(FloatSet.of([1.0]), FloatSet<F64>.empty())
  expect sum.check([("x", set)], 1) fails :missing("y")
  expect sum.check([("x", set), ("y", set), ("y", set)], 1) fails :given_twice("y")
  expect sum.check([("x", set), ("y", set), ("z", set)], 1) fails :not_in_formula("z")
  expect sum.check([("x", set), ("y", set)], each(0, Int.min_value())) fails :budget_below_one
  expect sum.check([("x", set), ("y", set)], Int.max_value()) is :safe(_)
}

test "an empty set is safe with no results, even if the run would never read it" {
  var f = FormulaBuilder<F64>()
  zero = f.constant(0.0)
  formula = f.build(f.choice(zero, :equal, zero, f.divided_by(zero, zero), f.input("x")))
  expect "{formula.check([("x", FloatSet<F64>.empty())], 1)}" == "safe, with results in \{}"
}

test "the first step to fail is the first to run, and not the first that was written" {
  var f = FormulaBuilder<F64>()
  root = f.sqrt(f.constant(-1.0))
  sum = f.plus(f.divided_by(f.constant(1.0), f.input("x")), root)
  expect "{f.build(root).check([], 1)}" == "unsafe: invalid at sqrt(-1), with operand -1"
  expect "{f.build(sum).check([("x", FloatSet.of([-0.0]))], 1)}"
    == "unsafe: a division by zero at 1 / x, with operands 1 and -0, when x = -0"
}

test "an undecided answer prints each part" {
  part: List<(Text, FloatSet<F64>)> = [
    ("x", FloatSet.between(-0.0, 1.0)),
    ("y", FloatSet.of([2.0])),
  ]
  expect "{Verdict<F64>.undecided([part])}"
    == "undecided, with 1 part not yet cleared:\n  x in \{[-0, 1]}, y in \{2}"
}

test "an unsafe answer lists the inputs from left to right, however they were named or given" {
  var f = FormulaBuilder<F64>()
  (w, x, y, z) = (f.input("w"), f.input("x"), f.input("y"), f.input("z"))
  sets = [("w", 4.0), ("x", -3.0), ("y", 2.0), ("z", 1.0)].map(
    ((name, value)) => (Text(name), FloatSet.of([value]))
  )
  expect "{f.build(f.choice(z, :less, y, f.sqrt(x), w)).check(sets, 1)}"
    == "unsafe: invalid at sqrt(x), with operand -3, when z = 1, y = 2, x = -3, w = 4"
}

test "a range of Ints has the fractions between them, and a list of them doesn't" {
  var f = FormulaBuilder<F64>()
  formula = f.build(f.divided_by(f.constant(1.0), f.minus(f.input("n"), f.constant(2.5))))
  told = counterexample_of(formula.check([("n", FloatSet<F64>.from_ints(1, 10))], 100_000))
  expect told.problem == :division_by_zero and told.values == [("n", 2.5)]

  results = results_of(formula.check([("n", FloatSet.of(List.filled_by(10, i => F64(i + 1))))], 1))
  expect results.count() == 10 and results.least() == -2.0 and results.greatest() == 2.0
}

test "a NaN constant only goes wrong if its branch can be reached" {
  var f = FormulaBuilder<F64>()
  x = f.input("x")
  formula = f.build(f.choice(x, :equal, f.constant(0.3), f.constant(F64.nan()), x))
  expect "{formula.check([("x", FloatSet.between(0.0, 1.0))], 100_000)}"
    == "unsafe: a NaN result with no failing step, when x = 0.3"
  expect "{formula.check([("x", FloatSet.between(0.5, 1.0))], 1)}"
    == "safe, with results in \{[0.5, 1]}"
}

test "a bad input or budget says what's wrong" {
  expect "{BadInput.given_twice("x")}" == "the input x is given twice"
  expect "{BadInput.not_in_formula("x")}" == "the input x is not in the formula"
  expect "{BadInput.budget_below_one}" == "a check needs a budget of at least 1"
}
