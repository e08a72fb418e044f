// Compares the answers for drawn formulas with the model's runs.
import floatset { Comparison, Counterexample, FloatSet, Verdict }
import random { Rng }
import ./helpers/machine { Unary }
import ./helpers/model { Line, Model, add_size_guard, built, draw_recipe, draw_value, inputs_of }
import ./helpers/samples { Sample, draw_wide, is_same, run_from }

// Every way to take one listed member for each input.
fn combinations<T: Float + Ordered>(inputs: [(Text, Sample<T>)]) -> List<List<(Text, T)>> {
  var points: List<List<(Text, T)>> = [[]]
  for (name, sample) in inputs {
    points = points.flat_map(point => sample.members.map(x => point + [(copy name, x)]))
  }

  points
}

fn has_values<T: Float + Ordered>(sets: [(Text, FloatSet<T>)], values: [(Text, T)]) -> Bool {
  sets.size == values.size
    and sets.all(((name, set)) => values.any(value => value.0 == name and set.has(value.1)))
}

fn expect_real<T: Float + Ordered>(lines: [Line<T>], told: Counterexample<T>) {
  var plain = Model<T>(told.values)
  value = plain.run(lines, lines.size - 1)
  if plain.faults.first() is some(fault) {
    failing = told.failing else panic("the failing step is missing")
    expect told.problem == fault.problem and failing.step == built(lines).1[fault.line]
    expect failing.operation.name == fault.operation
      and failing.operands.size == fault.operands.size
    for at, x in fault.operands { expect is_same(failing.operands[at], x) }
  } else {
    expect value.is_nan() and told.problem == :nan_result and told.failing is none
  }
}

fn checked<T: Float + Ordered>(
  lines: [Line<T>],
  inputs: [(Text, Sample<T>)],
  budget: Int,
) -> Verdict<T> {
  sets = inputs.map(((name, sample)) => (copy name, sample.set))
  verdict = built(lines).0.check(sets, budget)
  if verdict is :unsafe(told) {
    expect has_values(sets, told.values)
    expect_real(lines, told)
  }

  for values in combinations(inputs) {
    var plain = Model<T>(values)
    value = plain.run(lines, lines.size - 1)
    goes_wrong = value.is_nan() or not plain.faults.is_empty()
    if verdict is :safe(results) { expect not goes_wrong and results.has(value) }
    if verdict is :undecided(parts) and goes_wrong {
      expect parts.any(part => has_values(part, values))
    }
  }

  // Examining a part leaves at most two in its place.
  if verdict is :undecided(parts) { expect 1 <= parts.size <= budget + 1 }
  verdict
}

fn draw_few<T: Float + Ordered>(edit rng: Rng) -> Sample<T> {
  var members = List<T>()
  for _ in 0..1 + rng.below(3) {
    members.append(run_from(draw_value<T>(edit rng), 1 + rng.below(3)))
  }

  Sample { set: FloatSet.of(members), members }
}

fn check_small<T: Float + Ordered>(edit rng: Rng, lines: [Line<T>]) {
  inputs = inputs_of(lines).map(name => (copy name, draw_few<T>(edit rng)))
  var enough = 2
  for (_, sample) in inputs { enough *= Int(sample.set.count()) }
  decided = checked(lines, inputs, enough)
  expect decided is not :undecided(_)
  for budget in [1, 1 + rng.below(enough), enough] {
    verdict = checked(lines, inputs, budget)
    expect verdict is :undecided(_) or "{verdict}" == "{decided}"
  }
}

test "on small sets, a check agrees with running every combination" (seed: u64) {
  var rng = random.new(seed)
  for _ in 0..10 {
    check_small(edit rng, draw_recipe<F32>(edit rng, rng.below(8)))
    check_small(edit rng, draw_recipe<F64>(edit rng, rng.below(8)))
  }
}

test "so it does when there are too many ways through the choices to follow each" (seed: u64) {
  var rng = random.new(seed), lines = draw_recipe<F64>(edit rng, 2)
  first_lines = lines.size
  for _ in 0..12 {
    (a, b, last) = (rng.below(first_lines), rng.below(first_lines), lines.size - 1)
    lines.push(:unary(Unary.all[rng.below(Unary.all.size)], last))
    lines.push(:choice(a, Comparison.all[rng.below(Comparison.all.size)], b, last, last + 1))
  }

  check_small(edit rng, lines)
}

fn check_wide<T: Float + Ordered>(edit rng: Rng) {
  lines = draw_recipe<T>(edit rng, rng.below(8))
  inputs = inputs_of(lines).map(name => (copy name, draw_wide<T>(edit rng)))
  _ = checked(lines, inputs, 1 + rng.below(30))
}

test "on wide sets, a check agrees with running sampled members" (seed: u64) {
  var rng = random.new(seed)
  for _ in 0..5 {
    check_wide<F32>(edit rng)
    check_wide<F64>(edit rng)
  }
}

fn check_size_guards<T: Float + Ordered>(edit rng: Rng) {
  var lines = draw_recipe<T>(edit rng, rng.below(3))
  for _ in 0..1 + rng.below(3) { add_size_guard(edit rng, edit lines) }
  check_small(edit rng, lines)
  _ = checked(
    lines,
    inputs_of(lines).map(name => (copy name, draw_wide<T>(edit rng))),
    1 + rng.below(30),
  )
}

test "with guards on sizes, a check agrees with the runs on small sets and wide ones" (seed: u64) {
  var rng = random.new(seed)
  for _ in 0..5 {
    check_size_guards<F32>(edit rng)
    check_size_guards<F64>(edit rng)
  }
}
