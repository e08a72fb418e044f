// A formula doesn't depend on what else its builder has made.
import floatset { FloatSet, Formula, FormulaBuilder, Step, Verdict }
import random { Rng }
import ./helpers/model { Line, add_size_guard, built, draw_recipe, inputs_of }
import ./helpers/samples { draw_wide }

fn make_long_sum(edit f: FormulaBuilder<F64>, terms: Int) {
  var total = f.constant(0.0)
  for i in 0..terms {
    d = f.minus(f.input("b_{i}"), f.input("a_{i}"))
    inverse = f.divided_by(f.constant(1.0), d)
    total = f.plus(total, f.choice(f.abs(d), :greater, f.constant(1e-9), inverse, f.constant(0.0)))
  }

  _ = f.build(total)
}

// Takes t = if x < y then t + 1, else t * 0.5, several times.
fn choices(edit f: FormulaBuilder<F64>, start: Step, times: Int) -> Step {
  (x, y, one, half) = (f.input("x"), f.input("y"), f.constant(1.0), f.constant(0.5))
  var t = start
  for _ in 0..times { t = f.choice(x, :less, y, f.plus(t, one), f.times(t, half)) }
  t
}

fn inputs(names: [Str]) -> List<(Text, FloatSet<F64>)> {
  names.map(name => (Text(name), FloatSet.between(-1000.0, 1000.0)))
}

fn check_past_the_limit(edit f: FormulaBuilder<F64>) -> Verdict<F64> {
  (d, zero, one) = (f.minus(f.input("b"), f.input("a")), f.constant(0.0), f.constant(1.0))
  inverse = f.divided_by(one, d)
  share = f.choice(inverse, :less, one, inverse, one)
  var total = f.choice(f.abs(d), :greater, one, share, zero)
  for k in 2..=5 {
    total = f.plus(total, f.choice(f.abs(d), :greater, f.constant(F64(k)), share, zero))
  }

  last = f.plus(total, choices(edit f, f.input("x"), 10))
  f.build(last).check(inputs(["a", "b", "x", "y"]), 1)
}

test "a formula past the limit on guards gets the same answer from a used builder" {
  var new = FormulaBuilder<F64>(), used = FormulaBuilder<F64>()
  if each(true, false) {
    make_long_sum(edit used, 1000)
  } else {
    _ = used.build(choices(edit used, used.input("x"), 10))
  }

  verdict = check_past_the_limit(edit new)
  expect verdict is not :unsafe(_)
  expect "{check_past_the_limit(edit used)}" == "{verdict}"
}

// Writes a recipe's lines in a drawn order, and some of them many times.
fn build_in_any_order(
  edit rng: Rng,
  edit f: FormulaBuilder<F64>,
  lines: [Line<F64>],
) -> Formula<F64> {
  var steps = List.filled(lines.size, f.input("unused")), done = Set<Int>()
  while done.size < lines.size {
    at = rng.below(lines.size)
    if lines[at].operands().all(operand => done.has(operand)) {
      steps[at] = lines[at].written(edit f, steps)
      done.add(at)
    }
  }

  f.build(steps[lines.size - 1])
}

// Half of these have choices that each use the last in both branches, and so pass the limit on
// guards.
fn draw_formula(edit rng: Rng) -> List<Line<F64>> {
  var lines = draw_recipe<F64>(edit rng, rng.below(6))
  add_size_guard(edit rng, edit lines)
  for _ in 0..rng.below(2) * 9 {
    last = lines.size - 1
    lines.extend([:binary(:min, last, 1), :binary(:max, last, 2)])
    lines.push(:choice(1, :less, 2, last + 1, last + 2))
  }

  lines
}

test "any formula prints and is checked alike, however and after whatever it's written" (
  seed: u64,
) {
  var rng = random.new(seed), used = FormulaBuilder<F64>()
  for _ in 0..4 {
    lines = draw_formula(edit rng)
    (formula, again) = (built(lines).0, build_in_any_order(edit rng, edit used, lines))
    sets = inputs_of(lines).map(name => (copy name, draw_wide<F64>(edit rng).set))
    budget = 1 + rng.below(10)
    expect "{again}" == "{formula}"
    expect "{again.check(sets, budget)}" == "{formula.check(sets, budget)}"
  }
}
