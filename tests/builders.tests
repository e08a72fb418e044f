// A formula doesn't depend on what else its builder has made.
import floatset { Formula, FormulaBuilder, Verdict }
import random { Rng }
import ./helpers/model { Line, add_size_guard, built, draw_recipe, inputs_of }
import ./helpers/samples { draw_wide }
import ./helpers/terms { choices, guarded_sum, inputs }

fn check_past_the_limit(edit f: FormulaBuilder<F64>) -> Verdict<F64> {
  (d, zero, one) = (f.minus(f.input("b"), f.input("a")), f.constant(0.0), f.constant(1.0))
  inverse = f.divided_by(one, d)
  share = f.choice(inverse, :less, one, inverse, one)
  var total = f.choice(f.abs(d), :greater, one, share, zero)
  for k in 2..=5 {
    total = f.plus(total, f.choice(f.abs(d), :greater, f.constant(F64(k)), share, zero))
  }

  last = f.plus(total, choices(edit f, f.input("x"), 10))
  f.build(last).check(inputs<F64>(["a", "b", "x", "y"]), 1)
}

test "a formula past the limit on guards gets the same answer from a used builder" {
  var new = FormulaBuilder<F64>(), used = FormulaBuilder<F64>()
  if each(true, false) {
    _ = used.build(guarded_sum(edit used, 1000).0)
  } else {
    _ = used.build(choices(edit used, used.input("x"), 10))
  }

  verdict = check_past_the_limit(edit new)
  expect verdict is not :unsafe(_)
  expect "{check_past_the_limit(edit used)}" == "{verdict}"
}

// Writes a recipe's lines in a drawn order, and some of them many times.
fn build_in_any_order(
  edit rng: Rng,
  edit f: FormulaBuilder<F64>,
  lines: [Line<F64>],
) -> Formula<F64> {
  var steps = List.filled(lines.size, f.input("unused")), done = Set<Int>()
  while done.size < lines.size {
    at = rng.below(lines.size)
    if lines[at].operands().all(operand => done.has(operand)) {
      steps[at] = lines[at].written(edit f, steps)
      done.add(at)
    }
  }

  f.build(steps[lines.size - 1])
}

// Half of these have choices that each use the last in both branches, and so pass the limit on
// guards.
fn draw_formula(edit rng: Rng) -> List<Line<F64>> {
  var lines = draw_recipe<F64>(edit rng, rng.below(6))
  add_size_guard(edit rng, edit lines)
  for _ in 0..rng.below(2) * 9 {
    last = lines.size - 1
    lines.extend([:binary(:min, last, 1), :binary(:max, last, 2)])
    lines.push(:choice(1, :less, 2, last + 1, last + 2))
  }

  lines
}

test "any formula prints and is checked alike, however and after whatever it's written" (
  seed: u64,
) {
  var rng = random.new(seed), used = FormulaBuilder<F64>()
  for _ in 0..4 {
    lines = draw_formula(edit rng)
    (formula, again) = (built(lines).0, build_in_any_order(edit rng, edit used, lines))
    sets = inputs_of(lines).map(name => (copy name, draw_wide<F64>(edit rng).set))
    budget = 1 + rng.below(10)
    expect "{again}" == "{formula}"
    expect "{again.check(sets, budget)}" == "{formula.check(sets, budget)}"
  }
}
