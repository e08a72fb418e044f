// Times formulas whose builder has made many others. A .tests file can't, since its clock is
// simulated, so test/used_builder.sh builds and runs this.
import floatset { FormulaBuilder, Step }
import random { Rng }
import ./helpers/terms { choices, guarded_inverse, guarded_sum, inputs, root_of_excess }

type Failure { what: Text }

Failure is Shown {
  fn text(self) -> Text { @what }
}

fn expect_within(limit: Duration, what: Str, start: MonotonicTime) {
  taken = Clock.monotonic() - start
  if taken >= limit {
    fail Failure { what: "{what} took {taken}, and not under {limit}" }
  }
}

// Returns the printed answer.
fn check_choices(edit f: FormulaBuilder<F64>, times: Int) -> Text {
  first = f.plus(root_of_excess(edit f, f.input("x")), f.input("y"))
  last = choices(edit f, first, times)
  start = Clock.monotonic()
  verdict = f.build(last).check(inputs<F64>(["x", "y"]), 1000)
  expect_within(2s, "checking {times} choices", start)
  "{verdict}"
}

fn check_after_long_sum(times: Int, terms: Int) {
  var new = FormulaBuilder<F64>(), used = FormulaBuilder<F64>()
  _ = used.build(guarded_sum(edit used, terms).0)
  if check_choices(edit new, times) != check_choices(edit used, times) {
    fail Failure { what: "{times} choices get another answer after {terms} terms" }
  }
}

fn check_cells() {
  var f = FormulaBuilder<F64>()
  start = Clock.monotonic()
  for i in 0..100_000 {
    (cell, sets) = guarded_inverse(edit f, i)
    if f.build(cell).check(sets, 1) is not :safe(_) { fail Failure { what: "cell {i} isn't safe" } }

    expect_within(5s, "checking 100,000 cells", start)
  }
}

// Each has some steps that are new to the builder, and some that its first formulas had.
fn draw_formula(edit rng: Rng, edit f: FormulaBuilder<F64>) -> Step {
  var steps: List<Step> = [f.input("x"), f.input("y_{rng.next()}"), f.constant(rng.float())]
  for _ in 0..rng.below(20) {
    (a, b) = (steps[steps.size - 1], steps[rng.below(steps.size)])
    steps.push(match rng.below(4) {
      0 => f.abs(a)
      1 => f.minus(a, b)
      2 => f.times(f.input("z_{rng.next()}"), a)
      else => f.choice(a, :less, b, f.constant(rng.float()), b)
    })
  }

  steps[steps.size - 1]
}

// Writing, building and printing any formula takes about as long from a builder with a million
// steps as from a new one. The factor of 10 allows for the processor's caches, and a busy machine.
fn compare_drawn_formulas() {
  var rng = random.new(0), used = FormulaBuilder<F64>()
  for _ in 0..80_000 { _ = draw_formula(edit rng, edit used) }

  var same_rng = copy rng, start = Clock.monotonic()
  for _ in 0..20_000 {
    var new = FormulaBuilder<F64>()
    _ = "{new.build(draw_formula(edit same_rng, edit new))}"
  }

  limit = (Clock.monotonic() - start) * 10
  start = Clock.monotonic()
  for _ in 0..20_000 {
    _ = "{used.build(draw_formula(edit rng, edit used))}"
    expect_within(limit, "making drawn formulas with a used builder", start)
  }
}

fn main() {
  compare_drawn_formulas()
  check_cells()
  check_after_long_sum(10, 1000)
  check_after_long_sum(16, 100_000)
}
