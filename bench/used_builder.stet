// Times formulas whose builder has made many others. A test can't, since its clock is simulated.
import floatset { FloatSet, FormulaBuilder, Step }
import random { Rng }

type Failure { what: Text }

Failure is Shown {
  fn text(self) -> Text { @what }
}

fn expect_within(limit: Duration, what: Str, start: MonotonicTime) {
  taken = Clock.monotonic() - start
  if taken >= limit {
    fail Failure { what: "{what} took {taken}, and not under {limit}" }
  }
}

fn inputs(names: [Str]) -> List<(Text, FloatSet<F64>)> {
  names.map(name => (Text(name), FloatSet.between(-1000.0, 1000.0)))
}

// If abs(d) > 1e-9 then 1 / d, else 0, with inputs of its own.
fn term(edit f: FormulaBuilder<F64>, i: Int) -> Step {
  d = f.minus(f.input("b_{i}"), f.input("a_{i}"))
  f.choice(f.abs(d), :greater, f.constant(1e-9), f.divided_by(f.constant(1.0), d), f.constant(0.0))
}

// Returns the printed answer.
fn check_choices(edit f: FormulaBuilder<F64>, times: Int) -> Text {
  (x, y, one, half) = (f.input("x"), f.input("y"), f.constant(1.0), f.constant(0.5))
  var t = f.plus(f.sqrt(f.minus(f.abs(x), x)), y)
  for _ in 0..times { t = f.choice(x, :less, y, f.plus(t, one), f.times(t, half)) }

  start = Clock.monotonic()
  verdict = f.build(t).check(inputs(["x", "y"]), 1000)
  expect_within(2s, "checking {times} choices", start)
  "{verdict}"
}

fn check_after_long_sum(times: Int, terms: Int) {
  var new = FormulaBuilder<F64>(), used = FormulaBuilder<F64>(), total = term(edit used, 0)
  for i in 1..terms { total = used.plus(total, term(edit used, i)) }
  _ = used.build(total)
  if check_choices(edit new, times) != check_choices(edit used, times) {
    fail Failure { what: "{times} choices get another answer after {terms} terms" }
  }
}

fn check_cells() {
  var f = FormulaBuilder<F64>()
  start = Clock.monotonic()
  for i in 0..100_000 {
    if f.build(term(edit f, i)).check(inputs(["a_{i}", "b_{i}"]), 1) is not :safe(_) {
      fail Failure { what: "cell {i} isn't safe" }
    }

    expect_within(5s, "checking 100,000 cells", start)
  }
}

// Each has some steps that are new to the builder, and some that its first formulas had.
fn draw_formula(edit rng: Rng, edit f: FormulaBuilder<F64>) -> Step {
  var steps: List<Step> = [f.input("x"), f.input("y_{rng.next()}"), f.constant(rng.float())]
  for _ in 0..rng.below(20) {
    (a, b) = (steps[steps.size - 1], steps[rng.below(steps.size)])
    steps.push(match rng.below(4) {
      0 => f.abs(a)
      1 => f.minus(a, b)
      2 => f.times(f.input("z_{rng.next()}"), a)
      else => f.choice(a, :less, b, f.constant(rng.float()), b)
    })
  }

  steps[steps.size - 1]
}

// Writing, building and printing any formula takes about as long from a builder with a million
// steps as from a new one. The factor of 10 allows for the processor's caches, and a busy machine.
fn compare_drawn_formulas() {
  var rng = random.new(0), used = FormulaBuilder<F64>()
  for _ in 0..80_000 { _ = draw_formula(edit rng, edit used) }

  var same_rng = copy rng, start = Clock.monotonic()
  for _ in 0..20_000 {
    var new = FormulaBuilder<F64>()
    _ = "{new.build(draw_formula(edit same_rng, edit new))}"
  }

  limit = (Clock.monotonic() - start) * 10
  start = Clock.monotonic()
  for _ in 0..20_000 {
    _ = "{used.build(draw_formula(edit rng, edit used))}"
    expect_within(limit, "making drawn formulas with a used builder", start)
  }
}

fn main() {
  compare_drawn_formulas()
  check_cells()
  check_after_long_sum(10, 1000)
  check_after_long_sum(16, 100_000)
}
