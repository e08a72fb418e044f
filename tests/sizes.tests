// What a check understands of a guard on a size. With a budget of 1, nothing can be split.
import floatset { FloatSet, FormulaBuilder, Step }
import random { Rng }
import ./helpers/branches { all_branches }
import ./helpers/samples { after, before, draw_small }
import ./helpers/terms { inputs, inverse_above }
import ./helpers/verdicts { budget, counterexample_of, results_of }

// Everyday guards

fn difference(edit f: FormulaBuilder<F64>) -> Step { f.minus(f.input("b"), f.input("a")) }

test "a test of abs(d) protects a division by d" {
  var f = FormulaBuilder<F64>()
  d = difference(edit f)
  share = f.divided_by(f.minus(f.input("x"), f.input("a")), d)
  formula = f.build(f.choice(f.abs(d), :less, f.constant(1e-9), f.constant(0.0), share))
  results = results_of(formula.check(inputs<F64>(["a", "b", "x"]), 1))
  expect results.has_all(FloatSet.of([0.0, 0.5, -0.5]))
  expect FloatSet.between(-2.1e12, 2.1e12).has_all(results)
}

test "a test of abs(a - b) protects a division by b - a" {
  var f = FormulaBuilder<F64>()
  (a, b) = (f.input("a"), f.input("b"))
  (size, share) = (f.abs(f.minus(a, b)), f.divided_by(f.minus(f.input("x"), a), f.minus(b, a)))
  formula = f.build(f.choice(f.constant(1e-9), :less_or_equal, size, share, f.constant(0.0)))
  expect formula.check(inputs<F64>(["a", "b", "x"]), 1) is :safe(_)
}

test "a test of abs(det) protects a division by det, in 32 bits" {
  var f = FormulaBuilder<F32>()
  (p, q, r, s) = (f.input("p"), f.input("q"), f.input("r"), f.input("s"))
  (det, zero) = (f.minus(f.times(p, s), f.times(q, r)), f.constant(0.0))
  last = f.choice(f.abs(det), :greater_or_equal, f.constant(1e-6), f.divided_by(p, det), zero)
  expect f.build(last).check(inputs<F32>(["p", "q", "r", "s"]), 1) is :safe(_)
}

test "a test of d * d, or of its square, protects a division by d" {
  var f = FormulaBuilder<F64>()
  d = difference(edit f)
  square = if each(true, false) { f.times(d, d) } else { f.squared(d) }
  formula = f.build(inverse_above(edit f, d, square, f.constant(0.25)))
  results = results_of(formula.check(inputs<F64>(["a", "b"]), 1))
  expect results.has_all(FloatSet.of([0.0, 1.0, -1.0]))
  expect FloatSet.between(-2.1, 2.1).has_all(results)
}

test "sqrt(2 + d) is safe if abs(d) <= 1" {
  var f = FormulaBuilder<F64>()
  d = difference(edit f)
  root = f.sqrt(f.plus(f.constant(2.0), d))
  formula = f.build(f.choice(f.abs(d), :less_or_equal, f.constant(1.0), root, f.constant(0.0)))
  expect results_of(formula.check(inputs<F64>(["a", "b"]), 1)).has_all(FloatSet.of([0.0, 1.0]))
}

test "sqrt(2 + d) is unsafe if d * d <= 9" {
  var f = FormulaBuilder<F64>()
  d = difference(edit f)
  (root, zero) = (f.sqrt(f.plus(f.constant(2.0), d)), f.constant(0.0))
  formula = f.build(f.choice(f.times(d, d), :less_or_equal, f.constant(9.0), root, zero))
  told = counterexample_of(formula.check(inputs<F64>(["a", "b"]), budget))
  expect told.problem == :invalid and told.failing?.step == root
  expect formula.run(told.values).is_nan() and formula.run([("a", 2.5), ("b", 0.0)]).is_nan()
}

test "a size can be compared with a step that isn't a constant" {
  var f = FormulaBuilder<F64>()
  (d, tolerance) = (difference(edit f), f.times(f.constant(1e-9), f.input("a")))
  formula = f.build(inverse_above(edit f, d, f.abs(d), tolerance))
  expect formula.check(inputs(["a", "b"], 1.0), 1) is :safe(_)
}

test "a size says nothing about a sign" {
  var f = FormulaBuilder<F64>()
  d = difference(edit f)
  formula = f.build(f.choice(f.abs(d), :greater, f.constant(1e-9), f.sqrt(d), f.constant(0.0)))
  told = counterexample_of(formula.check(inputs<F64>(["a", "b"]), budget))
  expect told.problem == :invalid and told.failing?.step == f.sqrt(d)
}

test "a guard on a size protects nothing outside its choice" {
  var f = FormulaBuilder<F64>()
  d = difference(edit f)
  guarded = inverse_above(edit f, d, f.abs(d), f.constant(1e-9))
  formula = f.build(f.plus(guarded, f.divided_by(f.constant(1.0), d)))
  told = counterexample_of(formula.check(inputs(["a", "b"], 1.0), budget))
  expect told.problem == :division_by_zero and told.values[0].1 == told.values[1].1
}

fn check_own_step<T: Float + Ordered>(is_difference: Bool) {
  var f = FormulaBuilder<T>()
  d = if is_difference { f.minus(f.input("b"), f.input("a")) } else { f.input("x") }
  sets = if is_difference { inputs<T>(["a", "b"]) } else { inputs<T>(["x"]) }
  (square, size, zero, one) = (f.times(d, d), f.abs(d), f.constant(0.0), f.constant(1.0))
  for (last, reached) in [
    (f.choice(square, :less, d, f.sqrt(f.minus(one, square)), zero), T(1.0)),
    (f.choice(square, :greater, size, f.divided_by(one, size), zero), T(0.5)),
  ] {
    results = results_of(f.build(last).check(sets, 1))
    expect results.has(0.0) and results.has(reached)
    expect FloatSet<T>.between(0.0, 1.0).has_all(results)
  }
}

test "a size that's compared with its own step protects what's built from that size" {
  is_difference = each(true, false)
  check_own_step<F32>(is_difference)
  check_own_step<F64>(is_difference)
}

test "it doesn't if the two may be equal" {
  var f = FormulaBuilder<F64>()
  (x, zero, one) = (f.input("x"), f.constant(0.0), f.constant(1.0))
  (square, size) = (f.times(x, x), f.abs(x))
  for (last, pole) in [
    (f.choice(square, :less_or_equal, x, f.divided_by(one, f.minus(one, square)), zero), 1.0),
    (f.choice(square, :greater_or_equal, size, f.divided_by(one, size), zero), 0.0),
  ] {
    told = counterexample_of(f.build(last).check(inputs<F64>(["x"]), budget))
    expect told.problem == :division_by_zero and told.values[0].1 == pole
  }
}

// Each way to write a guard

// The ways to write one side of a guard.
type Form = plain | abs | squared | times

const sizes: List<Form> = [:abs, :squared, :times]

fn Form.written<T: Float + Ordered>(self, edit f: FormulaBuilder<T>, x: Step) -> Step {
  match self {
    :plain => x
    :abs => f.abs(x)
    :squared => f.squared(x)
    :times => f.times(x, x)
  }
}

fn Form.of<T: Float + Ordered>(self, x: T) -> T {
  match self {
    :plain => x
    :abs => x.abs()
    :squared | :times => x * x
  }
}

// An overflow in the guard itself would make the formula unsafe, so those values are left out.
fn draw_members<T: Float + Ordered>(edit rng: Rng, form: Form, extra: [T] = []) -> List<T> {
  members = draw_small<T>(edit rng).members + extra + [T(1.0)]
  members.filter(x => form.of(x).is_finite() == x.is_finite())
}

// What a check knows of one side. A range of squares has the floats between them too.
fn Form.bound<T: Float + Ordered>(self, xs: [T]) -> List<T> {
  var values = xs.map(x => @of(x))
  if self is :plain | :abs { return values }
  for range in FloatSet.of(xs).squared().ranges() {
    values.push(range.low)
    while values[values.size - 1] < range.high { values.push(after(values[values.size - 1])) }
  }

  values
}

fn check_values<T: Float + Ordered>(edit rng: Rng, size: Form, other: Form) {
  var f = FormulaBuilder<T>()
  xs = draw_members<T>(edit rng, size)
  tied = xs[rng.below(xs.size)]
  ys = draw_members(edit rng, other, [-tied, size.of(tied)])
  sets: List<(Text, FloatSet<T>)> = [("x", FloatSet.of(xs)), ("y", FloatSet.of(ys))]
  compared = (size.written(edit f, f.input("x")), other.written(edit f, f.input("y")))
  others = other.bound(ys)
  for branch in all_branches() {
    expected = xs.filter(x => others.any(y => branch.is_taken(size.of(x), y)))
    branch.expect_values(edit f, compared, f.input("x"), sets, expected)
  }
}

test "a step whose size is compared has just the values that reach a branch" (seed: u64) {
  var rng = random.new(seed)
  (size, other) = (sizes[rng.below(sizes.size)], Form.all[rng.below(Form.all.size)])
  check_values<F32>(edit rng, size, other)
  check_values<F64>(edit rng, size, other)
}

fn check_alone<T: Float + Ordered>(edit rng: Rng, size: Form, other: Form) {
  var f = FormulaBuilder<T>()
  edge = T(rng.below(3) - 1)
  xs = draw_members(edit rng, :squared, [before(edge), edge, after(edge)])
  (x, sets) = (f.input("x"), [(Text("x"), FloatSet.of(xs))])
  compared = (size.written(edit f, x), other.written(edit f, x))
  for branch in all_branches() {
    expected = xs.filter(value => branch.is_taken(size.of(value), other.of(value)))
    branch.expect_values(edit f, compared, x, sets, expected)
    for form in [size, other].filter(form => form != :plain) {
      // NaN shows as -1. A second guard could narrow the size again, and hide a slip in the first.
      shown = f.max_ignoring_nan(form.written(edit f, x), f.constant(-1.0))
      expect branch.results(edit f, compared, shown, sets)
        == FloatSet.of(form.bound(expected).map(value => value.max_ignoring_nan(-1.0)))
    }
  }
}

test "so do both sides if the size is compared with the step itself, or its other size" (
  seed: u64,
) {
  var rng = random.new(seed)
  (size, other) = (sizes[rng.below(sizes.size)], Form.all[rng.below(Form.all.size)])
  check_alone<F32>(edit rng, size, other)
  check_alone<F64>(edit rng, size, other)
}

test "abs(x) > x tells the sign of x" {
  var f = FormulaBuilder<F64>()
  x = f.input("x")
  formula = f.build(f.choice(f.abs(x), :greater, x, f.sqrt(f.negated(x)), f.sqrt(x)))
  expect formula.check([("x", FloatSet<F64>.finite())], 1) is :safe(_)
}

fn check_other_way_round<T: Float + Ordered>(size: Form) {
  var f = FormulaBuilder<T>()
  (a, b, limit) = (f.input("a"), f.input("b"), size.of(T(2.0)))
  compared = (size.written(edit f, f.minus(a, b)), f.constant(limit))
  minuends: List<T> = [-1.0, 1.0, 2.0, 3.0, 5.0, T.nan()]
  sets: List<(Text, FloatSet<T>)> = [("a", FloatSet.of(minuends)), ("b", FloatSet.of([T(1.0)]))]
  for branch in all_branches() {
    expected = minuends.filter(x => branch.is_taken(size.of(x - 1.0), limit)).map(x => 1.0 - x)
    branch.expect_values(edit f, compared, f.minus(b, a), sets, expected)
  }
}

test "a difference has just the values that reach a branch, taken the other way round too" {
  size = each(sizes)
  check_other_way_round<F32>(size)
  check_other_way_round<F64>(size)
}

test "a guard on a size covers what's built from the other difference, and only in its branch" {
  var f = FormulaBuilder<F64>()
  (a, b, one) = (f.input("a"), f.input("b"), f.constant(1.0))
  (size, inverse) =
    (each(sizes).written(edit f, f.minus(a, b)), f.divided_by(one, f.abs(f.minus(b, a))))
  guarded = f.choice(size, :greater, one, inverse, f.minus(b, a))
  sets = inputs(["a", "b"], -1e150, 1e150)
  expect f.build(guarded).check(sets, 1) is :safe(_)
  expect f.build(f.plus(guarded, inverse)).check(sets, 1000) is :unsafe(_)
}

test "a square that underflows to 0 still has all its roots" {
  var f = FormulaBuilder<F64>()
  (x, zero) = (f.input("x"), f.constant(0.0))
  formula = f.build(f.choice(f.squared(x), :equal, zero, x, zero))
  results = results_of(formula.check([("x", FloatSet.between(-1.0, 1.0))], 1))
  last = try results.greatest()
  expect last * last == 0.0 and after(last) * after(last) > 0.0
  expect results == FloatSet.between(-last, last)
}

test "a branch is never reached if no float has the square that it needs" {
  var f = FormulaBuilder<F64>()
  (x, sets) = (f.input("x"), [(Text("x"), FloatSet.between(-9.0, 9.0))])
  (square, wrong) = (f.times(x, x), f.sqrt(f.constant(-1.0)))
  expect f.build(f.choice(square, :equal, f.constant(2.0), wrong, x)).check(sets, 1) is :safe(_)
  expect f.build(f.choice(square, :equal, f.constant(4.0), wrong, x)).check(sets, 1) is not :safe(_)
}

test "a product of two different steps isn't a size" {
  var f = FormulaBuilder<F64>()
  (x, y, one) = (f.input("x"), f.input("y"), f.constant(1.0))
  formula = f.build(f.choice(f.times(x, y), :less, one, f.sqrt(f.minus(one, x)), one))
  sets = inputs(["x", "y"], 0.0, 9.0)
  expect formula.check(sets, 1000) is :unsafe(_)
}

test "a step whose size is compared with its own operand is bounded again in the branch" {
  var f = FormulaBuilder<F64>()
  (x, one) = (f.input("x"), f.constant(1.0))
  d = f.minus(x, one)
  formula = f.build(f.choice(f.abs(d), :less, x, f.sqrt(f.plus(d, one)), one))
  expect formula.check([("x", FloatSet.between(-9.0, 9.0))], 1) is :safe(_)
}

// The limit on guards

test "a step that 200 branches share is covered by each one's guard on a size" {
  var f = FormulaBuilder<F64>(), total = f.constant(0.0)
  x = f.input("x")
  (size, inverse) = (each(sizes).written(edit f, x), f.divided_by(f.constant(1.0), x))
  for i in 1..=200 {
    total = f.plus(total, f.choice(size, :greater, f.constant(F64(i)), inverse, x))
  }

  expect f.build(total).check([("x", FloatSet.between(-999.0, 999.0))], 1) is :safe(_)
}

test "200 choices that each divide by the last keep their guards, without doubling" {
  var f = FormulaBuilder<F64>(), last = f.input("x")
  (size, one) = (each(sizes), f.constant(1.0))
  for _ in 0..200 {
    next = f.plus(f.divided_by(one, last), one)
    last = f.choice(size.written(edit f, last), :less, f.constant(1e-9), last, next)
  }

  expect f.build(last).check([("x", FloatSet.between(-9.0, 9.0))], 1) is :safe(_)
}

// Bounding `last` again in each branch would double the work, and pass the limit. Then `share`
// would lose its guards, though it keeps them if they're plain comparisons.
test "a guard on a size uses up no more of the limit than a plain one" {
  var f = FormulaBuilder<F64>(), last = f.input("x")
  (size, one, is_reversed) = (each(sizes), f.constant(1.0), each(false, true))
  for _ in 0..200 {
    d = f.minus(last, one)
    inverse = f.divided_by(one, if is_reversed { f.minus(one, last) } else { d })
    share = f.choice(inverse, :less, one, inverse, one)
    measured = size.written(edit f, d)
    last = f.plus(
      f.choice(measured, :greater, f.constant(0.25), share, one),
      f.choice(f.constant(0.5), :less, measured, share, one),
    )
  }

  expect f.build(last).check([("x", FloatSet.between(-9.0, 9.0))], 1) is :safe(_)
}

test "nor does it if each guard has a tolerance of its own, on either side" {
  var f = FormulaBuilder<F64>(), last = f.input("x")
  var sets: List<(Text, FloatSet<F64>)> = [("x", FloatSet.between(-9.0, 9.0))]
  (form, one) = (each(Form.plain, :abs), f.constant(1.0))
  for i in 0..200 {
    d = f.minus(last, one)
    inverse = f.divided_by(one, d)
    share = f.choice(inverse, :less, one, inverse, one)
    tolerance = form.written(edit f, f.input("t_{i}"))
    sets.push(("t_{i}", FloatSet.between(0.25, 0.5)))
    last = f.plus(
      f.choice(tolerance, :less, f.abs(d), share, one),
      f.choice(f.abs(d), :greater, tolerance, share, one),
    )
  }

  expect f.build(last).check(sets, 1) is :safe(_)
}
