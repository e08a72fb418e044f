// A check spends its budget well, and no more than it's given.
import floatset { FloatSet, FormulaBuilder, Step, Verdict }
import random { Rng }
import ./helpers/samples { run_from }
import ./helpers/terms { inputs, root_of_excess }
import ./helpers/verdicts { budget, counterexample_of, results_of }

// Splitting the inputs

test "sqrt(x - x*x) is safe up to 1, and no further" {
  var f = FormulaBuilder<F64>()
  x = f.input("x")
  formula = f.build(f.sqrt(f.minus(x, f.times(x, x))))
  expect results_of(formula.check([("x", FloatSet.between(0.0, 1.0))], budget)).has(0.5)
  expect "{formula.check([("x", FloatSet.between(0.0, 1.0000000000000002))], budget)}"
    == "unsafe: invalid at sqrt(x - x * x), with operand -2.220446049250313e-16, "
      + "when x = 1.0000000000000002"
}

test "1 / (3*x - 1) divides by zero at just two floats" {
  var f = FormulaBuilder<F64>()
  (one, xs) = (f.constant(1.0), FloatSet.between(0.0, 1.0))
  formula = f.build(f.divided_by(one, f.minus(f.times(f.constant(3.0), f.input("x")), one)))
  thirds = [0.3333333333333333, 0.33333333333333337]
  told = counterexample_of(formula.check([("x", xs)], budget))
  expect told.problem == :division_by_zero and thirds.has(told.values[0].1)

  :undecided(parts) = formula.check([("x", xs)], 1) else panic("one part is too few")
  part = try parts.first_where(sets => sets[0].1.has_all(FloatSet.of(thirds)))
  expect formula.check(part, budget) is :unsafe(_)
}

test "inputs that have no bearing on a doubt aren't split" {
  var f = FormulaBuilder<F64>()
  (x, unit) = (f.input("x"), FloatSet.between(0.0, 1.0))
  var total = f.sqrt(f.minus(x, f.squared(x))), sets: List<(Text, FloatSet<F64>)> = [("x", unit)]
  for i in 0..10 {
    total = f.plus(total, f.input("y_{i}"))
    sets.push(("y_{i}", unit))
  }

  expect f.build(total).check(sets, 1000) is :safe(_)
}

test "a guard that never passes is settled by splitting its own input" {
  var f = FormulaBuilder<F64>()
  (x, y) = (f.input("x"), f.input("y"))
  formula = f.build(f.choice(y, :less, f.squared(y), f.sqrt(x), x))
  expect formula.check(
    [("x", FloatSet.between(-2.0, -1.0)), ("y", FloatSet.between(0.0, 1.0))],
    1000,
  ) is :safe(_)
}

test "a thin surface of failing inputs is found" {
  var f = FormulaBuilder<F64>()
  product = f.times(f.times(f.input("x"), f.input("y")), f.input("z"))
  formula = f.build(f.divided_by(f.constant(1.0), f.minus(product, f.constant(12.345))))
  sets = inputs(["x", "y", "z"], 1.0, 10.0)
  expect counterexample_of(formula.check(sets, 5000)).problem == :division_by_zero
}

test "a failure is found beside safe parts that can't be cleared" {
  var f = FormulaBuilder<F64>()
  x = f.input("x")
  hard = root_of_excess(edit f, x)
  failing = f.sqrt(f.minus(f.abs(f.minus(x, f.constant(1.3))), f.constant(0.001)))
  verdict = f.build(f.plus(hard, failing)).check([("x", FloatSet.between(1.0, 2.0))], 5000)
  expect counterexample_of(verdict).failing?.step == failing
}

test "an undecided check has examined just as many parts as its budget" {
  var f = FormulaBuilder<F64>()
  (x, limit) = (f.input("x"), each(1, 2, 100))
  verdict = f.build(root_of_excess(edit f, x)).check([("x", FloatSet.between(1.0, 2.0))], limit)
  expect verdict is :undecided(parts) and parts.size == limit + 1
}

test "twice the number of values decides, even if only single ones can be cleared" {
  var f = FormulaBuilder<F64>()
  (x, xs) = (f.input("x"), FloatSet.of(List.filled_by(600, i => 3.0.powi(i - 300))))
  expect f.build(root_of_excess(edit f, x)).check([("x", xs)], 1200) is :safe(_)
}

// Sharing the budget
//
// Every step that's in doubt gets a share, wherever it's written.

// 1 / (x - pole).
fn inverse(edit f: FormulaBuilder<F64>, x: Step, pole: F64) -> Step {
  f.divided_by(f.constant(1.0), f.minus(x, f.constant(pole)))
}

// Like root_of_excess, the next two are safe, but no budget here can clear them.

fn root_of_spread(edit f: FormulaBuilder<F64>, a: Step, b: Step) -> Step {
  f.sqrt(f.minus(f.max(a, b), f.min(a, b)))
}

fn third_side(edit f: FormulaBuilder<F64>, a: Step, b: Step) -> Step {
  side = f.sqrt(f.minus(f.times(b, b), f.times(a, a)))
  f.choice(f.abs(a), :less_or_equal, b, side, f.constant(0.0))
}

fn sum(edit f: FormulaBuilder<F64>, a: Step, b: Step, is_swapped: Bool) -> Step {
  if is_swapped { f.plus(b, a) } else { f.plus(a, b) }
}

fn expect_division_by_zero(verdict: Verdict<F64>, name: Str, value: F64) {
  told = counterexample_of(verdict)
  expect told.problem == :division_by_zero and told.values.has((Text(name), value))
}

fn check_beside_hard_term(is_guarded: Bool, is_swapped: Bool, least_y: F64) -> Verdict<F64> {
  var f = FormulaBuilder<F64>()
  (a, b) = (f.input("a"), f.input("b"))
  hard = if is_guarded { third_side(edit f, a, b) } else { root_of_spread(edit f, a, b) }
  division = inverse(edit f, f.input("y"), 0.3)
  least_a = if is_guarded { -1000.0 } else { 0.0 }
  sets = inputs(["y"], least_y, 1.0) + inputs(["a"], least_a) + inputs(["b"], 0.0)
  f.build(sum(edit f, division, hard, is_swapped)).check(sets, budget)
}

test "a division by zero is found on either side of a term that's hard to clear" {
  (is_guarded, is_swapped) = (each(false, true), each(false, true))
  expect_division_by_zero(check_beside_hard_term(is_guarded, is_swapped, 0.0), "y", 0.3)
}

test "none is reported if its input can't reach it" {
  expect check_beside_hard_term(each(false, true), each(false, true), 0.5) is not :unsafe(_)
}

test "it's found if the two terms share their input" {
  var f = FormulaBuilder<F64>()
  x = f.input("x")
  (division, hard) = (inverse(edit f, x, 123.4), root_of_excess(edit f, x))
  formula = f.build(sum(edit f, division, hard, each(false, true)))
  expect_division_by_zero(formula.check(inputs(["x"], 0.0), budget), "x", 123.4)
}

test "it's found between two terms that are hard to clear" {
  var f = FormulaBuilder<F64>()
  (x, y, a, b) = (f.input("x"), f.input("y"), f.input("a"), f.input("b"))
  first_two = f.plus(root_of_excess(edit f, x), inverse(edit f, y, 0.3))
  formula = f.build(f.plus(first_two, root_of_spread(edit f, a, b)))
  sets = inputs(["y"], 0.0, 1.0) + inputs(["x", "a", "b"], 0.0)
  expect_division_by_zero(formula.check(sets, budget), "y", 0.3)
}

test "it's found if its own operand is hard to clear, on either side of another hard term" {
  var f = FormulaBuilder<F64>()
  (x, y, z) = (f.input("x"), f.input("y"), f.input("z"))
  division = inverse(edit f, f.plus(root_of_excess(edit f, x), y), 0.3)
  formula = f.build(sum(edit f, division, root_of_excess(edit f, z), each(false, true)))
  sets = inputs(["x"], 1.0) + inputs(["y"], 0.0, 1.0) + inputs(["z"], 0.0)
  expect_division_by_zero(formula.check(sets, budget), "y", 0.3)
}

test "it's found after 20 hard terms, with a turn for each" {
  var f = FormulaBuilder<F64>()
  var total = f.constant(0.0), sets = inputs(["y"], 0.0, 1.0)
  for i in 0..20 {
    total = f.plus(total, root_of_excess(edit f, f.input("x_{i}")))
    sets.append(inputs(["x_{i}"], 0.0))
  }

  formula = f.build(f.plus(total, inverse(edit f, f.input("y"), 0.3)))
  expect_division_by_zero(formula.check(sets, 22 * 256), "y", 0.3)
}

test "twice the number of combinations decides, even if several steps share the budget" {
  var f = FormulaBuilder<F64>()
  (x, y) = (f.input("x"), f.input("y"))
  first_two = f.plus(root_of_excess(edit f, x), root_of_excess(edit f, y))
  formula = f.build(f.plus(first_two, root_of_excess(edit f, f.times(x, y))))

  // Only single points of these can be cleared.
  values = FloatSet.of(run_from(1.0, 40))
  expect formula.check([("x", values), ("y", values)], 3200) is :safe(_)
  expect formula.check([("x", values), ("y", values)], 3198) is :undecided(_)
}

const names: [Str; 4] = ["w", "x", "y", "z"]

fn draw_inputs(edit rng: Rng, edit f: FormulaBuilder<F64>) -> (Step, Step) {
  var order = copy names
  rng.shuffle(edit order)
  (f.input(order[0]), f.input(order[1]))
}

fn draw_hard_term(edit rng: Rng, edit f: FormulaBuilder<F64>) -> Step {
  (a, b) = draw_inputs(edit rng, edit f)
  match rng.below(4) {
    0 => root_of_excess(edit f, a)
    1 => root_of_spread(edit f, a, b)
    2 => third_side(edit f, a, b)
    else => f.choice(a, :less, b, root_of_excess(edit f, b), root_of_excess(edit f, f.plus(a, b)))
  }
}

// Each goes wrong on so few inputs that drawing points would never find one.
fn draw_wrong_term(edit rng: Rng, edit f: FormulaBuilder<F64>) -> Step {
  (a, b) = draw_inputs(edit rng, edit f)
  pole = 2.0 + 990.0 * rng.float()
  match rng.below(6) {
    0 => inverse(edit f, a, pole)
    1 => f.divided_by(root_of_spread(edit f, a, b), f.minus(a, f.constant(pole)))
    2 => f.choice(b, :less, a, inverse(edit f, a, pole), b)
    3 => inverse(edit f, f.plus(a, b), pole + 1.0)
    4 => f.choice(a, :equal, f.constant(pole), f.sqrt(f.negated(b)), b)
    else => f.choice(a, :equal, f.constant(pole), f.constant(F64.nan()), b)
  }
}

test "any failure that's found alone is found among hard terms, in any order" (seed: u64) {
  var rng = random.new(seed), f = FormulaBuilder<F64>()
  var terms = names.map(name => f.input(name)) + [draw_wrong_term(edit rng, edit f)]
  for _ in 0..1 + rng.below(4) { terms.push(draw_hard_term(edit rng, edit f)) }
  rng.shuffle(edit terms)

  var total = f.constant(0.0)
  for term in terms { total = sum(edit f, total, term, rng.chance(0.5)) }
  expect f.build(total).check(inputs(names, 1.0), budget) is :unsafe(_)
}
