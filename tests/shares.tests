// Every step that's in doubt gets a share of the budget, wherever it's written.
import floatset { FloatSet, FormulaBuilder, Step, Verdict }
import random { Rng }
import ./helpers/verdicts { budget, counterexample_of }
import ./helpers/samples { run_from }
import ./helpers/terms { inputs, root_of_excess }

// 1 / (x - pole).
fn inverse(edit f: FormulaBuilder<F64>, x: Step, pole: F64) -> Step {
  f.divided_by(f.constant(1.0), f.minus(x, f.constant(pole)))
}

// Like root_of_excess, the next two are safe, but no budget here can clear them.

fn root_of_spread(edit f: FormulaBuilder<F64>, a: Step, b: Step) -> Step {
  f.sqrt(f.minus(f.max(a, b), f.min(a, b)))
}

fn third_side(edit f: FormulaBuilder<F64>, a: Step, b: Step) -> Step {
  side = f.sqrt(f.minus(f.times(b, b), f.times(a, a)))
  f.choice(f.abs(a), :less_or_equal, b, side, f.constant(0.0))
}

fn sum(edit f: FormulaBuilder<F64>, a: Step, b: Step, is_swapped: Bool) -> Step {
  if is_swapped { f.plus(b, a) } else { f.plus(a, b) }
}

fn expect_division_by_zero(verdict: Verdict<F64>, name: Str, value: F64) {
  told = counterexample_of(verdict)
  expect told.problem == :division_by_zero and told.values.has((Text(name), value))
}

fn check_beside_hard_term(is_guarded: Bool, is_swapped: Bool, least_y: F64) -> Verdict<F64> {
  var f = FormulaBuilder<F64>()
  (a, b) = (f.input("a"), f.input("b"))
  hard = if is_guarded { third_side(edit f, a, b) } else { root_of_spread(edit f, a, b) }
  division = inverse(edit f, f.input("y"), 0.3)
  least_a = if is_guarded { -1000.0 } else { 0.0 }
  sets = inputs(["y"], least_y, 1.0) + inputs(["a"], least_a) + inputs(["b"], 0.0)
  f.build(sum(edit f, division, hard, is_swapped)).check(sets, budget)
}

test "a division by zero is found on either side of a term that's hard to clear" {
  (is_guarded, is_swapped) = (each(false, true), each(false, true))
  expect_division_by_zero(check_beside_hard_term(is_guarded, is_swapped, 0.0), "y", 0.3)
}

test "none is reported if its input can't reach it" {
  expect check_beside_hard_term(each(false, true), each(false, true), 0.5) is not :unsafe(_)
}

test "it's found if the two terms share their input" {
  var f = FormulaBuilder<F64>()
  x = f.input("x")
  (division, hard) = (inverse(edit f, x, 123.4), root_of_excess(edit f, x))
  formula = f.build(sum(edit f, division, hard, each(false, true)))
  expect_division_by_zero(formula.check(inputs(["x"], 0.0), budget), "x", 123.4)
}

test "it's found between two terms that are hard to clear" {
  var f = FormulaBuilder<F64>()
  (x, y, a, b) = (f.input("x"), f.input("y"), f.input("a"), f.input("b"))
  first_two = f.plus(root_of_excess(edit f, x), inverse(edit f, y, 0.3))
  formula = f.build(f.plus(first_two, root_of_spread(edit f, a, b)))
  sets = inputs(["y"], 0.0, 1.0) + inputs(["x", "a", "b"], 0.0)
  expect_division_by_zero(formula.check(sets, budget), "y", 0.3)
}

test "it's found if its own operand is hard to clear, on either side of another hard term" {
  var f = FormulaBuilder<F64>()
  (x, y, z) = (f.input("x"), f.input("y"), f.input("z"))
  division = inverse(edit f, f.plus(root_of_excess(edit f, x), y), 0.3)
  formula = f.build(sum(edit f, division, root_of_excess(edit f, z), each(false, true)))
  sets = inputs(["x"], 1.0) + inputs(["y"], 0.0, 1.0) + inputs(["z"], 0.0)
  expect_division_by_zero(formula.check(sets, budget), "y", 0.3)
}

test "it's found after 20 hard terms, with a turn for each" {
  var f = FormulaBuilder<F64>()
  var total = f.constant(0.0), sets = inputs(["y"], 0.0, 1.0)
  for i in 0..20 {
    total = f.plus(total, root_of_excess(edit f, f.input("x_{i}")))
    sets.append(inputs(["x_{i}"], 0.0))
  }

  formula = f.build(f.plus(total, inverse(edit f, f.input("y"), 0.3)))
  expect_division_by_zero(formula.check(sets, 22 * 256), "y", 0.3)
}

test "twice the number of combinations decides, even if several steps share the budget" {
  var f = FormulaBuilder<F64>()
  (x, y) = (f.input("x"), f.input("y"))
  first_two = f.plus(root_of_excess(edit f, x), root_of_excess(edit f, y))
  formula = f.build(f.plus(first_two, root_of_excess(edit f, f.times(x, y))))

  // Only single points of these can be cleared.
  values = FloatSet.of(run_from(1.0, 40))
  expect formula.check([("x", values), ("y", values)], 3200) is :safe(_)
  expect formula.check([("x", values), ("y", values)], 3198) is :undecided(_)
}

const names: [Str; 4] = ["w", "x", "y", "z"]

fn draw_inputs(edit rng: Rng, edit f: FormulaBuilder<F64>) -> (Step, Step) {
  var order = copy names
  rng.shuffle(edit order)
  (f.input(order[0]), f.input(order[1]))
}

fn draw_hard_term(edit rng: Rng, edit f: FormulaBuilder<F64>) -> Step {
  (a, b) = draw_inputs(edit rng, edit f)
  match rng.below(4) {
    0 => root_of_excess(edit f, a)
    1 => root_of_spread(edit f, a, b)
    2 => third_side(edit f, a, b)
    else => f.choice(a, :less, b, root_of_excess(edit f, b), root_of_excess(edit f, f.plus(a, b)))
  }
}

// Each goes wrong on so few inputs that drawing points would never find one.
fn draw_wrong_term(edit rng: Rng, edit f: FormulaBuilder<F64>) -> Step {
  (a, b) = draw_inputs(edit rng, edit f)
  pole = 2.0 + 990.0 * rng.float()
  match rng.below(6) {
    0 => inverse(edit f, a, pole)
    1 => f.divided_by(root_of_spread(edit f, a, b), f.minus(a, f.constant(pole)))
    2 => f.choice(b, :less, a, inverse(edit f, a, pole), b)
    3 => inverse(edit f, f.plus(a, b), pole + 1.0)
    4 => f.choice(a, :equal, f.constant(pole), f.sqrt(f.negated(b)), b)
    else => f.choice(a, :equal, f.constant(pole), f.constant(F64.nan()), b)
  }
}

test "any failure that's found alone is found among hard terms, in any order" (seed: u64) {
  var rng = random.new(seed), f = FormulaBuilder<F64>()
  var terms = names.map(name => f.input(name)) + [draw_wrong_term(edit rng, edit f)]
  for _ in 0..1 + rng.below(4) { terms.push(draw_hard_term(edit rng, edit f)) }
  rng.shuffle(edit terms)

  var total = f.constant(0.0)
  for term in terms { total = sum(edit f, total, term, rng.chance(0.5)) }
  expect f.build(total).check(inputs(names, 1.0), budget) is :unsafe(_)
}
