// Draws formulas, and runs them as plainly as it can. It shares no code with the package.
import floatset { Comparison, Formula, FormulaBuilder, Problem, Step }
import random { Rng }
import ./machine { Binary, Unary, binary_result, passes, unary_result }
import ./samples { draw_number, special_values }

// A recipe is a list of these. The numbers are those of earlier lines, and the last is the result.
pub type Line<T: Float + Ordered> =
  | input(Text)
  | constant(T)
  | unary(Unary, Int)
  | binary(Binary, Int, Int)
  | choice(Int, Comparison, Int, Int, Int)

pub fn Line.operands(self) -> List<Int> {
  match self {
    :input(_) | :constant(_) => []
    :unary(_, a) => [a]
    :binary(_, a, b) => [a, b]
    :choice(a, _, b, c, d) => [a, b, c, d]
  }
}

pub fn draw_value<T: Float + Ordered>(edit rng: Rng) -> T {
  match rng.below(8) {
    0 => special_values<T>()[rng.below(5)]
    1..=4 => T(rng.below(9) - 3) / 2.0
    else => draw_number<T>(edit rng)
  }
}

// Recent lines are likelier, so that most lines are used.
fn draw_line(edit rng: Rng, count: Int) -> Int { max(rng.below(count), rng.below(count)) }

pub fn draw_recipe<T: Float + Ordered>(edit rng: Rng, size: Int) -> List<Line<T>> {
  var lines: List<Line<T>> = [:constant(draw_value<T>(edit rng)), :input("x"), :input("y")]
  for _ in 0..size {
    (a, b) = (draw_line(edit rng, lines.size), rng.below(lines.size))
    match rng.below(8) {
      0 => lines.extend([:constant(draw_value<T>(edit rng)), :binary(:times, a, lines.size)])
      1 | 2 => lines.push(:unary(Unary.all[rng.below(Unary.all.size)], a))
      3 | 4 => lines.push(:binary(Binary.all[rng.below(Binary.all.size)], a, b))
      else => {
        if rng.below(2) == 0 {
          lines.push(if rng.below(2) == 0 { :binary(:minus, a, b) } else { :binary(:minus, b, a) })
          last = lines.size - 1
          lines.push(
            if rng.below(2) == 0 { :unary(:sqrt, last) } else { :binary(:divided_by, 0, last) }
          )
        }

        comparison = Comparison.all[rng.below(Comparison.all.size)]
        var branches = [lines.size - 1, draw_line(edit rng, lines.size)]
        rng.shuffle(edit branches)
        lines.push(:choice(a, comparison, b, branches[0], branches[1]))
      }
    }
  }

  lines
}

fn draw_size<T: Float + Ordered>(edit rng: Rng, a: Int) -> Line<T> {
  match rng.below(3) {
    0 => :unary(:abs, a)
    1 => :unary(:squared, a)
    else => :binary(:times, a, a)
  }
}

// Adds a choice that compares a size of a line or of a difference, and has a branch that can fail.
pub fn add_size_guard<T: Float + Ordered>(edit rng: Rng, edit lines: List<Line<T>>) {
  (a, b, first) = (draw_line(edit rng, lines.size), rng.below(lines.size), lines.size)
  lines.extend([:binary(:minus, a, b), :binary(:minus, b, a)])
  related = [a, b, first, first + 1]
  lines.push(draw_size<T>(edit rng, related[rng.below(4)]))
  lines.push(draw_size<T>(edit rng, related[rng.below(4)]))
  used = related[rng.below(4)]
  lines.push(if rng.below(2) == 0 { :unary(:sqrt, used) } else { :binary(:divided_by, 0, used) })

  var sides = [first + 2, rng.below(first + 4)], branches = [first + 4, related[rng.below(4)]]
  rng.shuffle(edit sides)
  rng.shuffle(edit branches)
  comparison = Comparison.all[rng.below(Comparison.all.size)]
  lines.push(:choice(sides[0], comparison, sides[1], branches[0], branches[1]))
}

// The names of the inputs that the result is built from.
pub fn inputs_of<T: Float + Ordered>(lines: [Line<T>]) -> List<Text> {
  var used = Set.of([lines.size - 1]), names = List<Text>()
  for at, line in reverse lines {
    if not used.has(at) { continue }

    if line is :input(name) { names.push(name) }
    used.extend(line.operands())
  }

  names
}

// Writes a line, given the step for each line that it uses.
pub fn Line.written(self, edit f: FormulaBuilder<T>, steps: [Step]) -> Step {
  match self {
    :input(name) => f.input(name)
    :constant(value) => f.constant(value)
    :unary(:negated, a) => f.negated(steps[a])
    :unary(:abs, a) => f.abs(steps[a])
    :unary(:squared, a) => f.squared(steps[a])
    :unary(:sqrt, a) => f.sqrt(steps[a])
    :unary(:floor, a) => f.floor(steps[a])
    :unary(:ceil, a) => f.ceil(steps[a])
    :unary(:trunc, a) => f.trunc(steps[a])
    :unary(:round, a) => f.round(steps[a])
    :unary(:round_half_even, a) => f.round_half_even(steps[a])
    :binary(:plus, a, b) => f.plus(steps[a], steps[b])
    :binary(:minus, a, b) => f.minus(steps[a], steps[b])
    :binary(:times, a, b) => f.times(steps[a], steps[b])
    :binary(:divided_by, a, b) => f.divided_by(steps[a], steps[b])
    :binary(:min, a, b) => f.min(steps[a], steps[b])
    :binary(:max, a, b) => f.max(steps[a], steps[b])
    :binary(:min_ignoring_nan, a, b) => f.min_ignoring_nan(steps[a], steps[b])
    :binary(:max_ignoring_nan, a, b) => f.max_ignoring_nan(steps[a], steps[b])
    :choice(a, comparison, b, c, d) => f.choice(steps[a], comparison, steps[b], steps[c], steps[d])
  }
}

// Returns a recipe's formula, and the step for each line.
pub fn built<T: Float + Ordered>(lines: [Line<T>]) -> (Formula<T>, List<Step>) {
  var f = FormulaBuilder<T>(), steps = List<Step>()
  for line in lines { steps.push(line.written(edit f, steps)) }
  (f.build(steps[steps.size - 1]), steps)
}

pub data Fault<T: Float + Ordered> {
  line: Int,
  problem: Problem,
  operation: Text,
  operands: List<T>,
}

pub type Model<T: Float + Ordered> {
  inputs: Map<Text, T>,
  done: Map<Int, T> = Map(),
  pub readonly faults: List<Fault<T>> = [],  // In the order that they happened.
}

pub fn Model.new(values: [(Text, T)]) -> Model<T> { Model { inputs: Map.of_pairs(values) } }

pub fn Model.run(edit self, lines: [Line<T>], at: Int) -> T {
  if @done.get(at) is some(earlier) { return earlier }

  value = match lines[at] {
    :input(name) => @inputs.get(name) else panic("each input has a value")
    :constant(constant) => constant
    :unary(operation, a) => {
      x = @run(lines, a)
      @watch(at, operation.name, [x], unary_result(operation, x))
    }
    :binary(operation, a, b) => {
      (x, y) = (@run(lines, a), @run(lines, b))
      @watch(at, operation.name, [x, y], binary_result(operation, x, y))
    }
    :choice(a, comparison, b, c, d) => {
      @run(lines, if passes(comparison, @run(lines, a), @run(lines, b)) { c } else { d })
    }
  }

  @done[at] = value
  value
}

// Notes any fault in a step, and passes its value on.
fn Model.watch(edit self, line: Int, operation: Str, operands: [T], value: T) -> T {
  problem = if operation == "divided_by"
      and operands[0].is_finite()
      and operands[0] != 0.0
      and operands[1] == 0.0 {
    Problem.division_by_zero
  } else if value.abs() == T.infinity() and operands.all(x => x.is_finite()) {
    Problem.overflow
  } else if value.is_nan() and not operands.any(x => x.is_nan()) {
    Problem.invalid
  } else {
    return value
  }

  @faults.push(Fault { line, problem, operation, operands })
  value
}
