// Describes a formula, a step at a time.
import fnv
import ../floatset { Comparison }
import ./formula { Formula }
import ./steps { Choice, Node, Operation }

// A step of a formula. Giving it to a builder that didn't make it panics.
pub type Step {
  at: Size,
  history: u64,  // A hash of the builder's steps up to this one.
}

pub Step is Equal

// T is F32 or F64. Each operation is named as it is for a FloatSet.
pub type FormulaBuilder<T: Float + Ordered> {
  names: Map<Text, Size>,
  steps: Map<Node, Step>,
  histories: List<u64>,
}

pub fn FormulaBuilder.new() -> FormulaBuilder<T> {
  FormulaBuilder { names: Map(), steps: Map(), histories: [] }
}

// The same name always gives the same input.
pub fn FormulaBuilder.input(edit self, name: Str) -> Step {
  position = @names.get(name) else @names.size
  @names[name] = position
  @add(:input(position), name)
}

pub fn FormulaBuilder.constant(edit self, value: T) -> Step { @add(:constant(F64(value).bits())) }

pub fn FormulaBuilder.plus(edit self, a: Step, b: Step) -> Step { @apply(:plus, a, b) }

pub fn FormulaBuilder.minus(edit self, a: Step, b: Step) -> Step { @apply(:minus, a, b) }

pub fn FormulaBuilder.times(edit self, a: Step, b: Step) -> Step { @apply(:times, a, b) }

pub fn FormulaBuilder.divided_by(edit self, a: Step, b: Step) -> Step { @apply(:divided_by, a, b) }

pub fn FormulaBuilder.min(edit self, a: Step, b: Step) -> Step { @apply(:min, a, b) }

pub fn FormulaBuilder.max(edit self, a: Step, b: Step) -> Step { @apply(:max, a, b) }

pub fn FormulaBuilder.min_ignoring_nan(edit self, a: Step, b: Step) -> Step {
  @apply(:min_ignoring_nan, a, b)
}

pub fn FormulaBuilder.max_ignoring_nan(edit self, a: Step, b: Step) -> Step {
  @apply(:max_ignoring_nan, a, b)
}

pub fn FormulaBuilder.negated(edit self, a: Step) -> Step { @apply(:negated, a, a) }

pub fn FormulaBuilder.abs(edit self, a: Step) -> Step { @apply(:abs, a, a) }

pub fn FormulaBuilder.squared(edit self, a: Step) -> Step { @apply(:squared, a, a) }

pub fn FormulaBuilder.sqrt(edit self, a: Step) -> Step { @apply(:sqrt, a, a) }

pub fn FormulaBuilder.floor(edit self, a: Step) -> Step { @apply(:floor, a, a) }

pub fn FormulaBuilder.ceil(edit self, a: Step) -> Step { @apply(:ceil, a, a) }

pub fn FormulaBuilder.trunc(edit self, a: Step) -> Step { @apply(:trunc, a, a) }

pub fn FormulaBuilder.round(edit self, a: Step) -> Step { @apply(:round, a, a) }

pub fn FormulaBuilder.round_half_even(edit self, a: Step) -> Step { @apply(:round_half_even, a, a) }

// If `left` compares with `right` in this way, then `passing`, else `failing`. Only the branch
// that's taken runs, whenever its steps were written.
pub fn FormulaBuilder.choice(
  edit self,
  left: Step,
  comparison: Comparison,
  right: Step,
  passing: Step,
  failing: Step,
) -> Step {
  @add(:choice(Choice {
    left: @position(left),
    comparison,
    right: @position(right),
    passing: @position(passing),
    failing: @position(failing),
  }))
}

// The formula that ends with this step. It has just the steps and inputs that lead there, so one
// builder can make several formulas. Their order comes from the formula alone: each step follows
// its operands, taken from left to right. A check's answer depends on that order.
pub fn FormulaBuilder.build(self, last: Step) -> Formula<T> {
  var names = List<Text>(), nodes = List<Node>(), steps = List<Step>()
  var positions = Map<Size, Size>(), path: List<Size> = [@position(last)]
  while path.last() is some(at) {
    node = @steps.key_at(at)
    if node.operands().first_where(operand => not positions.has(operand)) is some(next) {
      path.push(next)
      continue
    }

    path.pop()
    positions[at] = nodes.size
    steps.push(Step { at, history: @histories[at] })
    nodes.push(match node {
      :input(position) => {
        names.push(@names.key_at(position))
        :input(names.size - 1)
      }
      :constant(_) => node
      :apply(operation, left, right) => :apply(operation, positions[left], positions[right])
      :choice(choice) => :choice(Choice {
        left: positions[choice.left],
        comparison: choice.comparison,
        right: positions[choice.right],
        passing: positions[choice.passing],
        failing: positions[choice.failing],
      })
    })
  }

  Formula { names, nodes, steps }
}

fn FormulaBuilder.apply(edit self, operation: Operation, a: Step, b: Step) -> Step {
  @add(:apply(operation, @position(a), @position(b)))
}

// A step that's written twice is kept once, so that a check knows that both have the same value.
fn FormulaBuilder.add(edit self, node: Node, name: Str = "") -> Step {
  if @steps.get(node) is some(earlier) { return earlier }

  history = fnv.hash_64("{@histories.last_items(1)} {node} {name}")
  step = Step { at: @steps.size, history }
  @steps[node] = step
  @histories.push(history)
  step
}

fn FormulaBuilder.position(self, step: Step) -> Size {
  // Otherwise some other step would silently take its place, and a wrong formula would be checked.
  if @histories.get(step.at) != step.history { panic("this step is from another FormulaBuilder") }
  step.at
}
