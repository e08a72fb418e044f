// What a formula means, for the claims about running and checking it.
import ../core/rounding { obeys_rounding }
import ../core/spacing { obeys_spacing }
import ../core/symmetry { obeys_symmetry }
import ../floatset { holds, is_same }
import ./running { Problem }
import ./steps { Node, Operation, applied, constant_of }

// The value of a step. A point has a value for each input.
pub spec fn value_of<T: Float + Ordered>(nodes: [Node], at: Int, point: [T]) -> T {
  decreases at

  if not (0 <= at < nodes.size and looks_back(nodes[at], at)) { return T.nan() }
  match nodes[at] {
    :input(position) => point.get(position) else T.nan()
    :constant(bits) => constant_of<T>(bits)
    :apply(operation, left, right) => {
      applied(operation, value_of(nodes, left, point), value_of(nodes, right, point))
    }
    :choice(choice) => {
      (a, b) = (value_of(nodes, choice.left, point), value_of(nodes, choice.right, point))
      value_of(
        nodes,
        if holds(choice.comparison, a, b) { choice.passing } else { choice.failing },
        point,
      )
    }
  }
}

// The first step that fails when a step is run: its operands from left to right, and then itself.
pub spec fn first_failure<T: Float + Ordered>(nodes: [Node], at: Int, point: [T]) -> Int? {
  decreases at

  if not (0 <= at < nodes.size and looks_back(nodes[at], at)) { return none }
  match nodes[at] {
    :input(_) | :constant(_) => none
    :apply(operation, left, right) => {
      if first_failure(nodes, left, point) is some(step) { return step }
      if first_failure(nodes, right, point) is some(step) { return step }
      (x, y) = (value_of(nodes, left, point), value_of(nodes, right, point))
      if fault(operation, x, y) is none { none } else { at }
    }
    :choice(choice) => {
      if first_failure(nodes, choice.left, point) is some(step) { return step }
      if first_failure(nodes, choice.right, point) is some(step) { return step }
      (a, b) = (value_of(nodes, choice.left, point), value_of(nodes, choice.right, point))
      first_failure(
        nodes,
        if holds(choice.comparison, a, b) { choice.passing } else { choice.failing },
        point,
      )
    }
  }
}

pub spec fn fault<T: Float + Ordered>(operation: Operation, x: T, y: T) -> Problem? {
  z = applied(operation, x, y)
  if operation == :divided_by and x.is_finite() and x != 0.0 and y == 0.0 {
    :division_by_zero
  } else if not z.is_finite() and not z.is_nan() and x.is_finite() and y.is_finite() {
    :overflow
  } else if z.is_nan() and not x.is_nan() and not y.is_nan() {
    :invalid
  } else {
    none
  }
}

pub spec fn result_of<T: Float + Ordered>(nodes: [Node], point: [T]) -> T {
  value_of(nodes, nodes.size - 1, point)
}

pub spec fn goes_wrong<T: Float + Ordered>(nodes: [Node], point: [T]) -> Bool {
  first_failure(nodes, nodes.size - 1, point) is not none or result_of(nodes, point).is_nan()
}

// Whether a node's operands come before it. Running or checking a formula panics if they don't.
pub spec fn looks_back(node: Node, at: Int) -> Bool {
  match node {
    :input(_) | :constant(_) => true
    :apply(_, left, right) => left < at and right < at
    :choice(choice) =>
      choice.left < at and choice.right < at and choice.passing < at and choice.failing < at
  }
}

// Whether a run obeys README.md's three facts about floats, which the proofs take as given.
pub spec fn obeys_facts<T: Float + Ordered>(nodes: [Node], point: [T]) -> Bool {
  opaque

  every at, node in nodes {
    if node is :apply(operation, left, right) {
      (x, y) = (value_of(nodes, left, point), value_of(nodes, right, point))
      step_obeys_facts(operation, x, y)
        and if operation == :minus
            and nodes.has(:apply(:minus, right, left))
            and has_guard_on_size(nodes, at) {
              obeys_symmetry(x, y)
            }
    }
  }
}

// Whether some choice compares a size of this step.
pub spec fn has_guard_on_size(nodes: [Node], step: Int) -> Bool {
  any node in nodes {
    node is :choice(choice)
      and (is_size_of(nodes, choice.left, step) or is_size_of(nodes, choice.right, step))
  }
}

pub spec fn is_size_of(nodes: [Node], at: Int, step: Int) -> Bool {
  nodes.get(at) is some(:apply(:abs | :squared | :times, left, right))
    and left == step
    and right == step
}

pub spec fn step_obeys_facts<T: Float + Ordered>(operation: Operation, x: T, y: T) -> Bool {
  match operation {
    :plus => obeys_spacing(x, y)
    :minus => obeys_spacing(x, -y)
    :floor | :ceil | :trunc | :round | :round_half_even => obeys_rounding<T>()
    else => true
  }
}

// Which NaN an input is makes no difference to a run.
pub proof fn nans_run_alike<T: Float + Ordered>(nodes: [Node], at: Int, point: [T], other: [T]) {
  require point.size == other.size,
    every input in 0..point.size { is_same(point[input], other[input]) }
  decreases at
  claim is_same(value_of(nodes, at, point), value_of(nodes, at, other))
  claim first_failure(nodes, at, point) == first_failure(nodes, at, other)

  if not (0 <= at < nodes.size and looks_back(nodes[at], at)) { return }
  if nodes[at] is :apply(operation, left, right) {
    nans_run_alike(nodes, left, point, other)
    nans_run_alike(nodes, right, point, other)
  }

  if nodes[at] is :choice(choice) {
    nans_run_alike(nodes, choice.left, point, other)
    nans_run_alike(nodes, choice.right, point, other)
    nans_run_alike(nodes, choice.passing, point, other)
    nans_run_alike(nodes, choice.failing, point, other)
  }
}
