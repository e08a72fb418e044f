// Runs a formula on a point, which is a value for each input.
import ./steps { Node, Operation, applied, compares, constant_of }

// How a run goes wrong.
pub type Problem =
  | division_by_zero  // A finite nonzero number is divided by either zero.
  | overflow          // Any other infinity comes from finite operands.
  | invalid           // NaN comes from operands that aren't NaN.
  | nan_result        // No step fails, but the result is NaN.

pub data StepRun<T: Float + Ordered> {
  value: T,
  first_failing: Size?,  // The first step that fails if this one is run, which may be itself.
}

// Floats don't trap, so it's harmless to work out the steps of a branch that isn't taken. Their
// failures just aren't passed on.
pub fn run_steps<T: Float + Ordered>(nodes: [Node], point: [T]) -> List<StepRun<T>> {
  var runs = List<StepRun<T>>()
  for node in nodes { runs.push(run_step(node, point, runs)) }
  runs
}

fn run_step<T: Float + Ordered>(node: Node, point: [T], earlier: [StepRun<T>]) -> StepRun<T> {
  match node {
    :input(position) => StepRun { value: point[position], first_failing: none }
    :constant(bits) => StepRun { value: constant_of<T>(bits), first_failing: none }
    :apply(operation, left, right) => {
      (a, b) = (earlier[left], earlier[right])
      own: Size? = if problem_of(operation, a.value, b.value) is none { none } else { earlier.size }
      StepRun {
        value: applied(operation, a.value, b.value),
        first_failing: a.first_failing else b.first_failing else own,
      }
    }
    :choice(choice) => {
      (a, b) = (earlier[choice.left], earlier[choice.right])
      taken = earlier[choice.branch(compares(choice.comparison, a.value, b.value))]
      StepRun {
        value: taken.value,
        first_failing: a.first_failing else b.first_failing else taken.first_failing,
      }
    }
  }
}

pub fn problem_of<T: Float + Ordered>(operation: Operation, x: T, y: T) -> Problem? {
  z = applied(operation, x, y)
  if z.is_nan() {
    return if x.is_nan() or y.is_nan() { none } else { :invalid }
  }

  if z.is_finite() or not x.is_finite() or not y.is_finite() { return none }
  if operation == :divided_by and y == 0.0 { :division_by_zero } else { :overflow }
}

// The formula's result, or none if the run goes wrong.
pub fn safe_result<T: Float + Ordered>(nodes: [Node], point: [T]) -> T? {
  last = run_steps(nodes, point)[nodes.size - 1]
  if last.first_failing is none and not last.value.is_nan() { last.value } else { none }
}
