// Runs a formula on a point, which is a value for each input.
import ./meaning { fault, first_failure, goes_wrong, looks_back, result_of, value_of }
import ./steps { Node, Operation, applied, compares, constant_of }

// How a run goes wrong.
pub type Problem =
  | division_by_zero  // A finite nonzero number is divided by either zero.
  | overflow          // Any other infinity comes from finite operands.
  | invalid           // NaN comes from operands that aren't NaN.
  | nan_result        // No step fails, but the result is NaN.

pub data StepRun<T: Float + Ordered> {
  value: T,
  first_failing: Size?,  // The first step that fails if this one is run, which may be itself.
}

// Floats don't trap, so it's harmless to work out the steps of a branch that isn't taken. Their
// failures just aren't passed on.
pub fn run_steps<T: Float + Ordered>(nodes: [Node], point: [T]) -> List<StepRun<T>> {
  claim result.size == nodes.size and are_runs(nodes, point, result)

  var runs = List<StepRun<T>>()
  for at in 0..nodes.size {
    invariant runs.size == at and are_runs(nodes, point, runs)

    runs.push(run_next(nodes, point, runs))
  }

  runs
}

fn run_next<T: Float + Ordered>(nodes: [Node], point: [T], earlier: [StepRun<T>]) -> StepRun<T> {
  proved require are_runs(nodes, point, earlier)
  claim identical(result.value, value_of(nodes, earlier.size, point))
  claim result.first_failing == first_failure(nodes, earlier.size, point)

  match nodes[earlier.size] {
    :input(position) => StepRun { value: point[position], first_failing: none }
    :constant(bits) => StepRun { value: constant_of<T>(bits), first_failing: none }
    :apply(operation, left, right) => {
      (a, b) = (earlier[left], earlier[right])
      own: Size? = if problem_of(operation, a.value, b.value) is none { none } else { earlier.size }
      StepRun {
        value: applied(operation, a.value, b.value),
        first_failing: a.first_failing else b.first_failing else own,
      }
    }
    :choice(choice) => {
      (a, b) = (earlier[choice.left], earlier[choice.right])
      (c, d) = (earlier[choice.passing], earlier[choice.failing])
      taken = if compares(choice.comparison, a.value, b.value) { c } else { d }
      StepRun {
        value: taken.value,
        first_failing: a.first_failing else b.first_failing else taken.first_failing,
      }
    }
  }
}

pub fn problem_of<T: Float + Ordered>(operation: Operation, x: T, y: T) -> Problem? {
  claim result == fault(operation, x, y)

  z = applied(operation, x, y)
  if z.is_nan() {
    return if x.is_nan() or y.is_nan() { none } else { :invalid }
  }

  if z.is_finite() or not x.is_finite() or not y.is_finite() { return none }
  if operation == :divided_by and y == 0.0 { :division_by_zero } else { :overflow }
}

// The formula's result, or none if the run goes wrong.
pub fn safe_result<T: Float + Ordered>(nodes: [Node], point: [T]) -> T? {
  claim (result is none) == goes_wrong(nodes, point)
  claim if result is some(value) { identical(value, result_of(nodes, point)) }

  last = run_steps(nodes, point)[nodes.size - 1]
  if last.first_failing is none and not last.value.is_nan() { last.value } else { none }
}

pub spec fn are_runs<T: Float + Ordered>(nodes: [Node], point: [T], runs: [StepRun<T>]) -> Bool {
  every at, run in runs {
    identical(run.value, value_of(nodes, at, point))
      and run.first_failing == first_failure(nodes, at, point)
  }
}
