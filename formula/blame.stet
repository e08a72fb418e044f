// Chooses an input to split. Splitting one that has no bearing on a doubt would double the work,
// and settle nothing.
import ./parts { Part }
import ./running { run_steps }
import ./steps { Node, leading_to }

// The part has an open input, and a point at which the run doesn't go wrong. The doubt is a step
// that may fail, or an input or a constant whose NaN may be the result.
pub fn input_to_split<T: Float + Ordered>(
  nodes: [Node],
  part: Part<T>,
  doubt: Size,
  point: [T],
) -> Size {
  // If the step in doubt would go wrong here, then it's a guard that keeps it from running.
  run = run_steps(nodes, point)[doubt]
  is_shielded = if nodes[doubt] is :apply(_, _, _) {
    run.first_failing is not none
  } else {
    run.value.is_nan()
  }

  is_cause = leading_to(nodes, if is_shielded { guards_over(nodes, doubt) } else { [doubt] })
  var is_blamed = List.filled(part.sets.size, false)
  for at, node in nodes {
    if node is :input(input) { is_blamed[input] = is_cause[at] }
  }

  part.open_inputs().min_by(input => (not is_blamed[input], part.splits[input]))
    else panic("a single point isn't split")
}

// The steps whose comparisons decide whether a step runs.
fn guards_over(nodes: [Node], step: Size) -> List<Size> {
  var uses_step = List<Bool>(), compared = List<Size>()
  for at, node in nodes {
    uses_step.push(at == step or node.operands().any(operand => uses_step[operand]))
    if node is :choice(choice) and (uses_step[choice.passing] or uses_step[choice.failing]) {
      compared.extend([choice.left, choice.right])
    }
  }

  compared
}
