// Chooses an input to split. Splitting one that has no bearing on a doubt would double the work,
// and settle nothing.
import ./parts { Part }
import ./running { run_steps }
import ./steps { Node, leading_to }

// The part has an open input, and a point at which the run doesn't go wrong. The suspect is a step
// that may fail, or an input or a constant whose NaN may be the result.
pub fn input_to_split<T: Float + Ordered>(
  nodes: [Node],
  part: Part<T>,
  suspect: Size,
  point: [T],
) -> Size {
  // If the suspect would go wrong here, then it's a guard that keeps it from running.
  run = run_steps(nodes, point)[suspect]
  is_shielded = if nodes[suspect] is :apply(_, _, _) {
    run.first_failing is not none
  } else {
    run.value.is_nan()
  }

  is_cause = leading_to(nodes, if is_shielded { guards_over(nodes, suspect) } else { [suspect] })
  var is_blamed = List.filled(part.sets.size, false)
  for at, node in nodes {
    if node is :input(input) { is_blamed[input] = is_cause[at] }
  }

  part.open_inputs().min_by(input => (not is_blamed[input], part.splits[input]))
    else panic("a single point isn't split")
}

// The steps whose comparisons decide whether a step runs.
fn guards_over(nodes: [Node], step: Size) -> List<Size> {
  var uses_step = List<Bool>(), compared = List<Size>()
  for at, node in nodes {
    uses_step.push(at == step or node.operands().any(operand => uses_step[operand]))
    if node is :choice(choice) and (uses_step[choice.passing] or uses_step[choice.failing]) {
      compared.extend([choice.left, choice.right])
    }
  }

  compared
}

// A part's suspects, by whether the input that's split has a bearing on them. Each list is in
// order.
pub data Bearing { affected: List<Size>, unaffected: List<Size> }

pub fn Bearing.suspects(self) -> List<Size> { @affected + @unaffected }

pub fn bearing_of(nodes: [Node], input: Size, take suspects: List<Size>) -> Bearing {
  // The input was chosen for one of them.
  if suspects.size == 1 { return Bearing { affected: suspects, unaffected: [] } }

  is_affected = affected_by(nodes, input)
  Bearing {
    affected: suspects.filter(at => is_affected[at]),
    unaffected: suspects.filter(at => not is_affected[at]),
  }
}

// Marks the steps that are built from an input, and those whose guards are.
fn affected_by(nodes: [Node], input: Size) -> List<Bool> {
  var uses_input = List<Bool>(), is_guarded = List.filled(nodes.size, false)
  for node in nodes {
    uses_input.push(node == :input(input) or node.operands().any(operand => uses_input[operand]))
  }

  for at, node in reverse nodes {
    if is_guarded[at] {
      for operand in node.operands() { is_guarded[operand] = true }
    } else if node is :choice(choice) and (uses_input[choice.left] or uses_input[choice.right]) {
      for branch in [choice.passing, choice.failing] { is_guarded[branch] = true }
    }
  }

  List.filled_by(nodes.size, at => uses_input[at] or is_guarded[at])
}
