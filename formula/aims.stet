// Which of a part's doubts a search works on.
import ./steps { Node, leading_to }

pub type Aim =
  | every_step  // The first doubt that's left, until there are none.
  | step(Size)
  | operands_then_step(Size)  // The doubts in a step's operands, before its own.

// A step that's built from another suspect gets two aims. That suspect may be too hard to wait for,
// but its loose bound may also hide where the step fails, as in 1 / (sqrt(abs(x) - x) + y - 0.3).
pub fn aims_for(nodes: [Node], suspects: [Size]) -> List<Aim> {
  var is_suspect = List.filled(nodes.size, false), uses_suspect = List<Bool>(), aims = List<Aim>()
  for at in suspects { is_suspect[at] = true }
  for at, node in nodes {
    uses_suspect.push(node.operands().any(operand => is_suspect[operand] or uses_suspect[operand]))
    if not is_suspect[at] { continue }

    if uses_suspect[at] { aims.push(:operands_then_step(at)) }
    aims.push(:step(at))
  }

  aims
}

// The suspect to split a part for. If the aim's own step is clear there, any will do.
pub fn Aim.suspect(self, nodes: [Node], suspects: [Size]) -> Size {
  match self {
    :step(at) if suspects.has(at) => at
    :operands_then_step(at) if suspects.has(at) => {
      is_needed = leading_to(nodes, [at])
      suspects.first_where(suspect => is_needed[suspect]) else panic("a step leads to itself")
    }
    else => suspects[0]
  }
}
