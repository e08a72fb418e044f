// Shares out a check's budget, by choosing the next part to examine and the doubt to split it for.
// Each step that's in doubt gets a share, which works through the parts where it's still in doubt.
// The shares take equal turns. They all divide up the same parts, so none is examined twice.
import ./steps { Node, leading_to }

// Any number that tells a part from the others.
pub type PartId = Size

// What a share is spent on.
pub type Subject =
  | whole_formula  // The first doubt that's left, until there are none.
  | step(Size)
  | operands_then_step(Size)  // The doubts in a step's operands, before its own.

// How a part was split.
pub data Halving {
  halves: (PartId, PartId),
  input: Size,
  doubts: List<Size>,  // The steps that were in doubt in that part, in order.
}

data Share {
  subject: Subject,
  parts: Deque<PartId>,  // Other shares may have examined some of these by now.
  examined: Int = 0,
}

pub type Shares {
  nodes: [Node],
  inputs: Size,
  whole: PartId,
  queue: Deque<Share>,                      // The first has the turn.
  halvings: Map<PartId, Halving> = Map(),   // For the other shares that come to these parts.
  affected: Map<Size, List<Bool>> = Map(),  // `affected_by` for each input in those halvings.
}

// An input can be split about 128 times, and each split makes two parts.
const turn_size = 256

// The whole formula always has a share. It covers every part, so it can finish what the others
// leave.
pub fn Shares.new(nodes: [Node], inputs: Size, whole: PartId) -> Shares {
  Shares { nodes, inputs, whole, queue: Deque.of([Share(:whole_formula, whole)]) }
}

// Returns a part that's pending, and what to examine it for. There has to be one.
pub fn Shares.next(edit self, is_pending: fn(PartId) -> Bool) -> (PartId, Subject) {
  if @queue[0].examined % turn_size == 0 { @queue.push_back(@queue.remove(0)) }
  loop {
    edit share = @queue.first() else panic("the whole formula's share covers every part")
    id = share.take_part(@inputs) else {
      @queue.pop_front()
      continue
    }

    if is_pending(id) {
      share.examined += 1
      return (id, share.subject)
    }

    if @halvings.get(id) is some(halving) { share.follow(halving, @affected, is_own: false) }
  }
}

// Notes how the part that `next` returned was split.
pub fn Shares.note(edit self, id: PartId, take halving: Halving) {
  // A step that's clear for the whole is clear for every part, so no later part adds a share.
  if id == @whole {
    for subject in subjects_for(@nodes, halving.doubts) { @queue.push_back(Share(subject, id)) }
  }

  is_shared = @queue.size > 1
  if is_shared and not @affected.has(halving.input) {
    @affected[halving.input] = affected_by(@nodes, halving.input)
  }

  @queue[0].follow(halving, @affected, is_own: true)
  if is_shared { @halvings[id] = halving }
}

// A step that's built from another doubt gets two shares. That doubt may be too hard to wait for,
// but its loose bound may also hide where the step fails, as in 1 / (sqrt(abs(x) - x) + y - 0.3).
fn subjects_for(nodes: [Node], doubts: [Size]) -> List<Subject> {
  // A step that's the only doubt has the whole formula's share to itself.
  if doubts.size == 1 { return [] }

  var is_doubt = List.filled(nodes.size, false), uses_doubt = List<Bool>()
  var subjects = List<Subject>()
  for at in doubts { is_doubt[at] = true }
  for at, node in nodes {
    uses_doubt.push(node.operands().any(operand => is_doubt[operand] or uses_doubt[operand]))
    if not is_doubt[at] { continue }

    if uses_doubt[at] { subjects.push(:operands_then_step(at)) }
    subjects.push(:step(at))
  }

  subjects
}

// The doubt to split a part for. If the subject's own step is clear there, any will do.
pub fn Subject.doubt_among(self, nodes: [Node], doubts: [Size]) -> Size {
  match self {
    :step(at) if doubts.has(at) => at
    :operands_then_step(at) if doubts.has(at) => {
      is_needed = leading_to(nodes, [at])
      doubts.first_where(doubt => is_needed[doubt]) else panic("a step leads to itself")
    }
    else => doubts[0]
  }
}

fn Share.new(subject: Subject, whole: PartId) -> Share {
  Share { subject, parts: Deque.of([whole]) }
}

// Taking the newest part follows a doubt down to a single point, but can get stuck among safe parts
// that are hard to clear. Taking the oldest covers the inputs evenly. So they take turns, and a
// dive has time to split every input all the way.
fn Share.take_part(edit self, inputs: Size) -> PartId? {
  is_diving = @examined / turn_size % (inputs + 1) != 0
  if is_diving { @parts.pop_back() } else { @parts.pop_front() }
}

// Takes on those halves of a part that matter to this share.
fn Share.follow(edit self, halving: Halving, affected: Map<Size, List<Bool>>, is_own: Bool) {
  (first, second) = halving.halves
  if @subject is :step(step) | :operands_then_step(step) {
    if not has(halving.doubts, step) { return }

    // If the input has no bearing on a step, it fails in both halves or in neither, so one will do.
    // A part's only doubt is the one that the input was chosen for.
    if halving.doubts.size > 1 and not affected[halving.input][step] {
      @parts.push_back(first)
      return
    }
  }

  // The share that made a split dives into its second half, so the others start with the first.
  for half in if is_own { [first, second] } else { [second, first] } { @parts.push_back(half) }
}

fn has(in_order: [Size], step: Size) -> Bool {
  in_order.get(in_order.partition_point(each => each < step)) == step
}

// Marks the steps that are built from an input, and those whose guards are.
fn affected_by(nodes: [Node], input: Size) -> List<Bool> {
  var uses_input = List<Bool>(), is_guarded = List.filled(nodes.size, false)
  for node in nodes {
    uses_input.push(node == :input(input) or node.operands().any(operand => uses_input[operand]))
  }

  for at, node in reverse nodes {
    if is_guarded[at] {
      for operand in node.operands() { is_guarded[operand] = true }
    } else if node is :choice(choice) and (uses_input[choice.left] or uses_input[choice.right]) {
      for branch in [choice.passing, choice.failing] { is_guarded[branch] = true }
    }
  }

  List.filled_by(nodes.size, at => uses_input[at] or is_guarded[at])
}
