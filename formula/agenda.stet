// Chooses the next part to examine, so that every step that's in doubt gets a share of the budget.
// Each has a trail through the parts where it's still in doubt, and the trails take equal turns.
// They all divide up the same parts, so none is examined twice.
import ./aims { Aim, aims_for }
import ./blame { Bearing }
import ./steps { Node }

// A part's number. The two halves of a part have consecutive ones.
pub type PartId = Size

pub const first_part = 0

pub data Split { first_half: PartId, bearing: Bearing }

data Trail {
  aim: Aim,
  // Other trails may have examined some of these by now.
  parts: Deque<PartId> = Deque<PartId>.of([first_part]),
  examined: Int = 0,
}

pub type Agenda {
  inputs: Size,
  trails: Deque<Trail>,        // The first has the turn.
  splits: Map<PartId, Split>,  // For the other trails that come to these parts.
}

// An input can be split about 128 times, and each split makes two parts.
const turn_size = 256

// The main trail is always there. It covers every part, so it can finish what the others leave.
pub fn Agenda.new(inputs: Size) -> Agenda {
  Agenda { inputs, trails: Deque.of([Trail { aim: :every_step }]), splits: Map() }
}

// Returns a part that's pending, and what to examine it for. There has to be one.
pub fn Agenda.next(edit self, is_pending: fn(PartId) -> Bool) -> (PartId, Aim) {
  if @trails[0].examined % turn_size == 0 { @trails.push_back(@trails.remove(0)) }
  loop {
    edit trail = @trails.first() else panic("the main trail covers every part")
    id = trail.take_part(@inputs) else {
      @trails.pop_front()
      continue
    }

    if is_pending(id) {
      trail.examined += 1
      return (id, trail.aim)
    }

    if @splits.get(id) is some(split) { trail.follow(split, is_own: false) }
  }
}

// Notes how the part that `next` returned was split.
pub fn Agenda.note(edit self, nodes: [Node], id: PartId, take split: Split) {
  @trails[0].follow(split, is_own: true)

  // A step that's clear for the whole is clear for every part. One that's the only doubt has the
  // main trail to itself.
  if id == first_part and split.bearing.suspects().size > 1 {
    for aim in aims_for(nodes, split.bearing.suspects()) { @trails.push_back(Trail { aim }) }
  }

  if @trails.size > 1 { @splits[id] = split }
}

// Taking the newest part follows a doubt down to a single point, but can get stuck among safe parts
// that are hard to clear. Taking the oldest covers the inputs evenly. So they take turns, and a
// dive has time to split every input all the way.
fn Trail.take_part(edit self, inputs: Size) -> PartId? {
  is_diving = @examined / turn_size % (inputs + 1) != 0
  if is_diving { @parts.pop_back() } else { @parts.pop_front() }
}

// The trail that made a split dives into its second half, so the others start with the first. If
// the input has no bearing on a step, it fails in both halves or in neither, so one will do.
fn Trail.follow(edit self, split: Split, is_own: Bool) {
  (first, second) = (split.first_half, split.first_half + 1)
  if @aim is :step(step) | :operands_then_step(step) and not has(split.bearing.affected, step) {
    if has(split.bearing.unaffected, step) { @parts.push_back(first) }
    return
  }

  for half in if is_own { [first, second] } else { [second, first] } { @parts.push_back(half) }
}

fn has(in_order: [Size], step: Size) -> Bool {
  in_order.get(in_order.partition_point(each => each < step)) == step
}
