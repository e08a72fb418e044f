// Decides in which branches each step is bounded. A step that several branches use is bounded again
// in each, under that branch's guards. That could double the work with each choice, so it's
// limited.
import ../core/spans { Span }
import ./ancestry { Ancestry }
import ./sides { Differences, side_of }
import ./steps { Node }

// Scopes are named by their positions in a list, where each comes after its parent.
pub type Scope = outside_every_choice | branch(BranchScope)

// One branch of a choice, as it's reached from its parent scope.
pub data BranchScope { parent: Size, choice: Size, passes: Bool }

// The position of the scope that's outside every choice.
pub const outermost = 0

// A step that's bounded in some scope.
pub type Placed =
  | step(Size)
  | choice(Size, Size)  // The scopes of its passing and its failing branch.

pub type Placement {
  pub readonly scopes: List<Scope>,
  pub readonly steps: List<List<Placed>>,  // For each scope, from its last step to its first.
  ancestry: Ancestry,
}

// What every try at a placement needs to know of the formula. Each list has an entry for each step.
data Survey { nodes: [Node], narrowed: List<List<Size>>, can_vary: List<Bool>, depths: List<Size> }

// The most scopes in which any one step is bounded.
data Limits { for_choice: Int, for_other: Int }

// A placement may have each step bounded this many times, on average.
const effort = 16

// The first that fits is used, and the last always does. A choice's limit is the lower one, so that
// a step that both of its branches use can still be bounded in each.
const limits_to_try = [
  Limits { for_choice: Int.max_value(), for_other: Int.max_value() },
  Limits { for_choice: 4, for_other: Int.max_value() },
  Limits { for_choice: 4, for_other: effort },
]

pub fn place_steps(nodes: [Node], differences: Differences) -> Placement {
  narrowed = nodes.map(node => narrowed_by(nodes, differences, node))
  can_vary = varies_by_branch(nodes, narrowed)
  survey = Survey { nodes, narrowed, can_vary, depths: depths_in(nodes) }
  for limits in limits_to_try {
    if place_within(survey, limits) is some(placement) { return placement }
  }

  panic("the last limits always fit")
}

// Works back from the result, since a step is wanted wherever the steps that use it are bounded.
fn place_within(survey: Survey, limits: Limits) -> Placement? {
  nodes = survey.nodes
  var placement = Placement { scopes: [:outside_every_choice], steps: [[]], ancestry: Ancestry() }
  var wanted_in = List.filled(nodes.size, Set<Size>()), bounds = 0
  wanted_in[nodes.size - 1].add(outermost)
  for at, node in reverse nodes {
    wanted = replace(edit wanted_in[at], Set())
    limit = if node is :choice(_) { limits.for_choice } else { limits.for_other }
    places = placement.places_for(survey, at, wanted, limit)
    bounds += places.size
    if bounds > effort * nodes.size { return none }

    for scope in places {
      if node is :choice(choice) {
        (passing, failing) = placement.add_choice(scope, at)
        for operand in [choice.left, choice.right] { wanted_in[operand].add(scope) }
        wanted_in[choice.passing].add(passing)
        wanted_in[choice.failing].add(failing)
      } else {
        placement.steps[scope].push(:step(at))
        for operand in node.operands() { wanted_in[operand].add(scope) }
      }
    }
  }

  placement
}

// Returns the new scopes of the choice's passing and failing branches.
fn Placement.add_choice(edit self, parent: Size, choice: Size) -> (Size, Size) {
  (passing, failing) = (@scopes.size, @scopes.size + 1)
  @steps[parent].push(:choice(passing, failing))
  for passes in [true, false] {
    @scopes.push(:branch(BranchScope { parent, choice, passes }))
    @steps.push([])
    @ancestry.add(parent)
  }

  (passing, failing)
}

// The scopes to bound a step in, given those where it's wanted.
fn Placement.places_for(
  self,
  survey: Survey,
  at: Size,
  wanted: Set<Size>,
  limit: Int,
) -> List<Size> {
  if not survey.can_vary[at] { return [outermost] }

  var needed = wanted.keys()
  needed.retain(scope => not is_compared(survey.nodes, @scopes[scope], at))
  merged(@ancestry, @moved_out(survey, at, needed), limit)
}

// Whether a scope's own guard compares this step. Entering the scope then bounds it.
fn is_compared(nodes: [Node], scope: Scope, at: Size) -> Bool {
  scope is :branch(branch)
    and nodes[branch.choice] is :choice(choice)
    and (at == choice.left or at == choice.right)
}

// A guard on a step's size narrows the step as its scope is entered. If the guard narrows nothing
// that the step could be built from, then it's enough to bound the step outside. Otherwise a chain
// of such guards would double the work with each one, where plain comparisons don't.
fn Placement.moved_out(self, survey: Survey, at: Size, wanted: [Size]) -> List<Size> {
  var seen = Set<Size>(), places = List<Size>()
  for inner in wanted {
    var scope = inner
    while seen.add(scope) {
      if @scopes[scope] is :branch(branch) and survey.narrows_no_deeper(branch.choice, at) {
        scope = branch.parent
      } else {
        places.push(scope)
      }
    }
  }

  places
}

// Whether a choice's guard narrows a step, and nothing that the step could be built from.
fn Survey.narrows_no_deeper(self, choice: Size, at: Size) -> Bool {
  steps = @narrowed[choice]
  steps.has(at)
    and not @nodes[at].operands()
      .any(operand => steps.any(step => may_need(@depths, operand, step)))
}

// Whether one step may be another, or be built from it. The other would come first, and be deeper.
fn may_need(depths: [Size], at: Size, other: Size) -> Bool {
  other == at or (other < at and depths[other] > depths[at])
}

// Replaces the innermost scopes by those around them, so that few enough are left. A guard that
// covers every use of a step is never lost, since its own choice was within the limit.
fn merged(ancestry: Ancestry, take wanted: List<Size>, limit: Int) -> List<Size> {
  if wanted.size <= limit { return wanted }

  // A scope's number is above those of the scopes of every later choice.
  numbers = Span { low: outermost, high: wanted.max() else outermost }
  end = numbers.first_where(last => ancestry.up_to(wanted, last).size > limit)
  ancestry.up_to(wanted, end - 1)
}

// The steps that a node's guard can narrow, if it has one.
fn narrowed_by(nodes: [Node], differences: Differences, node: Node) -> List<Size> {
  :choice(choice) = node else return []
  var steps = side_of(nodes, differences, choice.left, choice.right).narrowed_steps()
  steps.append(side_of(nodes, differences, choice.right, choice.left).narrowed_steps())
  steps.retain(at => nodes[at] is not :constant(_))
  steps
}

// Whether a guard could narrow something that each step is built from.
fn varies_by_branch(nodes: [Node], narrowed: [List<Size>]) -> List<Bool> {
  var is_narrowed = List.filled(nodes.size, false), can_vary = List<Bool>()
  for steps in narrowed {
    for at in steps { is_narrowed[at] = true }
  }

  for node in nodes {
    can_vary.push(node.operands().any(at => is_narrowed[at] or can_vary[at]))
  }

  can_vary
}

// The length of the longest way from the result to each step.
fn depths_in(nodes: [Node]) -> List<Size> {
  var depths = List<Size>.filled(nodes.size, 0)
  for at, node in reverse nodes {
    for operand in node.operands() { depths[operand] = max(depths[operand], depths[at] + 1) }
  }

  depths
}
