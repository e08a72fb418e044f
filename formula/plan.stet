// Decides in which branches each step is bounded. A step that several branches use is bounded again
// in each, under that branch's guards. That could double the work with each choice, so it's
// limited.
import ../core/spans { Span }
import ./ancestry { Ancestry }
import ./sides { Differences, side_of }
import ./steps { Node }

// One branch of a choice, as it's reached from its parent scope.
pub data Scope { parent: Size, choice: Size, passes: Bool }

// The scope that's outside every choice.
pub const outermost = 0

pub type Task =
  | bound(Size)  // Bound a step that isn't a choice.
  | enter(Size)
  | leave(Size)
  | join(Size, Size)  // Bound a choice, from the scopes of its passing and its failing branch.

pub data Plan { scopes: List<Scope>, tasks: List<Task>, differences: Differences }

// The most scopes in which any one step is bounded.
data Limits { for_choice: Int, for_other: Int }

// A plan may bound each step this many times, on average.
const effort = 16

// The first that fits is used, and the last always does. A choice's limit is the lower one, so that
// a step that both of its branches use can still be bounded in each.
const limits_to_try = [
  Limits { for_choice: Int.max_value(), for_other: Int.max_value() },
  Limits { for_choice: 4, for_other: Int.max_value() },
  Limits { for_choice: 4, for_other: effort },
]

pub fn plan_for(nodes: [Node]) -> Plan {
  for limits in limits_to_try {
    if plan_within(nodes, limits, effort * nodes.size) is some(plan) { return plan }
  }

  panic("the last limits always fit")
}

fn plan_within(nodes: [Node], limits: Limits, most_bounds: Int) -> Plan? {
  differences = Differences(nodes)
  narrowed = nodes.map(node => narrowed_by(nodes, differences, node))
  can_vary = varies_by_branch(nodes, narrowed)
  depths = depths_in(nodes)
  var scopes: List<Scope> = [Scope { parent: outermost, choice: nodes.size, passes: true }]
  var ancestry = Ancestry.new()
  var agendas: List<List<Task>> = [[]]  // Each scope's tasks, from the last to the first.
  var wanted_in = List.filled(nodes.size, Set<Size>()), bounds = 0
  wanted_in[nodes.size - 1].add(outermost)
  for at, node in reverse nodes {
    wanted = replace(edit wanted_in[at], Set()).keys()
    limit = if node is :choice(_) { limits.for_choice } else { limits.for_other }
    places: List<Size> = if can_vary[at] {
      needed = wanted.filter(scope => not is_compared(nodes, scopes[scope], at))
      merged(ancestry, moved_out(scopes, narrowed, depths, needed, at, node), limit)
    } else {
      [outermost]
    }

    bounds += places.size
    if bounds > most_bounds { return none }
    for scope in places {
      if node is :choice(choice) {
        agendas[scope].push(:join(scopes.size, scopes.size + 1))
        for operand in [choice.left, choice.right] { wanted_in[operand].add(scope) }
        for passes in [true, false] {
          branch = scopes.size
          scopes.push(Scope { parent: scope, choice: at, passes })
          ancestry.add(scope)
          agendas[scope].push(:enter(branch))
          agendas.push([:leave(branch)])
          wanted_in[choice.branch(passes)].add(branch)
        }
      } else {
        agendas[scope].push(:bound(at))
        for operand in node.operands() { wanted_in[operand].add(scope) }
      }
    }
  }

  Plan { tasks: in_sequence(scopes, agendas), scopes, differences }
}

// A guard on a step's size narrows the step as its scope is entered. If the guard narrows nothing
// that the step could be built from, then it's enough to bound the step outside. Otherwise a chain
// of such guards would double the work with each one, where plain comparisons don't.
fn moved_out(
  scopes: [Scope],
  narrowed: [List<Size>],
  depths: [Size],
  wanted: [Size],
  at: Size,
  node: Node,
) -> List<Size> {
  var seen = Set<Size>(), places = List<Size>()
  for inner in wanted {
    var scope = inner
    while seen.add(scope) {
      if narrowed.get(scopes[scope].choice) is some(steps)
          and steps.has(at)
          and not node.operands()
            .any(operand => steps.any(step => may_need(depths, operand, step))) {
        scope = scopes[scope].parent
      } else {
        places.push(scope)
      }
    }
  }

  places
}

// Whether one step may be another, or be built from it. The other would come first, and be deeper.
fn may_need(depths: [Size], at: Size, other: Size) -> Bool {
  other == at or (other < at and depths[other] > depths[at])
}

// The length of the longest way from the result to each step.
fn depths_in(nodes: [Node]) -> List<Size> {
  var depths = List<Size>.filled(nodes.size, 0)
  for at, node in reverse nodes {
    for operand in node.operands() { depths[operand] = max(depths[operand], depths[at] + 1) }
  }

  depths
}

// Replaces the innermost scopes by those around them, so that few enough are left. A guard that
// covers every use of a step is never lost, since its own choice was within the limit.
fn merged(ancestry: Ancestry, take wanted: List<Size>, limit: Int) -> List<Size> {
  if wanted.size <= limit { return wanted }

  // A scope's number is above those of the scopes of every later choice.
  numbers = Span { low: outermost, high: wanted.max() else outermost }
  end = numbers.first_where(last => ancestry.up_to(wanted, last).size > limit)
  ancestry.up_to(wanted, end - 1)
}

// Whether a guard could narrow something that each step is built from.
fn varies_by_branch(nodes: [Node], narrowed: [List<Size>]) -> List<Bool> {
  var is_narrowed = List.filled(nodes.size, false), can_vary = List<Bool>()
  for steps in narrowed {
    for at in steps { is_narrowed[at] = true }
  }

  for node in nodes {
    can_vary.push(node.operands().any(at => is_narrowed[at] or can_vary[at]))
  }

  can_vary
}

// The steps that a node's guard can narrow, if it has one.
fn narrowed_by(nodes: [Node], differences: Differences, node: Node) -> List<Size> {
  :choice(choice) = node else return []
  [(choice.left, choice.right), (choice.right, choice.left)]
    .flat_map(((step, other)) => side_of(nodes, differences, step, other).narrowed_steps())
    .filter(at => nodes[at] is not :constant(_))
}

// Whether a scope's own guard compares this step. Entering the scope then bounds it.
fn is_compared(nodes: [Node], scope: Scope, at: Size) -> Bool {
  nodes.get(scope.choice) is some(:choice(choice)) and (at == choice.left or at == choice.right)
}

fn in_sequence(scopes: [Scope], take agendas: List<List<Task>>) -> List<Task> {
  var tasks = List<Task>(), scope: Size = outermost
  while agendas[scope].pop() is some(task) {
    tasks.push(task)
    if task is :enter(branch) { scope = branch }
    if task is :leave(branch) { scope = scopes[branch].parent }
  }

  tasks
}
