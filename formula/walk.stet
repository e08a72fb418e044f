// Bounds a whole formula, for all the points of a part at once, by following a plan.
import ../floatset { FloatSet }
import ./bounds { Bound, Operands, limited }
import ./guards { Guard }
import ./plan { Plan, Scope, outermost }
import ./steps { Node, constant_of }

// A step's bound for the points that reach a scope.
data Fact<T: Float + Ordered> { scope: Size, bound: Bound<T> }

type Walk<T: Float + Ordered> {
  nodes: [Node],
  scopes: [Scope],
  sets: [FloatSet<T>],
  scope: Size,
  is_open: List<Bool>,         // For each scope, whether it's been entered and not yet left.
  facts: List<List<Fact<T>>>,  // For each step, with the newest last.
  outcomes: List<Bound<T>?>,   // For each scope that's finished, the bound of its branch.
}

pub fn bound_formula<T: Float + Ordered>(
  nodes: [Node],
  plan: Plan,
  sets: [FloatSet<T>],
) -> Bound<T> {
  var walk = Walk<T> {
    nodes,
    scopes: plan.scopes,
    sets,
    scope: outermost,
    is_open: List.filled_by(plan.scopes.size, scope => scope == outermost),
    facts: List.filled(nodes.size, List<Fact<T>>()),
    outcomes: List<Bound<T>?>.filled(plan.scopes.size, none),
  }

  var skipped: Size? = none  // A branch that no point reaches.
  for task in plan.tasks {
    if skipped is some(branch) {
      if task == :leave(branch) { skipped = none }
      continue
    }

    match task {
      :bound(at) => walk.bound(at)
      :enter(branch) => if not walk.enter(branch, plan.differences) { skipped = branch }
      :leave(_) => walk.leave()
      :join(passing, failing) => walk.join(passing, failing)
    }
  }

  if walk.scope != outermost { panic("a plan leaves each scope that it enters") }
  walk.operand(nodes.size - 1)
}

fn Walk.learn(edit self, at: Size, take bound: Bound<T>) {
  @facts[at].push(Fact { scope: @scope, bound })
}

// The closest bound on a step that holds in this scope. Those of finished scopes are dropped.
fn Walk.recall(edit self, at: Size) -> Bound<T>? {
  while @facts[at].last() is some(fact) {
    if @is_open[fact.scope] { return fact.bound }
    @facts[at].pop()
  }

  none
}

fn Walk.operand(edit self, at: Size) -> Bound<T> {
  @recall(at) else panic("a plan bounds each step before it's used")
}

// Leaves out the values that a guard has already ruled out for a step.
fn Walk.within_known(edit self, at: Size, take values: FloatSet<T>) -> FloatSet<T> {
  if @recall(at) is some(known) { values.intersection(limited(known.values)) } else { values }
}

fn Walk.bound(edit self, at: Size) {
  bound = match @nodes[at] {
    :input(position) => Bound { values: limited(@sets[position]), suspect: none }
    :constant(bits) => Bound { values: FloatSet.of([constant_of<T>(bits)]), suspect: none }
    :apply(operation, left, right) => {
      (a, b) = (@operand(left), @operand(right))
      operands = Operands { xs: a.values, ys: b.values, are_one_step: left == right }
      values = @within_known(at, limited(operands.results(operation)))
      own: Size? = if operands.may_fail(operation, values) { at } else { none }
      Bound { values, suspect: a.suspect else b.suspect else own }
    }
    :choice(_) => panic("a choice is bounded by joining its branches")
  }

  @learn(at, bound)
}

// Returns false, and stays outside, if no point reaches the branch.
fn Walk.enter(edit self, branch: Size, differences: Map<(Size, Size), Size>) -> Bool {
  require @scopes[branch].parent == @scope and @scope < branch

  :choice(choice) = @nodes[@scopes[branch].choice] else panic("a branch belongs to a choice")
  (left, right) = (choice.left, choice.right)
  guard = Guard { comparison: choice.comparison, passes: @scopes[branch].passes }
  (a, b) = (@operand(left), @operand(right))
  kept = guard.narrowed(Operands {
    xs: limited(a.values),
    ys: limited(b.values),
    are_one_step: left == right,
  })

  if kept.xs.is_empty() {
    @outcomes[branch] = Bound { values: FloatSet<T>.empty(), suspect: none }
    return false
  }

  @scope = branch
  @is_open[branch] = true
  can_be_unordered = kept.xs.has_nan() or kept.ys.has_nan()
  @narrow(left, kept.xs)
  @narrow(right, kept.ys)
  if differences.get((left, right)) is some(at) {
    @narrow(at, guard.differences<T>(can_be_unordered))
  }

  if differences.get((right, left)) is some(at) {
    @narrow(at, guard.mirrored().differences<T>(can_be_unordered))
  }

  true
}

// Notes that a step has one of these values in this scope, even if it hasn't been bounded yet.
fn Walk.narrow(edit self, at: Size, values: FloatSet<T>) {
  suspect: Size? = if @recall(at) is some(known) { known.suspect } else { at }
  @learn(at, Bound { values: @within_known(at, values), suspect })
}

fn Walk.leave(edit self) {
  Scope { parent, choice: at, passes } = @scopes[@scope]
  :choice(choice) = @nodes[at] else panic("a branch belongs to a choice")
  outcome = @operand(choice.branch(passes))
  @outcomes[@scope] = outcome
  @is_open[@scope] = false
  @scope = parent
}

fn Walk.join(edit self, passing: Size, failing: Size) {
  require @scopes[passing].parent == @scope and @scopes[passing].passes
  require @scopes[failing] == Scope { ..@scopes[passing], passes: false }

  at = @scopes[passing].choice
  :choice(choice) = @nodes[at] else panic("a branch belongs to a choice")
  (a, b) = (@operand(choice.left), @operand(choice.right))
  c = @outcomes[passing] else panic("a branch is finished before it's joined")
  d = @outcomes[failing] else panic("a branch is finished before it's joined")
  values = @within_known(at, limited(c.values.union(d.values)))
  @learn(at, Bound { values, suspect: a.suspect else b.suspect else c.suspect else d.suspect })
}
