// Bounds a whole formula, for all the points of a part at once, by following a plan.
part entering, proofs/walk

import ../core/symmetry { obeys_symmetry }
import ../floatset { FloatSet, holds }
import ./bounds { Operands, limited }
import ./guards { Guard }
import ./meaning {
  fault, first_failure, goes_wrong, has_guard_on_size, looks_back, obeys_facts, result_of,
  step_obeys_facts, value_of,
}
import ./parts { has_point }
import ./placement { BranchScope, Scope, outermost }
import ./plan { Plan }
import ./sides { Differences, Measured, Side, side_of }
import ./sizes { admitted_alone, other_way_round }
import ./step_sets { StepSet, Unions }
import ./steps { Choice, Node, Operation, applied, constant_of }

// What can be told of a part without splitting it.
pub type Assessment<T: Float + Ordered> =
  | clear(FloatSet<T>)  // Nothing goes wrong, and this has every result.
  // The steps that may fail, and the inputs and constants whose NaN may be the result, in order.
  | in_doubt(List<Size>)

// What's known of one step. Its sets of steps belong to the walk's `unions`.
data Bound<T: Float + Ordered> {
  values: FloatSet<T>,
  may_fail: StepSet?,     // The steps that may fail when this one is run. No other can.
  nan_sources: StepSet?,  // The inputs and constants whose NaN it may pass on.
}

fn Bound.new(
  take values: FloatSet<T>,
  may_fail: StepSet? = none,
  nan_sources: StepSet? = none,
) -> Bound<T> {
  Bound { nan_sources: if values.has_nan() { nan_sources } else { none }, values, may_fail }
}

// A step's bound for the points that reach a scope.
data ScopedBound<T: Float + Ordered> { scope: Size, bound: Bound<T> }

data Scene<T: Float + Ordered> {
  nodes: [Node],
  scopes: [Scope],
  differences: read Differences,
  sets: [FloatSet<T>],
}

// Its bounds hold whatever plan it follows. A wrong plan can only make them loose, or panic.
type Walk<T: Float + Ordered> {
  scene: Scene<T>,
  scope: Size,
  is_open: List<Bool>,                // For each scope, whether it's been entered and not yet left.
  known: List<List<ScopedBound<T>>>,  // For each step, with the newest last.
  branch_bounds: List<Bound<T>?>,     // There's one for each scope that's finished.
  unions: Unions,
}
  claim every outer, is_open in @is_open {
    if is_open { encloses(@scene.scopes, outer, @scope) }
  }
  claim every at, bounds in @known {
    every scoped in bounds { @scene.is_bound(scoped.scope, at, scoped.bound) }
  }
  claim every branch, finished in @branch_bounds {
    if finished is some(bound) { @scene.is_branch_bound(branch, bound) }
  }
  claim every method { identical(@scene, old @scene) }

pub fn assess<T: Float + Ordered>(nodes: [Node], plan: Plan, sets: [FloatSet<T>]) -> Assessment<T> {
  claim if result is :clear(results) {
    every point: List<T> {
      if has_point(sets, point) and obeys_facts(nodes, point) {
        not goes_wrong(nodes, point) and results.has(result_of(nodes, point))
      }
    }
  }

  scene = Scene<T> { nodes, scopes: plan.scopes, differences: plan.differences, sets }
  var walk = Walk<T> {
    scene,
    scope: outermost,
    is_open: List.filled_by(plan.scopes.size, scope => scope == outermost),
    known: List.filled(nodes.size, List<ScopedBound<T>>()),
    branch_bounds: List<Bound<T>?>.filled(plan.scopes.size, none),
    unions: Unions.new(),
  }

  var skipped: Size? = none  // A branch that no point reaches.
  for task in plan.tasks {
    if skipped is some(branch) {
      if task == :leave(branch) { skipped = none }
      continue
    }

    match task {
      :bound(at) => walk.bound(at)
      :enter(branch) => if not walk.enter(branch) { skipped = branch }
      :leave(_) => walk.leave()
      :join(passing, failing) => walk.join(passing, failing)
    }
  }

  if walk.scope != outermost { panic("a plan leaves each scope that it enters") }
  bound = walk.operand(nodes.size - 1)
  if bound.may_fail is none and not bound.values.has_nan() { return :clear(bound.values) }

  var unions = take walk.unions
  doubts = unions.of(bound.may_fail, bound.nan_sources)
  :in_doubt(unions.steps_in(doubts))
}

fn Walk.learn(edit self, at: Size, take bound: Bound<T>) {
  proved require @scene.is_bound(@scope, at, bound)
  claim @scope == old @scope

  @known[at].push(ScopedBound { scope: @scope, bound })
}

// The closest bound on a step that holds in this scope. Those of finished scopes are dropped.
fn Walk.recall(edit self, at: Size) -> Bound<T>? {
  claim @scope == old @scope
  claim if result is some(bound) { @scene.is_bound(@scope, at, bound) }

  while @known[at].last() is some(scoped) {
    if @is_open[scoped.scope] {
      proof holds_further_in(@scene, scoped.scope, @scope, at, scoped.bound)
      return scoped.bound
    }

    @known[at].pop()
  }

  none
}

fn Walk.operand(edit self, at: Size) -> Bound<T> {
  claim @scope == old @scope
  claim @scene.is_bound(@scope, at, result)

  @recall(at) else panic("a plan bounds each step before it's used")
}

// Leaves out the values that a guard has already ruled out for a step.
fn Walk.within_known(edit self, at: Size, take values: FloatSet<T>) -> FloatSet<T> {
  proved require @scene.has_values(@scope, at, values)
  claim @scope == old @scope
  claim @scene.has_values(@scope, at, result)

  if @recall(at) is some(known) { values.intersection(limited(known.values)) } else { values }
}

fn Walk.bound(edit self, at: Size) {
  bound = match @scene.nodes[at] {
    :input(position) => Bound(limited(@scene.sets[position]), nan_sources: StepSet.step(at))
    :constant(bits) => Bound(FloatSet.of([constant_of<T>(bits)]), nan_sources: StepSet.step(at))
    :apply(operation, left, right) => @bound_operation(at, operation, left, right)
    :choice(_) => panic("a choice is bounded by joining its branches")
  }

  @learn(at, bound)
}

fn Walk.bound_operation(
  edit self,
  at: Size,
  operation: Operation,
  left: Size,
  right: Size,
) -> Bound<T> {
  require left < at and right < at
  proved require @scene.nodes.get(at) == Node.apply(operation, left, right)
  claim @scope == old @scope
  claim @scene.is_bound(@scope, at, result)

  (a, b) = (@operand(left), @operand(right))
  proof operation_follows_operands(@scene, at, operation, left, right)
  operands = Operands { xs: a.values, ys: b.values, are_one_step: left == right }
  values = @within_known(at, limited(operands.results(operation)))
  own: StepSet? = if operands.may_fail(operation, values) { StepSet.step(at) } else { none }
  inherited = @unions.of(a.may_fail, b.may_fail)
  Bound(values, @unions.of(inherited, own), @unions.of(a.nan_sources, b.nan_sources))
}

fn Walk.leave(edit self) {
  (branch, choice) = @scene.branch(@scope)
  @finish(@operand(choice.branch(branch.passes)))
}

fn Walk.finish(edit self, take bound: Bound<T>) {
  proved require @scene.is_branch_bound(@scope, bound)

  @branch_bounds[@scope] = bound
  @is_open[@scope] = false
  @scope = @scene.branch(@scope).0.parent
}

fn Walk.join(edit self, passing: Size, failing: Size) {
  require @scene.scopes[passing] is :branch(first)
    and first.parent == @scope
    and first.passes
    and @scene.scopes[failing] == :branch(BranchScope { ..first, passes: false })
  require @scope < passing and @scope < failing

  (branch, choice) = @scene.branch(passing)
  at = branch.choice
  if @scene.nodes[at].operands().any(operand => operand >= at) { panic("operands come first") }
  proof branches_cover(@scene, passing, failing, branch, choice)
  (a, b) = (@operand(choice.left), @operand(choice.right))
  c = @branch_bounds[passing] else panic("a branch is finished before it's joined")
  d = @branch_bounds[failing] else panic("a branch is finished before it's joined")

  values = @within_known(at, limited(c.values.union(d.values)))
  (in_guard, in_branches) = (@unions.of(a.may_fail, b.may_fail), @unions.of(c.may_fail, d.may_fail))
  @learn(
    at,
    Bound(values, @unions.of(in_guard, in_branches), @unions.of(c.nan_sources, d.nan_sources)),
  )
}

// The branch that a scope is for, and that branch's choice.
fn Scene.branch(self, scope: Size) -> (BranchScope, Choice) {
  :branch(branch) = @scopes[scope] else panic("only a branch is entered, left or joined")
  :choice(choice) = @nodes[branch.choice] else panic("a branch belongs to a choice")
  (branch, choice)
}
