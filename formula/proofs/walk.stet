// What it means for a bound to hold in a scope, and why each of a walk's moves finds such a bound.
part of walk

// Whether a point passes the guards of a scope, and of all those around it.
spec fn Scene.reaches(self, scope: Int, point: [T]) -> Bool {
  decreases scope

  if scope == outermost { return true }
  some(:branch(branch)) = @scopes.get(scope) else return false
  if branch.parent >= scope { return false }
  some(:choice(choice)) = @nodes.get(branch.choice) else return false
  (a, b) = (value_of(@nodes, choice.left, point), value_of(@nodes, choice.right, point))
  holds(choice.comparison, a, b) == branch.passes and @reaches(branch.parent, point)
}

// Whether a point is one of those that a scope's bounds are about.
spec fn Scene.covers(self, scope: Int, point: [T]) -> Bool {
  has_point(@sets, point) and obeys_facts(@nodes, point) and @reaches(scope, point)
}

spec fn Scene.has_values(self, scope: Int, at: Int, values: FloatSet<T>) -> Bool {
  every point: List<T> {
    if @covers(scope, point) { values.has(value_of(@nodes, at, point)) }
  }
}

spec fn Scene.is_unreached(self, scope: Int) -> Bool {
  every point: List<T> { not @covers(scope, point) }
}

// Whether a guard admits two steps' values, at each point in a scope.
spec fn Scene.obeys(self, scope: Int, guard: Guard, left: Int, right: Int) -> Bool {
  every point: List<T> {
    if @covers(scope, point) {
      guard.admits(value_of(@nodes, left, point), value_of(@nodes, right, point))
    }
  }
}

// Whether some choice compares this step.
spec fn Scene.is_compared(self, at: Int) -> Bool {
  any node in @nodes {
    node is :choice(choice) and (choice.left == at or choice.right == at)
  }
}

spec fn Scene.never_fails(self, scope: Int, at: Int) -> Bool {
  every point: List<T> {
    if @covers(scope, point) { first_failure(@nodes, at, point) is none }
  }
}

spec fn Scene.is_bound(self, scope: Int, at: Int, bound: Bound<T>) -> Bool {
  opaque

  @has_values(scope, at, bound.values) and (bound.may_fail is not none or @never_fails(scope, at))
}

spec fn Scene.is_branch_bound(self, scope: Int, bound: Bound<T>) -> Bool {
  some(:branch(branch)) = @scopes.get(scope) else return false
  some(:choice(choice)) = @nodes.get(branch.choice) else return false
  @is_bound(scope, choice.branch(branch.passes), bound)
}

spec fn encloses(scopes: [Scope], outer: Int, inner: Int) -> Bool {
  decreases inner

  outer == inner
    or (inner > 0
      and scopes.get(inner) is some(:branch(branch))
      and branch.parent < inner
      and encloses(scopes, outer, branch.parent))
}

proof fn holds_further_in<T: Float + Ordered>(
  scene: Scene<T>,
  outer: Int,
  inner: Int,
  at: Int,
  bound: Bound<T>,
) {
  require encloses(scene.scopes, outer, inner), scene.is_bound(outer, at, bound)
  claim scene.is_bound(inner, at, bound)
}

// Every point that reaches a choice takes one of its branches.
proof fn branches_cover<T: Float + Ordered>(
  scene: Scene<T>,
  passing: Size,
  failing: Size,
  fork: BranchScope,
  choice: Choice,
) {
  require fork.passes, scene.scopes.get(passing) == Scope.branch(fork)
  require scene.scopes.get(failing) == Scope.branch(BranchScope { ..fork, passes: false })
  require fork.parent < passing, fork.parent < failing
  require scene.nodes.get(fork.choice) == Node.choice(choice),
    looks_back(:choice(choice), fork.choice)

  claim every point: List<T> {
    if scene.reaches(fork.parent, point) {
      (scene.reaches(passing, point)
          and takes(scene.nodes, fork.choice, choice, choice.passing, point))
        or (scene.reaches(failing, point)
          and takes(scene.nodes, fork.choice, choice, choice.failing, point))
    }
  }
}

spec fn takes<T: Float + Ordered>(
  nodes: [Node],
  at: Int,
  choice: Choice,
  branch: Int,
  point: [T],
) -> Bool {
  identical(value_of(nodes, at, point), value_of(nodes, branch, point))
    and if first_failure(nodes, choice.left, point) is none
        and first_failure(nodes, choice.right, point) is none {
          first_failure(nodes, at, point) == first_failure(nodes, branch, point)
        }
}

proof fn operation_follows_operands<T: Float + Ordered>(
  scene: Scene<T>,
  at: Size,
  operation: Operation,
  left: Size,
  right: Size,
) {
  require scene.nodes.get(at) == Node.apply(operation, left, right), left < at, right < at

  spec nodes = scene.nodes

  claim every point: List<T> {
    (x, y) = (value_of(nodes, left, point), value_of(nodes, right, point))
    identical(value_of(nodes, at, point), applied(operation, x, y))
      and (if obeys_facts(nodes, point) { step_obeys_facts(operation, x, y) })
      and if first_failure(nodes, left, point) is none
          and first_failure(nodes, right, point) is none {
            (first_failure(nodes, at, point) is none) == (fault(operation, x, y) is none)
          }
  }
}

proof fn differences_are_symmetric<T: Float + Ordered>(
  scene: Scene<T>,
  at: Size,
  reversed: Size,
  left: Size,
  right: Size,
) {
  require scene.nodes.get(at) == Node.apply(:minus, left, right), left < at, right < at
  require scene.nodes.get(reversed) == Node.apply(:minus, right, left),
    left < reversed,
    right < reversed
  require has_guard_on_size(scene.nodes, at)

  spec nodes = scene.nodes

  claim every point: List<T> {
    (x, y) = (value_of(nodes, left, point), value_of(nodes, right, point))
    identical(value_of(nodes, at, point), x - y)
      and identical(value_of(nodes, reversed, point), y - x)
      and if obeys_facts(nodes, point) { obeys_symmetry(x, y) }
  }
}
