// What a walk learns from a choice's guard, as it enters one of the branches.
part of walk

// Returns false, and stays outside, if no point reaches the branch.
fn Walk.enter(edit self, scope: Size) -> Bool {
  require @scene.scopes[scope] is :branch(inner) and inner.parent == @scope and @scope < scope

  (branch, choice) = @scene.branch(scope)
  @scope = scope
  @is_open[scope] = true
  guard = Guard { comparison: choice.comparison, passes: branch.passes }
  is_reached = @narrow_sides(guard, choice.left, choice.right)
  if not is_reached { @finish(Bound(FloatSet<T>.empty())) }
  is_reached
}

// Narrows the two steps that a guard compares, and then the others that each leads to. This and the
// next two return false if they find that no point is in this scope.
fn Walk.narrow_sides(edit self, guard: Guard, left: Size, right: Size) -> Bool {
  proved require @scene.obeys(@scope, guard, left, right)
  proved require @scene.is_compared(left) and @scene.is_compared(right)
  claim @scope == old @scope
  claim result or @scene.is_unreached(@scope)

  (a, b) = (@operand(left), @operand(right))
  kept = guard.narrowed(Operands {
    xs: limited(a.values),
    ys: limited(b.values),
    are_one_step: left == right,
  })

  prove every point: List<T> {
    if @scene.covers(@scope, point) {
      (x, y) = (value_of(@scene.nodes, left, point), value_of(@scene.nodes, right, point))
      guard.admits(x, y) and guard.mirrored().admits(y, x) and kept.has(x, y)
    }
  }

  if kept.xs.is_empty() { return false }
  @narrow(left, kept.xs)
  @narrow(right, kept.ys)
  @narrow_through(@scene.side(left, right), guard, kept.xs, kept.ys)
    and @narrow_through(@scene.side(right, left), guard.mirrored(), kept.ys, kept.xs)
}

// The guard compares this side, whose values are `xs`, with the other, whose values are `ys`.
fn Walk.narrow_through(
  edit self,
  side: Side,
  guard: Guard,
  xs: FloatSet<T>,
  ys: FloatSet<T>,
) -> Bool {
  proved require side.fits(@scene.nodes) and @scene.is_compared(side.step)
  proved require @scene.obeys(@scope, guard, side.step, side.other)
  proved require @scene.has_values(@scope, side.step, xs)
  proved require @scene.has_values(@scope, side.other, ys)
  claim @scope == old @scope
  claim result or @scene.is_unreached(@scope)

  if side.difference is some(at) {
    @narrow(at, guard.differences<T>(can_be_unordered: xs.has_nan() or ys.has_nan()))
  }

  measured = side.measured else return true
  @narrow_measured(side, measured, guard, xs)
}

// Narrows the step that a side is the size of. That may leave it no values, as x * x == 2 does.
fn Walk.narrow_measured(
  edit self,
  side: Side,
  measured: Measured,
  guard: Guard,
  sizes: FloatSet<T>,
) -> Bool {
  proved require measured.fits(@scene.nodes, side.step, side.other)
  proved require @scene.obeys(@scope, guard, side.step, side.other)
  proved require @scene.has_values(@scope, side.step, sizes) and @scene.is_compared(side.step)
  claim @scope == old @scope
  claim result or @scene.is_unreached(@scope)

  Measured { step, measure, .. } = measured
  @narrow(step, measure.giving(sizes))
  if measured.other_measure is some(other_measure) {
    @narrow(step, admitted_alone<T>(guard, measure, other_measure))

    // The size was narrowed as if the other side were independent of it, which kept too much.
    @narrow(side.step, measure.of_each(@operand(step).values))
  }

  values = @operand(step).values
  if measured.reversed is some(reversed) {
    proof if @scene.nodes[step] is :apply(_, left, right) {
      differences_are_symmetric(@scene, step, reversed, left, right)
    }

    @narrow(reversed, other_way_round(values))
  }

  not values.is_empty()
}

// Notes that a step has one of these values in this scope, even if it hasn't been bounded yet.
fn Walk.narrow(edit self, at: Size, values: FloatSet<T>) {
  proved require @scene.has_values(@scope, at, values)
  claim @scope == old @scope

  // A guard says what values a step has, but not that it can't fail. So one that hasn't been
  // bounded is in doubt until it is, which a plan sees to before anything uses it.
  known = @recall(at) else Bound(FloatSet<T>.all(), may_fail: StepSet.step(at))
  @learn(at, Bound(@within_known(at, values), known.may_fail, known.nan_sources))
}

fn Scene.side(self, step: Size, other: Size) -> Side { side_of(@nodes, @differences, step, other) }
