// What a choice's guard says, in one of its branches, about the two things that it compares.
import ../floatset { Comparison, FloatSet }
import ./bounds { Operands }
import ./steps { compares }

pub data Guard { comparison: Comparison, passes: Bool }

// The same guard, for y compared with x.
pub fn Guard.mirrored(self) -> Guard {
  comparison: Comparison = match @comparison {
    :less => :greater
    :less_or_equal => :greater_or_equal
    :equal | :not_equal => @comparison
    :greater_or_equal => :less_or_equal
    :greater => :less
  }

  Guard { comparison, passes: @passes }
}

pub fn Guard.admits<T: Float + Ordered>(self, x: T, y: T) -> Bool {
  compares(@comparison, x, y) == @passes
}

// Keeps the values that can reach the branch.
pub fn Guard.narrowed<T: Float + Ordered>(self, compared: Operands<T>) -> Operands<T> {
  claim every x: T, y: T {
    if compared.has(x, y) and @admits(x, y) { result.has(x, y) }
  }

  Operands { xs, ys, are_one_step } = compared
  if are_one_step {
    nan = FloatSet.of([T.nan()])
    var kept = xs
    if not @admits(T.nan(), T.nan()) { kept = kept.without(nan) }
    if not @admits(T(0.0), T(0.0)) { kept = kept.intersection(nan) }
    Operands { xs: kept, ys: kept, are_one_step }
  } else {
    Operands { xs: @admitted(xs, ys), ys: @mirrored().admitted(ys, xs), are_one_step }
  }
}

// Bounds x - y in the branch. It compares with 0 as x does with y, since unequal floats never
// differ by zero. The exception is that equal infinities give NaN.
pub fn Guard.differences<T: Float + Ordered>(self, can_be_unordered: Bool) -> FloatSet<T> {
  claim every x: T, y: T {
    if @admits(x, y) and (can_be_unordered or not (x.is_nan() or y.is_nan())) { result.has(x - y) }
  } by {
    difference_compares(x, y)
  }

  nan = FloatSet.of([T.nan()])
  signs = @admitted(FloatSet<T>.all(), FloatSet.of([T(0.0)]))
  if @admits(T.infinity(), T.infinity()) {
    signs.union(nan)
  } else if can_be_unordered {
    signs
  } else {
    signs.without(nan)
  }
}

fn Guard.admitted<T: Float + Ordered>(self, xs: FloatSet<T>, ys: FloatSet<T>) -> FloatSet<T> {
  claim every x: T, y: T {
    if xs.has(x) and ys.has(y) and @admits(x, y) { result.has(x) }
  }

  split = xs.split_against(@comparison, ys)
  if @passes { split.passing } else { split.failing }
}

proof fn difference_compares<T: Float + Ordered>(x: T, y: T) {
  claim if x < y { x - y < 0.0 }
  claim if x > y { x - y > 0.0 }
  claim if x == y { x - y == 0.0 or (x - y).is_nan() }
  claim if x.is_nan() or y.is_nan() { (x - y).is_nan() }
}
