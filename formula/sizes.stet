// The sizes of a step, and what a size says about the step itself.
import ../floatset { FloatSet }
import ./steps { Node }

pub type Measure = abs | square

// If a node is a size, says which, and of what step.
pub fn as_size(node: Node) -> (Measure, Size)? {
  match node {
    :apply(:abs, step, _) => (Measure.abs, step)
    :apply(:squared, step, _) => (Measure.square, step)
    :apply(:times, step, other) if step == other => (Measure.square, step)
    else => none
  }
}

pub fn Measure.of<T: Float + Ordered>(self, x: T) -> T {
  match self {
    :abs => x.abs()
    :square => x * x
  }
}

// The values that have one of these sizes.
pub fn Measure.giving<T: Float + Ordered>(self, sizes: FloatSet<T>) -> FloatSet<T> {
  claim every x: T {
    if sizes.has(@of(x)) { result.has(x) }
  }

  match self {
    :abs => sizes.union(sizes.negated())
    :square => sizes.unsquared()
  }
}
