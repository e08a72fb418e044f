// The sizes of a step, and what a size says about the step itself.
import ../core/symmetry { obeys_symmetry }
import ../floatset { FloatSet }
import ./steps { Node }

pub type Measure = abs | square

// If a node is a size, says which, and of what step.
pub fn as_size(node: Node) -> (Measure, Size)? {
  match node {
    :apply(:abs, step, _) => (Measure.abs, step)
    :apply(:squared, step, _) => (Measure.square, step)
    :apply(:times, step, other) if step == other => (Measure.square, step)
    else => none
  }
}

pub fn Measure.of<T: Float + Ordered>(self, x: T) -> T {
  match self {
    :abs => x.abs()
    :square => x * x
  }
}

// The values that have one of these sizes.
pub fn Measure.giving<T: Float + Ordered>(self, sizes: FloatSet<T>) -> FloatSet<T> {
  claim every x: T {
    if sizes.has(@of(x)) { result.has(x) }
  }

  match self {
    :abs => sizes.union(sizes.negated())
    :square => sizes.unsquared()
  }
}

// Bounds y - x, given the values of x - y. Equal numbers give 0.0 both ways round.
pub fn other_way_round<T: Float + Ordered>(differences: FloatSet<T>) -> FloatSet<T> {
  claim every x: T, y: T {
    if differences.has(x - y) and obeys_symmetry(x, y) { result.has(y - x) }
  }

  differences.negated().union(differences.split(:equal, 0.0).passing)
}
