// The sizes of a step, and what a size says about the step itself.
part proofs/sizes

import ../core/arithmetic { ranks_decide_result }
import ../core/ranks { rank_of }
import ../core/spans { RankSet }
import ../core/squares { roots_of, square_ignores_sign }
import ../core/symmetry { obeys_symmetry }
import ../floatset { FloatSet }
import ./guards { Guard }
import ./steps { Node }

pub type Measure = itself | abs | square

// If a node is a size, says which, and of what step.
pub fn as_size(node: Node) -> (Measure, Size)? {
  match node {
    :apply(:abs, step, other) if step == other => (Measure.abs, step)
    :apply(:squared | :times, step, other) if step == other => (Measure.square, step)
    else => none
  }
}

// Says whether the node at a position is a given step, or one of its sizes.
pub fn as_measure_of(nodes: [Node], at: Size, step: Size) -> Measure? {
  if at == step { return :itself }
  (measure, measured) = try as_size(nodes[at])
  if measured == step { measure } else { none }
}

pub fn Measure.of<T: Float + Ordered>(self, x: T) -> T {
  match self {
    :itself => x
    :abs => x.abs()
    :square => x * x
  }
}

pub fn Measure.of_each<T: Float + Ordered>(self, values: FloatSet<T>) -> FloatSet<T> {
  claim every x: T {
    if values.has(x) { result.has(@of(x)) }
  }

  match self {
    :itself => values
    :abs => values.abs()
    :square => values.squared()
  }
}

// The values that have one of these sizes.
pub fn Measure.giving<T: Float + Ordered>(self, sizes: FloatSet<T>) -> FloatSet<T> {
  claim every x: T {
    if sizes.has(@of(x)) { result.has(x) }
  }

  match self {
    :itself => sizes
    :abs => sizes.union(sizes.negated())
    :square => unsquared(sizes)
  }
}

// The values whose squares are members.
fn unsquared<T: Float + Ordered>(squares: FloatSet<T>) -> FloatSet<T> {
  claim every x: T { result.has(x) == squares.has(x * x) }

  spans = squares.members.spans.filter_map(span => roots_of<T>(span))
  roots = FloatSet<T>.of_ranks(RankSet.of(spans))
  prove every x: T { roots.has(x) == (rank_of(x) >= 0 and squares.has(x * x)) } by {
    ranks_decide_result(:multiply, x, x)
  }

  prove every x: T { (roots.has(x) or roots.has(-x)) == squares.has(x * x) } by {
    square_ignores_sign(x)
  }

  roots.union(roots.negated())
}

// The values that a guard admits when both of its sides measure one step, as in abs(x) > x. The
// order of x, abs(x) and x * x only changes at the edges, so one number between two speaks for all.
pub fn admitted_alone<T: Float + Ordered>(
  guard: Guard,
  left: Measure,
  right: Measure,
) -> FloatSet<T> {
  claim every x: T {
    if guard.admits(left.of(x), right.of(x)) { result.has(x) }
  }

  infinity = T.infinity()
  edges: List<T> = [-infinity, -1.0, -T(0.0), 0.0, 1.0, infinity, T.nan()]
  stretches: List<(T, T, T)> = [
    (-infinity, -2.0, -1.0),
    (-1.0, -0.5, 0.0),
    (0.0, 0.5, 1.0),
    (1.0, 2.0, infinity),
  ]
  var kept = FloatSet.of(edges.filter(x => guard.admits(left.of(x), right.of(x))))
  for at, (low, inside, high) in stretches {
    invariant every x: T {
      if guard.admits(left.of(x), right.of(x))
          and (is_edge(x) or any done in stretches[..at] { done.0 < x < done.2 }) {
        kept.has(x)
      }
    }

    prove every x: T {
      if low < x < high {
        guard.admits(left.of(x), right.of(x)) == guard.admits(left.of(inside), right.of(inside))
      }
    } by {
      order_is_steady(guard, left, right, x, inside)
    }

    if guard.admits(left.of(inside), right.of(inside)) {
      kept =
        FloatSet<T>.all().split(:greater, low).passing.split(:less, high).passing.union(copy kept)
    }
  }

  kept
}

// Bounds y - x, given the values of x - y. Equal numbers give 0.0 both ways round.
pub fn other_way_round<T: Float + Ordered>(differences: FloatSet<T>) -> FloatSet<T> {
  claim every x: T, y: T {
    if differences.has(x - y) and obeys_symmetry(x, y) { result.has(y - x) }
  }

  differences.negated().union(differences.split(:equal, 0.0).passing)
}
