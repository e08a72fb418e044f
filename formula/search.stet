// Splits the allowed inputs until each part is cleared, or a point in one goes wrong.
import ../floatset { FloatSet }
import ./bounds { limited }
import ./parts { Part }
import ./plan { Plan }
import ./running { safe_result }
import ./steps { Node }
import ./walk { bound_formula }

pub type Finding<T: Float + Ordered> =
  | cleared(FloatSet<T>)  // Nothing goes wrong, and this has every result.
  | wrong_at(List<T>)
  | left_over(List<Part<T>>)

// The budget only says when to stop, so a larger one goes the same way as a smaller one, but
// further.
pub fn search<T: Float + Ordered>(
  nodes: [Node],
  plan: Plan,
  sets: [FloatSet<T>],
  budget: Int,
) -> Finding<T> {
  var results = FloatSet<T>.empty(), pending = Deque<Part<T>>()
  if not sets.any(set => set.is_empty()) { pending.push_back(Part { sets }) }
  for _ in 0..budget {
    part = pending.pop_back() else break
    match take examine(nodes, plan, part) {
      :cleared(values) => results = limited(results.union(values))
      :wrong_at(point) => return :wrong_at(point)
      :left_over(halves) => for half in take halves { pending.push_back(half) }
    }
  }

  if pending.is_empty() { :cleared(results) } else { :left_over(pending.into_list()) }
}

fn examine<T: Float + Ordered>(nodes: [Node], plan: Plan, part: Part<T>) -> Finding<T> {
  point = part.least()
  value = safe_result(nodes, point) else return :wrong_at(point)
  input = part.open_inputs().first() else return :cleared(FloatSet.of([value]))
  bound = bound_formula(nodes, plan, part.sets)
  if bound.suspect is none and not bound.values.has_nan() { return :cleared(bound.values) }

  (lower, upper) = part.halves(input)
  :left_over([lower, upper])
}
