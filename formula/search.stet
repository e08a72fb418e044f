// Splits the allowed inputs until each part is cleared, or a point in one goes wrong.
import random { Rng }
import ../floatset { FloatSet }
import ./blame { input_to_split }
import ./bounds { limited }
import ./meaning { goes_wrong, nans_run_alike, obeys_facts, result_of }
import ./parts { Part, has_point }
import ./plan { Plan }
import ./running { safe_result }
import ./shares { Halving, PartId, Shares, Subject }
import ./steps { Node }
import ./walk { assess }

pub type Finding<T: Float + Ordered> =
  | cleared(FloatSet<T>)  // Nothing goes wrong, and this has every result.
  | wrong_at(List<T>)
  | left_over(List<Part<T>>)

// What examining one part shows.
type PartFinding<T: Float + Ordered> = cleared(FloatSet<T>) | wrong_at(List<T>) | halved(Halves<T>)

// The halves of a part, the input that was split, and the steps that were in doubt in that part.
data Halves<T: Float + Ordered> { first: Part<T>, second: Part<T>, input: Size, doubts: List<Size> }

// Parts are numbered as they're made, and those that are left over are listed in that order.
const first_id: PartId = 0

// The budget only says when to stop, so a larger one goes the same way as a smaller one, but
// further.
pub fn search<T: Float + Ordered>(
  nodes: [Node],
  plan: Plan,
  sets: [FloatSet<T>],
  budget: Int,
) -> Finding<T> {
  claim misses_nothing(nodes, sets, result)
  claim if result is :wrong_at(point) { has_point(sets, point) and goes_wrong(nodes, point) }

  var results = FloatSet<T>.empty()
  var pending = Map<PartId, Part<T>>()
  var shares = Shares.new(nodes, sets.size, first_id)
  var rng = random.new(0)  // The seed is fixed, so that a question always gets the same answer.
  if not sets.any(set => set.is_empty()) {
    pending[first_id] = Part { sets, splits: List.filled(sets.size, 0) }
  }

  for examined in 0..budget {
    invariant every id, waiting in pending { id <= 2 * examined and is_inside(waiting.sets, sets) }
    invariant every point: List<T> {
      if has_point(sets, point) and obeys_facts(nodes, point) {
        is_cleared(nodes, point, results)
          or any _, waiting in pending { has_point(waiting.sets, point) }
      }
    }

    if pending.is_empty() { break }
    (id, subject) = shares.next(each => pending.has(each))
    part = pending.swap_remove(id) else panic("a share gives a pending part")
    match take examine(nodes, plan, part, subject, edit rng) {
      :cleared(values) => results = limited(values.union(copy results))
      :wrong_at(point) => return :wrong_at(point)
      :halved(Halves { first, second, input, doubts }) => {
        halves = (2 * examined + 1, 2 * examined + 2)
        pending[halves.0] = first
        pending[halves.1] = second
        shares.note(id, Halving { halves, input, doubts })
      }
    }
  }

  if pending.is_empty() { return :cleared(results) }
  var left = pending.into_list()
  left.sort_by(entry => entry.0)
  :left_over(left.map(entry => entry.1))
}

fn examine<T: Float + Ordered>(
  nodes: [Node],
  plan: Plan,
  part: Part<T>,
  subject: Subject,
  edit rng: Rng,
) -> PartFinding<T> {
  claim if result is :cleared(results) { misses_nothing(nodes, part.sets, :cleared(results)) }
  claim if result is :wrong_at(point) { has_point(part.sets, point) and goes_wrong(nodes, point) }
  claim if result is :halved(Halves { first, second, .. }) {
    every point: List<T> {
      has_point(part.sets, point) == (has_point(first.sets, point) or has_point(second.sets, point))
    }
  }

  least = part.least()
  value = safe_result(nodes, least) else return :wrong_at(least)
  if part.open_inputs().is_empty() {
    prove every point: List<T> {
      if has_point(part.sets, point) {
        not goes_wrong(nodes, point) and identical(result_of(nodes, point), value)
      }
    } by {
      nans_run_alike(nodes, nodes.size - 1, point, least)
    }

    return :cleared(FloatSet.of([value]))
  }

  doubts = match take assess(nodes, plan, part.sets) {
    :clear(results) => return :cleared(results)
    :in_doubt(steps) => steps
  }

  drawn = part.drawn(edit rng)
  for point in [part.greatest(), drawn, part.drawn(edit rng)] {
    if safe_result(nodes, point) is none { return :wrong_at(point) }
  }

  input = input_to_split(nodes, part, subject.doubt_among(nodes, doubts), drawn)
  var (first, second) = part.halves(input)
  if not rng.chance(0.5) { swap(edit first, edit second) }
  :halved(Halves { first, second, input, doubts })
}

spec fn is_inside<T: Float + Ordered>(part: [FloatSet<T>], whole: [FloatSet<T>]) -> Bool {
  every point: List<T> {
    if has_point(part, point) { has_point(whole, point) }
  }
}

pub spec fn misses_nothing<T: Float + Ordered>(
  nodes: [Node],
  sets: [FloatSet<T>],
  finding: Finding<T>,
) -> Bool {
  every point: List<T> {
    if has_point(sets, point) and obeys_facts(nodes, point) {
      match finding {
        :cleared(results) => is_cleared(nodes, point, results)
        :wrong_at(_) => true
        :left_over(parts) => is_in_any(parts, point) or not goes_wrong(nodes, point)
      }
    }
  }
}

pub spec fn is_cleared<T: Float + Ordered>(
  nodes: [Node],
  point: [T],
  results: FloatSet<T>,
) -> Bool {
  not goes_wrong(nodes, point) and results.has(result_of(nodes, point))
}

pub spec fn is_in_any<T: Float + Ordered>(parts: [Part<T>], point: [T]) -> Bool {
  any part in parts { has_point(part.sets, point) }
}
