// Splits the allowed inputs until each part is cleared, or a point in one goes wrong.
import random { Rng }
import ../floatset { FloatSet }
import ./agenda { Agenda, PartId, Split, first_part }
import ./aims { Aim }
import ./blame { Bearing, bearing_of, input_to_split }
import ./bounds { limited }
import ./meaning { goes_wrong, nans_run_alike, obeys_facts, result_of }
import ./parts { Part, has_point }
import ./plan { Plan }
import ./running { safe_result }
import ./steps { Node }
import ./walk { assess }

pub type Finding<T: Float + Ordered> =
  | cleared(FloatSet<T>)  // Nothing goes wrong, and this has every result.
  | wrong_at(List<T>)
  | left_over(List<Part<T>>)

// What examining one part shows.
type Outcome<T: Float + Ordered> =
  | cleared(FloatSet<T>)
  | wrong_at(List<T>)
  | halved(Part<T>, Part<T>, Bearing)

// The budget only says when to stop, so a larger one goes the same way as a smaller one, but
// further.
pub fn search<T: Float + Ordered>(
  nodes: [Node],
  plan: Plan,
  sets: [FloatSet<T>],
  budget: Int,
) -> Finding<T> {
  claim misses_nothing(nodes, sets, result)
  claim if result is :wrong_at(point) { has_point(sets, point) and goes_wrong(nodes, point) }

  var results = FloatSet<T>.empty()
  var pending = Map<PartId, Part<T>>()
  var agenda = Agenda.new(sets.size)
  var rng = random.new(0)  // The seed is fixed, so that a question always gets the same answer.
  if not sets.any(set => set.is_empty()) {
    pending[first_part] = Part { sets, splits: List.filled(sets.size, 0) }
  }

  for examined in 0..budget {
    invariant every id, waiting in pending { id <= 2 * examined and is_inside(waiting.sets, sets) }
    invariant every point: List<T> {
      if has_point(sets, point) and obeys_facts(nodes, point) {
        is_cleared(nodes, point, results)
          or any _, waiting in pending { has_point(waiting.sets, point) }
      }
    }

    if pending.is_empty() { break }
    (id, aim) = agenda.next(each => pending.has(each))
    part = pending.swap_remove(id) else panic("the agenda gives a pending part")
    match take examine(nodes, plan, part, aim, edit rng) {
      :cleared(values) => results = limited(values.union(copy results))
      :wrong_at(point) => return :wrong_at(point)
      :halved(first, second, bearing) => {
        first_half = 2 * examined + 1
        pending[first_half] = first
        pending[first_half + 1] = second
        agenda.note(nodes, id, Split { first_half, bearing })
      }
    }
  }

  if pending.is_empty() { return :cleared(results) }
  var left = pending.into_list()
  left.sort_by(entry => entry.0)
  :left_over(left.map(entry => entry.1))
}

fn examine<T: Float + Ordered>(
  nodes: [Node],
  plan: Plan,
  part: Part<T>,
  aim: Aim,
  edit rng: Rng,
) -> Outcome<T> {
  claim if result is :cleared(results) { misses_nothing(nodes, part.sets, :cleared(results)) }
  claim if result is :wrong_at(point) { has_point(part.sets, point) and goes_wrong(nodes, point) }
  claim if result is :halved(first, second, _) {
    every point: List<T> {
      has_point(part.sets, point) == (has_point(first.sets, point) or has_point(second.sets, point))
    }
  }

  least = part.least()
  value = safe_result(nodes, least) else return :wrong_at(least)
  if part.open_inputs().is_empty() {
    prove every point: List<T> {
      if has_point(part.sets, point) {
        not goes_wrong(nodes, point) and identical(result_of(nodes, point), value)
      }
    } by {
      nans_run_alike(nodes, nodes.size - 1, point, least)
    }

    return :cleared(FloatSet.of([value]))
  }

  doubts = match take assess(nodes, plan, part.sets) {
    :clear(results) => return :cleared(results)
    :in_doubt(steps) => steps
  }

  drawn = part.drawn(edit rng)
  for point in [part.greatest(), drawn, part.drawn(edit rng)] {
    if safe_result(nodes, point) is none { return :wrong_at(point) }
  }

  input = input_to_split(nodes, part, aim.suspect(nodes, doubts), drawn)
  (lower, upper) = part.halves(input)
  bearing = bearing_of(nodes, input, doubts)
  if rng.chance(0.5) { :halved(lower, upper, bearing) } else { :halved(upper, lower, bearing) }
}

spec fn is_inside<T: Float + Ordered>(part: [FloatSet<T>], whole: [FloatSet<T>]) -> Bool {
  every point: List<T> {
    if has_point(part, point) { has_point(whole, point) }
  }
}

pub spec fn misses_nothing<T: Float + Ordered>(
  nodes: [Node],
  sets: [FloatSet<T>],
  finding: Finding<T>,
) -> Bool {
  every point: List<T> {
    if has_point(sets, point) and obeys_facts(nodes, point) {
      match finding {
        :cleared(results) => is_cleared(nodes, point, results)
        :wrong_at(_) => true
        :left_over(parts) => is_in_any(parts, point) or not goes_wrong(nodes, point)
      }
    }
  }
}

pub spec fn is_cleared<T: Float + Ordered>(
  nodes: [Node],
  point: [T],
  results: FloatSet<T>,
) -> Bool {
  not goes_wrong(nodes, point) and results.has(result_of(nodes, point))
}

pub spec fn is_in_any<T: Float + Ordered>(parts: [Part<T>], point: [T]) -> Bool {
  any part in parts { has_point(part.sets, point) }
}
