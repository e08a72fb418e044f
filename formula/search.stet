// Splits the allowed inputs until each part is cleared, or a point in one goes wrong.
import random { Rng }
import ../floatset { FloatSet }
import ./blame { input_to_split }
import ./bounds { limited }
import ./meaning { goes_wrong, nans_run_alike, obeys_facts, result_of }
import ./parts { Part, has_point }
import ./plan { Plan }
import ./running { safe_result }
import ./steps { Node }
import ./walk { bound_formula }

pub type Finding<T: Float + Ordered> =
  | cleared(FloatSet<T>)  // Nothing goes wrong, and this has every result.
  | wrong_at(List<T>)
  | left_over(List<Part<T>>)

// An input can be split about 128 times, and each split makes two parts.
const turn_size = 256

// The budget only says when to stop, so a larger one goes the same way as a smaller one, but
// further.
pub fn search<T: Float + Ordered>(
  nodes: [Node],
  plan: Plan,
  sets: [FloatSet<T>],
  budget: Int,
) -> Finding<T> {
  claim misses_nothing(nodes, sets, result)
  claim if result is :wrong_at(point) { has_point(sets, point) and goes_wrong(nodes, point) }

  var results = FloatSet<T>.empty(), pending = Deque<Part<T>>()
  var rng = random.new(0)  // The seed is fixed, so that a question always gets the same answer.
  if not sets.any(set => set.is_empty()) {
    pending.push_back(Part { sets, splits: List.filled(sets.size, 0) })
  }

  for examined in 0..budget {
    invariant every waiting in pending.items() { is_inside(waiting.sets, sets) }
    invariant every point: List<T> {
      if has_point(sets, point) and obeys_facts(nodes, point) {
        is_cleared(nodes, point, results) or is_in_any(pending.items(), point)
      }
    }

    next = if is_diving(examined, sets.size) { pending.pop_back() } else { pending.pop_front() }
    part = next else break
    match take examine(nodes, plan, part, edit rng) {
      :cleared(values) => results = limited(values.union(copy results))
      :wrong_at(point) => return :wrong_at(point)
      :left_over(halves) => {
        [first, second] = halves else panic("a part is split in two")
        pending.push_back(first)
        pending.push_back(second)
      }
    }
  }

  if pending.is_empty() { :cleared(results) } else { :left_over(pending.into_list()) }
}

// Taking the newest part follows a doubt down to a single point, but can get stuck among safe parts
// that are hard to clear. Taking the oldest covers the inputs evenly. So they take turns, and a
// dive has time to split every input all the way.
fn is_diving(examined: Int, inputs: Size) -> Bool { examined / turn_size % (inputs + 1) != 0 }

fn examine<T: Float + Ordered>(
  nodes: [Node],
  plan: Plan,
  part: Part<T>,
  edit rng: Rng,
) -> Finding<T> {
  claim misses_nothing(nodes, part.sets, result)
  claim if result is :left_over(halves) {
    every point: List<T> {
      if has_point(part.sets, point) { is_in_any(halves, point) }
    }
  }

  claim if result is :wrong_at(point) { has_point(part.sets, point) and goes_wrong(nodes, point) }
  claim if result is :left_over(halves) {
    every half in halves { is_inside(half.sets, part.sets) }
  }

  least = part.least()
  value = safe_result(nodes, least) else return :wrong_at(least)
  if part.open_inputs().is_empty() {
    prove every point: List<T> {
      if has_point(part.sets, point) {
        not goes_wrong(nodes, point) and identical(result_of(nodes, point), value)
      }
    } by {
      nans_run_alike(nodes, nodes.size - 1, point, least)
    }

    return :cleared(FloatSet.of([value]))
  }

  bound = bound_formula(nodes, plan, part.sets)
  if bound.suspect is none and not bound.values.has_nan() { return :cleared(bound.values) }

  drawn = part.drawn(edit rng)
  for point in [part.greatest(), drawn, part.drawn(edit rng)] {
    if safe_result(nodes, point) is none { return :wrong_at(point) }
  }

  (lower, upper) =
    part.halves(input_to_split(nodes, part, bound.suspect else (nodes.size - 1), drawn))
  :left_over(if rng.chance(0.5) { [lower, upper] } else { [upper, lower] })
}

spec fn is_inside<T: Float + Ordered>(part: [FloatSet<T>], whole: [FloatSet<T>]) -> Bool {
  every point: List<T> {
    if has_point(part, point) { has_point(whole, point) }
  }
}

pub spec fn misses_nothing<T: Float + Ordered>(
  nodes: [Node],
  sets: [FloatSet<T>],
  finding: Finding<T>,
) -> Bool {
  every point: List<T> {
    if has_point(sets, point) and obeys_facts(nodes, point) {
      match finding {
        :cleared(results) => is_cleared(nodes, point, results)
        :wrong_at(_) => true
        :left_over(parts) => is_in_any(parts, point) or not goes_wrong(nodes, point)
      }
    }
  }
}

pub spec fn is_cleared<T: Float + Ordered>(
  nodes: [Node],
  point: [T],
  results: FloatSet<T>,
) -> Bool {
  not goes_wrong(nodes, point) and results.has(result_of(nodes, point))
}

pub spec fn is_in_any<T: Float + Ordered>(parts: [Part<T>], point: [T]) -> Bool {
  any part in parts { has_point(part.sets, point) }
}
