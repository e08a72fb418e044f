// Sets of steps that are cheap to join. A union only names its two halves, since copying them at
// each step of a long sum would take quadratic time.

// It's never empty, and only means something to the Unions that made it.
pub type StepSet = step(Size) | union(Size)

pub type Unions { halves: List<(StepSet, StepSet)> = [] }

pub fn Unions.new() -> Unions { Unions {} }

pub fn Unions.of(edit self, a: StepSet?, b: StepSet?) -> StepSet? {
  claim (result is none) == (a is none and b is none)

  first = a else return b
  second = b else return a
  if first == second { return a }
  @halves.push((first, second))
  StepSet.union(@halves.size - 1)
}

// Returns the steps in order, with no repeats.
pub fn Unions.steps_in(self, set: StepSet?) -> List<Size> {
  var steps = List<Size>(), is_seen = List.filled(@halves.size, false)
  var unlisted: List<StepSet> = [set else return []]
  while unlisted.pop() is some(next) {
    match next {
      :step(at) => steps.push(at)
      :union(at) => if not replace(edit is_seen[at], true) {
        unlisted.extend([@halves[at].0, @halves[at].1])
      }
    }
  }

  steps.sort()
  steps.dedup()
  steps
}
