// A whole formula, which a FormulaBuilder makes.
import ../floatset { FloatSet }
import ./builder { Step }
import ./inputs { BadInput, in_order, named }
import ./meaning { fault, first_failure, goes_wrong, obeys_facts, result_of, value_of }
import ./parts { has_point }
import ./plan { plan_for }
import ./printing { wording }
import ./running { Problem, problem_of, run_steps }
import ./search { search }
import ./steps { Node }
import ./verdict { Counterexample, FailingStep, Verdict }

pub type Formula<T: Float + Ordered> {
  internal names: List<Text>,
  internal nodes: List<Node>,
  internal steps: List<Step>,  // What the builder returned for each node.
}

// A formula prints as in sqrt(x - x * x), with a further line for each step that's reused or long.
Formula<T> is Shown {
  fn text(self) -> Text { wording<T>(@names, @nodes).of_formula() }
}

// The machine's result for these values of the inputs, whether or not the run goes wrong.
pub fn Formula.run(self, values: [(Text, T)]) -> T fails BadInput {
  claim if succeeds {
    identical(result, result_of(@nodes, in_order(@names, values)))
  }

  run_steps(@nodes, in_order(@names, values))[@nodes.size - 1].value
}

// Finds out whether a run can go wrong, given a set of values for each input. The budget is the
// most parts of those inputs that it may examine, with the whole counting as one.
pub fn Formula.check(self, sets: [(Text, FloatSet<T>)], budget: Int) -> Verdict<T> fails BadInput {
  // No input that goes wrong is cleared, and a safe answer has every result.
  claim if succeeds and result is :safe(results) {
    every point: List<T> {
      if @allows(sets, point) and obeys_facts(@nodes, point) {
        not goes_wrong(@nodes, point) and results.has(result_of(@nodes, point))
      }
    }
  }

  claim if succeeds and result is :undecided(parts) {
    every point: List<T> {
      if @allows(sets, point) and obeys_facts(@nodes, point) and goes_wrong(@nodes, point) {
        any part in parts { @allows(part, point) }
      }
    }
  }

  // Unsafe is never a false alarm.
  claim if succeeds and result is :unsafe(told) {
    any point: List<T> { @allows(sets, point) and @goes_wrong_as_told(point, told) }
  }

  whole = in_order(@names, sets)
  if budget < 1 { fail :budget_below_one }

  // The claims find each set by its name, and the search by its position.
  prove every point: List<T> { @allows(sets, point) == has_point(whole, point) }
  match search(@nodes, plan_for(@nodes), whole, budget) {
    :cleared(results) => :safe(results)
    :wrong_at(point) => :unsafe(@counterexample(point))
    :left_over(parts) => :undecided(parts.map(part => named(@names, part.sets)))
  }
}

// Says how the run goes wrong, at a point where it does.
fn Formula.counterexample(self, point: [T]) -> Counterexample<T> {
  proved require point.size == @names.size and goes_wrong(@nodes, point)
  claim @goes_wrong_as_told(point, result)

  (values, runs) = (named(@names, point), run_steps(@nodes, point))
  at = runs[runs.size - 1].first_failing
    else return Counterexample { values, problem: :nan_result, failing: none }

  :apply(operation, left, right) = @nodes[at] else panic("only an operation can fail")
  (x, y) = (runs[left].value, runs[right].value)
  words = wording<T>(@names, @nodes)
  Counterexample {
    values,
    problem: problem_of(operation, x, y) else panic("a failing step has a problem"),
    failing: FailingStep {
      step: @steps[at],
      written: words.of_step(at),
      operation,
      operands: if operation.operand_count == 1 { [x] } else { [x, y] },
      definitions: words.definitions_for(@nodes, at),
    },
  }
}

// The claims above use these definitions.

// Whether each input has a value from the set with its name.
pub spec fn Formula.allows(self, sets: [(Text, FloatSet<T>)], point: [T]) -> Bool {
  point.size == @names.size and every input, name in @names {
    any given in sets { given.0 == name and given.1.has(point[input]) }
  }
}

pub spec fn Formula.goes_wrong_as_told(self, point: [T], told: Counterexample<T>) -> Bool {
  are_its_values = told.values.size == point.size == @names.size
    and every input, value in told.values {
      value.0 == @names[input] and identical(value.1, point[input])
    }

  are_its_values
    and if first_failure(@nodes, @nodes.size - 1, point) is some(at) {
      told.failing is some(failing) and @fails_as_told(at, point, told.problem, failing)
    } else {
      told.problem == :nan_result and told.failing is none and result_of(@nodes, point).is_nan()
    }
}

pub spec fn Formula.fails_as_told(
  self,
  at: Int,
  point: [T],
  problem: Problem,
  told: FailingStep<T>,
) -> Bool {
  some(:apply(operation, left, right)) = @nodes.get(at) else return false
  (x, y) = (value_of(@nodes, left, point), value_of(@nodes, right, point))
  @steps.get(at) == told.step
    and told.operation == operation
    and fault(operation, x, y) == problem
    and told.operands.size == operation.operand_count
    and identical(told.operands[0], x)
    and (operation.operand_count == 1 or identical(told.operands[1], y))
}
