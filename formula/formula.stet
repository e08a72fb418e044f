// A whole formula, which a FormulaBuilder makes.
import ../floatset { FloatSet }
import ./builder { Step }
import ./inputs { BadInput, in_order, named }
import ./plan { plan_for }
import ./printing { wording }
import ./running { problem_of, run_steps }
import ./search { search }
import ./steps { Node }
import ./verdict { Counterexample, FailingStep, Verdict }

pub type Formula<T: Float + Ordered> {
  internal names: List<Text>,
  internal nodes: List<Node>,
  internal steps: List<Step>,   // What the builder returned for each node.
  internal written_size: Size,  // This counts a step each time that it was written.
}

// A formula prints as in sqrt(x - x * x), with a further line for each step that's reused or long.
Formula<T> is Shown {
  fn text(self) -> Text { wording<T>(@names, @nodes).of_formula() }
}

// The machine's result for these values of the inputs, whether or not the run goes wrong.
pub fn Formula.run(self, values: [(Text, T)]) -> T fails BadInput {
  run_steps(@nodes, in_order(@names, values))[@nodes.size - 1].value
}

// Finds out whether a run can go wrong, given a set of values for each input. The budget is the
// most parts of those inputs that it may examine, with the whole counting as one.
pub fn Formula.check(self, sets: [(Text, FloatSet<T>)], budget: Int) -> Verdict<T> fails BadInput {
  whole = in_order(@names, sets)
  if budget < 1 { fail :budget_below_one }
  match search(@nodes, plan_for(@nodes, @written_size), whole, budget) {
    :cleared(results) => :safe(results)
    :wrong_at(point) => :unsafe(@counterexample(point))
    :left_over(parts) => :undecided(parts.map(part => named(@names, part.sets)))
  }
}

// Says how the run goes wrong, at a point where it does.
fn Formula.counterexample(self, point: [T]) -> Counterexample<T> {
  (values, runs) = (named(@names, point), run_steps(@nodes, point))
  at = runs[runs.size - 1].first_failing
    else return Counterexample { values, problem: :nan_result, failing: none }

  :apply(operation, left, right) = @nodes[at] else panic("only an operation can fail")
  (x, y) = (runs[left].value, runs[right].value)
  Counterexample {
    values,
    problem: problem_of(operation, x, y) else panic("a failing step has a problem"),
    failing: FailingStep {
      step: @steps[at],
      written: wording<T>(@names, @nodes).of_step(at),
      operation,
      operands: if operation.operand_count == 1 { [x] } else { [x, y] },
    },
  }
}
