// A whole formula, which a FormulaBuilder makes.
import ./inputs { BadInput, in_order }
import ./printing { wording }
import ./running { run_steps }
import ./steps { Node }

pub type Formula<T: Float + Ordered> { internal names: List<Text>, internal nodes: List<Node> }

// A formula prints as in sqrt(x - x * x), with a further line for each step that's reused or long.
Formula<T> is Shown {
  fn text(self) -> Text { wording<T>(@names, @nodes).of_formula() }
}

// The machine's result for these values of the inputs, whether or not the run goes wrong.
pub fn Formula.run(self, values: [(Text, T)]) -> T fails BadInput {
  run_steps(@nodes, in_order(@names, values))[@nodes.size - 1]
}
