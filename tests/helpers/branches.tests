// Reads what a check knows of a step inside one branch of a choice.
import floatset { Comparison, FloatSet, FormulaBuilder, Step }
import ./machine { passes }
import ./verdicts { results_of }

// One branch of a choice.
pub data Branch { comparison: Comparison, is_passing: Bool, is_swapped: Bool }

pub fn all_branches() -> List<Branch> {
  Comparison.all.flat_map(comparison => [true, false].flat_map(is_passing => {
    [true, false].map(is_swapped => Branch { comparison, is_passing, is_swapped })
  }))
}

pub fn Branch.is_taken<T: Float + Ordered>(self, x: T, y: T) -> Bool {
  (left, right) = if @is_swapped { (y, x) } else { (x, y) }
  passes(@comparison, left, right) == @is_passing
}

// The results that a budget of 1 finds for `inside` in this branch. The other branch gives 99,
// which is left out.
pub fn Branch.results<T: Float + Ordered>(
  self,
  edit f: FormulaBuilder<T>,
  compared: (Step, Step),
  inside: Step,
  sets: [(Text, FloatSet<T>)],
) -> FloatSet<T> {
  (left, right) = if @is_swapped { (compared.1, compared.0) } else { compared }
  (c, d) = if @is_passing { (inside, f.constant(99.0)) } else { (f.constant(99.0), inside) }
  last = f.choice(left, @comparison, right, c, d)
  results_of(f.build(last).check(sets, 1)).without(FloatSet.of([T(99.0)]))
}

// Expects a step to have just these values in a branch. NaN mustn't be the result, so it shows
// as 77.
pub fn Branch.expect_values<T: Float + Ordered>(
  self,
  edit f: FormulaBuilder<T>,
  compared: (Step, Step),
  step: Step,
  sets: [(Text, FloatSet<T>)],
  expected: [T],
) {
  shown = f.choice(step, :equal, step, step, f.constant(77.0))
  expect @results(edit f, compared, shown, sets)
    == FloatSet.of(expected.map(x => if x.is_nan() { T(77.0) } else { x }))
}
