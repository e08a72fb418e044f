// Pieces of formulas that several tests use. It isn't a .tests file, since the timing programs
// import it too.
import floatset { FloatSet, FormulaBuilder, Step }

// Gives each of these inputs the same range.
pub fn inputs<T: Float + Ordered>(
  names: [Str],
  low: T = -1000.0,
  high: T = 1000.0,
) -> List<(Text, FloatSet<T>)> {
  names.map(name => (Text(name), FloatSet.between(low, high)))
}

// If size > limit then 1 / d, else 0.
pub fn inverse_above(edit f: FormulaBuilder<F64>, d: Step, size: Step, limit: Step) -> Step {
  f.choice(size, :greater, limit, f.divided_by(f.constant(1.0), d), f.constant(0.0))
}

// If abs(d) > 1e-9 then 1 / d, else 0, where d = b_i - a_i. Returns the sets for those inputs too.
pub fn guarded_inverse(edit f: FormulaBuilder<F64>, i: Int) -> (Step, List<(Text, FloatSet<F64>)>) {
  (a, b) = ("a_{i}", "b_{i}")
  d = f.minus(f.input(b), f.input(a))
  (inverse_above(edit f, d, f.abs(d), f.constant(1e-9)), inputs<F64>([a, b]))
}

// A sum of those, each with inputs of its own.
pub fn guarded_sum(edit f: FormulaBuilder<F64>, terms: Int) -> (Step, List<(Text, FloatSet<F64>)>) {
  var total = f.constant(0.0), sets = List<(Text, FloatSet<F64>)>()
  for i in 0..terms {
    (term, own_sets) = guarded_inverse(edit f, i)
    total = f.plus(total, term)
    sets.append(own_sets)
  }

  (total, sets)
}

// Takes t = if x < y then t + 1, else t * 0.5, several times.
pub fn choices(edit f: FormulaBuilder<F64>, start: Step, times: Int) -> Step {
  (x, y, one, half) = (f.input("x"), f.input("y"), f.constant(1.0), f.constant(0.5))
  var t = start
  for _ in 0..times { t = f.choice(x, :less, y, f.plus(t, one), f.times(t, half)) }
  t
}

// sqrt(abs(x) - x). It's safe, but where x is positive only single points can be cleared.
pub fn root_of_excess(edit f: FormulaBuilder<F64>, x: Step) -> Step { f.sqrt(f.minus(f.abs(x), x)) }
