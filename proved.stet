// A generic function's claims are proved for the types that it's called with. So this file, which
// users can't import, calls everything with both F32 and F64.
import ./floatset { Comparison, FloatSet, Formula, narrow_difference, narrow_sum }

// No two arguments of a call are the same value, so the claims here cover any call.
pub data Arguments<T: Float + Ordered> {
  a: FloatSet<T>,
  b: FloatSet<T>,
  c: FloatSet<T>,
  values: List<T>,
  x: T,
  y: T,
  m: Int,
  n: Int,
  comparison: Comparison,
}

pub fn with_f32(arguments: Arguments<F32>) {
  claim never panics
  claim terminates

  call_everything(arguments)
}

pub fn with_f64(arguments: Arguments<F64>) {
  claim never panics
  claim terminates

  call_everything(arguments)
}

fn call_everything<T: Float + Ordered>(arguments: Arguments<T>) {
  Arguments { a, b, c, values, x, y, m, n, comparison } = arguments
  _ = [FloatSet<T>.empty(), FloatSet<T>.all(), FloatSet<T>.finite(), FloatSet.of(values)]
  _ = [a.including(values), a.union(b), a.intersection(b), a.without(b), a.coarsened()]
  _ = (a.has(x), a.has_nan(), a.has_infinity(), a.is_empty(), a.count(), a.has_all(b))
  _ = (a.ranges(), a.least(), a.greatest(), a == b, "{a}")
  _ = [a.negated(), a.abs(), a.squared(), a.sqrt()]
  _ = [a.floor(), a.ceil(), a.trunc(), a.round(), a.round_half_even()]
  _ = (a.to_f32(), a.to_f64())
  _ = [a.plus(b), a.minus(b), a.times(b), a.divided_by(b)]
  _ = [a.min(b), a.max(b), a.min_ignoring_nan(b), a.max_ignoring_nan(b)]
  _ = (a.split(comparison, x), a.split_against(comparison, b))
  _ = (narrow_sum(a, b, c), narrow_difference(a, b, c))

  // A failure mustn't skip the calls after it.
  _ = FloatSet.between(x, y) catch _ {}
  _ = FloatSet<T>.from_ints(m, n) catch _ {}
  _ = a.to_ints(m, n) catch _ {}
}

pub data Question<T: Float + Ordered> {
  formula: Formula<T>,
  values: List<(Text, T)>,
  sets: List<(Text, FloatSet<T>)>,
  budget: Int,
}

pub fn ask_with_both(narrow: Question<F32>, wide: Question<F64>) {
  ask(narrow)
  ask(wide)
}

fn ask<T: Float + Ordered>(question: Question<T>) {
  _ = question.formula.run(question.values) catch _ {}
  _ = question.formula.check(question.sets, question.budget) catch _ {}
}
