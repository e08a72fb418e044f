// Takes a check's answer apart.
import floatset { Counterexample, FloatSet, Verdict }

// The budget for a check that may have to search.
pub const budget = 100_000

pub fn results_of<T: Float + Ordered>(verdict: Verdict<T>) -> FloatSet<T> {
  :safe(results) = verdict else panic("it isn't safe")
  results
}

pub fn counterexample_of<T: Float + Ordered>(verdict: Verdict<T>) -> Counterexample<T> {
  :unsafe(counterexample) = verdict else panic("it isn't unsafe")
  counterexample
}
