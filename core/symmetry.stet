// What the proof of a check takes as given about a difference that's taken both ways round, since
// the prover doesn't know that both signs round alike. symmetry.tests checks it.

// Whether y - x is the negation of x - y. If they're zeros, they may have the same sign.
pub fn obeys_symmetry<T: Float + Ordered>(x: T, y: T) -> Bool {
  y - x == -(x - y) or ((x - y).is_nan() and (y - x).is_nan())
}
