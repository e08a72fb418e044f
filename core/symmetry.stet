// Fact 3 of the three in README.md. The proof of a check takes it as given, since the prover
// doesn't know that both signs of a difference round alike. symmetry.tests checks it.

// Whether y - x is the negation of x - y. If they're zeros, they may have the same sign.
pub fn obeys_symmetry<T: Float + Ordered>(x: T, y: T) -> Bool {
  y - x == -(x - y) or ((x - y).is_nan() and (y - x).is_nan())
}
