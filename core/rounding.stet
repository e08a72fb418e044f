// Fact 2 of the three in README.md. The proofs take it as given, since the prover knows only that
// rounding to a whole number keeps numbers in order. rounding.tests checks it.
import ./ranks { rank_of }

// Whether a rounded number has the sign that it had, even as a zero, and isn't between 0 and 1 in
// size.
pub fn is_rounded_well<T: Float + Ordered>(x: T, rounded: T) -> Bool {
  (rank_of(rounded) < 0) == (rank_of(x) < 0) and (rounded == 0.0 or not (-1.0 < rounded < 1.0))
}

pub fn rounds_well<T: Float + Ordered>(x: T) -> Bool {
  is_rounded_well(x, x.floor())
    and is_rounded_well(x, x.ceil())
    and is_rounded_well(x, x.trunc())
    and is_rounded_well(x, x.round())
    and is_rounded_well(x, x.round_half_even())
}

pub spec fn obeys_rounding<T: Float + Ordered>() -> Bool {
  opaque

  every x: T { rounds_well(x) }
}
