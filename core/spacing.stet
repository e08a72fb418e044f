// Fact 1 of the three in README.md. The proofs take it as given, since the prover knows how floats
// are ordered but not how they're spaced. spacing.tests checks it.
//
// Each float is a whole number of steps, where a step is the gap below it or below any smaller
// positive float. So when two floats cancel, what's left is a whole number of those steps too.
//
// Nothing here may call the arithmetic or the narrowing. A slip there could then make the fact
// false, and the claims that assume it would still be proved, but would say nothing.
import ./ranks { all_ranks, rank_of, value_at }
import ./spans { Rank }

// Whether a sum is smaller than both of its operands, without being a zero.
pub fn cancels<T: Float + Ordered>(x: T, y: T) -> Bool {
  0.0 < (x + y).abs() < x.abs() and (x + y).abs() < y.abs()
}

// Whether a sum is one or more whole steps from zero, where a step is the gap below `at`.
pub fn is_whole_steps<T: Float + Ordered>(sum: T, at: T) -> Bool {
  require at > 0.0

  below = value_at<T>(rank_of(at) - 1)
  step = at - below

  // The quotient can overflow, which is why the last test isn't for equality.
  (if sum > 0.0 { sum >= step } else { sum <= below - at })
    and (sum.abs() / step).floor() * step >= sum.abs()
}

// The fact, for one pair of operands. It asks nothing of a pair that doesn't cancel.
pub spec fn obeys_spacing<T: Float + Ordered>(x: T, y: T) -> Bool {
  opaque

  not cancels(x, y) or every at: T {
    if 0.0 < at <= x.abs() and at <= y.abs() { is_whole_steps(x + y, at) }
  }
}

pub spec fn ranks_obey_spacing<T: Float + Ordered>(x: Rank, y: Rank) -> Bool {
  opaque

  all_ranks<T>().has(x) and all_ranks<T>().has(y) and obeys_spacing(value_at<T>(x), value_at<T>(y))
}

pub proof fn special_sums_obey_spacing<T: Float + Ordered>(x: T, y: T) {
  claim if x + y == 0.0 or not (x + y).is_finite() { obeys_spacing(x, y) }
}

pub proof fn ranks_decide_spacing<T: Float + Ordered>(x: T, y: T) {
  claim if obeys_spacing(x, y) { ranks_obey_spacing<T>(rank_of(x), rank_of(y)) }

  if not x.is_nan() and not y.is_nan() {
    prove identical(value_at<T>(rank_of(x)), x) and identical(value_at<T>(rank_of(y)), y)
  }
}

pub proof fn spacing_commutes<T: Float + Ordered>() {
  claim every x: Rank, y: Rank {
    if ranks_obey_spacing<T>(x, y) { ranks_obey_spacing<T>(y, x) }
  } by {
    unfold ranks_obey_spacing<T>(x, y)
    unfold ranks_obey_spacing<T>(y, x)
  }
}
