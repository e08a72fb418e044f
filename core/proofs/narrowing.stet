// Why no operand of a solution is dropped for being too coarse, and why the ends of what's kept
// are solutions.
part of narrowing

proof fn solutions_are_fine<T: Float + Ordered>(x: Rank, y: Rank, target: Span, at: Rank) {
  require positives<T>().has(x), positives<T>().has_all(target), 0 < at <= x
  require cancels_to<T>(x, y, target)
  claim not is_too_coarse<T>(at, target)

  if solves<T>(all_ranks<T>(), all_ranks<T>(), target, negated_rank(x), y) {
    operand_is_fine<T>(negated_rank(x), y, target, at)
  } else {
    operand_is_fine<T>(x, y, target, at)
  }
}

proof fn operand_is_fine<T: Float + Ordered>(x: Rank, y: Rank, target: Span, at: Rank) {
  require all_ranks<T>().has(x), all_ranks<T>().has(y), ranks_obey_spacing<T>(x, y)
  require positives<T>().has_all(target), positives<T>().has(at)
  require if x > 0 {
    positives<T>().has(x) and at <= x and negated(target).has(result_rank<T>(:add, x, y))
  } else {
    negatives<T>().has(x) and at <= negated_rank(x) and target.has(result_rank<T>(:add, x, y))
  }

  claim not is_too_coarse<T>(at, target)

  if at > target.high {
    spec a = value_at<T>(x)
    spec b = value_at<T>(y)
    spec above = value_at<T>(at)
    spec below = value_at<T>(at - 1)
    spec low = value_at<T>(target.low)
    spec high = value_at<T>(target.high)
    rank_tells_kind(a)
    rank_tells_kind(a + b)
    rank_tells_kind(above)
    rank_tells_kind(below)
    rank_tells_kind(high)
    prove target.has(rank_of((a + b).abs()))
    ranks_keep_order(low, (a + b).abs())
    ranks_keep_order((a + b).abs(), high)
    ranks_keep_order(high, above)
    ranks_keep_order(below, above)
    ranks_keep_order(above, a.abs())
    prove low <= (a + b).abs() <= high < above <= a.abs()
    lesser_operand_has_other_sign(a, b)
    prove cancels(a, b)
    prove is_whole_steps(a + b, above)
    multiples_keep_order((a + b).abs(), high, above - below)
  }
}

proof fn lesser_operand_has_other_sign<T: Float + Ordered>(a: T, b: T) {
  require a.is_finite(), (a > 0.0 and a + b < 0.0) or (a < 0.0 and a + b > 0.0)
  claim a.abs() <= b.abs()
}

proof fn multiples_keep_order<T: Float + Ordered>(a: T, b: T, step: T) {
  require 0.0 < a <= b, b.is_finite(), step > 0.0, step.is_finite()
  claim (a / step).floor() * step <= (b / step).floor() * step
}

proof fn ends_meet_is_tight<T: Float + Ordered>(
  xs: Span,
  ys: Span,
  a: Span,
  b: Span,
  target: Span,
  sums: [Span],
) {
  require a.has_all(xs), b.has_all(ys), ends_meet<T>(xs, ys, target), is_subset([target], sums)
  claim is_tight<T>(xs, b, sums) and is_tight<T>(ys, a, sums)

  // The low end of each span is the partner of the other's high end.
  addition_commutes<T>()
}

proof fn promises_have_partners<T: Float + Ordered>(
  kept: [Span],
  piece: Span,
  others: [Span],
  sums: [Span],
) {
  require is_subset([piece], others), every span in kept { is_tight<T>(span, piece, sums) }
  claim ends_have_partners<T>(kept, others, sums)
}
