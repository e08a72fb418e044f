// Why the results at the ends of two pieces bound all their other results.
part of arithmetic

spec fn precedes<T: Float + Ordered>(a: T, b: T) -> Bool { rank_of(a) <= rank_of(b) }

proof fn sum_moves_one_way<T: Float + Ordered>(a: T, b: T, y: T) {
  require are_alike(a, b)
  claim precedes(a + y, b + y) and precedes(y + a, y + b)

  if y.is_finite() { prove a + y <= b + y and y + a <= y + b }
}

proof fn product_moves_one_way<T: Float + Ordered>(a: T, b: T, y: T) {
  require are_alike(a, b)
  claim if rank_of(y) >= 0 { precedes(a * y, b * y) } else { precedes(b * y, a * y) }

  if y.is_finite() and y > 0.0 { prove a * y <= b * y }
  if y.is_finite() and y < 0.0 { prove a * y >= b * y }
}

proof fn quotient_follows_dividend<T: Float + Ordered>(a: T, b: T, y: T) {
  require are_alike(a, b)
  claim if rank_of(y) >= 0 { precedes(a / y, b / y) } else { precedes(b / y, a / y) }

  if y.is_finite() and y > 0.0 { prove a / y <= b / y }
  if y.is_finite() and y < 0.0 { prove a / y >= b / y }
}

proof fn quotient_opposes_divisor<T: Float + Ordered>(a: T, b: T, y: T) {
  require are_alike(a, b)
  claim if rank_of(y) >= 0 { precedes(y / b, y / a) } else { precedes(y / a, y / b) }

  if y.is_finite() and y > 0.0 { prove y / a >= y / b }
  if y.is_finite() and y < 0.0 { prove y / a <= y / b }
}

proof fn choice_moves_one_way<T: Float + Ordered>(operation: BinaryOperation, a: T, b: T, y: T) {
  require operation is :min | :max | :min_ignoring_nan | :max_ignoring_nan, are_alike(a, b)
  claim precedes(on_machine(operation, a, y), on_machine(operation, b, y))
  claim precedes(on_machine(operation, y, a), on_machine(operation, y, b))

  ranks_keep_order(a, b)
  choice_follows_ranks(a, y)
  choice_follows_ranks(b, y)
}

proof fn choice_follows_ranks<T: Float + Ordered>(x: T, y: T) {
  require x.is_finite(), x != 0.0

  spec lesser = min(rank_of(x), rank_of(y))
  spec greater = max(rank_of(x), rank_of(y))

  claim rank_of(min(x, y)) == rank_of(min(y, x)) == if y.is_nan() { rank_of(y) } else { lesser }
  claim rank_of(max(x, y)) == rank_of(max(y, x)) == greater
  claim rank_of(x.min_ignoring_nan(y)) == rank_of(y.min_ignoring_nan(x)) == lesser
  claim rank_of(x.max_ignoring_nan(y))
    == rank_of(y.max_ignoring_nan(x))
    == if y.is_nan() { rank_of(x) } else { greater }

  if not y.is_nan() { ranks_keep_order(x, y) }
}

// Whichever operand x is, its result is between those for the ends of its piece.
proof fn between_ends<T: Float + Ordered>(operation: BinaryOperation, a: Span, x: Rank, y: Rank) {
  require is_piece<T>(a), a.has(x), all_ranks<T>().has(y)
  claim is_between(
    result_rank<T>(operation, a.low, y),
    result_rank<T>(operation, x, y),
    result_rank<T>(operation, a.high, y),
  )
  claim is_between(
    result_rank<T>(operation, y, a.low),
    result_rank<T>(operation, y, x),
    result_rank<T>(operation, y, a.high),
  )

  if a.low < a.high {
    spec low = value_at<T>(a.low)
    spec middle = value_at<T>(x)
    spec high = value_at<T>(a.high)
    spec other = value_at<T>(y)
    values_are_alike<T>(Span { low: a.low, high: x })
    values_are_alike<T>(Span { low: x, high: a.high })
    if operation == :add {
      sum_moves_one_way(low, middle, other)
      sum_moves_one_way(middle, high, other)
    } else if operation == :multiply {
      product_moves_one_way(low, middle, other)
      product_moves_one_way(middle, high, other)
    } else if operation == :divide {
      quotient_follows_dividend(low, middle, other)
      quotient_follows_dividend(middle, high, other)
      quotient_opposes_divisor(low, middle, other)
      quotient_opposes_divisor(middle, high, other)
    } else {
      choice_moves_one_way(operation, low, middle, other)
      choice_moves_one_way(operation, middle, high, other)
    }
  }
}

spec fn is_within_corners<T: Float + Ordered>(
  operation: BinaryOperation,
  a: Span,
  b: Span,
  x: Rank,
  y: Rank,
) -> Bool {
  low_y = result_rank<T>(operation, a.low, y)
  high_y = result_rank<T>(operation, a.high, y)
  is_between(low_y, result_rank<T>(operation, x, y), high_y)
    and is_between(
      result_rank<T>(operation, a.low, b.low),
      low_y,
      result_rank<T>(operation, a.low, b.high),
    )
    and is_between(
      result_rank<T>(operation, a.high, b.low),
      high_y,
      result_rank<T>(operation, a.high, b.high),
    )
}

proof fn within_corners<T: Float + Ordered>(
  operation: BinaryOperation,
  a: Span,
  b: Span,
  x: Rank,
  y: Rank,
) {
  require is_piece<T>(a), is_piece<T>(b), a.has(x), b.has(y)
  claim is_within_corners<T>(operation, a, b, x, y)

  between_ends<T>(operation, a, x, y)
  between_ends<T>(operation, b, y, a.low)
  between_ends<T>(operation, b, y, a.high)
}

// Which NaN an operand is makes no difference to the result's rank.
pub proof fn ranks_decide_result<T: Float + Ordered>(operation: BinaryOperation, x: T, y: T) {
  claim result_rank<T>(operation, rank_of(x), rank_of(y)) == rank_of(on_machine(operation, x, y))

  prove if x.is_nan() {
    value_at<T>(rank_of(x)).is_nan()
  } else {
    identical(value_at<T>(rank_of(x)), x)
  }

  prove if y.is_nan() {
    value_at<T>(rank_of(y)).is_nan()
  } else {
    identical(value_at<T>(rank_of(y)), y)
  }
}

pub proof fn addition_commutes<T: Float + Ordered>() {
  claim every x: Rank, y: Rank {
    if all_ranks<T>().has(x) and all_ranks<T>().has(y) {
      result_rank<T>(:add, x, y) == result_rank<T>(:add, y, x)
    }
  }
}

pub proof fn sum_grows<T: Float + Ordered>(a: Span, b: Span) {
  require is_piece<T>(a), is_piece<T>(b)
  claim result_rank<T>(:add, a.low, b.low) <= result_rank<T>(:add, a.high, b.high)

  if a.low < a.high {
    values_are_alike<T>(a)
    sum_moves_one_way(value_at<T>(a.low), value_at<T>(a.high), value_at<T>(b.low))
  }

  if b.low < b.high {
    values_are_alike<T>(b)  // The second operand grows in the same way as the first.
    sum_moves_one_way(value_at<T>(b.low), value_at<T>(b.high), value_at<T>(a.high))
  }
}

proof fn difference_grows<T: Float + Ordered>(x: Rank, y: Rank, greater_x: Rank, lesser_y: Rank) {
  require positives<T>().has(x),
    positives<T>().has(y),
    positives<T>().has(greater_x),
    positives<T>().has(lesser_y)
  require x <= greater_x, lesser_y <= y
  claim difference_rank<T>(x, y) <= difference_rank<T>(greater_x, lesser_y)

  sum_grows<T>(Span { low: x, high: greater_x }, negated(Span { low: lesser_y, high: y }))
}

proof fn equals_cancel<T: Float + Ordered>(x: Rank) {
  require positives<T>().has(x)
  claim difference_rank<T>(x, x) == 0

  spec a = value_at<T>(x)
  rank_tells_kind(a)
  ranks_keep_order(-a, value_at<T>(negated_rank(x)))
  prove rank_of(a + -a) == 0
}

proof fn negations_match<T: Float + Ordered>(x: Rank) {
  require positives<T>().has(x)
  claim value_at<T>(x) > 0.0 and value_at<T>(x).is_finite()
  claim identical(value_at<T>(negated_rank(x)), -value_at<T>(x))
}

// Two different floats are at least as far apart as any lesser pair of neighbours.
proof fn differ_by_a_step<T: Float + Ordered>(x: Rank, y: Rank, at: Rank) {
  require positives<T>().has(x), positives<T>().has(y), x != y, 2 <= at <= min(x, y)
  require ranks_obey_spacing<T>(x, negated_rank(y))
  claim if x > y {
    difference_rank<T>(at, at - 1) <= difference_rank<T>(x, y)
  } else {
    difference_rank<T>(x, y) <= difference_rank<T>(at - 1, at)
  }

  spec a = value_at<T>(x)
  spec b = value_at<T>(y)
  spec above = value_at<T>(at)
  spec below = value_at<T>(at - 1)
  negations_match<T>(x)
  negations_match<T>(y)
  negations_match<T>(at)
  negations_match<T>(at - 1)
  ranks_keep_order(a, b)
  ranks_keep_order(above, a)
  ranks_keep_order(above, b)
  ranks_keep_order(below, above)
  values_differ_by_a_step(a, b, above, below)
  ranks_keep_order(a + -b, above + -below)
  ranks_keep_order(a + -b, below + -above)
}

proof fn values_differ_by_a_step<T: Float + Ordered>(a: T, b: T, above: T, below: T) {
  require a.is_finite(), b.is_finite(), a != b, 0.0 < below < above <= a, above <= b
  require identical(below, value_at<T>(rank_of(above) - 1)), obeys_spacing(a, -b)
  claim 0.0 < above + -below and below + -above < 0.0
  claim if a > b { above + -below <= a + -b }
  claim if a < b { a + -b <= below + -above }

  prove 0.0 < above + -below <= above and -above <= below + -above < 0.0
  prove if a > b { a + -b > 0.0 } else { a + -b < 0.0 }

  unfold obeys_spacing(a, -b)
  prove a.abs() == a and (-b).abs() == b
  prove (a + -b).abs() == if a > b { a + -b } else { -(a + -b) }
  if cancels(a, -b) {
    prove is_whole_steps(a + -b, above)
    prove if a > b { above - below <= a + -b } else { a + -b <= below - above }
    prove above - below == above + -below and below - above == below + -above
  } else {
    prove (a + -b).abs() >= above
  }
}

proof fn bounds_positive_differences<T: Float + Ordered>(a: Span, b: Span) {
  require positives<T>().has_all(a), positives<T>().has_all(b), a.high > b.low

  spec near = closest_pair(a, b)

  claim every x: Rank, y: Rank {
    if a.has(x) and b.has(y) and x > y and ranks_obey_spacing<T>(x, negated_rank(y)) {
      difference_rank<T>(near.0, near.1)
        <= difference_rank<T>(x, y)
        <= difference_rank<T>(a.high, b.low)
    }
  } by {
    difference_grows<T>(x, y, a.high, b.low)
    if near.1 >= y {
      difference_grows<T>(near.0, near.1, x, y)
    } else {
      differ_by_a_step<T>(x, y, near.0)
    }
  }
}

proof fn bounds_negative_differences<T: Float + Ordered>(a: Span, b: Span) {
  require positives<T>().has_all(a), positives<T>().has_all(b), a.low < b.high

  spec near = closest_pair(b, a)

  claim every x: Rank, y: Rank {
    if a.has(x) and b.has(y) and x < y and ranks_obey_spacing<T>(x, negated_rank(y)) {
      difference_rank<T>(a.low, b.high)
        <= difference_rank<T>(x, y)
        <= difference_rank<T>(near.1, near.0)
    }
  } by {
    difference_grows<T>(a.low, b.high, x, y)
    if near.1 >= x {
      difference_grows<T>(x, y, near.1, near.0)
    } else {
      differ_by_a_step<T>(x, y, near.0)
    }
  }
}
