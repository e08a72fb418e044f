// Why the ends and the special values of a result really come from members of the operands.
part of arithmetic

spec fn share_sign<T: Float + Ordered>(a: T, b: T) -> Bool {
  have_same_sign<T>(rank_of(a), rank_of(b))
}

proof fn sums_share_sign<T: Float + Ordered>(a: T, b: T, y: T) {
  require are_alike(a, b), not can_cancel<T>(:add, rank_of(a), rank_of(y))
  claim share_sign(a + y, b + y) and share_sign(y + a, y + b)

  rank_tells_kind(a)
  rank_tells_kind(y)
}

proof fn products_share_sign<T: Float + Ordered>(a: T, b: T, y: T) {
  require are_alike(a, b)
  claim share_sign(a * y, b * y) and share_sign(y * a, y * b)
}

proof fn quotients_share_sign<T: Float + Ordered>(a: T, b: T, y: T) {
  require are_alike(a, b)
  claim share_sign(a / y, b / y)
  claim share_sign(y / a, y / b)
}

// Whichever operand a piece is, the results for its ends have the same sign.
proof fn signs_agree<T: Float + Ordered>(operation: BinaryOperation, a: Span, y: Rank) {
  require is_piece<T>(a), all_ranks<T>().has(y), not can_cancel<T>(operation, a.low, y)
  claim have_same_sign<T>(result_rank<T>(operation, a.low, y), result_rank<T>(operation, a.high, y))
  claim have_same_sign<T>(result_rank<T>(operation, y, a.low), result_rank<T>(operation, y, a.high))

  if a.low < a.high {
    spec low = value_at<T>(a.low)
    spec high = value_at<T>(a.high)
    spec other = value_at<T>(y)
    values_are_alike<T>(a)
    if operation == :add {
      sums_share_sign(low, high, other)
    } else if operation == :multiply {
      products_share_sign(low, high, other)
    } else if operation == :divide {
      quotients_share_sign(low, high, other)
    } else {
      choice_follows_ranks(low, other)
      choice_follows_ranks(high, other)
    }
  }
}

proof fn difference_is_result<T: Float + Ordered>(a: Span, b: Span, x: Rank, y: Rank) {
  require positives<T>().has_all(a), positives<T>().has_all(b), a.has(x), b.has(y)
  claim gives<T>(:add, a, negated(b), difference_rank<T>(x, y))
  claim (difference_rank<T>(x, y) < 0) == (x < y) and difference_rank<T>(x, y) != nan_rank<T>()
  claim if x == y { difference_rank<T>(x, y) == 0 }

  spec first = value_at<T>(x)
  spec second = value_at<T>(y)
  negations_match<T>(x)
  negations_match<T>(y)
  ranks_keep_order(first, second)
  if x == y {
    equals_cancel<T>(x)
  } else {
    prove if x < y { first + -second < 0.0 } else { first + -second > 0.0 }
  }
}

proof fn promises_are_results<T: Float + Ordered>(
  operation: BinaryOperation,
  row: Span,
  column: Span,
  a: [Span],
  b: [Span],
  results: [Span],
) {
  require is_subset([row], a), is_subset([column], b)
  require every span in results { is_tight<T>(operation, row, column, span) }
  claim every rank: Int {
    if promises<T>(results, rank) { is_result<T>(operation, a, b, rank) }
  }
}
