// Operations on two sets, worked out for each pair of pieces.
part proofs/arithmetic, proofs/tightness

import ./pieces {
  are_alike, have_same_sign, is_between, is_piece, negated, negatives, pieces_of, positives,
  promises, values_are_alike,
}
import ./ranks {
  all_ranks, nan_rank, negated_rank, number_ranks, rank_of, rank_tells_kind, ranks_keep_order,
  value_at,
}
import ./spacing {
  cancels, is_whole_steps, obeys_spacing, ranks_decide_spacing, ranks_obey_spacing,
  spacing_commutes,
}
import ./spans { Gatherer, Rank, RankSet, Span, covers, is_subset }

// To subtract, add the negation. IEEE 754 defines x - y as x + -y.
pub type BinaryOperation = add | multiply | divide | min | max | min_ignoring_nan | max_ignoring_nan

pub fn on_machine<T: Float + Ordered>(operation: BinaryOperation, x: T, y: T) -> T {
  match operation {
    :add => x + y
    :multiply => x * y
    :divide => x / y
    :min => min(x, y)
    :max => max(x, y)
    :min_ignoring_nan => x.min_ignoring_nan(y)
    :max_ignoring_nan => x.max_ignoring_nan(y)
  }
}

pub fn result_rank<T: Float + Ordered>(operation: BinaryOperation, x: Rank, y: Rank) -> Rank {
  require all_ranks<T>().has(x) and all_ranks<T>().has(y)
  claim all_ranks<T>().has(result)

  rank_of(on_machine(operation, value_at<T>(x), value_at<T>(y)))
}

// Bounds what an operation gives for a member of each set.
pub fn combined<T: Float + Ordered>(operation: BinaryOperation, a: RankSet, b: RankSet) -> RankSet {
  claim every x: T, y: T {
    if (operation != :add or obeys_spacing(x, y))
        and covers(a.spans, rank_of(x))
        and covers(b.spans, rank_of(y)) {
      covers(result.spans, rank_of(on_machine(operation, x, y)))
    }
  }

  claim every rank: Int {
    if covers(result.spans, rank) { all_ranks<T>().has(rank) }
  }

  claim every rank: Int {
    if promises<T>(result.spans, rank) { is_result<T>(operation, a.spans, b.spans, rank) }
  }

  (rows, columns) = (pieces_of<T>(a), pieces_of<T>(b))
  var found = Gatherer.new()
  for i, row in rows {
    invariant every rank: Int {
      if promises<T>(found.spans, rank) { is_result<T>(operation, a.spans, b.spans, rank) }
    }

    invariant has_all_results<T>(operation, rows[..i], columns, found.spans)

    for j, column in columns {
      invariant has_all_results<T>(operation, rows[..i], columns, found.spans)
      invariant has_all_results<T>(operation, [row], columns[..j], found.spans)

      results = results_of<T>(operation, row, column)
      proof promises_are_results<T>(operation, row, column, a.spans, b.spans, results)
      found.add_all(results)
    }
  }

  prove every x: T, y: T {
    result_rank<T>(operation, rank_of(x), rank_of(y)) == rank_of(on_machine(operation, x, y))
  } by {
    ranks_decide_result(operation, x, y)
  }

  prove every x: T, y: T {
    if obeys_spacing(x, y) { ranks_obey_spacing<T>(rank_of(x), rank_of(y)) }
  } by {
    ranks_decide_spacing(x, y)
  }

  found.finish()
}

// Bounds what an operation gives for a member of each piece.
pub fn results_of<T: Float + Ordered>(operation: BinaryOperation, a: Span, b: Span) -> List<Span> {
  proved require is_piece<T>(a) and is_piece<T>(b)
  claim has_results<T>(operation, a, b, result)
  claim every span in result { is_tight<T>(operation, a, b, span) }
  claim every span in result {
    all_ranks<T>().has(span.low) and all_ranks<T>().has(span.high)
  }

  if operation == :add and positives<T>().has(a.low) and negatives<T>().has(b.low) {
    differences<T>(a, negated(b))
  } else if operation == :add and negatives<T>().has(a.low) and positives<T>().has(b.low) {
    proof spacing_commutes<T>()
    proof addition_commutes<T>()
    differences<T>(b, negated(a))
  } else {
    [corner_bounds<T>(operation, a, b)]
  }
}

fn corner_bounds<T: Float + Ordered>(operation: BinaryOperation, a: Span, b: Span) -> Span {
  proved require is_piece<T>(a) and is_piece<T>(b)
  proved require not can_cancel<T>(operation, a.low, b.low)
  claim all_ranks<T>().has_all(result)
  claim is_tight<T>(operation, a, b, result)
  claim every x: Rank, y: Rank {
    if a.has(x) and b.has(y) { result.has(result_rank<T>(operation, x, y)) }
  }

  prove every x: Rank, y: Rank {
    if a.has(x) and b.has(y) { is_within_corners<T>(operation, a, b, x, y) }
  } by {
    within_corners<T>(operation, a, b, x, y)
  }

  proof signs_agree<T>(operation, a, b.low)
  proof signs_agree<T>(operation, b, a.low)
  proof signs_agree<T>(operation, b, a.high)
  low_low = result_rank<T>(operation, a.low, b.low)
  low_high = result_rank<T>(operation, a.low, b.high)
  high_low = result_rank<T>(operation, a.high, b.low)
  high_high = result_rank<T>(operation, a.high, b.high)
  Span {
    low: min(min(low_low, low_high), min(high_low, high_high)),
    high: max(max(low_low, low_high), max(high_low, high_high)),
  }
}

// Bounds x - y for two pieces of positive numbers. The corners alone would take in -0.0, and tiny
// numbers that no two floats of this size differ by, so dividing by the result would seem to
// overflow. So each sign is bounded by itself.
fn differences<T: Float + Ordered>(a: Span, b: Span) -> List<Span> {
  proved require positives<T>().has_all(a) and positives<T>().has_all(b)
  claim every span in result { all_ranks<T>().has_all(span) }
  claim has_results<T>(:add, a, negated(b), result)
  claim every span in result { is_tight<T>(:add, a, negated(b), span) }

  var found = List<Span>()
  if a.low < b.high {
    (y, x) = closest_pair(b, a)
    proof bounds_negative_differences<T>(a, b)
    proof difference_grows<T>(a.low, b.high, x, y)  // So the span's ends are in order.
    proof difference_is_result<T>(a, b, x, y)
    found.push(Span { low: difference_rank<T>(a.low, b.high), high: difference_rank<T>(x, y) })
  }

  if a.low <= b.high and b.low <= a.high {
    proof difference_is_result<T>(a, b, max(a.low, b.low), max(a.low, b.low))
    found.push(Span.at(0))
  }

  if a.high > b.low {
    (x, y) = closest_pair(a, b)
    proof bounds_positive_differences<T>(a, b)
    proof difference_grows<T>(x, y, a.high, b.low)  // So the span's ends are in order.
    proof difference_is_result<T>(a, b, x, y)
    proof difference_is_result<T>(a, b, a.high, b.low)
    found.push(Span { low: difference_rank<T>(x, y), high: difference_rank<T>(a.high, b.low) })
  }

  prove every x: Rank, y: Rank {
    if ranks_obey_spacing<T>(x, y) and a.has(x) and negated(b).has(y) {
      covers(found, result_rank<T>(:add, x, y))
    }
  } by {
    equals_cancel<T>(x)
  }

  found
}

// The x in `a` and the lesser y in `b` whose values are closest. Positive floats only get further
// apart as they grow, so if the spans overlap, that's the lowest pair of neighbours.
fn closest_pair(a: Span, b: Span) -> (Rank, Rank) {
  require a.high > b.low

  x = max(a.low, b.low + 1)
  (x, min(b.high, x - 1))
}

fn difference_rank<T: Float + Ordered>(x: Rank, y: Rank) -> Rank {
  proved require number_ranks<T>().has(x) and number_ranks<T>().has(y)

  result_rank<T>(:add, x, negated_rank(y))
}

pub spec fn has_results<T: Float + Ordered>(
  operation: BinaryOperation,
  a: Span,
  b: Span,
  found: [Span],
) -> Bool {
  every x: Rank, y: Rank {
    if a.has(x)
        and b.has(y)
        and all_ranks<T>().has(x)
        and all_ranks<T>().has(y)
        and (operation != :add or ranks_obey_spacing<T>(x, y)) {
      covers(found, result_rank<T>(operation, x, y))
    }
  }
}

spec fn has_all_results<T: Float + Ordered>(
  operation: BinaryOperation,
  rows: [Span],
  columns: [Span],
  found: [Span],
) -> Bool {
  every a in rows {
    every b in columns { has_results<T>(operation, a, b, found) }
  }
}

pub spec fn is_result<T: Float + Ordered>(
  operation: BinaryOperation,
  a: [Span],
  b: [Span],
  rank: Int,
) -> Bool {
  any x: Rank, y: Rank {
    covers(a, x)
      and covers(b, y)
      and all_ranks<T>().has(x)
      and all_ranks<T>().has(y)
      and result_rank<T>(operation, x, y) == rank
  }
}

// Whether both ends of a span are results for two pieces, with no special value between them.
pub spec fn is_tight<T: Float + Ordered>(
  operation: BinaryOperation,
  a: Span,
  b: Span,
  span: Span,
) -> Bool {
  gives<T>(operation, a, b, span.low)
    and gives<T>(operation, a, b, span.high)
    and have_same_sign<T>(span.low, span.high)
}

spec fn gives<T: Float + Ordered>(operation: BinaryOperation, a: Span, b: Span, rank: Int) -> Bool {
  any x: Rank, y: Rank {
    a.has(x)
      and b.has(y)
      and all_ranks<T>().has(x)
      and all_ranks<T>().has(y)
      and result_rank<T>(operation, x, y) == rank
  }
}

spec fn can_cancel<T: Float + Ordered>(operation: BinaryOperation, x: Int, y: Int) -> Bool {
  operation == :add
    and ((positives<T>().has(x) and negatives<T>().has(y))
      or (negatives<T>().has(x) and positives<T>().has(y)))
}
