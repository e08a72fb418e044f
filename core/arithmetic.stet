// Operations on two sets, worked out for each pair of pieces.
import ./pieces { negated, negatives, pieces_of, positives }
import ./ranks { all_ranks, rank_of, value_at }
import ./spans { Gatherer, Rank, RankSet, Span, covers }

// To subtract, add the negation. IEEE 754 defines x - y as x + -y.
pub type Operation = add | multiply | divide | min | max | min_ignoring_nan | max_ignoring_nan

pub fn on_machine<T: Float + Ordered>(operation: Operation, x: T, y: T) -> T {
  match operation {
    :add => x + y
    :multiply => x * y
    :divide => x / y
    :min => min(x, y)
    :max => max(x, y)
    :min_ignoring_nan => x.min_ignoring_nan(y)
    :max_ignoring_nan => x.max_ignoring_nan(y)
  }
}

pub fn result_rank<T: Float + Ordered>(operation: Operation, x: Rank, y: Rank) -> Rank {
  rank_of(on_machine(operation, value_at<T>(x), value_at<T>(y)))
}

// Bounds what an operation gives for a member of each set.
pub fn combined<T: Float + Ordered>(operation: Operation, a: RankSet, b: RankSet) -> RankSet {
  claim every rank: Int {
    if covers(result.spans, rank) { all_ranks<T>().has(rank) }
  }

  columns = pieces_of<T>(b)
  var found = Gatherer.new()
  for row in pieces_of<T>(a) {
    for column in columns { found.add_all(results_of<T>(operation, row, column)) }
  }

  found.finish()
}

// Bounds what an operation gives for a member of each piece.
pub fn results_of<T: Float + Ordered>(operation: Operation, a: Span, b: Span) -> List<Span> {
  claim every span in result {
    all_ranks<T>().has(span.low) and all_ranks<T>().has(span.high)
  }

  if operation == :add and positives<T>().has(a.low) and negatives<T>().has(b.low) {
    differences<T>(a, negated(b))
  } else if operation == :add and negatives<T>().has(a.low) and positives<T>().has(b.low) {
    differences<T>(b, negated(a))
  } else {
    [corner_bounds<T>(operation, a, b)]
  }
}

fn corner_bounds<T: Float + Ordered>(operation: Operation, a: Span, b: Span) -> Span {
  low_low = result_rank<T>(operation, a.low, b.low)
  low_high = result_rank<T>(operation, a.low, b.high)
  high_low = result_rank<T>(operation, a.high, b.low)
  high_high = result_rank<T>(operation, a.high, b.high)
  Span {
    low: min(min(low_low, low_high), min(high_low, high_high)),
    high: max(max(low_low, low_high), max(high_low, high_high)),
  }
}

// Bounds x - y for two pieces of positive numbers. The corners alone would take in -0.0, and tiny
// numbers that no two floats of this size differ by, so dividing by the result would seem to
// overflow. So each sign is bounded by itself.
fn differences<T: Float + Ordered>(a: Span, b: Span) -> List<Span> {
  var found = List<Span>()
  if b.high > a.low { found.push(negated(positive_differences<T>(b, a))) }
  if a.low <= b.high and b.low <= a.high { found.push(Span.at(0)) }
  if a.high > b.low { found.push(positive_differences<T>(a, b)) }
  found
}

// Bounds x - y where x > y.
fn positive_differences<T: Float + Ordered>(a: Span, b: Span) -> Span {
  require a.high > b.low

  // Floats only get further apart as they grow, so the closest pair is the lowest one.
  x = max(a.low, b.low + 1)
  y = min(b.high, x - 1)
  Span { low: difference_rank<T>(x, y), high: difference_rank<T>(a.high, b.low) }
}

fn difference_rank<T: Float + Ordered>(x: Rank, y: Rank) -> Rank {
  rank_of(value_at<T>(x) - value_at<T>(y))
}
