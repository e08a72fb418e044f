// Finds the values that can compare in a given way with a member of a set.
import ./ranks { all_ranks, nan_rank, number_ranks, rank_of }
import ./spans { Rank, RankSet, Span, covers }

// Comparing two floats has just one of these outcomes. It's unordered if either is NaN.
pub type Outcome = below | same | above | unordered

// Returns each x that has this outcome when it's compared with some member of `others`.
pub fn values_that_are<T: Float + Ordered>(outcome: Outcome, others: RankSet) -> List<Span> {
  proved require every y: Int {
    if covers(others.spans, y) { all_ranks<T>().has(y) }
  }

  claim every x: Rank {
    if all_ranks<T>().has(x) { covers(result, x) == can_be<T>(outcome, x, others.spans) }
  }

  numbers = number_ranks<T>()
  equals = others.within(numbers).map(span => with_both_zeros(span))
  match outcome {
    :same => equals
    :below => if equals.last() is some(top) and top.high > numbers.low {
      [Span { low: numbers.low, high: with_both_zeros(Span.at(top.high)).low - 1 }]
    } else {
      []
    }
    :above => if equals.first() is some(bottom) and bottom.low < numbers.high {
      [Span { low: with_both_zeros(Span.at(bottom.low)).high + 1, high: numbers.high }]
    } else {
      []
    }
    :unordered => if others.has(nan_rank<T>()) {
      [all_ranks<T>()]
    } else if others.spans.is_empty() {
      []
    } else {
      [Span.at(nan_rank<T>())]
    }
  }
}

// The zeros have different ranks, but they compare as equal.
fn with_both_zeros(span: Span) -> Span {
  Span {
    low: if span.low == 0 { -1 } else { span.low },
    high: if span.high == -1 { 0 } else { span.high },
  }
}

pub spec fn can_be<T: Float + Ordered>(outcome: Outcome, x: Int, others: [Span]) -> Bool {
  any y: Rank { covers(others, y) and outcome_of<T>(x, y) == outcome }
}

pub spec fn outcome_of<T: Float + Ordered>(x: Int, y: Int) -> Outcome {
  if x == nan_rank<T>() or y == nan_rank<T>() {
    :unordered
  } else if x == y or (-1 <= x <= 0 and -1 <= y <= 0) {
    :same
  } else if x < y {
    :below
  } else {
    :above
  }
}

pub proof fn ranks_compare<T: Float + Ordered>(x: T, y: T) {
  spec outcome = outcome_of<T>(rank_of(x), rank_of(y))

  claim (outcome == :below) == (x < y)
  claim (outcome == :same) == (x == y)
  claim (outcome == :above) == (x > y)
  claim (outcome == :unordered) == (x.is_nan() or y.is_nan())
}
