// Conversions between floats and Ints.
import ./ranks { number_ranks, rank_of, value_at }
import ./spans { Rank, RankSet, Span }

// Bounds the floats nearest to some Ints. Each sign has its own span, since no Int becomes -0.0.
pub fn nearest_floats<T: Float + Ordered>(low: Int, high: Int) -> RankSet {
  require low <= high

  var spans = List<Span>()
  if low < 0 {
    spans.push(Span { low: rank_of(T(low)), high: rank_of(T(min(high, -1))) })
  }

  if low <= 0 <= high { spans.push(Span.at(0)) }
  if high > 0 {
    spans.push(Span { low: rank_of(T(max(low, 1))), high: rank_of(T(high)) })
  }

  RankSet.of(spans)
}

// The floats that truncate to an Int from `low` to `high`, if there are any.
pub fn convertible<T: Float + Ordered>(low: Int, high: Int) -> Span? {
  // A number that's beyond every Int is on the side that its sign says.
  numbers = number_ranks<T>()
  first = numbers.first_where(x => if truncated<T>(x) is some(n) { n >= low } else { x > 0 })
  end = numbers.first_where(x => if truncated<T>(x) is some(n) { n > high } else { x > 0 })
  if first < end { Span { low: first, high: end - 1 } } else { none }
}

pub fn truncated<T: Float + Ordered>(x: Rank) -> Int? { value_at<T>(x).to_int() }
