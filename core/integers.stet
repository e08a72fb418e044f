// Conversions between floats and Ints.
import ./pieces { promises }
import ./ranks { number_ranks, rank_of, ranks_keep_order, value_at }
import ./spans { Rank, RankSet, Span, are_apart, covers }

pub data IntRange { low: Int, high: Int }

// Bounds the floats nearest to some Ints. Each sign has its own span, since no Int becomes -0.0.
pub fn nearest_floats<T: Float + Ordered>(low: Int, high: Int) -> RankSet {
  require low <= high
  claim every n: Int {
    if low <= n <= high { covers(result.spans, rank_of(T(n))) }
  } by {
    nearest_keeps_order<T>(low, n)
    nearest_keeps_order<T>(n, high)
    if n < 0 { nearest_keeps_order<T>(n, min(high, -1)) }
    if n > 0 { nearest_keeps_order<T>(max(low, 1), n) }
  }

  claim every rank: Int {
    if promises<T>(result.spans, rank) {
      any n: Int { low <= n <= high and rank_of(T(n)) == rank }
    }
  }

  proof nearest_keeps_sign<T>(low)
  proof nearest_keeps_sign<T>(min(high, -1))
  proof nearest_keeps_sign<T>(0)
  proof nearest_keeps_sign<T>(max(low, 1))
  proof nearest_keeps_sign<T>(high)
  var spans = List<Span>()
  if low < 0 {
    proof nearest_keeps_order<T>(low, min(high, -1))
    spans.push(Span { low: rank_of(T(low)), high: rank_of(T(min(high, -1))) })
  }

  if low <= 0 <= high { spans.push(Span.at(0)) }
  if high > 0 {
    proof nearest_keeps_order<T>(max(low, 1), high)
    spans.push(Span { low: rank_of(T(max(low, 1))), high: rank_of(T(high)) })
  }

  RankSet.of(spans)
}

// The floats that truncate to an Int from `low` to `high`, if there are any.
pub fn convertible<T: Float + Ordered>(low: Int, high: Int) -> Span? {
  claim if result is some(window) { number_ranks<T>().has_all(window) }
  claim every x: Rank {
    if number_ranks<T>().has(x) {
      (result is some(window) and window.has(x)) == (low <= whole_part<T>(x) <= high)
    }
  }

  // A number that's beyond every Int is on the side that its sign says.
  numbers = number_ranks<T>()
  first = numbers.first_where(x => if truncated<T>(x) is some(n) { n >= low } else { x > 0 })
  end = numbers.first_where(x => if truncated<T>(x) is some(n) { n > high } else { x > 0 })
  prove every x: Rank {
    if numbers.has(x) { (first <= x < end) == (low <= whole_part<T>(x) <= high) }
  } by {
    if x < first {
      truncation_keeps_order<T>(x, first - 1)
    } else {
      truncation_keeps_order<T>(first, x)
    }

    if x < end { truncation_keeps_order<T>(x, end - 1) } else { truncation_keeps_order<T>(end, x) }
  }

  if first < end { Span { low: first, high: end - 1 } } else { none }
}

// Bounds the Ints that some floats truncate to. Each of the floats has to convert.
pub fn whole_parts<T: Float + Ordered>(spans: [Span]) -> List<IntRange> {
  proved require are_apart(spans)
  proved require every x: Rank {
    if covers(spans, x) { number_ranks<T>().has(x) and truncated<T>(x) is not none }
  }

  claim rise_with_gaps(result)
  claim has_whole_parts<T>(result, spans)
  claim ends_are_whole_parts<T>(result, spans)

  var ints = List<IntRange>()
  for at, span in spans {
    invariant rise_with_gaps(ints)
    invariant has_whole_parts<T>(ints, spans[..at])
    invariant ends_are_whole_parts<T>(ints, spans)
    invariant if at == 0 {
      ints.is_empty()
    } else {
      ints.size > 0 and ints[ints.size - 1].high == whole_part<T>(spans[at - 1].high)
    }

    prove covers(spans, span.low) and covers(spans, span.high)
    first = truncated<T>(span.low) else panic("each of the floats converts")
    last = truncated<T>(span.high) else panic("each of the floats converts")
    proof truncation_keeps_order<T>(span.low, span.high)
    proof if at > 0 { truncation_keeps_order<T>(spans[at - 1].high, span.low) }
    prove every x: Rank {
      if span.has(x) { first <= whole_part<T>(x) <= last }
    } by {
      truncation_keeps_order<T>(span.low, x)
      truncation_keeps_order<T>(x, span.high)
    }

    if ints.last() is some(previous) and i128(first) - previous.high <= 1 {
      ints[ints.size - 1].high = last
    } else {
      ints.push(IntRange { low: first, high: last })
    }
  }

  ints
}

fn truncated<T: Float + Ordered>(x: Rank) -> Int? { value_at<T>(x).to_int() }

// What a number truncates to, or one past the end of Int's range if it's beyond that.
pub spec fn whole_part<T: Float + Ordered>(x: Rank) -> Int {
  require number_ranks<T>().has(x)

  if truncated<T>(x) is some(n) {
    n
  } else if x > 0 {
    Int.max_value() + 1
  } else {
    Int.min_value() - 1
  }
}

// Whether ranges are in order, with none empty and no two touching.
pub spec fn rise_with_gaps(ranges: [IntRange]) -> Bool {
  every i in 0..ranges.size {
    ranges[i].low <= ranges[i].high and (i == 0 or ranges[i - 1].high + 1 < ranges[i].low)
  }
}

pub spec fn has_whole_parts<T: Float + Ordered>(ranges: [IntRange], spans: [Span]) -> Bool {
  every x: Rank {
    if covers(spans, x) and number_ranks<T>().has(x) {
      any range in ranges { range.low <= whole_part<T>(x) <= range.high }
    }
  }
}

pub spec fn ends_are_whole_parts<T: Float + Ordered>(ranges: [IntRange], spans: [Span]) -> Bool {
  every range in ranges {
    is_whole_part<T>(range.low, spans) and is_whole_part<T>(range.high, spans)
  }
}

spec fn is_whole_part<T: Float + Ordered>(n: Int, spans: [Span]) -> Bool {
  any x: Rank {
    covers(spans, x) and number_ranks<T>().has(x) and whole_part<T>(x) == n
  }
}

proof fn nearest_keeps_sign<T: Float + Ordered>(n: Int) {
  require Int.min_value() <= n <= Int.max_value()
  claim number_ranks<T>().has(rank_of(T(n))) and (rank_of(T(n)) < 0) == (n < 0)
  claim if n == 0 { rank_of(T(n)) == 0 }

  prove if n > 0 { T(n) > 0.0 }
}

proof fn nearest_keeps_order<T: Float + Ordered>(a: Int, b: Int) {
  require Int.min_value() <= a <= b <= Int.max_value()
  claim rank_of(T(a)) <= rank_of(T(b))
  claim if a == 0 { rank_of(T(a)) == 0 }

  prove T(a) <= T(b)
  prove if b < 0 { T(b) < 0.0 }
  prove if b > 0 { T(b) > 0.0 }
}

proof fn truncation_keeps_order<T: Float + Ordered>(x: Rank, y: Rank) {
  require number_ranks<T>().has(x), number_ranks<T>().has(y), x <= y
  claim whole_part<T>(x) <= whole_part<T>(y)

  spec a = value_at<T>(x)
  spec b = value_at<T>(y)
  ranks_keep_order(a, b)
  values_truncate_in_order(a, b)
}

proof fn values_truncate_in_order<T: Float + Ordered>(a: T, b: T) {
  require a <= b
  claim if a.to_int() is some(m) and b.to_int() is some(n) { m <= n }
  claim if a.to_int() is none { a < 0.0 or (a > 0.0 and b.to_int() is none) }
  claim if b.to_int() is none { b > 0.0 or (b < 0.0 and a.to_int() is none) }
}

pub proof fn whole_part_decides<T: Float + Ordered>(x: T, low: Int, high: Int) {
  require Int.min_value() <= low <= high <= Int.max_value()
  claim if x.to_int(low, high) is some(n) {
    not x.is_nan() and n == whole_part<T>(rank_of(x)) and low <= n <= high
  } else {
    x.is_nan() or not (low <= whole_part<T>(rank_of(x)) <= high)
  }
}
