// Narrows the operands of a required sum.
//
// Subtracting one operand from the sum would lose solutions, since 1e16 + x is 1e16 for many an x
// besides 0. So this searches for the bounds with the machine's own addition.
part proofs/narrowing

import ./arithmetic { addition_commutes, ranks_decide_result, result_rank, results_of, sum_grows }
import ./pieces { is_piece, negated, negatives, pieces_of, positives, promises }
import ./ranks { all_ranks, negated_rank, rank_of, rank_tells_kind, ranks_keep_order, value_at }
import ./spacing {
  cancels, is_whole_steps, obeys_spacing, ranks_decide_spacing, ranks_obey_spacing,
  spacing_commutes,
}
import ./spans { Gatherer, Rank, RankSet, Span, covers, is_subset }

pub fn narrowed<T: Float + Ordered>(a: RankSet, b: RankSet, sums: RankSet) -> (RankSet, RankSet) {
  claim every x: T, y: T {
    if obeys_spacing(x, y)
        and covers(a.spans, rank_of(x))
        and covers(b.spans, rank_of(y))
        and covers(sums.spans, rank_of(x + y)) {
      covers(result.0.spans, rank_of(x)) and covers(result.1.spans, rank_of(y))
    }
  }

  claim is_subset(result.0.spans, a.spans) and is_subset(result.1.spans, b.spans)

  claim ends_have_partners<T>(result.0.spans, b.spans, sums.spans)
  claim ends_have_partners<T>(result.1.spans, a.spans, sums.spans)

  (rows, columns) = (pieces_of<T>(a), pieces_of<T>(b))
  var left = Gatherer.new(), right = Gatherer.new()
  for i, row in rows {
    for j, column in columns {
      invariant keeps_all<T>(rows[..i], columns, sums.spans, left.spans, right.spans)
      invariant keeps_all<T>([row], columns[..j], sums.spans, left.spans, right.spans)
      invariant is_subset(left.spans, a.spans) and is_subset(right.spans, b.spans)
      invariant ends_have_partners<T>(left.spans, b.spans, sums.spans)
      invariant ends_have_partners<T>(right.spans, a.spans, sums.spans)

      (xs, ys) = solutions<T>(row, column, sums)
      proof promises_have_partners<T>(xs, column, b.spans, sums.spans)
      proof promises_have_partners<T>(ys, row, a.spans, sums.spans)
      left.add_all(xs)
      right.add_all(ys)
    }
  }

  prove every x: Rank, y: Rank {
    if ranks_obey_spacing<T>(x, y)
        and covers(rows, x)
        and covers(columns, y)
        and covers(sums.spans, result_rank<T>(:add, x, y)) {
      covers(left.spans, x) and covers(right.spans, y)
    }
  }

  prove every x: T, y: T {
    if obeys_spacing(x, y)
        and covers(a.spans, rank_of(x))
        and covers(b.spans, rank_of(y))
        and covers(sums.spans, rank_of(x + y)) {
      covers(left.spans, rank_of(x)) and covers(right.spans, rank_of(y))
    }
  } by {
    ranks_decide_result(:add, x, y)
    ranks_decide_spacing(x, y)
  }

  (left.finish(), right.finish())
}

// Bounds the members of two pieces that add up to one of the sums.
fn solutions<T: Float + Ordered>(a: Span, b: Span, sums: RankSet) -> (List<Span>, List<Span>) {
  proved require is_piece<T>(a) and is_piece<T>(b)
  claim every span in result.0 { a.has_all(span) }
  claim every span in result.1 { b.has_all(span) }
  claim keeps<T>(a, b, sums.spans, result.0, result.1)
  claim every span in result.0 { is_tight<T>(span, b, sums.spans) }
  claim every span in result.1 { is_tight<T>(span, a, sums.spans) }

  var left = List<Span>(), right = List<Span>()
  targets = reachable<T>(a, b, sums)
  for at, target in targets {
    invariant keeps<T>(a, b, targets[..at], left, right)

    (xs, ys) = narrowed_pieces<T>(a, b, target) else continue
    proof ends_meet_is_tight<T>(xs, ys, a, b, target, sums.spans)
    left.push(xs)
    right.push(ys)
  }

  (left, right)
}

// The required sums that two pieces might give. Leaving out the others isn't only a saving: the
// search for -0.0 among numbers that cancel would rule them out one at a time.
fn reachable<T: Float + Ordered>(a: Span, b: Span, sums: RankSet) -> List<Span> {
  proved require is_piece<T>(a) and is_piece<T>(b)
  claim every x: Rank, y: Rank {
    if ranks_obey_spacing<T>(x, y)
        and a.has(x)
        and b.has(y)
        and covers(sums.spans, result_rank<T>(:add, x, y)) {
      covers(result, result_rank<T>(:add, x, y))
    }
  }

  claim is_subset(result, sums.spans)

  results_of<T>(:add, a, b).flat_map(span => sums.within(span))
}

// Trims each piece against the other until neither changes. Then the low end of each and the high
// end of the other add up to a member of the target.
fn narrowed_pieces<T: Float + Ordered>(a: Span, b: Span, target: Span) -> (Span, Span)? {
  proved require is_piece<T>(a) and is_piece<T>(b)
  claim every x: Rank, y: Rank {
    if solves<T>(a, b, target, x, y) { result is some((xs, ys)) and xs.has(x) and ys.has(y) }
  }

  claim if result is some((xs, ys)) {
    a.has_all(xs) and b.has_all(ys) and ends_meet<T>(xs, ys, target)
  }

  proof addition_commutes<T>()
  proof spacing_commutes<T>()
  var xs = try fine_enough<T>(a, target), ys = try fine_enough<T>(b, target)
  loop {
    decreases ys.high - ys.low
    invariant a.has_all(xs) and b.has_all(ys)
    invariant every x: Rank, y: Rank {
      if solves<T>(a, b, target, x, y) { xs.has(x) and ys.has(y) }
    }

    xs = try trimmed<T>(xs, ys, target)
    rest = try trimmed<T>(ys, xs, target)
    if rest == ys { return (xs, ys) }
    ys = rest
  }
}

// Removes each x that falls short of the target with the greatest y, or passes it with the least.
fn trimmed<T: Float + Ordered>(xs: Span, ys: Span, target: Span) -> Span? {
  proved require is_piece<T>(xs) and is_piece<T>(ys)
  claim if result is some(kept) {
    xs.has_all(kept)
      and result_rank<T>(:add, kept.low, ys.high) >= target.low
      and result_rank<T>(:add, kept.high, ys.low) <= target.high
  }

  claim every x: Rank, y: Rank {
    if solves<T>(xs, ys, target, x, y) { result is some(kept) and kept.has(x) }
  }

  low = xs.first_where(x => result_rank<T>(:add, x, ys.high) >= target.low)
  end = xs.first_where(x => result_rank<T>(:add, x, ys.low) > target.high)
  prove every x: Rank, y: Rank {
    if solves<T>(xs, ys, target, x, y) { low <= x < end }
  } by {
    if x < low {
      sum_grows<T>(Span { low: x, high: low - 1 }, Span { low: y, high: ys.high })
    }

    if x >= end {
      sum_grows<T>(Span { low: end, high: x }, Span { low: ys.low, high: y })
    }
  }

  if low < end { Span { low, high: end - 1 } } else { none }
}

// Removes the operands that are too large to cancel down to the target. No two floats near 1e300
// add up to 1, though some fall short of it and some pass it, so `trimmed` would only remove them
// one at a time. The rule is from Marre and Michel, "Improving the Floating Point Addition and
// Subtraction Constraints" (2010).
fn fine_enough<T: Float + Ordered>(operands: Span, target: Span) -> Span? {
  claim if result is some(kept) { operands.has_all(kept) }
  claim every x: Rank, y: Rank {
    if solves<T>(operands, all_ranks<T>(), target, x, y) { result is some(kept) and kept.has(x) }
  }

  if positives<T>().has_all(operands) and negatives<T>().has_all(target) {
    fine_magnitudes<T>(operands, negated(target))
  } else if negatives<T>().has_all(operands) and positives<T>().has_all(target) {
    negated(try fine_magnitudes<T>(negated(operands), target))
  } else {
    operands
  }
}

fn fine_magnitudes<T: Float + Ordered>(operands: Span, target: Span) -> Span? {
  proved require positives<T>().has_all(operands) and positives<T>().has_all(target)
  claim if result is some(kept) { operands.has_all(kept) }
  claim every x: Rank, y: Rank {
    if operands.has(x) and cancels_to<T>(x, y, target) { result is some(kept) and kept.has(x) }
  }

  end = operands.first_where(x => is_too_coarse<T>(x, target))
  prove every x: Rank, y: Rank {
    if operands.has(x) and cancels_to<T>(x, y, target) { x < end }
  } by {
    if x >= end { solutions_are_fine<T>(x, y, target, end) }
  }

  if operands.low < end { Span { low: operands.low, high: end - 1 } } else { none }
}

// Whether y - x misses a positive target for every y. If x is positive, then it and all the floats
// above it are multiples of the step below x. So y - x is too, even once it's rounded.
fn is_too_coarse<T: Float + Ordered>(x: Rank, target: Span) -> Bool {
  // The target's high end is a multiple of the step below any operand up to it.
  if x <= target.high { return false }

  step = value_at<T>(x) - value_at<T>(x - 1)

  // The step is a power of two, so this is exact, unless the quotient overflows. Then the step is
  // so fine that the target's floats are all multiples of it, and infinity gives the right answer.
  greatest_multiple = (value_at<T>(target.high) / step).floor() * step
  greatest_multiple < value_at<T>(target.low)
}

// Whether x or -x, added to y, gives a sum of the other sign whose size is in the target.
spec fn cancels_to<T: Float + Ordered>(x: Rank, y: Rank, target: Span) -> Bool {
  solves<T>(all_ranks<T>(), all_ranks<T>(), target, negated_rank(x), y)
    or solves<T>(all_ranks<T>(), all_ranks<T>(), negated(target), x, y)
}

spec fn solves<T: Float + Ordered>(a: Span, b: Span, target: Span, x: Rank, y: Rank) -> Bool {
  ranks_obey_spacing<T>(x, y)
    and a.has(x)
    and b.has(y)
    and all_ranks<T>().has(x)
    and all_ranks<T>().has(y)
    and target.has(result_rank<T>(:add, x, y))
}

// Whether `left` and `right` have every pair from `a` and `b` that gives one of the sums.
spec fn keeps<T: Float + Ordered>(
  a: Span,
  b: Span,
  sums: [Span],
  left: [Span],
  right: [Span],
) -> Bool {
  every x: Rank, y: Rank {
    if (any target in sums { solves<T>(a, b, target, x, y) }) {
      covers(left, x) and covers(right, y)
    }
  }
}

spec fn keeps_all<T: Float + Ordered>(
  rows: [Span],
  columns: [Span],
  sums: [Span],
  left: [Span],
  right: [Span],
) -> Bool {
  every a in rows {
    every b in columns { keeps<T>(a, b, sums, left, right) }
  }
}

// Whether each value that `kept` promises gives one of the sums with one of the others.
pub spec fn ends_have_partners<T: Float + Ordered>(
  kept: [Span],
  others: [Span],
  sums: [Span],
) -> Bool {
  every x: Rank {
    if promises<T>(kept, x) { has_partner<T>(x, others, sums) }
  }
}

pub spec fn has_partner<T: Float + Ordered>(x: Rank, others: [Span], sums: [Span]) -> Bool {
  any y: Rank {
    covers(others, y)
      and all_ranks<T>().has(x)
      and all_ranks<T>().has(y)
      and covers(sums, result_rank<T>(:add, x, y))
  }
}

spec fn is_tight<T: Float + Ordered>(span: Span, others: Span, sums: [Span]) -> Bool {
  is_piece<T>(span)
    and has_partner<T>(span.low, [others], sums)
    and has_partner<T>(span.high, [others], sums)
}

spec fn ends_meet<T: Float + Ordered>(xs: Span, ys: Span, target: Span) -> Bool {
  is_piece<T>(xs)
    and is_piece<T>(ys)
    and target.has(result_rank<T>(:add, xs.low, ys.high))
    and target.has(result_rank<T>(:add, xs.high, ys.low))
}
