// Narrows the operands of a required sum.
//
// Subtracting one operand from the sum would lose solutions, since 1e16 + x is 1e16 for many an x
// besides 0. So this searches for the bounds with the machine's own addition.
import ./arithmetic { result_rank, results_of }
import ./pieces { is_piece, negated, negatives, pieces_of, positives }
import ./ranks { value_at }
import ./spans { Gatherer, Rank, RankSet, Span, is_subset }

pub fn narrowed<T: Float + Ordered>(a: RankSet, b: RankSet, sums: RankSet) -> (RankSet, RankSet) {
  claim is_subset(result.0.spans, a.spans) and is_subset(result.1.spans, b.spans)

  columns = pieces_of<T>(b)
  var left = Gatherer.new(), right = Gatherer.new()
  for row in pieces_of<T>(a) {
    invariant is_subset(left.spans, a.spans) and is_subset(right.spans, b.spans)

    for column in columns {
      invariant is_subset(left.spans, a.spans) and is_subset(right.spans, b.spans)

      (xs, ys) = solutions<T>(row, column, sums)
      left.add_all(xs)
      right.add_all(ys)
    }
  }

  (left.finish(), right.finish())
}

// Bounds the members of two pieces that add up to one of the sums.
fn solutions<T: Float + Ordered>(a: Span, b: Span, sums: RankSet) -> (List<Span>, List<Span>) {
  proved require is_piece<T>(a) and is_piece<T>(b)
  claim every span in result.0 { a.has_all(span) }
  claim every span in result.1 { b.has_all(span) }

  var left = List<Span>(), right = List<Span>()
  for target in reachable<T>(a, b, sums) {
    (xs, ys) = narrowed_pieces<T>(a, b, target) else continue
    left.push(xs)
    right.push(ys)
  }

  (left, right)
}

// The required sums that two pieces might give. Leaving out the others isn't only a saving: the
// search for -0.0 among numbers that cancel would rule them out one at a time.
fn reachable<T: Float + Ordered>(a: Span, b: Span, sums: RankSet) -> List<Span> {
  proved require is_piece<T>(a) and is_piece<T>(b)

  results_of<T>(:add, a, b).flat_map(span => sums.within(span))
}

// Trims each piece against the other until neither changes. Then the low end of each and the high
// end of the other add up to a member of the target.
fn narrowed_pieces<T: Float + Ordered>(a: Span, b: Span, target: Span) -> (Span, Span)? {
  claim if result is some((xs, ys)) { a.has_all(xs) and b.has_all(ys) }

  var xs = try fine_enough<T>(a, target), ys = try fine_enough<T>(b, target)
  loop {
    decreases ys.high - ys.low

    xs = try trimmed<T>(xs, ys, target)
    rest = try trimmed<T>(ys, xs, target)
    if rest == ys { return (xs, ys) }
    ys = rest
  }
}

// Removes each x that falls short of the target with the greatest y, or passes it with the least.
fn trimmed<T: Float + Ordered>(xs: Span, ys: Span, target: Span) -> Span? {
  low = xs.first_where(x => result_rank<T>(:add, x, ys.high) >= target.low)
  end = xs.first_where(x => result_rank<T>(:add, x, ys.low) > target.high)
  if low < end { Span { low, high: end - 1 } } else { none }
}

// Removes the operands that are too large to cancel down to the target. No two floats near 1e300
// add up to 1, though some fall short of it and some pass it, so `trimmed` would only remove them
// one at a time. The rule is from Marre and Michel, "Improving the Floating Point Addition and
// Subtraction Constraints" (2010).
fn fine_enough<T: Float + Ordered>(operands: Span, target: Span) -> Span? {
  if positives<T>().has(operands.low) and negatives<T>().has(target.low) {
    fine_magnitudes<T>(operands, negated(target))
  } else if negatives<T>().has(operands.low) and positives<T>().has(target.low) {
    negated(try fine_magnitudes<T>(negated(operands), target))
  } else {
    operands
  }
}

fn fine_magnitudes<T: Float + Ordered>(operands: Span, target: Span) -> Span? {
  end = operands.first_where(x => is_too_coarse<T>(x, target))
  if operands.low < end { Span { low: operands.low, high: end - 1 } } else { none }
}

// Whether y - x misses a positive target for every y. If x is positive, then it and all the floats
// above it are multiples of the step below x. So y - x is too, even once it's rounded.
fn is_too_coarse<T: Float + Ordered>(x: Rank, target: Span) -> Bool {
  step = value_at<T>(x) - value_at<T>(x - 1)

  // The step is a power of two, so this is exact, unless the quotient overflows. Then the step is
  // so fine that the target's floats are all multiples of it, and infinity gives the right answer.
  greatest_multiple = (value_at<T>(target.high) / step).floor() * step
  greatest_multiple < value_at<T>(target.low)
}
