// Cuts a set into pieces whose members all behave alike.
//
// IEEE 754 has its special cases at the zeros, the infinities and NaN. If each of those is a piece
// by itself, then on any one piece an operation gives NaN always or never, and its result moves
// just one way as an operand grows. So the machine's results at the ends of a piece bound all the
// others, and nothing has to be widened to allow for rounding.
import ./ranks {
  all_ranks, infinity_rank, nan_rank, negated_rank, number_ranks, rank_of, rank_tells_kind,
  ranks_keep_order, value_at,
}
import ./spans { Rank, RankSet, Span, covers }

// The finite numbers above zero.
pub fn positives<T: Float + Ordered>() -> Span { Span { low: 1, high: infinity_rank<T>() - 1 } }

// The finite numbers below zero.
pub fn negatives<T: Float + Ordered>() -> Span { negated(positives<T>()) }

// The ranks of -x, for a span that doesn't have NaN.
pub fn negated(span: Span) -> Span {
  Span { low: negated_rank(span.high), high: negated_rank(span.low) }
}

// Every value of T is of just one of these kinds.
pub fn kinds<T: Float + Ordered>() -> [Span; 7] {
  [
    Span.at(negated_rank(infinity_rank<T>())),
    negatives<T>(),
    Span.at(-1),
    Span.at(0),
    positives<T>(),
    Span.at(infinity_rank<T>()),
    Span.at(nan_rank<T>()),
  ]
}

pub spec fn is_piece<T: Float + Ordered>(span: Span) -> Bool {
  (span.low == span.high and all_ranks<T>().has(span.low))
    or positives<T>().has_all(span)
    or negatives<T>().has_all(span)
}

pub fn pieces_of<T: Float + Ordered>(set: RankSet) -> List<Span> {
  claim every piece in result { is_piece<T>(piece) }
  claim every rank: Int {
    covers(result, rank) == (covers(set.spans, rank) and all_ranks<T>().has(rank))
  }

  kinds<T>().flat_map(kind => set.within(kind))
}

// Fills the gaps between pieces of the same kind.
pub fn filled<T: Float + Ordered>(set: RankSet) -> RankSet {
  claim every rank: Int {
    if covers(set.spans, rank) and all_ranks<T>().has(rank) { covers(result.spans, rank) }
  }

  claim every rank: Int {
    if covers(result.spans, rank) { all_ranks<T>().has(rank) }
  }

  claim every rank: Int {
    if promises<T>(result.spans, rank) { covers(set.spans, rank) }
  }

  spans = kinds<T>().filter_map(kind => hull(set, kind))

  RankSet.of(spans)
}

// The span from the first member of a kind to the last.
fn hull(set: RankSet, kind: Span) -> Span? {
  claim every rank: Int {
    if covers(set.spans, rank) and kind.has(rank) { result is some(span) and span.has(rank) }
  }

  claim if result is some(span) {
    kind.has_all(span) and covers(set.spans, span.low) and covers(set.spans, span.high)
  }

  sorted = set.within(kind)
  Span { low: (try sorted.first()).low, high: (try sorted.last()).high }
}

// The span from one rank to another, whichever is the lower.
pub fn span_between(a: Rank, b: Rank) -> Span { Span { low: min(a, b), high: max(a, b) } }

// Bounds what `f` gives for the members of a set. On each kind, `f` has to move just one way.
pub fn mapped<T: Float + Ordered, U: Float + Ordered>(set: RankSet, f: fn(T) -> U) -> RankSet {
  claim every rank: Int {
    if covers(result.spans, rank) { all_ranks<U>().has(rank) }
  }

  claim if moves_one_way<T, U>(f) {
    every x: T {
      if covers(set.spans, rank_of(x)) { covers(result.spans, rank_of(f(x))) }
    }
  }

  // The prover doesn't know the sign of a zero that comes from rounding or from a conversion.
  claim every x: T {
    if covers(set.spans, rank_of(x)) and rises_through<T, U>(f, x) {
      covers(result.spans, rank_of(f(x))) or (f(x) == 0.0 and covers(result.spans, rank_of(-f(x))))
    }
  }

  claim every rank: Int {
    if promises<U>(result.spans, rank) and keeps_signs_together<T, U>(f) {
      is_image<T, U>(set.spans, f, rank)
    }
  }

  claim every rank: Int {
    if promises<U>(result.spans, rank) and never_crosses_zero<T, U>(f) {
      is_image<T, U>(set.spans, f, rank)
        or (-1 <= rank <= 0 and is_image<T, U>(set.spans, f, negated_rank(rank)))
    }
  }

  pieces = pieces_of<T>(set)
  spans = pieces.map(piece => {
    span_between(rank_of(f(value_at<T>(piece.low))), rank_of(f(value_at<T>(piece.high))))
  })

  prove every i in 0..pieces.size {
    every x: T {
      if moves_one_way<T, U>(f) and pieces[i].has(rank_of(x)) { spans[i].has(rank_of(f(x))) }
    }
  } by {
    lies_between_ends(pieces[i], x)
  }

  prove every i in 0..pieces.size {
    every x: T {
      if rises_through<T, U>(f, x) and pieces[i].has(rank_of(x)) {
        spans[i].has(rank_of(f(x))) or (f(x) == 0.0 and spans[i].has(rank_of(-f(x))))
      }
    }
  } by {
    lies_between_ends(pieces[i], x)
    if pieces[i].low < pieces[i].high {
      ranks_follow_values(f(value_at<T>(pieces[i].low)), f(x), f(value_at<T>(pieces[i].high)))
    }
  }

  prove every i in 0..pieces.size {
    is_image<T, U>(set.spans, f, spans[i].low) and is_image<T, U>(set.spans, f, spans[i].high)
  } by {
    prove covers(pieces, pieces[i].low) and covers(pieces, pieces[i].high)
    prove covers(set.spans, rank_of(value_at<T>(pieces[i].low)))
    prove covers(set.spans, rank_of(value_at<T>(pieces[i].high)))
  }

  prove every i in 0..pieces.size {
    (if keeps_signs_together<T, U>(f) { have_same_sign<U>(spans[i].low, spans[i].high) })
      and if never_crosses_zero<T, U>(f) {
        spans[i].low == spans[i].high
          or spans[i].high <= 0
          or (spans[i].low >= -1 and spans[i].high < nan_rank<U>())
      }
  } by {
    if pieces[i].low < pieces[i].high {
      values_are_alike<T>(pieces[i])
      rank_tells_kind(f(value_at<T>(pieces[i].low)))
      rank_tells_kind(f(value_at<T>(pieces[i].high)))
    }
  }

  RankSet.of(spans)
}

// The ranks of -x for each member x.
pub fn mirrored<T: Float + Ordered>(set: RankSet) -> RankSet {
  claim every rank: Int {
    if covers(result.spans, rank) { all_ranks<T>().has(rank) }
  }

  claim every x: T {
    covers(result.spans, rank_of(-x)) == covers(set.spans, rank_of(x))
  } by {
    rank_tells_kind(x)
  }

  numbers = set.within(number_ranks<T>())
  mirror = numbers.map(span => negated(span))
  RankSet.of(mirror + set.within(Span.at(nan_rank<T>())))
}

pub spec fn moves_one_way<T: Float + Ordered, U: Float + Ordered>(f: fn(T) -> U) -> Bool {
  keeps_nan<T, U>(f) and every a: T, x: T, b: T {
    if are_alike(a, x) and are_alike(x, b) {
      is_between(rank_of(f(a)), rank_of(f(x)), rank_of(f(b)))
    }
  }
}

// Whether f(x) is at least the results below it and at most those above, with the zeros equal.
pub spec fn rises_through<T: Float + Ordered, U: Float + Ordered>(f: fn(T) -> U, x: T) -> Bool {
  keeps_nan<T, U>(f) and every a: T, b: T {
    if are_alike(a, x) and are_alike(x, b) { f(a) <= f(x) <= f(b) }
  }
}

// Whether the results for numbers of one sign all have one sign, or are all NaN.
pub spec fn keeps_signs_together<T: Float + Ordered, U: Float + Ordered>(f: fn(T) -> U) -> Bool {
  every a: T, b: T {
    if are_alike(a, b) { have_same_sign<U>(rank_of(f(a)), rank_of(f(b))) }
  }
}

// The same for a function that gives no NaN, except that a zero may have either sign.
pub spec fn never_crosses_zero<T: Float + Ordered, U: Float + Ordered>(f: fn(T) -> U) -> Bool {
  every x: T {
    (if x > 0.0 { f(x) >= 0.0 }) and (if x < 0.0 { f(x) <= 0.0 })
  }
}

pub spec fn is_image<T: Float + Ordered, U: Float + Ordered>(
  spans: [Span],
  f: fn(T) -> U,
  rank: Int,
) -> Bool {
  any x: T { covers(spans, rank_of(x)) and rank_of(f(x)) == rank }
}

pub spec fn keeps_nan<T: Float + Ordered, U: Float + Ordered>(f: fn(T) -> U) -> Bool {
  every x: T {
    if x.is_nan() { f(x).is_nan() }
  }
}

// Whether two numbers are in order, and both positive or both negative.
pub spec fn are_alike<T: Float + Ordered>(a: T, b: T) -> Bool {
  a.is_finite() and b.is_finite() and (0.0 < a <= b or a <= b < 0.0)
}

// Whether a set says that a value is really possible, and not just that it may be. It says that of
// the ends of its ranges, and of any zero, infinity or NaN that it has.
pub spec fn promises<T: Float + Ordered>(spans: [Span], rank: Int) -> Bool {
  covers(spans, rank)
    and (not (positives<T>().has(rank) or negatives<T>().has(rank))
      or not covers(spans, rank - 1)
      or not covers(spans, rank + 1))
}

// Whether two ranks have the same sign, or are both NaN's. Then no special value is between them.
pub spec fn have_same_sign<T: Float + Ordered>(a: Int, b: Int) -> Bool {
  (a < 0) == (b < 0) and (a == nan_rank<T>()) == (b == nan_rank<T>())
}

pub spec fn is_between(a: Int, x: Int, b: Int) -> Bool { a <= x <= b or b <= x <= a }

pub proof fn values_are_alike<T: Float + Ordered>(span: Span) {
  require positives<T>().has_all(span) or negatives<T>().has_all(span)
  claim are_alike(value_at<T>(span.low), value_at<T>(span.high))

  rank_tells_kind(value_at<T>(span.low))
  rank_tells_kind(value_at<T>(span.high))
  ranks_keep_order(value_at<T>(span.low), value_at<T>(span.high))
}

proof fn lies_between_ends<T: Float + Ordered>(piece: Span, x: T) {
  require is_piece<T>(piece), piece.has(rank_of(x))
  claim x.is_nan() or identical(value_at<T>(rank_of(x)), x)
  claim if piece.low < piece.high {
    are_alike(value_at<T>(piece.low), x) and are_alike(x, value_at<T>(piece.high))
  }

  if piece.low < piece.high {
    values_are_alike<T>(Span { low: piece.low, high: rank_of(x) })
    values_are_alike<T>(Span { low: rank_of(x), high: piece.high })
  }
}

proof fn ranks_follow_values<T: Float + Ordered>(low: T, x: T, high: T) {
  require low <= x <= high
  claim is_between(rank_of(low), rank_of(x), rank_of(high))
    or (x == 0.0 and is_between(rank_of(low), rank_of(-x), rank_of(high)))

  ranks_keep_order(low, x)
}
