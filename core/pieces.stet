// Cuts a set into pieces whose members all behave alike.
//
// IEEE 754 has its special cases at the zeros, the infinities and NaN. If each of those is a piece
// by itself, then on any one piece an operation gives NaN always or never, and its result moves
// just one way as an operand grows. So the machine's results at the ends of a piece bound all the
// others, and nothing has to be widened to allow for rounding.
import ./ranks { all_ranks, infinity_rank, nan_rank, negated_rank, rank_of, value_at }
import ./spans { Rank, RankSet, Span, covers }

// The finite numbers above zero.
pub fn positives<T: Float + Ordered>() -> Span { Span { low: 1, high: infinity_rank<T>() - 1 } }

// The finite numbers below zero.
pub fn negatives<T: Float + Ordered>() -> Span { negated(positives<T>()) }

// The ranks of -x, for a span that doesn't have NaN.
pub fn negated(span: Span) -> Span {
  Span { low: negated_rank(span.high), high: negated_rank(span.low) }
}

// Every value of T is of just one of these kinds.
pub fn kinds<T: Float + Ordered>() -> [Span; 7] {
  [
    Span.at(negated_rank(infinity_rank<T>())),
    negatives<T>(),
    Span.at(-1),
    Span.at(0),
    positives<T>(),
    Span.at(infinity_rank<T>()),
    Span.at(nan_rank<T>()),
  ]
}

pub spec fn is_piece<T: Float + Ordered>(span: Span) -> Bool {
  (span.low == span.high and all_ranks<T>().has(span.low))
    or positives<T>().has_all(span)
    or negatives<T>().has_all(span)
}

pub fn pieces_of<T: Float + Ordered>(set: RankSet) -> List<Span> {
  claim every piece in result { is_piece<T>(piece) }
  claim every rank: Int {
    covers(result, rank) == (covers(set.spans, rank) and all_ranks<T>().has(rank))
  }

  kinds<T>().flat_map(kind => set.within(kind))
}

// Fills the gaps between pieces of the same kind.
pub fn filled<T: Float + Ordered>(set: RankSet) -> RankSet {
  RankSet.of(kinds<T>().filter_map(kind => hull(set.within(kind))))
}

fn hull(sorted: [Span]) -> Span? {
  Span { low: (try sorted.first()).low, high: (try sorted.last()).high }
}

// The span from one rank to another, whichever is the lower.
pub fn span_between(a: Rank, b: Rank) -> Span { Span { low: min(a, b), high: max(a, b) } }

// Bounds what `f` gives for the members of a set. On each kind, `f` has to move just one way.
pub fn mapped<T: Float + Ordered, U: Float + Ordered>(set: RankSet, f: fn(T) -> U) -> RankSet {
  RankSet.of(pieces_of<T>(set).map(piece => {
    span_between(rank_of(f(value_at<T>(piece.low))), rank_of(f(value_at<T>(piece.high))))
  }))
}
