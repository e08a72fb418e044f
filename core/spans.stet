// Sets of whole numbers, kept as sorted spans. Nothing here knows about floats: ranks.stet numbers
// them, and these sets hold those numbers.

// There's room for every F64's rank, and for a step past either end without overflow.
pub const rank_limit = 0x7ff8_0000_0000_0000
pub type Rank = Int where -rank_limit <= it <= rank_limit

// A span includes both of its ends.
pub data Span { low: Rank, high: Rank } where low <= high

pub fn Span.at(rank: Rank) -> Span { Span { low: rank, high: rank } }

pub fn Span.has(self, rank: Int) -> Bool { @low <= rank <= @high }

pub fn Span.has_all(self, other: Span) -> Bool { @low <= other.low and other.high <= @high }

// Finds by bisection where a test turns from false to true. If it never does, that's just past the
// end of the span.
pub fn Span.first_where(self, is_past: fn(Rank) -> Bool) -> Int {
  claim @low <= result <= @high + 1
  claim result == @low or not is_past(result - 1)
  claim result > @high or is_past(result)

  var low: Int = @low, end = @high + 1
  while low < end {
    decreases end - low
    invariant @low <= low <= end <= @high + 1

    middle = Int((i128(low) + end) >> 1)
    if is_past(middle) { end = middle } else { low = middle + 1 }
  }

  low
}

// The spans are in order and never touch, so each set has just one form.
pub type RankSet { pub readonly spans: List<Span> }
  claim are_apart(@spans)

pub RankSet is Equal

pub spec fn are_apart(spans: [Span]) -> Bool {
  every i in 0..spans.size {
    every j in 0..i { spans[j].high + 1 < spans[i].low }
  }
}

pub spec fn covers(spans: [Span], rank: Int) -> Bool {
  any span in spans { span.low <= rank <= span.high }
}

pub spec fn is_subset(part: [Span], whole: [Span]) -> Bool {
  every rank: Int {
    if covers(part, rank) { covers(whole, rank) }
  }
}

// The spans may overlap, and come in any order.
pub fn RankSet.of(take spans: List<Span>) -> RankSet {
  claim every rank: Int { covers(result.spans, rank) == covers(old spans, rank) }

  spans.sort_by_int(span => span.low)
  var merged = List<Span>()
  for at, span in spans {
    invariant every done in merged {
      every later in spans[at..] { done.low <= later.low }
    }

    invariant every rank: Int { covers(merged, rank) == covers(spans[..at], rank) }

    if merged.last() is some(last) and span.low <= last.high + 1 {
      merged[merged.size - 1] = Span { low: last.low, high: max(last.high, span.high) }
    } else {
      merged.push(span)
    }
  }

  RankSet { spans: merged }
}

pub fn RankSet.has(self, rank: Int) -> Bool {
  claim result == covers(@spans, rank)

  at = @spans.partition_point(span => span.high < rank)
  at < @spans.size and @spans[at].low <= rank
}

// Returns the parts of the set that are inside a window, in order.
pub fn RankSet.within(self, window: Span) -> List<Span> {
  claim every part in result { window.low <= part.low and part.high <= window.high }
  claim are_apart(result)
  claim every rank: Int {
    covers(result, rank) == (covers(@spans, rank) and window.has(rank))
  }

  from = @spans.partition_point(span => span.high < window.low)
  to = @spans.partition_point(span => span.low <= window.high)
  @spans[from..to].map(span => Span {
    low: max(span.low, window.low),
    high: min(span.high, window.high),
  })
}

pub fn RankSet.union(self, other: RankSet) -> RankSet {
  claim every rank: Int {
    covers(result.spans, rank) == (covers(@spans, rank) or covers(other.spans, rank))
  }

  RankSet.of(@spans + other.spans)
}

pub fn RankSet.intersection(self, other: RankSet) -> RankSet {
  claim every rank: Int {
    covers(result.spans, rank) == (covers(@spans, rank) and covers(other.spans, rank))
  }

  RankSet.of(other.spans.flat_map(window => @within(window)))
}

pub fn RankSet.difference(self, other: RankSet) -> RankSet {
  claim every rank: Int {
    covers(result.spans, rank) == (covers(@spans, rank) and not covers(other.spans, rank))
  }

  @intersection(other.complement())
}

fn RankSet.complement(self) -> RankSet {
  claim every rank: Rank { covers(result.spans, rank) != covers(@spans, rank) }

  var gaps = List<Span>(), from = -rank_limit
  for at, span in @spans {
    invariant from == if at == 0 { -rank_limit } else { @spans[at - 1].high + 1 }
    invariant every rank: Rank {
      covers(gaps, rank) == (rank < from and not covers(@spans, rank))
    }

    if from < span.low { gaps.push(Span { low: from, high: span.low - 1 }) }
    from = span.high + 1
  }

  if from <= rank_limit { gaps.push(Span { low: from, high: rank_limit }) }
  RankSet.of(gaps)
}

pub fn RankSet.count(self) -> u64 {
  claim result == count_below(@spans, rank_limit + 1)

  var total: u64 = 0
  spec var from = -rank_limit
  for span in @spans {
    invariant total == count_below(@spans, from)

    proof count_run(@spans, from, span.low, false)          // The gap before a span adds nothing.
    proof count_run(@spans, span.low, span.high + 1, true)  // The span adds its size.
    total += u64(i128(span.high) - span.low + 1)
    spec from = span.high + 1
  }

  proof count_run(@spans, from, rank_limit + 1, false)  // Nothing follows the last span.
  total
}

// Gathers spans for a set. It merges them each time that they double, so that its memory follows
// the size of the set, and not the number of spans that were added.
pub type Gatherer { pub readonly spans: List<Span> = [], merged_size: Size = 0 }

pub fn Gatherer.new() -> Gatherer { Gatherer {} }

pub fn Gatherer.add_all(edit self, spans: [Span]) {
  claim every rank: Int {
    covers(@spans, rank) == (covers(old @spans, rank) or covers(spans, rank))
  }

  @spans.extend(spans)
  if @spans.size > 2 * @merged_size + 64 {
    @spans = RankSet.of(replace(edit @spans, [])).spans
    @merged_size = @spans.size
  }
}

pub fn Gatherer.finish(take self) -> RankSet {
  claim every rank: Int { covers(result.spans, rank) == covers(old @spans, rank) }

  RankSet.of(@spans)
}

// Counts the members below `end` by trying every rank.
pub spec fn count_below(spans: [Span], end: Int) -> Int {
  decreases end + rank_limit

  if end <= -rank_limit { 0 } else { count_below(spans, end - 1) + Int(covers(spans, end - 1)) }
}

proof fn count_run(spans: [Span], from: Int, to: Int, are_members: Bool) {
  require -rank_limit <= from <= to
  require every rank in from..to { covers(spans, rank) == are_members }
  decreases to - from
  claim count_below(spans, to) == count_below(spans, from) + if are_members { to - from } else { 0 }

  if from < to { count_run(spans, from, to - 1, are_members) }
}
