// A part of the allowed inputs, the points to try in it, and where to split it.
import random { Rng }
import ../core/ranks { rank_of, value_at }
import ../core/spans { Rank, RankSet, Span, rank_limit }
import ../floatset { FloatSet, is_same }

pub data Part<T: Float + Ordered> {
  sets: List<FloatSet<T>>,  // There's one for each input, and none is empty.
  splits: List<Int>,        // How many times each has been split.
}

pub fn Part.least(self) -> List<T> {
  claim has_point(@sets, result)

  @sets.map(set => member_near(set, extent(set).low))
}

// NaN counts as the greatest.
pub fn Part.greatest(self) -> List<T> {
  claim has_point(@sets, result)

  @sets.map(set => member_near(set, extent(set).high))
}

// Runs tend to go wrong at an end or near zero, but errors of rounding need untidy numbers.
pub fn Part.drawn(self, edit rng: Rng) -> List<T> {
  claim has_point(@sets, result)

  var point = List<T>()
  for set in @sets {
    span = extent(set)
    rank = match rng.below(8) {
      0 => span.low
      1 => span.high
      2 => rng.between(-2, 1)
      3 => Int(span.low + i128(rng.next()) % (i128(span.high) - span.low + 1))
      else => rank_of(part_way<T>(span, T(rng.float())))
    }

    point.push(member_near(set, rank))
  }

  point
}

// The inputs that have more than one value.
pub fn Part.open_inputs(self) -> List<Size> {
  claim if result.is_empty() {
    every set in @sets { is_single(set) }
  }

  var inputs = List<Size>()
  for input, set in @sets {
    invariant if inputs.is_empty() {
      every done in 0..input { is_single(@sets[done]) }
    }

    if extent(set).low < extent(set).high { inputs.push(input) }
  }

  inputs
}

// Splits an open input. Neither half is empty, so n points can only make 2n - 1 parts.
pub fn Part.halves(self, input: Size) -> (Part<T>, Part<T>) {
  claim every point: List<T> {
    has_point(@sets, point) == (has_point(result.0.sets, point) or has_point(result.1.sets, point))
  }

  (below, above) = cut_after(@sets[input], cut<T>(extent(@sets[input]), @splits[input]))
  (@with_split(input, below), @with_split(input, above))
}

fn Part.with_split(take self, input: Size, take set: FloatSet<T>) -> Part<T> {
  @sets[input] = set
  @splits[input] += 1
  self
}

// A set's members up to a rank, and those above it.
fn cut_after<T: Float + Ordered>(set: FloatSet<T>, rank: Rank) -> (FloatSet<T>, FloatSet<T>) {
  claim every x: T { result.0.has(x) == (set.has(x) and rank_of(x) <= rank) }
  claim every x: T { result.1.has(x) == (set.has(x) and rank_of(x) > rank) }

  lower = RankSet.of([Span { low: -rank_limit, high: rank }])
  (
    FloatSet<T>.of_ranks(set.members.intersection(lower)),
    FloatSet<T>.of_ranks(set.members.difference(lower)),
  )
}

// The last rank of the lower half. Halving the width soon separates numbers of ordinary sizes, and
// halving the ranks gets to any one float in 64 splits, so they take turns.
fn cut<T: Float + Ordered>(span: Span, splits: Int) -> Rank {
  if not value_at<T>(span.high).is_finite() { return span.high - 1 }
  if not value_at<T>(span.low).is_finite() { return span.low }

  halfway = rank_of(part_way<T>(span, 0.5))
  if splits % 2 == 0 and span.low <= halfway < span.high { return halfway }
  Int((i128(span.low) + span.high) >> 1)
}

fn part_way<T: Float + Ordered>(span: Span, fraction: T) -> T {
  value_at<T>(span.low) * (1.0 - fraction) + value_at<T>(span.high) * fraction
}

// The span from a set's first member to its last.
fn extent<T: Float + Ordered>(set: FloatSet<T>) -> Span {
  claim every x: T {
    if set.has(x) { result.has(rank_of(x)) }
  }

  spans = set.members.spans
  Span { low: spans[0].low, high: spans[spans.size - 1].high }
}

// The first member at or above a rank, or else the last.
fn member_near<T: Float + Ordered>(set: FloatSet<T>, rank: Int) -> T {
  claim set.has(result)

  spans = set.members.spans
  span = spans[min(spans.partition_point(each => each.high < rank), spans.size - 1)]
  value_at<T>(rank.clamp(span.low, span.high))
}

pub spec fn has_point<T: Float + Ordered>(sets: [FloatSet<T>], point: [T]) -> Bool {
  point.size == sets.size and every input in 0..sets.size { sets[input].has(point[input]) }
}

pub spec fn is_single<T: Float + Ordered>(set: FloatSet<T>) -> Bool {
  every x: T, y: T {
    if set.has(x) and set.has(y) { is_same(x, y) }
  }
}
