// Sets of actual F32 or F64 values, with arithmetic that predicts what the machine can produce.
//
// -0.0 and 0.0 are different members, and -0.0 comes first. Every NaN counts as the same member.

pub module

part proofs/floatset, proofs/rounding

import ./core/arithmetic {
  BinaryOperation, combined, is_result, on_machine, ranks_decide_result, result_rank,
}
import ./core/integers { convertible, nearest_floats, whole_part, whole_part_decides, whole_parts }
import ./core/narrowing { ends_have_partners, narrowed }
import ./core/ordering { Outcome, can_be, outcome_of, ranks_compare, values_that_are }
import ./core/pieces {
  are_alike, filled, is_between, keeps_signs_together, mapped, mirrored, moves_one_way, negatives,
  never_crosses_zero, positives, promises, rises_through,
}
import ./core/ranks {
  all_ranks, infinity_rank, nan_rank, negated_rank, number_ranks, rank_of, rank_tells_kind,
  value_at,
}
import ./core/rounding { obeys_rounding, rounds_well }
import ./core/spacing { obeys_spacing, special_sums_obey_spacing }
import ./core/spans { Rank, RankSet, Span, count_below, covers, rank_limit }
import ./core/squares { squares_keep_order }
import ./formula/builder
import ./formula/formula
import ./formula/inputs
import ./formula/running
import ./formula/steps
import ./formula/verdict

// T is F32 or F64.
pub type FloatSet<T: Float + Ordered> { internal readonly members: RankSet }
  claim every rank: Int {
    if covers(@members.spans, rank) { all_ranks<T>().has(rank) }
  }

pub FloatSet is Equal

// The floats from `low` to `high`, including both.
pub data Range<T: Float + Ordered> { low: T, high: T }

// Such a range is refused, since a mistyped input that became an empty set would pass every check.
pub type BadRange = nan_end | reversed

BadRange is Shown {
  fn text(self) -> Text {
    match self {
      :nan_end => "a range can't start or end at NaN"
      :reversed => "a range's low end is above its high end"
    }
  }
}

// Making a set

pub fn FloatSet.empty() -> FloatSet<T> {
  claim every x: T { not result.has(x) }

  FloatSet { members: RankSet.of([]) }
}

// Every value of T, including the infinities and NaN.
pub fn FloatSet.all() -> FloatSet<T> {
  claim every x: T { result.has(x) }

  FloatSet { members: RankSet.of([all_ranks<T>()]) }
}

// Every value of T but the infinities and NaN.
pub fn FloatSet.finite() -> FloatSet<T> {
  claim every x: T { result.has(x) == x.is_finite() }

  largest = infinity_rank<T>() - 1
  FloatSet { members: RankSet.of([Span { low: negated_rank(largest), high: largest }]) }
}

pub fn FloatSet.of(values: [T]) -> FloatSet<T> {
  claim every x: T {
    result.has(x) == any value in values { is_same(x, value) }
  }

  proof ranks_differ<T>()
  FloatSet { members: RankSet.of(values.map(x => Span.at(rank_of(x)))) }
}

// The floats from `low` to `high`, including both. A range that starts at 0.0 leaves out -0.0, and
// one that ends at -0.0 leaves out 0.0.
pub fn FloatSet.between(low: T, high: T) -> FloatSet<T> fails BadRange {
  claim succeeds == is_up_to(low, high)
  claim if succeeds {
    every x: T { result.has(x) == (is_up_to(low, x) and is_up_to(x, high)) }
  }

  proof ranks_order_values<T>()
  if low.is_nan() or high.is_nan() { fail :nan_end }
  if rank_of(low) > rank_of(high) { fail :reversed }
  FloatSet { members: RankSet.of([Span { low: rank_of(low), high: rank_of(high) }]) }
}

// This set with some more values, such as NaN or an infinity.
pub fn FloatSet.including(self, values: [T]) -> FloatSet<T> {
  claim every x: T {
    result.has(x) == (@has(x) or any value in values { is_same(x, value) })
  }

  @union(FloatSet<T>.of(values))
}

pub fn FloatSet.union(self, other: FloatSet<T>) -> FloatSet<T> {
  claim every x: T { result.has(x) == (@has(x) or other.has(x)) }

  FloatSet { members: @members.union(other.members) }
}

pub fn FloatSet.intersection(self, other: FloatSet<T>) -> FloatSet<T> {
  claim every x: T { result.has(x) == (@has(x) and other.has(x)) }

  FloatSet { members: @members.intersection(other.members) }
}

// This set without the members of `other`. To subtract numbers, use `minus`.
pub fn FloatSet.without(self, other: FloatSet<T>) -> FloatSet<T> {
  claim every x: T { result.has(x) == (@has(x) and not other.has(x)) }

  FloatSet { members: @members.difference(other.members) }
}

// This set with the gaps filled among its finite positive numbers, and among its finite negative
// ones. It gains no zero, infinity or NaN. Arithmetic on scattered values can multiply the number
// of ranges at each step, and this brings it down to a handful.
pub fn FloatSet.coarsened(self) -> FloatSet<T> {
  claim every x: T {
    if @has(x) { result.has(x) }
  }

  claim every x: T {
    if result.promises(x) { @has(x) }
  } by {
    rank_tells_kind(x)
  }

  FloatSet { members: filled<T>(@members) }
}

// For the package's own code, which works on ranks.
internal fn FloatSet.of_ranks(take members: RankSet) -> FloatSet<T> {
  proved require every rank: Int {
    if covers(members.spans, rank) { all_ranks<T>().has(rank) }
  }

  FloatSet { members }
}

// Reading a set

pub fn FloatSet.has(self, x: T) -> Bool {
  claim result == covers(@members.spans, rank_of(x))

  @members.has(rank_of(x))
}

pub fn FloatSet.has_nan(self) -> Bool {
  claim every x: T {
    if x.is_nan() { result == @has(x) }
  }

  @has(T.nan())
}

// Whether it has an infinity of either sign.
pub fn FloatSet.has_infinity(self) -> Bool {
  claim result == any x: T { @has(x) and not x.is_nan() and not x.is_finite() }

  @has(T.infinity()) or @has(-T.infinity())
}

pub fn FloatSet.has_all(self, other: FloatSet<T>) -> Bool {
  claim result == every x: T {
    if other.has(x) { @has(x) }
  }

  other.without(self).is_empty()
}

pub fn FloatSet.is_empty(self) -> Bool {
  claim result == every x: T { not @has(x) }

  proof if @members.spans.first() is some(span) {
    prove covers(@members.spans, span.low)
    prove @has(value_at<T>(span.low))
  }

  @members.spans.is_empty()
}

// The exact number of members.
pub fn FloatSet.count(self) -> u64 {
  claim result == count_below(@members.spans, rank_limit + 1)

  @members.count()
}

// The members other than NaN, in order, as the fewest ranges that hold them.
pub fn FloatSet.ranges(self) -> List<Range<T>> {
  claim every x: T {
    (@has(x) and not x.is_nan())
      == any range in result { is_up_to(range.low, x) and is_up_to(x, range.high) }
  }

  // No range is empty, and a value that isn't a member lies between each and the next. So they're
  // in order, and no two could be joined.
  claim every range in result { is_up_to(range.low, range.high) }
  claim every i in 1..result.size {
    any gap: T {
      not @has(gap) and is_below(result[i - 1].high, gap) and is_below(gap, result[i].low)
    }
  }

  claim every range in result { @promises(range.low) and @promises(range.high) }

  proof ranks_order_values<T>()
  spans = @members.within(number_ranks<T>())
  ranges = spans.map(span => Range { low: value_at<T>(span.low), high: value_at<T>(span.high) })
  prove every i in 1..ranges.size {
    any gap: T {
      not @has(gap) and is_below(ranges[i - 1].high, gap) and is_below(gap, ranges[i].low)
    }
  } by {
    spec gap = value_at<T>(spans[i - 1].high + 1)
    prove not @has(gap) and is_below(ranges[i - 1].high, gap) and is_below(gap, ranges[i].low)
  }

  ranges
}

// The least member other than NaN, if there is one.
pub fn FloatSet.least(self) -> T? {
  claim if result is some(least) { @has(least) and not least.is_nan() }
  claim every x: T {
    if @has(x) and not x.is_nan() { result is some(least) and is_up_to(least, x) }
  }

  proof ranks_order_values<T>()
  rank = (try @members.spans.first()).low
  prove covers(@members.spans, rank)
  if rank == nan_rank<T>() { none } else { value_at<T>(rank) }
}

// The greatest member other than NaN, if there is one.
pub fn FloatSet.greatest(self) -> T? {
  claim if result is some(greatest) { @has(greatest) and not greatest.is_nan() }
  claim every x: T {
    if @has(x) and not x.is_nan() { result is some(greatest) and is_up_to(x, greatest) }
  }

  proof ranks_order_values<T>()
  last = try @members.spans.last_where(span => span.low < nan_rank<T>())
  prove covers(@members.spans, last.high)
  value_at<T>(min(last.high, infinity_rank<T>()))
}

// A set prints as in {-Infinity, [-0, 1.5], NaN}.
FloatSet<T> is Shown {
  fn text(self) -> Text {
    var parts = @ranges().map(range => range_text(range))
    if @has_nan() { parts.push("NaN") }
    "\{{parts.join(", ")}}"
  }
}

fn range_text<T: Float + Ordered>(range: Range<T>) -> Text {
  if rank_of(range.low) == rank_of(range.high) { return float_text(range.low) }
  "[{float_text(range.low)}, {float_text(range.high)}]"
}

// An interpolation would print both zeros as 0.
internal fn float_text<T: Float + Ordered>(x: T) -> Text {
  if rank_of(x) == -1 { "-0" } else { "{x}" }
}

// Operations on one set
//
// Here and below, a result has everything that the machine can produce from members of the
// operands. It may have other numbers in between, but the ends of its ranges can all be produced,
// and so can any zero, infinity or NaN that it has.

pub fn FloatSet.negated(self) -> FloatSet<T> {
  claim every x: T { result.has(-x) == @has(x) }

  FloatSet { members: mirrored<T>(@members) }
}

pub fn FloatSet.abs(self) -> FloatSet<T> {
  claim every x: T {
    if @has(x) { result.has(x.abs()) }
  }

  claim every z: T {
    if result.promises(z) {
      any x: T { @has(x) and is_same(x.abs(), z) }
    }
  }

  proof abs_moves_one_way<T>()
  proof signs_stay_together<T>()
  @map(x => x.abs())
}

// The results of x * x. They're never negative, unlike those of `a.times(a)`, which can pair any
// two members.
pub fn FloatSet.squared(self) -> FloatSet<T> {
  claim every x: T {
    if @has(x) { result.has(x * x) }
  }

  claim every z: T {
    if result.promises(z) {
      any x: T { @has(x) and is_same(x * x, z) }
    }
  }

  proof squares_move_one_way<T>()
  proof signs_stay_together<T>()
  @map(x => x * x)
}

pub fn FloatSet.sqrt(self) -> FloatSet<T> {
  claim every x: T {
    if @has(x) { result.has(x.sqrt()) }
  }

  claim every z: T {
    if result.promises(z) {
      any x: T { @has(x) and is_same(x.sqrt(), z) }
    }
  }

  proof roots_move_one_way<T>()
  proof signs_stay_together<T>()
  @map(x => x.sqrt())
}

pub fn FloatSet.floor(self) -> FloatSet<T> {
  claim every x: T {
    if @has(x) { result.has_equal(x.floor()) }
  } by {
    rounding_rises(x)
  }

  claim every z: T {
    if result.promises(z) {
      any x: T { @has(x) and is_equal(x.floor(), z) }
    }
  }

  claim if obeys_rounding<T>() {
    every x: T {
      if @has(x) { result.has(x.floor()) }
    }
  } by {
    rounding_moves_one_way<T>()
  }

  proof rounding_never_crosses_zero<T>()
  @map(x => x.floor())
}

pub fn FloatSet.ceil(self) -> FloatSet<T> {
  claim every x: T {
    if @has(x) { result.has_equal(x.ceil()) }
  } by {
    rounding_rises(x)
  }

  claim every z: T {
    if result.promises(z) {
      any x: T { @has(x) and is_equal(x.ceil(), z) }
    }
  }

  claim if obeys_rounding<T>() {
    every x: T {
      if @has(x) { result.has(x.ceil()) }
    }
  } by {
    rounding_moves_one_way<T>()
  }

  proof rounding_never_crosses_zero<T>()
  @map(x => x.ceil())
}

pub fn FloatSet.trunc(self) -> FloatSet<T> {
  claim every x: T {
    if @has(x) { result.has_equal(x.trunc()) }
  } by {
    rounding_rises(x)
  }

  claim every z: T {
    if result.promises(z) {
      any x: T { @has(x) and is_equal(x.trunc(), z) }
    }
  }

  claim if obeys_rounding<T>() {
    every x: T {
      if @has(x) { result.has(x.trunc()) }
    }
  } by {
    rounding_moves_one_way<T>()
  }

  proof rounding_never_crosses_zero<T>()
  @map(x => x.trunc())
}

// Halves round away from zero.
pub fn FloatSet.round(self) -> FloatSet<T> {
  claim every x: T {
    if @has(x) { result.has_equal(x.round()) }
  } by {
    rounding_rises(x)
  }

  claim every z: T {
    if result.promises(z) {
      any x: T { @has(x) and is_equal(x.round(), z) }
    }
  }

  claim if obeys_rounding<T>() {
    every x: T {
      if @has(x) { result.has(x.round()) }
    }
  } by {
    rounding_moves_one_way<T>()
  }

  proof rounding_never_crosses_zero<T>()
  @map(x => x.round())
}

pub fn FloatSet.round_half_even(self) -> FloatSet<T> {
  claim every x: T {
    if @has(x) { result.has_equal(x.round_half_even()) }
  } by {
    rounding_rises(x)
  }

  claim every z: T {
    if result.promises(z) {
      any x: T { @has(x) and is_equal(x.round_half_even(), z) }
    }
  }

  claim if obeys_rounding<T>() {
    every x: T {
      if @has(x) { result.has(x.round_half_even()) }
    }
  } by {
    rounding_moves_one_way<T>()
  }

  proof rounding_never_crosses_zero<T>()
  @map(x => x.round_half_even())
}

// The results of F32(x), which can overflow to an infinity or underflow to a zero.
pub fn FloatSet.to_f32(self) -> FloatSet<F32> {
  claim every x: T {
    if @has(x) { result.has_equal(F32(x)) }
  } by {
    rounding_rises(x)
  }

  claim every z: F32 {
    if result.promises(z) {
      any x: T { @has(x) and is_equal(F32(x), z) }
    }
  }

  proof rounding_never_crosses_zero<T>()
  @map(x => F32(x))
}

// The results of F64(x). A range of F32s becomes all the F64s between the same ends.
pub fn FloatSet.to_f64(self) -> FloatSet<F64> {
  claim every x: T {
    if @has(x) { result.has(F64(x)) }
  }

  claim every z: F64 {
    if result.promises(z) {
      any x: T { @has(x) and is_same(F64(x), z) }
    }
  }

  proof widening_moves_one_way<T>()
  proof signs_stay_together<T>()
  @map(x => F64(x))
}

// This is private, since it's only right for a function that `mapped` allows.
fn FloatSet.map<T: Float + Ordered, U: Float + Ordered>(self, f: fn(T) -> U) -> FloatSet<U> {
  claim if moves_one_way<T, U>(f) {
    every x: T {
      if @has(x) { result.has(f(x)) }
    }
  }

  claim every x: T {
    if @has(x) and rises_through<T, U>(f, x) { result.has_equal(f(x)) }
  }

  claim every z: U {
    if result.promises(z) and keeps_signs_together<T, U>(f) {
      any x: T { @has(x) and is_same(f(x), z) }
    }
  } by {
    rank_tells_kind(z)
    ranks_differ<U>()
  }

  claim every z: U {
    if result.promises(z) and never_crosses_zero<T, U>(f) {
      any x: T { @has(x) and is_equal(f(x), z) }
    }
  } by {
    rank_tells_kind(z)
    ranks_tell_equal<U>()
  }

  FloatSet { members: mapped<T, U>(@members, f) }
}

// Operations on two sets
//
// Any member of one set may meet any member of the other. The work grows with the product of their
// numbers of ranges, and not with their numbers of members.

pub fn FloatSet.plus(self, other: FloatSet<T>) -> FloatSet<T> {
  claim every x: T, y: T {
    if @has(x) and other.has(y) and obeys_spacing(x, y) { result.has(x + y) }
  }

  // No overflow, NaN or zero is missed, however floats are spaced.
  claim every x: T, y: T {
    if @has(x) and other.has(y) and is_special(x + y) { result.has(x + y) }
  } by {
    special_sums_obey_spacing(x, y)  // Such a sum doesn't cancel.
  }

  claim every z: T {
    if result.promises(z) {
      any x: T, y: T { @has(x) and other.has(y) and is_same(x + y, z) }
    }
  }

  @combine(:add, other)
}

pub fn FloatSet.minus(self, other: FloatSet<T>) -> FloatSet<T> {
  claim every x: T, y: T {
    if @has(x) and other.has(y) and obeys_spacing(x, -y) { result.has(x - y) }
  }

  // No overflow, NaN or zero is missed, however floats are spaced.
  claim every x: T, y: T {
    if @has(x) and other.has(y) and is_special(x - y) { result.has(x - y) }
  } by {
    prove is_same(x - y, x + -y)
    special_sums_obey_spacing(x, -y)  // Such a sum doesn't cancel.
  }

  claim every z: T {
    if result.promises(z) {
      any x: T, y: T { @has(x) and other.has(y) and is_same(x - y, z) }
    }
  }

  negations = other.negated()
  proof sums_are_differences(self, other, negations)
  @combine(:add, negations)
}

pub fn FloatSet.times(self, other: FloatSet<T>) -> FloatSet<T> {
  claim every x: T, y: T {
    if @has(x) and other.has(y) { result.has(x * y) }
  }

  claim every z: T {
    if result.promises(z) {
      any x: T, y: T { @has(x) and other.has(y) and is_same(x * y, z) }
    }
  }

  @combine(:multiply, other)
}

pub fn FloatSet.divided_by(self, other: FloatSet<T>) -> FloatSet<T> {
  claim every x: T, y: T {
    if @has(x) and other.has(y) { result.has(x / y) }
  }

  claim every z: T {
    if result.promises(z) {
      any x: T, y: T { @has(x) and other.has(y) and is_same(x / y, z) }
    }
  }

  @combine(:divide, other)
}

// The results of min(x, y), which is NaN if either is, and takes -0.0 to be less than 0.0.
pub fn FloatSet.min(self, other: FloatSet<T>) -> FloatSet<T> {
  claim every x: T, y: T {
    if @has(x) and other.has(y) { result.has(min(x, y)) }
  }

  claim every z: T {
    if result.promises(z) {
      any x: T, y: T { @has(x) and other.has(y) and is_same(min(x, y), z) }
    }
  }

  @combine(:min, other)
}

pub fn FloatSet.max(self, other: FloatSet<T>) -> FloatSet<T> {
  claim every x: T, y: T {
    if @has(x) and other.has(y) { result.has(max(x, y)) }
  }

  claim every z: T {
    if result.promises(z) {
      any x: T, y: T { @has(x) and other.has(y) and is_same(max(x, y), z) }
    }
  }

  @combine(:max, other)
}

// The results of x.min_ignoring_nan(y), which is only NaN if both are, and is x if both are zeros.
pub fn FloatSet.min_ignoring_nan(self, other: FloatSet<T>) -> FloatSet<T> {
  claim every x: T, y: T {
    if @has(x) and other.has(y) { result.has(x.min_ignoring_nan(y)) }
  }

  claim every z: T {
    if result.promises(z) {
      any x: T, y: T {
        @has(x) and other.has(y) and is_same(x.min_ignoring_nan(y), z)
      }
    }
  }

  @combine(:min_ignoring_nan, other)
}

pub fn FloatSet.max_ignoring_nan(self, other: FloatSet<T>) -> FloatSet<T> {
  claim every x: T, y: T {
    if @has(x) and other.has(y) { result.has(x.max_ignoring_nan(y)) }
  }

  claim every z: T {
    if result.promises(z) {
      any x: T, y: T {
        @has(x) and other.has(y) and is_same(x.max_ignoring_nan(y), z)
      }
    }
  }

  @combine(:max_ignoring_nan, other)
}

fn FloatSet.combine(self, operation: BinaryOperation, other: FloatSet<T>) -> FloatSet<T> {
  claim every x: T, y: T {
    if @has(x) and other.has(y) and (operation != :add or obeys_spacing(x, y)) {
      result.has(on_machine(operation, x, y))
    }
  }

  claim every z: T {
    if result.promises(z) {
      any x: T, y: T {
        @has(x) and other.has(y) and is_same(on_machine(operation, x, y), z)
      }
    }
  }

  results = FloatSet<T> { members: combined<T>(operation, @members, other.members) }
  prove every z: T {
    if results.promises(z) {
      any x: T, y: T {
        @has(x) and other.has(y) and is_same(on_machine(operation, x, y), z)
      }
    }
  } by {
    rank_tells_kind(z)
    results_have_operands(operation, self, other, z)
  }

  results
}

// Comparisons

pub type Comparison = less | less_or_equal | equal | not_equal | greater_or_equal | greater

fn passes(comparison: Comparison, outcome: Outcome) -> Bool {
  match comparison {
    :less => outcome is :below
    :less_or_equal => outcome is :below | :same
    :equal => outcome is :same
    :not_equal => outcome is not :same
    :greater_or_equal => outcome is :above | :same
    :greater => outcome is :above
  }
}

pub data Split<T: Float + Ordered> { passing: FloatSet<T>, failing: FloatSet<T> }

// Splits the set by a test such as x < bound. Each member goes to just one side. As on the machine,
// the zeros are equal, and NaN fails everything but :not_equal.
pub fn FloatSet.split(self, comparison: Comparison, bound: T) -> Split<T> {
  claim every x: T {
    result.passing.has(x) == (@has(x) and holds(comparison, x, bound))
  }

  claim every x: T {
    result.failing.has(x) == (@has(x) and not holds(comparison, x, bound))
  }

  @split_against(comparison, FloatSet<T>.of([bound]))
}

// Splits the set by a test such as x < y, where y is any member of `others`. A member that passes
// for one y and fails for another is on both sides.
pub fn FloatSet.split_against(self, comparison: Comparison, others: FloatSet<T>) -> Split<T> {
  claim every x: T {
    result.passing.has(x) == (@has(x) and can_give(comparison, x, others, true))
  }

  claim every x: T {
    result.failing.has(x) == (@has(x) and can_give(comparison, x, others, false))
  }

  Split {
    passing: @members_that_give(true, comparison, others),
    failing: @members_that_give(false, comparison, others),
  }
}

fn FloatSet.members_that_give(
  self,
  answer: Bool,
  comparison: Comparison,
  others: FloatSet<T>,
) -> FloatSet<T> {
  claim every x: T {
    result.has(x) == (@has(x) and can_give(comparison, x, others, answer))
  }

  spans = Outcome.all.flat_map(outcome => {
    if passes(comparison, outcome) == answer {
      values_that_are<T>(outcome, others.members)
    } else {
      []
    }
  })

  prove every x: T {
    covers(spans, rank_of(x)) == can_give(comparison, x, others, answer)
  } by {
    outcomes_decide(comparison, x, others, answer)
  }

  FloatSet { members: @members.intersection(RankSet.of(spans)) }
}

// Narrowing

// Narrows two operands, given that x + y has to be in `sums`. A member is only removed if no member
// of the other set gives such a sum with it. Some of those may stay inside a range, but each
// range's ends do have a partner, so the sets are empty exactly when the sum is impossible.
pub fn narrow_sum<T: Float + Ordered>(
  xs: FloatSet<T>,
  ys: FloatSet<T>,
  sums: FloatSet<T>,
) -> (FloatSet<T>, FloatSet<T>) {
  claim every x: T, y: T {
    if xs.has(x) and ys.has(y) and sums.has(x + y) and obeys_spacing(x, y) {
      result.0.has(x) and result.1.has(y)
    }
  }

  claim every x: T {
    if result.0.has(x) { xs.has(x) }
  }

  claim every y: T {
    if result.1.has(y) { ys.has(y) }
  }

  claim every x: T {
    if result.0.promises(x) {
      any y: T { ys.has(y) and sums.has(x + y) }
    }
  }

  claim every y: T {
    if result.1.promises(y) {
      any x: T { xs.has(x) and sums.has(x + y) }
    }
  }

  (left, right) = narrowed<T>(xs.members, ys.members, sums.members)
  kept = (FloatSet<T> { members: left }, FloatSet<T> { members: right })
  prove every x: T {
    if kept.0.promises(x) {
      any y: T { ys.has(y) and sums.has(x + y) }
    }
  } by {
    partner_is_a_value(kept.0, x, ys, sums)
  }

  prove every y: T {
    if kept.1.promises(y) {
      any x: T { xs.has(x) and sums.has(x + y) }
    }
  } by {
    partner_is_a_value(kept.1, y, xs, sums)
  }

  kept
}

// The same, given that x - y has to be in `differences`.
pub fn narrow_difference<T: Float + Ordered>(
  xs: FloatSet<T>,
  ys: FloatSet<T>,
  differences: FloatSet<T>,
) -> (FloatSet<T>, FloatSet<T>) {
  claim every x: T, y: T {
    if xs.has(x) and ys.has(y) and differences.has(x - y) and obeys_spacing(x, -y) {
      result.0.has(x) and result.1.has(y)
    }
  }

  claim every x: T {
    if result.0.has(x) { xs.has(x) }
  }

  claim every y: T {
    if result.1.has(y) { ys.has(y) }
  }

  claim every x: T {
    if result.0.promises(x) {
      any y: T { ys.has(y) and differences.has(x - y) }
    }
  }

  claim every y: T {
    if result.1.promises(y) {
      any x: T { xs.has(x) and differences.has(x - y) }
    }
  }

  negations = ys.negated()
  (left, right) = narrow_sum(xs, negations, differences)
  kept = right.negated()
  prove every x: T, negation: T {
    if negations.has(negation) and differences.has(x + negation) {
      any y: T { ys.has(y) and differences.has(x - y) }
    }
  } by {
    spec y = -negation
    prove rank_of(-y) == rank_of(negation) and rank_of(x - y) == rank_of(x + negation)
    prove ys.has(y) and differences.has(x - y)
  }

  prove every y: T {
    if kept.promises(y) {
      any x: T { xs.has(x) and differences.has(x - y) }
    }
  } by {
    negation_keeps_promises(right, kept, y)
    prove every x: T { rank_of(x - y) == rank_of(x + -y) }
  }

  (left, kept)
}

// Conversions from and to Ints

// The results of converting each Int from `low` to `high`, including both.
pub fn FloatSet.from_ints(low: Int, high: Int) -> FloatSet<T> fails BadRange {
  claim succeeds == (low <= high)
  claim if succeeds {
    every n: Int {
      if low <= n <= high { result.has(T(n)) }
    }
  }

  claim if succeeds {
    every z: T {
      if result.promises(z) {
        any n: Int { low <= n <= high and is_same(T(n), z) }
      }
    }
  }

  if low > high { fail :reversed }
  proof ranks_differ<T>()
  prove every z: T {
    is_special(z) == not (positives<T>().has(rank_of(z)) or negatives<T>().has(rank_of(z)))
  } by {
    rank_tells_kind(z)
  }

  FloatSet { members: nearest_floats<T>(low, high) }
}

// The Ints from `low` to `high`, including both.
pub type IntRange = integers.IntRange

pub data Truncation<T: Float + Ordered> {
  ints: List<IntRange>,  // These are in order and never touch, and their ends can all be produced.
  refused: FloatSet<T>,  // Exactly the members that don't convert: NaN, and those out of range.
}

// The results of x.to_int(low, high), which drops the fraction and then checks the range.
pub fn FloatSet.to_ints(
  self,
  low: Int = Int.min_value(),
  high: Int = Int.max_value(),
) -> Truncation<T> fails BadRange {
  claim succeeds == (low <= high)
  claim if succeeds {
    every x: T {
      result.refused.has(x) == (@has(x) and x.to_int(low, high) is none)
    }
  }

  claim if succeeds {
    every x: T {
      if @has(x) and x.to_int(low, high) is some(n) { holds_int(result.ints, n) }
    }
  }

  claim if succeeds { are_in_order(result.ints) }
  claim if succeeds {
    every range in result.ints {
      @truncates_to(range.low, low, high) and @truncates_to(range.high, low, high)
    }
  }

  if low > high { fail :reversed }
  prove every x: T {
    if x.to_int(low, high) is some(n) {
      not x.is_nan() and n == whole_part<T>(rank_of(x)) and low <= n <= high
    } else {
      x.is_nan() or not (low <= whole_part<T>(rank_of(x)) <= high)
    }
  } by {
    whole_part_decides(x, low, high)
  }

  window = convertible<T>(low, high) else return Truncation { ints: [], refused: self }

  spans = @members.within(window)
  ints = whole_parts<T>(spans)
  prove every x: Rank {
    if covers(spans, x) { @truncates_to(whole_part<T>(x), low, high) }
  } by {
    prove @has(value_at<T>(x)) and value_at<T>(x).to_int(low, high) == whole_part<T>(x)
  }

  Truncation { ints, refused: FloatSet { members: @members.difference(RankSet.of([window])) } }
}

// Whole formulas

pub type FormulaBuilder<T> = builder.FormulaBuilder<T>
pub type Step = builder.Step
pub type Formula<T> = formula.Formula<T>
pub type BadInput = inputs.BadInput
pub type Verdict<T> = verdict.Verdict<T>
pub type Counterexample<T> = verdict.Counterexample<T>
pub type FailingStep<T> = verdict.FailingStep<T>
pub type Problem = running.Problem
pub type StepOperation = steps.Operation

// The claims above use these definitions.

pub spec fn is_same<T: Float + Ordered>(a: T, b: T) -> Bool {
  (a.is_nan() and b.is_nan()) or identical(a, b)
}

// Whether x is a member that's a zero, an infinity or NaN, or is at the end of a range. An
// operation only puts a value there if it's really possible.
pub spec fn FloatSet.promises(self, x: T) -> Bool {
  @has(x)
    and (is_special(x)
      or not covers(@members.spans, rank_of(x) - 1)
      or not covers(@members.spans, rank_of(x) + 1))
}

// Like `has`, except that either zero will do for the other.
pub spec fn FloatSet.has_equal(self, x: T) -> Bool { @has(x) or (x == 0.0 and @has(-x)) }

// A zero, an infinity or NaN.
pub spec fn is_special<T: Float + Ordered>(x: T) -> Bool { x == 0.0 or not x.is_finite() }

// Like is_same, except that the zeros are equal.
pub spec fn is_equal<T: Float + Ordered>(a: T, b: T) -> Bool { a == b or is_same(a, b) }

// Like a <= b, except that 0.0 is above -0.0.
pub spec fn is_up_to<T: Float + Ordered>(a: T, b: T) -> Bool {
  a <= b and not (identical(a, T(0.0)) and identical(b, -T(0.0)))
}

pub spec fn is_below<T: Float + Ordered>(a: T, b: T) -> Bool {
  is_up_to(a, b) and not is_up_to(b, a)
}

pub spec fn holds<T: Float + Ordered>(comparison: Comparison, x: T, y: T) -> Bool {
  match comparison {
    :less => x < y
    :less_or_equal => x <= y
    :equal => x == y
    :not_equal => x != y
    :greater_or_equal => x >= y
    :greater => x > y
  }
}

pub spec fn can_give<T: Float + Ordered>(
  comparison: Comparison,
  x: T,
  others: FloatSet<T>,
  answer: Bool,
) -> Bool {
  any y: T { others.has(y) and holds(comparison, x, y) == answer }
}

pub spec fn holds_int(ranges: [IntRange], n: Int) -> Bool {
  any range in ranges { range.low <= n <= range.high }
}

// Whether ranges are in order, with none empty and no two touching.
pub spec fn are_in_order(ranges: [IntRange]) -> Bool {
  every i in 0..ranges.size {
    ranges[i].low <= ranges[i].high and (i == 0 or ranges[i - 1].high + 1 < ranges[i].low)
  }
}

pub spec fn FloatSet.truncates_to(self, n: Int, low: Int, high: Int) -> Bool {
  low <= high and any x: T { @has(x) and x.to_int(low, high) == n }
}
