// Numbers the values of a float type in order, with no gaps. 0.0 has rank 0 and -0.0 has rank -1.
// Every NaN shares one rank, just past infinity's.
import ./spans { Rank, Span }

const sign_bit_32 = 1 << 31
const sign_bit_64: u64 = 1 << 63

pub fn infinity_rank<T: Float + Ordered>() -> Rank {
  if T.float_bits() == 32 { 0x7f80_0000 } else { 0x7ff0_0000_0000_0000 }
}

pub fn nan_rank<T: Float + Ordered>() -> Rank { infinity_rank<T>() + 1 }

// The rank of -x, given the rank of an x that isn't NaN.
pub fn negated_rank(rank: Int) -> Int { -1 - rank }

// The ranks of all of T's values.
pub fn all_ranks<T: Float + Ordered>() -> Span {
  Span { low: negated_rank(infinity_rank<T>()), high: nan_rank<T>() }
}

// The ranks of all of T's values but NaN.
pub fn number_ranks<T: Float + Ordered>() -> Span {
  Span { low: negated_rank(infinity_rank<T>()), high: infinity_rank<T>() }
}

pub fn rank_of<T: Float + Ordered>(x: T) -> Rank {
  claim all_ranks<T>().has(result)
  claim (result == nan_rank<T>()) == x.is_nan()

  if x.is_nan() {
    nan_rank<T>()
  } else if T.float_bits() == 32 {
    Int(F32(x).ordered_bits()) - sign_bit_32
  } else {
    Int.wrap(F64(x).ordered_bits() ^ sign_bit_64)
  }
}

pub fn value_at<T: Float + Ordered>(rank: Rank) -> T {
  require all_ranks<T>().has(rank)
  claim rank_of(result) == rank

  if rank == nan_rank<T>() {
    T.nan()
  } else if T.float_bits() == 32 {
    T(F32.from_ordered_bits(u32(rank + sign_bit_32)))
  } else {
    T(F64.from_ordered_bits(u64.wrap(rank) ^ sign_bit_64))
  }
}

// These let other proofs reason about values, and not about their bits.

pub proof fn rank_tells_kind<T: Float + Ordered>(x: T) {
  claim x.is_finite() == (negated_rank(infinity_rank<T>()) < rank_of(x) < infinity_rank<T>())
  claim (x > 0.0) == (0 < rank_of(x) <= infinity_rank<T>())
  claim (x < 0.0) == (rank_of(x) < -1)
  claim if x.is_nan() { (-x).is_nan() } else { rank_of(-x) == negated_rank(rank_of(x)) }
}

pub proof fn ranks_keep_order<T: Float + Ordered>(x: T, y: T) {
  require not x.is_nan(), not y.is_nan()
  claim if x < y { rank_of(x) < rank_of(y) }
  claim if y < x { rank_of(y) < rank_of(x) }
  claim (rank_of(x) == rank_of(y)) == identical(x, y)
  claim if x == y and x != 0.0 { identical(x, y) }
}
