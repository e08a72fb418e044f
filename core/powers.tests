// A helper for the tests that visit each power of two.
import ./ranks { rank_of }

// How many floats there are from one power of two up to the next.
pub fn floats_per_power<T: Float + Ordered>() -> Int { rank_of(T(2.0)) - rank_of(T(1.0)) }

test "there's a float for each fraction" {
  expect floats_per_power<F32>() == 1 << 23 and floats_per_power<F64>() == 1 << 52
}
