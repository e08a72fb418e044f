// These check obeys_rounding, which the proofs about rounding and checks take as given.
import ./powers { floats_per_power }
import ./ranks { all_ranks, infinity_rank, value_at }

fn check_powers_of_two<T: Float + Ordered>() {
  for power in 0..=infinity_rank<T>() by floats_per_power<T>() {
    for rank in power - 1..=power + 1 {
      expect rounds_well(value_at<T>(rank)) and rounds_well(-value_at<T>(rank))
    }
  }
}

test "floats round well beside each power of two, zero and infinity" {
  check_powers_of_two<F32>()
  check_powers_of_two<F64>()
}

test "any float rounds well" (narrow: u32, wide: u64) {
  expect rounds_well(F32.from_bits(narrow)) and rounds_well(F64.from_bits(wide))
}
