// closest_pair picks the lowest neighbours, which is right because steps never shrink.
import ./powers { floats_per_power }

fn expect_no_shrinking<T: Float + Ordered>(x: Rank, y: Rank) {
  expect difference_rank<T>(x, x - 1) <= difference_rank<T>(y, y - 1)
  expect difference_rank<T>(x - 1, x) >= difference_rank<T>(y - 1, y)
}

fn check_powers_of_two<T: Float + Ordered>() {
  for power in 0..=positives<T>().high + 1 by floats_per_power<T>() {
    for x in max(power - 2, 1)..min(power + 3, positives<T>().high) {
      expect_no_shrinking<T>(x, x + 1)
    }
  }
}

test "the step between floats doesn't shrink at any power of two" {
  check_powers_of_two<F32>()
  check_powers_of_two<F64>()
}

test "the step between floats doesn't shrink anywhere else" (a: u64, b: u64) {
  (x, y) = (1 + Int(a % u64(positives<F64>().high)), 1 + Int(b % u64(positives<F64>().high)))
  expect_no_shrinking<F64>(min(x, y), max(x, y))

  (u, v) = (1 + x % positives<F32>().high, 1 + y % positives<F32>().high)
  expect_no_shrinking<F32>(min(u, v), max(u, v))
}
