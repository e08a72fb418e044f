// These check obeys_symmetry, which the proof of a check takes as given.
import random { Rng }
import ./powers { floats_per_power }
import ./ranks { infinity_rank, value_at }

fn expect_symmetry<T: Float + Ordered>(x: T, y: T) {
  for (a, b) in [(x, y), (x, -y), (-x, y), (-x, -y)] { expect obeys_symmetry(a, b) }
}

// Adding half of a float's step is a tie, which is where the two signs could round differently.
fn check_ties<T: Float + Ordered>() {
  for power in 0..=infinity_rank<T>() by floats_per_power<T>() {
    for rank in power - 1..=power + 1 {
      x = value_at<T>(rank)
      step = x - value_at<T>(rank - 1)
      for y in [x, step / 2.0, step * 1.5, T(0.0), T.max_value()] { expect_symmetry(x, y) }
    }
  }
}

test "a difference is symmetric at ties beside each power of two, zero and infinity" {
  check_ties<F32>()
  check_ties<F64>()
}

// The distance between the operands is as likely to be tiny as huge.
fn check_drawn_pair<T: Float + Ordered>(edit rng: Rng) {
  x = rng.below(infinity_rank<T>())
  expect_symmetry(value_at<T>(x), value_at<T>(x - rng.below(1 << rng.below(63)) % (x + 1)))
}

test "any difference is symmetric" (seed: u64) {
  var rng = random.new(seed)
  for _ in 0..50 {
    check_drawn_pair<F32>(edit rng)
    check_drawn_pair<F64>(edit rng)
  }
}
