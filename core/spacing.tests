// These check obeys_spacing, which the proofs about sums and narrowing take as given.
import random { Rng }
import ./powers { floats_per_power }
import ./ranks { infinity_rank }

// Expects two positive floats to cancel to whole steps, with either sign and in either order.
fn expect_whole_steps<T: Float + Ordered>(x: T, y: T, at: T) {
  for (a, b) in [(x, -y), (-x, y), (y, -x), (-y, x)] {
    expect cancels(a, b) and is_whole_steps(a + b, at)
  }
}

// The step only changes at a power of two, so this tries every step that there is, with the closest
// operands of every size.
fn check_powers_of_two<T: Float + Ordered>() {
  per_power = floats_per_power<T>()
  for power in per_power..=infinity_rank<T>() by per_power {
    for x in power - 2..min(power + 2, infinity_rank<T>() - 1) {
      (lesser, greater) = (value_at<T>(x), value_at<T>(x + 1))
      expect_whole_steps(lesser, greater, lesser)
    }

    (lesser, greater) = (value_at<T>(power - 2), value_at<T>(power - 1))
    for at in 1..power by per_power {
      expect is_whole_steps(greater - lesser, value_at<T>(at))
      expect is_whole_steps(lesser - greater, value_at<T>(at))
    }
  }
}

test "neighbours of every size differ by whole steps of every smaller size" {
  check_powers_of_two<F32>()
  check_powers_of_two<F64>()
}

// Draws a distance in ranks, as likely to be tiny as huge.
fn draw_distance(edit rng: Rng, limit: Int) -> Int { rng.below(1 << rng.below(63)) % limit }

fn check_drawn_pair<T: Float + Ordered>(edit rng: Rng) {
  x = 2 + rng.below(infinity_rank<T>() - 3)
  room = min(min(x, floats_per_power<T>()) - 1, infinity_rank<T>() - 1 - x)
  y = x + 1 + draw_distance(edit rng, room)
  for at in [x, x - draw_distance(edit rng, x), 1 + draw_distance(edit rng, x)] {
    expect_whole_steps(value_at<T>(x), value_at<T>(y), value_at<T>(at))
  }
}

test "any floats that cancel leave whole steps" (seed: u64) {
  var rng = random.new(seed)
  for _ in 0..50 {
    check_drawn_pair<F32>(edit rng)
    check_drawn_pair<F64>(edit rng)
  }
}

test "so do the smallest floats" {
  for x in 2..40 {
    for y in x + 1..2 * x {
      expect_whole_steps(value_at<F32>(x), value_at<F32>(y), value_at<F32>(x))
      expect_whole_steps(value_at<F64>(x), value_at<F64>(y), value_at<F64>(1))
    }
  }
}

// This tries the fact as the claims state it, in case it asks more than the tests above do.
fn check_as_stated<T: Float + Ordered>(x: T, y: T) {
  tested claim obeys_spacing(x, y)

  _ = x + y
}

fn check_drawn_as_stated<T: Float + Ordered>(edit rng: Rng) {
  x = rng.below(infinity_rank<T>())
  y = x + draw_distance(edit rng, infinity_rank<T>() - x)
  check_as_stated(value_at<T>(x), -value_at<T>(y))
  check_as_stated(value_at<T>(y), -value_at<T>(x))
}

test "the fact holds as it's stated, for operands near and far" (seed: u64) {
  var rng = random.new(seed)
  check_drawn_as_stated<F32>(edit rng)
  check_drawn_as_stated<F64>(edit rng)
}

test "a sum that's part of a step, or doesn't cancel, is told apart" {
  expect is_whole_steps(32.0, 1e17) and is_whole_steps(-32.0, 1e17)
  expect not is_whole_steps(8.0, 1e17) and not is_whole_steps(-24.0, 1e17)
  expect not cancels(1.0, 1.0) and not cancels(1.0, -1.0) and not cancels(2.0, -1.0)
}
