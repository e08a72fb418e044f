import random { Rng }
import ./powers { floats_per_power }

// Draws a distance in ranks, as likely to be tiny as huge.
fn draw_distance(edit rng: Rng) -> Int { rng.below(1 << rng.below(60)) }

// Starts from a real difference, so no operand up to x may be called too coarse for a target that
// has it.
fn check_real_difference<T: Float + Ordered>(edit rng: Rng) {
  largest = positives<T>().high
  per_power = floats_per_power<T>()
  power = rng.below(largest / per_power + 2) * per_power
  offset = if rng.below(2) == 0 { rng.below(5) - 2 } else { rng.below(per_power) }
  x = (power + offset).clamp(1, largest - 1)
  y = x + 1 + draw_distance(edit rng) % (largest - x)
  difference = rank_of(value_at<T>(y) - value_at<T>(x))
  around = Span {
    low: max(1, difference - draw_distance(edit rng)),
    high: difference + draw_distance(edit rng) % (largest - difference + 1),
  }

  expect result_rank<T>(:add, x, negated_rank(y)) == negated_rank(difference)
  for target in [Span.at(difference), around] {
    expect not is_too_coarse<T>(x, target)
    expect not is_too_coarse<T>(max(1, x - draw_distance(edit rng)), target)
  }
}

test "an operand that really cancels to the target is never too coarse for it" (seed: u64) {
  var rng = random.new(seed)
  for _ in 0..50 {
    check_real_difference<F32>(edit rng)
    check_real_difference<F64>(edit rng)
  }
}

test "operands become too coarse for 1 once they're more than 1 apart" {
  one = Span.at(rank_of(1.0))
  expect not is_too_coarse<F64>(rank_of(1.0.ldexp(53)), one)
  expect is_too_coarse<F64>(rank_of(1.0.ldexp(53)) + 1, one)
}
