import floatset { FloatSet }
import random
import ./helpers/machine { Binary, binary_result }
import ./helpers/samples {
  after, critical_members, draw_small, draw_wide, expect_tight, is_listed, parts_of, run_from,
  special_values,
}

const infinity = F64.infinity()

fn on_sets<T: Float + Ordered>(operation: Binary, a: FloatSet<T>, b: FloatSet<T>) -> FloatSet<T> {
  match operation {
    :plus => a.plus(b)
    :minus => a.minus(b)
    :times => a.times(b)
    :divided_by => a.divided_by(b)
    :min => a.min(b)
    :max => a.max(b)
    :min_ignoring_nan => a.min_ignoring_nan(b)
    :max_ignoring_nan => a.max_ignoring_nan(b)
  }
}

fn every_result<T: Float + Ordered>(operation: Binary, xs: [T], ys: [T]) -> List<T> {
  xs.flat_map(x => ys.map(y => binary_result(operation, x, y)))
}

fn check_every_pair<T: Float + Ordered>(xs: [T], ys: [T]) {
  for operation in Binary.all {
    results = on_sets(operation, FloatSet.of(xs), FloatSet.of(ys))
    expect_tight(results, every_result(operation, xs, ys))
  }
}

test "on small sets, each operation agrees with trying every pair" (seed: u64) {
  var rng = random.new(seed)
  for _ in 0..10 {
    check_every_pair(draw_small<F32>(edit rng).members, draw_small<F32>(edit rng).members)
    check_every_pair(draw_small<F64>(edit rng).members, draw_small<F64>(edit rng).members)
  }
}

test "each pair of special values gives just what the machine gives" {
  values = special_values<F64>() + [-1.0, 1.0, 5e-324, F64.max_value()]
  for x in values {
    for y in values { check_every_pair([x], [y]) }
  }
}

test "overlapping runs agree with trying every pair, where the spacing of floats changes" {
  edge = each(0.0, 2.0 * F64.smallest_normal(), 1.0, F64.max_value())
  run = run_from(-edge, 4).map(x => -x).reversed() + run_from(after(edge), 3)
  for from in 0..run.size {
    for to in from + 1..=run.size {
      check_every_pair(run[from..to], run[1..6])
      check_every_pair(run[1..6].map(x => -x), run[from..to])
    }
  }
}

fn check_wide<T: Float + Ordered>(edit rng: random.Rng) {
  (a, b) = (draw_wide<T>(edit rng), draw_wide<T>(edit rng))
  for operation in Binary.all {
    results = on_sets(operation, a.set, b.set)
    for z in every_result(operation, a.members, b.members) { expect results.has(z) }
  }
}

test "on wide sets, each operation has the results of sampled members" (seed: u64) {
  var rng = random.new(seed)
  for _ in 0..5 {
    check_wide<F32>(edit rng)
    check_wide<F64>(edit rng)
  }
}

fn check_wide_is_tight<T: Float + Ordered>(a: FloatSet<T>, b: FloatSet<T>) {
  (xs, ys) = (critical_members(a, b), critical_members(b, a))
  for operation in Binary.all {
    (results, possible) = (on_sets(operation, a, b), every_result(operation, xs, ys))
    expect_tight(results, possible)

    // A sum never underflows, so the results nearest to zero are real ones too.
    if operation is :plus | :minus {
      if results.split(:greater, 0.0).passing.least() is some(z) { expect is_listed(z, possible) }
      if results.split(:less, 0.0).passing.greatest() is some(z) { expect is_listed(z, possible) }
    }

    // The gaps between the operands' ranges aren't filled in.
    var by_parts = FloatSet<T>.empty()
    for first in parts_of(a) {
      for second in parts_of(b) { by_parts = by_parts.union(on_sets(operation, first, second)) }
    }

    expect by_parts.has_all(results)
  }
}

test "on wide sets, the ends and special values of a result can all be produced" (seed: u64) {
  var rng = random.new(seed)
  for _ in 0..2 {
    check_wide_is_tight(draw_wide<F32>(edit rng).set, draw_wide<F32>(edit rng).set)
    check_wide_is_tight(draw_wide<F64>(edit rng).set, draw_wide<F64>(edit rng).set)
  }
}

test "the same holds for everyday ranges, and for the widest" {
  sets = [
    FloatSet.between(0.0, 1.0),
    FloatSet.between(1.0, 3600.0),
    FloatSet.between(-1e200, -1e-200).including([F64.nan()]),
    FloatSet<F64>.finite(),
    FloatSet<F64>.all(),
  ]

  for a in sets {
    for b in sets { check_wide_is_tight(a, b) }
  }
}

test "sets with many ranges agree with trying every pair" {
  xs = List.filled_by(30, i => F64(i * i) / 7.0 - 50.0)
  expect FloatSet.of(xs).times(FloatSet.of(xs)) == FloatSet.of(every_result(:times, xs, xs))
}

// This runs out of time if the work grows with the square of the result's number of ranges.
test "a result can have a quarter of a million ranges" {
  units = FloatSet.of(List.filled_by(500, i => F64(i)))
  expect units.times(FloatSet.of([500.0])).plus(units).count() == 250_000
}

test "a weighted sum of many flags stays small if it's coarsened after each step" {
  flag = FloatSet<F64>.from_ints(0, 1)
  var totals = FloatSet.of([0.0]), greatest = 0.0
  for i in 1..=100 {
    weight = F64(i).sqrt()
    totals = totals.plus(flag.times(FloatSet.of([weight]))).coarsened()
    greatest += weight
    expect totals.ranges().size == 2
  }

  expect totals == FloatSet.between(1.0, greatest).including([0.0])
}

test "a sum is rounded as the machine rounds it" {
  expect FloatSet.of([0.1]).plus(FloatSet.of([0.2])) == FloatSet.of([0.30000000000000004])
  expect FloatSet.of([1e16]).plus(FloatSet.between(-1.0, 1.0)) == FloatSet.of([1e16])
}

test "a sum overflows from halfway past the largest float" {
  (largest, half_step) = (FloatSet.of([F64.max_value()]), 1.0.ldexp(970))
  expect largest.plus(FloatSet.between(0.0, half_step)).has(infinity)
  expect not largest.plus(FloatSet.between(0.0, half_step.nextafter(0.0))).has_infinity()
}

test "a NaN is found when it comes from the inside of a range" {
  around_zero = FloatSet.between(-1.0, 1.0)
  expect around_zero.times(FloatSet.between(1.0, infinity)).has_nan()
  expect around_zero.divided_by(around_zero).has_nan()
  expect not FloatSet.of([1.0]).divided_by(around_zero).has_nan()
}

test "a difference is never -0.0, or smaller than its operands' spacing" {
  a = FloatSet.between(1.0, 2.0)
  expect "{a.minus(a)}" == "\{[-1, -2.220446049250313e-16], 0, [2.220446049250313e-16, 1]}"
  expect not FloatSet.of([1.0]).divided_by(a.minus(a)).has(-infinity)
}
