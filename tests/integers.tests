import floatset { FloatSet, IntRange }
import random { Rng }
import ./helpers/samples { before, critical_members, draw_small, draw_wide, expect_tight, run_from }

type Width = Int where 0 <= it <= 40

test "converting a few Ints agrees with trying each one" (start: Int, width: Width) {
  low = min(start, Int.max_value() - width)
  ints = List.filled_by(width + 1, i => low + i)
  expect_tight(FloatSet<F32>.from_ints(low, low + width), ints.map(n => F32(n)))
  expect_tight(FloatSet<F64>.from_ints(low, low + width), ints.map(n => F64(n)))
}

test "a range of Ints has the float for each Int in it" (a: Int, b: Int, c: Int) {
  ints = [a, b, c].sorted()
  expect FloatSet<F32>.from_ints(ints[0], ints[2]).has(F32(ints[1]))
  expect FloatSet<F64>.from_ints(ints[0], ints[2]).has(F64(ints[1]))
}

test "the ends and special values of a wide range of Ints can all be produced" (a: Int, b: Int) {
  (low, high) = (min(a, b), max(a, b))
  ints = [low, -1, 0, 1, high].filter(n => low <= n <= high)
  expect_tight(FloatSet<F32>.from_ints(low, high), ints.map(n => F32(n)))
  expect_tight(FloatSet<F64>.from_ints(low, high), ints.map(n => F64(n)))
}

test "an Int never becomes -0.0, and a large one is rounded once" {
  expect "{FloatSet<F64>.from_ints(-3, 3)}" == "\{[-3, -1], 0, [1, 3]}"
  expect FloatSet<F32>.from_ints(16_777_217, 16_777_217) == FloatSet<F32>.of([16_777_216.0])

  // By way of an F64, this would land on a tie and round down.
  n = (1 << 60) + (1 << 36) + 1
  expect FloatSet<F32>.from_ints(n, n) == FloatSet.of([F32(1.0).ldexp(60) + F32(1.0).ldexp(37)])
}

fn check_every_member<T: Float + Ordered>(members: [T], low: Int, high: Int) {
  truncation = FloatSet.of(members).to_ints(low, high)
  expect truncation.refused == FloatSet.of(members.filter(x => x.to_int(low, high) is none))
  expect_tight_ints(truncation.ints, members.filter_map(x => x.to_int(low, high)))
}

fn expect_tight_ints(ranges: [IntRange], possible: [Int]) {
  for n in possible { expect ranges.any(range => range.low <= n <= range.high) }

  for at, range in ranges {
    expect possible.has(range.low) and possible.has(range.high) and range.low <= range.high
    if at > 0 { expect ranges[at - 1].high + 1 < range.low }
  }
}

// The floats around the places where truncation starts and stops giving an Int in the range.
fn edges<T: Float + Ordered>(low: Int, high: Int) -> List<T> {
  [T(low) - 1.0, T(low), T(high), T(high) + 1.0].flat_map(x => run_from(before(x), 3))
}

fn check_small<T: Float + Ordered>(edit rng: Rng, low: Int, high: Int) {
  check_every_member(draw_small<T>(edit rng).members + edges<T>(low, high), low, high)
}

test "truncating a small set agrees with trying every member" (seed: u64, a: Int, b: Int) {
  var rng = random.new(seed)
  for (low, high) in [(min(a, b), max(a, b)), (Int.min_value(), Int.max_value())] {
    check_small<F32>(edit rng, low, high)
    check_small<F64>(edit rng, low, high)
  }
}

test "truncating a wide set accounts for sampled members" (seed: u64) {
  var rng = random.new(seed)
  a = draw_wide<F64>(edit rng)
  truncation = a.set.to_ints()
  for x in a.members {
    expect truncation.refused.has(x) == (x.to_int() is none)
    if x.to_int() is some(n) {
      expect truncation.ints.any(range => range.low <= n <= range.high)
    }
  }
}

fn check_wide_is_tight<T: Float + Ordered>(a: FloatSet<T>, low: Int, high: Int) {
  members = critical_members(a, a) + edges<T>(low, high).filter(x => a.has(x))
  expect_tight_ints(a.to_ints(low, high).ints, members.filter_map(x => x.to_int(low, high)))
}

test "the ends of a wide set's Ints can all be produced" (seed: u64, a: Int, b: Int) {
  var rng = random.new(seed)
  for (low, high) in [(min(a, b), max(a, b)), (Int.min_value(), Int.max_value())] {
    check_wide_is_tight(draw_wide<F32>(edit rng).set, low, high)
    check_wide_is_tight(draw_wide<F64>(edit rng).set, low, high)
  }
}

test "the fraction is dropped before the range is checked" {
  truncation = FloatSet.between(-1.0, 256.0).including([F64.nan()]).to_ints(0, 255)
  expect truncation.ints == [IntRange { low: 0, high: 255 }]
  expect "{truncation.refused}" == "\{-1, 256, NaN}"
}

test "Ints between the ranges of a set are left out" {
  scattered = FloatSet.between(0.5, 2.5).including([3.0, 5.0, 1e18])
  expect scattered.to_ints().ints.map(range => (range.low, range.high))
    == [(0, 3), (5, 5), (1_000_000_000_000_000_000, 1_000_000_000_000_000_000)]
}

test "everything is refused if no float truncates into the range" {
  everything = FloatSet<F32>.all()
  expect everything.to_ints(16_777_217, 16_777_217).refused == everything
}

test "a range of Ints with its ends swapped is refused" {
  expect FloatSet<F64>.from_ints(1, 0) fails :reversed
  expect FloatSet<F64>.all().to_ints(1, 0) fails :reversed
}
