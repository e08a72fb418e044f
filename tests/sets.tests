import floatset { BadRange, FloatSet }
import ./helpers/samples { is_listed }

const infinity = F64.infinity()
const nan = F64.nan()

test "the two zeros are different members" {
  expect FloatSet.of([0.0, -0.0, 0.0]).count() == 2
  expect not FloatSet.between(0.0, 1.0).has(-0.0)
  expect not FloatSet.between(-1.0, -0.0).has(0.0)
  expect FloatSet.between(-0.0, 0.0) == FloatSet.of([0.0, -0.0])
  expect FloatSet.of([0.0]) != FloatSet.of([-0.0])
}

test "every NaN is the same member" {
  nans = FloatSet.of([nan, -nan, F64.from_bits(0x7ff0_0000_0000_0001)])
  expect nans.count() == 1 and nans.has_nan() and not nans.has_infinity()
  expect nans.has(F64.from_bits(0xffff_ffff_ffff_ffff))
  expect nans.least() is none and nans.greatest() is none and nans.ranges().is_empty()
}

test "members are counted exactly" {
  expect FloatSet<F64>.empty().count() == 0
  expect FloatSet.between(1.0, 2.0).count() == (1 << 52) + 1
  expect FloatSet<F32>.between(1.0, 2.0).count() == (1 << 23) + 1
  expect FloatSet.between(-5e-324, 5e-324).count() == 4

  // Two signs, every exponent but the last, and every fraction.
  expect FloatSet<F32>.finite().count() == 2 * 255 * (1 << 23)
  expect FloatSet<F32>.all().count() == 2 * 255 * (1 << 23) + 3
  expect FloatSet<F64>.finite().count() == u64(2 * 2047) << 52
  expect FloatSet<F64>.all().count() == (u64(2 * 2047) << 52) + 3
}

test "a range with a NaN or with its ends swapped is refused" {
  expect FloatSet.between(nan, 1.0) fails :nan_end
  expect FloatSet.between(1.0, nan) fails :nan_end
  expect FloatSet.between(2.0, 1.0) fails :reversed
  expect FloatSet.between(0.0, -0.0) fails :reversed
}

test "a bad range says what's wrong" {
  expect "{BadRange.reversed}" == "a range's low end is above its high end"
  expect "{BadRange.nan_end}" == "a range can't start or end at NaN"
}

test "a range has the floats between its ends" (a: F64, b: F64, x: F64) {
  if not (a < b) { return }
  range = FloatSet.between(a, b)
  expect range.has(a) and range.has(b) and range.least() == a and range.greatest() == b
  if x != a and x != b { expect range.has(x) == (a < x < b) }
}

test "sets combine as lists of their members do" (first: List<F32>, second: List<F32>) {
  (a, b) = (FloatSet.of(first), FloatSet.of(second))
  for x in first + second {
    (is_in_a, is_in_b) = (is_listed(x, first), is_listed(x, second))
    expect a.has(x) == is_in_a and a.including(second).has(x)
    expect a.intersection(b).has(x) == (is_in_a and is_in_b)
    expect a.without(b).has(x) == (is_in_a and not is_in_b)
  }

  expect a.union(b).count() == Set.of((first + second).map(x => key(x))).size
  expect a.has_all(b) == second.all(x => is_listed(x, first))
  expect a.is_empty() == first.is_empty()
}

fn key(x: F32) -> u32? {
  if x.is_nan() { none } else { x.bits() }
}

test "a set prints its ranges and its special values" {
  expect "{FloatSet<F64>.empty()}" == "\{}"
  expect "{FloatSet<F64>.all()}" == "\{[-Infinity, Infinity], NaN}"
  expect "{FloatSet<F32>.of([0.1])}" == "\{0.1}"

  mixed = FloatSet.between(-0.0, 1.5).including([nan, -infinity])
  expect "{mixed}" == "\{-Infinity, [-0, 1.5], NaN}"
  expect mixed.least() == -infinity and mixed.greatest() == 1.5 and mixed.has_infinity()
}

test "only a set with no members is empty, and only an infinity counts as one" {
  for x in [-infinity, -F64.max_value(), -0.0, 0.0, F64.max_value(), infinity, nan] {
    one = FloatSet.of([x])
    expect not one.is_empty() and one.without(one).is_empty()
    expect one.has_infinity() == (x.abs() == infinity)
    expect FloatSet<F64>.all().has_all(one) and not FloatSet<F64>.all().without(one).has_all(one)
  }
}

test "ranges come in order, and are joined unless a float lies between them" {
  expect "{FloatSet.of([5e-324, 0.0, 3.0, -5e-324, -0.0])}" == "\{[-5e-324, 5e-324], 3}"
  expect "{FloatSet.of([5e-324, 0.0, -5e-324])}" == "\{-5e-324, [0, 5e-324]}"
  expect FloatSet.of([nan, infinity, F64.max_value()]).ranges().size == 1
}

test "coarsening fills gaps, but not around zero or infinity" {
  scattered = FloatSet.of([-3.0, -2.0, 1.0, 5.0, 9.0, infinity, nan])
  expect "{scattered.coarsened()}" == "\{[-3, -2], [1, 9], Infinity, NaN}"
}

test "coarsening keeps every member, and adds no special value" (values: List<F32>) {
  coarse = FloatSet.of(values).coarsened()
  expect values.all(x => coarse.has(x)) and coarse.ranges().size <= 5
  for x in [F32.nan(), F32.infinity(), -F32.infinity(), F32(0.0), -F32(0.0)] {
    expect coarse.has(x) == is_listed(x, values)
  }
}
