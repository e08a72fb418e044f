import floatset { FloatSet }
import random
import ./helpers/machine { Unary, unary_result }
import ./helpers/samples { critical_members, draw_small, draw_wide, expect_tight, parts_of }

fn on_set<T: Float + Ordered>(operation: Unary, set: FloatSet<T>) -> FloatSet<T> {
  match operation {
    :negated => set.negated()
    :abs => set.abs()
    :squared => set.squared()
    :sqrt => set.sqrt()
    :floor => set.floor()
    :ceil => set.ceil()
    :trunc => set.trunc()
    :round => set.round()
    :round_half_even => set.round_half_even()
  }
}

fn check_small<T: Float + Ordered>(edit rng: random.Rng) {
  a = draw_small<T>(edit rng)
  for operation in Unary.all {
    expect_tight(on_set(operation, a.set), a.members.map(x => unary_result(operation, x)))
  }

  expect_tight(a.set.to_f32(), a.members.map(x => F32(x)))
  expect_tight(a.set.to_f64(), a.members.map(x => F64(x)))
}

test "on a small set, each operation agrees with trying every member" (seed: u64) {
  var rng = random.new(seed)
  for _ in 0..10 {
    check_small<F32>(edit rng)
    check_small<F64>(edit rng)
  }
}

fn check_wide<T: Float + Ordered>(edit rng: random.Rng) {
  a = draw_wide<T>(edit rng)
  for operation in Unary.all {
    results = on_set(operation, a.set)
    for x in a.members { expect results.has(unary_result(operation, x)) }
  }

  for x in a.members {
    expect a.set.to_f32().has(F32(x)) and a.set.to_f64().has(F64(x))
  }
}

test "on a wide set, each operation has the results of sampled members" (seed: u64) {
  var rng = random.new(seed)
  for _ in 0..10 {
    check_wide<F32>(edit rng)
    check_wide<F64>(edit rng)
  }
}

fn check_wide_is_tight<T: Float + Ordered>(a: FloatSet<T>) {
  xs = critical_members(a, a)
  for operation in Unary.all {
    results = on_set(operation, a)
    expect_tight(results, xs.map(x => unary_result(operation, x)))

    // The gaps between the operand's ranges aren't filled in.
    var by_parts = FloatSet<T>.empty()
    for part in parts_of(a) { by_parts = by_parts.union(on_set(operation, part)) }
    expect by_parts.has_all(results)
  }

  expect_tight(a.to_f32(), xs.map(x => F32(x)))
  expect_tight(a.to_f64(), xs.map(x => F64(x)))
}

test "on a wide set, the ends and special values of a result can all be produced" (seed: u64) {
  var rng = random.new(seed)
  for _ in 0..5 {
    check_wide_is_tight(draw_wide<F32>(edit rng).set)
    check_wide_is_tight(draw_wide<F64>(edit rng).set)
  }
}

test "a conversion keeps the gaps between ranges" {
  expect "{FloatSet.between(1.0, 2.0).including([4.0]).to_f32()}" == "\{[1, 2], 4}"
  expect "{FloatSet<F32>.between(1.0, 2.0).including([4.0]).to_f64()}" == "\{[1, 2], 4}"
}

test "a square root is NaN only below -0.0" {
  expect "{FloatSet.between(-0.0, 4.0).sqrt()}" == "\{[-0, 0], [2.2227587494850775e-162, 2]}"
  expect FloatSet.between(-5e-324, 4.0).sqrt().has_nan()
  expect not FloatSet<F64>.finite().squared().sqrt().has_nan()
}

fn check_signs_of_zeros<T: Float + Ordered>(small: FloatSet<T>) {
  (zero, minus_zero) = (FloatSet.of([T(0.0)]), FloatSet.of([-T(0.0)]))
  expect small.floor() == zero and small.negated().ceil() == minus_zero
  for operation in [Unary.trunc, :round, :round_half_even] {
    expect on_set(operation, small) == zero and on_set(operation, small.negated()) == minus_zero
  }
}

// The claims about rounding don't tell the zeros apart.
test "a number that rounds to zero keeps its sign" {
  check_signs_of_zeros(FloatSet<F32>.between(0.0, 0.49999997))
  check_signs_of_zeros(FloatSet<F64>.between(0.0, 0.49999999999999994))
  expect "{FloatSet.between(5e-324, 1.0).to_f32()}" == "\{[0, 1]}"
  expect "{FloatSet.between(-1.0, -5e-324).to_f32()}" == "\{[-1, -0]}"
}

test "a rounded divisor that's at least 1 gives no warning of an overflow" {
  divisors = FloatSet.between(0.0, 10.0).floor().split(:greater_or_equal, 1.0).passing
  expect FloatSet.of([1.0]).divided_by(divisors) == FloatSet.between(0.1, 1.0)
}

test "converting to F32 overflows from halfway past the largest F32" {
  halfway = F64(F32.max_value()) + 1.0.ldexp(103)
  expect FloatSet.between(1.0, halfway).to_f32().has_infinity()
  expect not FloatSet.between(1.0, halfway.nextafter(0.0)).to_f32().has_infinity()
  expect FloatSet.between(-1e-60, -1e-70).to_f32() == FloatSet<F32>.of([-0.0])
}
