import floatset { FloatSet, narrow_difference, narrow_sum }
import random { Rng }
import ./helpers/samples {
  after, before, draw_number, draw_small, draw_wide, expect_tight, promised, run_from,
}

const infinity = F64.infinity()

fn check_small<T: Float + Ordered>(edit rng: Rng) {
  (a, b) = (draw_small<T>(edit rng), draw_small<T>(edit rng))

  // Some of these cancel members of a, and some of the required values are really reached.
  ys = b.members + a.members.filter(_ => rng.below(2) == 0).map(x => -x)
  results = a.members.flat_map(x => ys.flat_map(y => [x + y, x - y, after(x + y)]))
  required = FloatSet.of(results.filter(_ => rng.below(20) == 0))

  (left, right) = narrow_sum(a.set, FloatSet.of(ys), required)
  expect_tight(left, a.members.filter(x => ys.any(y => required.has(x + y))))
  expect_tight(right, ys.filter(y => a.members.any(x => required.has(x + y))))
  expect a.set.has_all(left) and FloatSet.of(ys).has_all(right)

  (first, second) = narrow_difference(a.set, FloatSet.of(ys), required)
  expect_tight(first, a.members.filter(x => ys.any(y => required.has(x - y))))
  expect_tight(second, ys.filter(y => a.members.any(x => required.has(x - y))))
}

test "narrowing small sets agrees with trying every pair" (seed: u64) {
  var rng = random.new(seed)
  for _ in 0..5 {
    check_small<F32>(edit rng)
    check_small<F64>(edit rng)
  }
}

// If x has a partner at all, then one is next to z - x for an end z of the sums, or is an end of
// the finite ys, or is a special value.
fn has_partner<T: Float + Ordered>(x: T, ys: FloatSet<T>, sums: FloatSet<T>) -> Bool {
  near = promised(sums).flat_map(z => run_from(before(z - x), 3))
  ends = promised(ys) + promised(ys.intersection(FloatSet<T>.finite()))
  (near + ends).any(y => ys.has(y) and sums.has(x + y))
}

fn check_ends<T: Float + Ordered>(
  xs: FloatSet<T>,
  ys: FloatSet<T>,
  sums: FloatSet<T>,
  kept: FloatSet<T>,
) {
  expect xs.has_all(kept)
  for end in promised(kept) {
    expect has_partner(end, ys, sums)
    for x in [before(end), after(end)] {
      if xs.has(x) and not kept.has(x) { expect not has_partner(x, ys, sums) }
    }
  }
}

fn check_wide<T: Float + Ordered>(edit rng: Rng) {
  (a, b) = (draw_wide<T>(edit rng), draw_wide<T>(edit rng))
  x = a.members[rng.below(a.members.size)]
  sums = match rng.below(3) {
    0 => draw_wide<T>(edit rng).set
    1 => draw_small<T>(edit rng).set
    else => FloatSet.of([x + b.members[rng.below(b.members.size)]])
  }

  (left, right) = narrow_sum(a.set, b.set, sums)
  check_ends(a.set, b.set, sums, left)
  check_ends(b.set, a.set, sums, right)
  for member in a.members {
    expect left.has(member) or not has_partner(member, b.set, sums)
  }

  for member in b.members {
    expect right.has(member) or not has_partner(member, a.set, sums)
  }
}

test "narrowing wide sets stops exactly where the solutions do" (seed: u64) {
  var rng = random.new(seed)
  for _ in 0..5 {
    check_wide<F32>(edit rng)
    check_wide<F64>(edit rng)
  }
}

fn check_cancelling<T: Float + Ordered>(edit rng: Rng) {
  x = draw_number<T>(edit rng)
  y = run_from(-x, 4)[rng.below(4)]
  sums = FloatSet.of(run_from(before(x + y), 2 + rng.below(2)))
  everything = FloatSet<T>.all()
  (left, right) = narrow_sum(everything, everything, sums)
  expect left.has(x) and left.has(y) and left == right
  check_ends(everything, everything, sums, left)
}

test "operands that nearly cancel are kept, however large they are" (seed: u64) {
  var rng = random.new(seed)
  for _ in 0..5 {
    check_cancelling<F32>(edit rng)
    check_cancelling<F64>(edit rng)
  }
}

test "a value that rounding absorbs is kept" {
  large = FloatSet.of([1e16])
  expect narrow_sum(FloatSet<F64>.all(), large, large).0 == FloatSet.between(-1.0, 1.0)
}

test "at a power of two, rounding absorbs more on one side than the other" {
  large = FloatSet<F32>.of([16_777_216.0])
  (xs, ys) = narrow_difference(large, FloatSet<F32>.all(), large)
  expect xs == large and "{ys}" == "\{[-1, 0.5]}" and ys.count() == 2_122_317_826
}

test "a sum bounds operands that had no bounds" {
  everything = FloatSet<F32>.all()
  (xs, _) = narrow_sum(everything, everything, FloatSet<F32>.between(1.0, 2.0))
  expect xs.least() == -33_554_430.0 and xs.greatest() == 33_554_432.0 and not xs.has_nan()
}

test "values between those that give two required sums are removed" {
  (xs, one) = (FloatSet.between(0.0, 100.0), FloatSet.of([1.0]))
  expect narrow_sum(xs, one, FloatSet.of([6.0, 51.0])).0 == FloatSet.of([5.0, 50.0])
}

test "special sums have their own operands" {
  (everything, finite) = (FloatSet<F64>.all(), FloatSet<F64>.finite())
  (minus_zero, nan) = (FloatSet.of([-0.0]), FloatSet.of([F64.nan()]))
  expect narrow_sum(everything, everything, minus_zero) == (minus_zero, minus_zero)
  expect narrow_sum(everything, everything, FloatSet.of([0.0])) == (finite, finite)
  expect narrow_sum(finite, finite, FloatSet.of([infinity])).0.least() == 1.0.ldexp(970)
  expect narrow_sum(finite, finite, nan).0.is_empty()
  expect narrow_sum(finite, everything, nan) == (finite, nan)
}

test "a sum that falls between the operands' steps is impossible" {
  (xs, ys) = (FloatSet.between(1e17, 1e300), FloatSet.between(1e17, 1e300))
  expect narrow_difference(xs, ys, FloatSet.between(17.0, 31.0)).0.is_empty()
  expect not narrow_difference(xs, ys, FloatSet.between(17.0, 32.0)).0.is_empty()
}
