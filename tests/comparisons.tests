import floatset { Comparison, FloatSet }
import random
import ./helpers/machine { passes }
import ./helpers/samples { draw_number, draw_small, draw_wide, special_values }

fn check_every_pair<T: Float + Ordered>(xs: [T], ys: [T]) {
  for comparison in Comparison.all {
    split = FloatSet.of(xs).split_against(comparison, FloatSet.of(ys))
    passing = xs.filter(x => ys.any(y => passes(comparison, x, y)))
    failing = xs.filter(x => ys.any(y => not passes(comparison, x, y)))
    expect split.passing == FloatSet.of(passing) and split.failing == FloatSet.of(failing)
  }
}

test "splitting a small set agrees with trying every pair" (seed: u64) {
  var rng = random.new(seed)
  for _ in 0..10 {
    check_every_pair(draw_small<F32>(edit rng).members, draw_small<F32>(edit rng).members)
    (xs, ys) = (draw_small<F64>(edit rng).members, draw_small<F64>(edit rng).members)
    check_every_pair(xs + ys, ys)
  }
}

test "special values are split against every set of special values" {
  values = special_values<F64>() + [-5e-324, 5e-324]
  for chosen in 0..1 << values.size {
    var others = List<F64>()
    for at, y in values {
      if ((chosen >> at) & 1) == 1 { others.push(y) }
    }

    check_every_pair(values, others)
  }
}

test "a split by one bound puts each member of a wide set on one side" (seed: u64) {
  var rng = random.new(seed)
  (a, bound) = (draw_wide<F64>(edit rng), draw_number<F64>(edit rng))
  for comparison in Comparison.all {
    split = a.set.split(comparison, bound)
    expect split.passing.union(split.failing) == a.set
    expect split.passing.count() + split.failing.count() == a.set.count()
    for x in a.members { expect split.passing.has(x) == passes(comparison, x, bound) }
  }
}

test "NaN is on the failing side, and the zeros go together" {
  split = FloatSet<F64>.all().split(:less, 0.0)
  expect "{split.passing}" == "\{[-Infinity, -5e-324]}"
  expect "{split.failing}" == "\{[-0, Infinity], NaN}"
}
