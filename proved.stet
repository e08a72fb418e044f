// A generic function's claims are proved for the types that it's called with. So this file, which
// users can't import, calls everything with both F32 and F64.
import ./floatset { FloatSet, narrow_difference, narrow_sum }

pub fn with_f32(a: FloatSet<F32>, x: F32) { call_everything(a, x) }

pub fn with_f64(a: FloatSet<F64>, x: F64) { call_everything(a, x) }

fn call_everything<T: Float + Ordered>(a: FloatSet<T>, x: T) {
  _ = [FloatSet<T>.empty(), FloatSet<T>.all(), FloatSet<T>.finite(), FloatSet<T>.between(x, x)]
  _ = [a.including([x]), a.intersection(a), a.without(a), a.coarsened()]
  _ = (a.has_nan(), a.has_infinity(), a.is_empty(), a.count(), a.has_all(a))
  _ = (a.ranges(), a.least(), a.greatest())
  _ = [a.negated(), a.abs(), a.squared(), a.sqrt()]
  _ = [a.floor(), a.ceil(), a.trunc(), a.round(), a.round_half_even()]
  _ = (a.to_f32(), a.to_f64(), a.to_ints(), FloatSet<T>.from_ints(0, 0))
  _ = [a.plus(a), a.minus(a), a.times(a), a.divided_by(a)]
  _ = [a.min(a), a.max(a), a.min_ignoring_nan(a), a.max_ignoring_nan(a)]
  _ = (a.split(:less, x), narrow_sum(a, a, a), narrow_difference(a, a, a))
}
