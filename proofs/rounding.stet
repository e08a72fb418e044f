// Why rounding, to a whole number or to an F32, keeps its operands in order.
part of floatset

proof fn rounding_rises<T: Float + Ordered>(x: T) {
  claim rises_through<T, T>(y => y.floor(), x)
  claim rises_through<T, T>(y => y.ceil(), x)
  claim rises_through<T, T>(y => y.trunc(), x)
  claim rises_through<T, T>(y => y.round_half_even(), x)
  claim rises_through<T, F32>(y => F32(y), x)
  claim rises_through<T, T>(y => y.round(), x)

  prove every nan: T {
    if nan.is_nan() { rounds_to_nan(nan) }
  } by {
    rounding_keeps_nan(nan)
  }

  prove every a: T, b: T {
    if are_alike(a, b) { round_in_order(a, b) }
  } by {
    rounding_keeps_order(a, b)
  }
}

spec fn rounds_to_nan<T: Float + Ordered>(x: T) -> Bool {
  x.floor().is_nan()
    and x.ceil().is_nan()
    and x.trunc().is_nan()
    and x.round_half_even().is_nan()
    and F32(x).is_nan()
    and x.round().is_nan()
}

spec fn round_in_order<T: Float + Ordered>(a: T, b: T) -> Bool {
  a.floor() <= b.floor()
    and a.ceil() <= b.ceil()
    and a.trunc() <= b.trunc()
    and a.round_half_even() <= b.round_half_even()
    and F32(a) <= F32(b)
    and a.round() <= b.round()
}

proof fn rounding_keeps_nan<T: Float + Ordered>(x: T) {
  require x.is_nan()
  claim x.floor().is_nan()
  claim x.ceil().is_nan()
  claim x.trunc().is_nan()
  claim x.round_half_even().is_nan()
  claim F32(x).is_nan()
  claim x.round().is_nan()
}

proof fn rounding_keeps_order<T: Float + Ordered>(a: T, b: T) {
  require are_alike(a, b)
  claim a.floor() <= b.floor()
  claim a.ceil() <= b.ceil()
  claim a.trunc() <= b.trunc()
  claim a.round_half_even() <= b.round_half_even()
  claim F32(a) <= F32(b)
  claim a.round() <= b.round()

  half_even_keeps_order(a, b)
  round_keeps_order(a, b)
}

proof fn half_even_keeps_order<T: Float + Ordered>(a: T, b: T) {
  require are_alike(a, b)
  claim a.round_half_even() <= b.round_half_even()

  if a > 0.0 {
    prove a.round_half_even() <= b.round_half_even()
  } else if a > all_whole<T>() {
    prove a.round_half_even() <= b.round_half_even()
  } else {
    half_even_keeps_whole(a)
    half_even_keeps_whole(b)
  }
}

// From here down, every float is a whole number.
spec fn all_whole<T: Float + Ordered>() -> T {
  if T.float_bits() == 32 { T(-8388608.0) } else { T(-4503599627370496.0) }
}

proof fn half_even_keeps_whole<T: Float + Ordered>(x: T) {
  require x < 0.0
  claim if x <= all_whole<T>() { x.round_half_even() == x }
  claim if x > all_whole<T>() { x.round_half_even() >= all_whole<T>() }
}

proof fn round_keeps_order<T: Float + Ordered>(a: T, b: T) {
  require are_alike(a, b)
  claim a.round() <= b.round()

  if T.float_bits() == 64 { wide_round_keeps_order(F64(a), F64(b)) }
}

proof fn wide_round_keeps_order(a: F64, b: F64) {
  require are_alike(a, b)
  claim a.round() <= b.round()

  if a > 0.0 {
    prove a.round() == (a + 0.49999999999999994).trunc()
    prove b.round() == (b + 0.49999999999999994).trunc()
    prove a + 0.49999999999999994 <= b + 0.49999999999999994
  } else {
    prove a.round() == (a + -0.49999999999999994).trunc()
    prove b.round() == (b + -0.49999999999999994).trunc()
    prove a + -0.49999999999999994 <= b + -0.49999999999999994
  }
}

proof fn rounding_never_crosses_zero<T: Float + Ordered>() {
  claim never_crosses_zero<T, T>(x => x.floor())
  claim never_crosses_zero<T, T>(x => x.ceil())
  claim never_crosses_zero<T, T>(x => x.trunc())
  claim never_crosses_zero<T, T>(x => x.round())
  claim never_crosses_zero<T, T>(x => x.round_half_even())
  claim never_crosses_zero<T, F32>(x => F32(x))

  prove every x: T { rounds_on_its_side(x) } by { rounding_keeps_side(x) }
}

spec fn rounds_on_its_side<T: Float + Ordered>(x: T) -> Bool {
  is_on_side(x, x.floor())
    and is_on_side(x, x.ceil())
    and is_on_side(x, x.trunc())
    and is_on_side(x, x.round())
    and is_on_side(x, x.round_half_even())
    and is_on_side(x, F32(x))
}

spec fn is_on_side<T: Float + Ordered, U: Float + Ordered>(x: T, rounded: U) -> Bool {
  (if x > 0.0 { rounded >= 0.0 }) and (if x < 0.0 { rounded <= 0.0 })
}

proof fn rounding_keeps_side<T: Float + Ordered>(x: T) {
  claim is_on_side(x, x.floor())
  claim is_on_side(x, x.ceil())
  claim is_on_side(x, x.trunc())
  claim is_on_side(x, x.round())
  claim is_on_side(x, x.round_half_even())
  claim is_on_side(x, F32(x))
}

// Given that a rounded zero keeps its sign, the zeros are in order too.
proof fn rounding_moves_one_way<T: Float + Ordered>() {
  require obeys_rounding<T>()
  claim moves_one_way<T, T>(x => x.floor())
  claim moves_one_way<T, T>(x => x.ceil())
  claim moves_one_way<T, T>(x => x.trunc())
  claim moves_one_way<T, T>(x => x.round())
  claim moves_one_way<T, T>(x => x.round_half_even())

  prove every nan: T {
    if nan.is_nan() { rounds_to_nan(nan) }
  } by {
    rounding_keeps_nan(nan)
  }

  prove every a: T, b: T {
    if are_alike(a, b) { round_in_rank_order(a, b) }
  } by {
    rounding_keeps_rank_order(a, b)
  }
}

spec fn round_in_rank_order<T: Float + Ordered>(a: T, b: T) -> Bool {
  rank_of(a.floor()) <= rank_of(b.floor())
    and rank_of(a.ceil()) <= rank_of(b.ceil())
    and rank_of(a.trunc()) <= rank_of(b.trunc())
    and rank_of(a.round()) <= rank_of(b.round())
    and rank_of(a.round_half_even()) <= rank_of(b.round_half_even())
}

proof fn rounding_keeps_rank_order<T: Float + Ordered>(a: T, b: T) {
  require obeys_rounding<T>(), are_alike(a, b)
  claim round_in_rank_order(a, b)

  prove rounds_well(a) and rounds_well(b)
  prove (rank_of(a) < 0) == (rank_of(b) < 0)

  rounding_keeps_order(a, b)

  // The same reason holds for each way of rounding.
  one_sign_keeps_order(a.floor(), b.floor())
  one_sign_keeps_order(a.ceil(), b.ceil())
  one_sign_keeps_order(a.trunc(), b.trunc())
  one_sign_keeps_order(a.round(), b.round())
  one_sign_keeps_order(a.round_half_even(), b.round_half_even())
}

proof fn one_sign_keeps_order<T: Float + Ordered>(a: T, b: T) {
  require a <= b, (rank_of(a) < 0) == (rank_of(b) < 0)
  claim rank_of(a) <= rank_of(b)
}
