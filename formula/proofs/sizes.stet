// Why x, abs(x) and x * x keep their order from one edge to the next.
part of sizes

spec fn is_edge<T: Float + Ordered>(x: T) -> Bool {
  x == 0.0 or x.abs() == 1.0 or not x.is_finite()
}

proof fn order_is_steady<T: Float + Ordered>(
  guard: Guard,
  left: Measure,
  right: Measure,
  x: T,
  y: T,
) {
  require not is_edge(x), not is_edge(y), (x < 0.0) == (y < 0.0), (x.abs() < 1.0) == (y.abs() < 1.0)
  claim guard.admits(left.of(x), right.of(x)) == guard.admits(left.of(y), right.of(y))

  square_is_apart(x)
  square_is_apart(y)
}

proof fn square_is_apart<T: Float + Ordered>(x: T) {
  require not is_edge(x)
  claim if x.abs() < 1.0 { 0.0 <= x * x < x.abs() } else { x * x > x.abs() }

  spec size = if x > 0.0 { x } else { -x }
  prove x * x == -x * -x
  if size <= T(1e-30) {
    tiny_square_is_less(size)
  } else if size < 1.0 {
    square_is_less(size)
  } else {
    square_is_greater(size)
  }
}

proof fn square_is_greater<T: Float + Ordered>(x: T) {
  require x > 1.0, x.is_finite()
  claim x * x > x

  if x <= 2.0 {
    prove x >= 1.0 + T.epsilon()
    prove x * x > x
  } else {
    prove x * x >= x * 2.0
    prove x * 2.0 > x
  }
}

proof fn square_is_less<T: Float + Ordered>(x: T) {
  require T(1e-30) <= x < 1.0
  claim x * x < x

  prove x <= 1.0 - T.epsilon() / 2.0

  if x < 0.25 { prove x * x < x }
}

// The prover's bounds on rounding are too coarse here. So this goes by limits, each with a square
// that's 0 or is below the limit before it.
proof fn tiny_square_is_less<T: Float + Ordered>(x: T) {
  require 0.0 < x <= T(1e-30)
  claim x * x < x

  if x <= T(1e-170) {
    square_is_at_most(x, T(1e-170))
  } else if x <= T(1e-90) {
    square_is_at_most(x, T(1e-90))
  } else if x <= T(1e-50) {
    square_is_at_most(x, T(1e-50))
  } else {
    square_is_at_most(x, T(1e-30))
  }
}

proof fn square_is_at_most<T: Float + Ordered>(x: T, limit: T) {
  require 0.0 < x <= limit < 1.0
  claim x * x <= limit * limit
}
