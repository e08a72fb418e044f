// Finds the values that have given squares. `sqrt` would lose some, since many numbers can round to
// one square, so this searches with the machine's own multiplication.
import ./arithmetic { result_rank }
import ./pieces { are_alike }
import ./ranks { infinity_rank, nan_rank, rank_of, rank_tells_kind, value_at }
import ./spans { Rank, Span }

// The values from 0.0 up whose squares are in a span. NaN is the last of those, and of the squares.
pub fn roots_of<T: Float + Ordered>(squares: Span) -> Span? {
  claim every x: Rank {
    (result is some(roots) and roots.has(x))
      == (0 <= x <= nan_rank<T>() and squares.has(result_rank<T>(:multiply, x, x)))
  }

  unsigned = Span { low: 0, high: nan_rank<T>() }
  low = unsigned.first_where(x => result_rank<T>(:multiply, x, x) >= squares.low)
  end = unsigned.first_where(x => result_rank<T>(:multiply, x, x) > squares.high)
  prove every x: Rank {
    if unsigned.has(x) {
      (low <= x < end) == squares.has(result_rank<T>(:multiply, x, x))
    }
  } by {
    if x < low { square_grows<T>(x, low - 1) } else { square_grows<T>(low, x) }
    if x < end { square_grows<T>(x, end - 1) } else { square_grows<T>(end, x) }
  }

  if low < end { Span { low, high: end - 1 } } else { none }
}

pub proof fn squares_keep_order<T: Float + Ordered>(a: T, b: T) {
  require are_alike(a, b)
  claim if a > 0.0 { rank_of(a * a) <= rank_of(b * b) } else { rank_of(a * a) >= rank_of(b * b) }

  if a > 0.0 {
    prove a * a <= a * b
    prove a * b <= b * b
  } else {
    prove a * a >= a * b
    prove a * b >= b * b
  }
}

proof fn square_grows<T: Float + Ordered>(x: Rank, y: Rank) {
  require 0 <= x <= y <= nan_rank<T>()
  claim result_rank<T>(:multiply, x, x) <= result_rank<T>(:multiply, y, y)

  spec a = value_at<T>(x)
  spec b = value_at<T>(y)
  rank_tells_kind(a)
  rank_tells_kind(b)
  if 0 < x and y < infinity_rank<T>() { squares_keep_order(a, b) }
}

pub proof fn square_ignores_sign<T: Float + Ordered>(x: T) {
  claim rank_of(-x * -x) == rank_of(x * x)
  claim rank_of(x) >= 0 or rank_of(-x) >= 0
}
