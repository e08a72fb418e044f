// What the machine gives for each operation and comparison. It shares no code with the package.
import floatset { Comparison }

pub type Unary = negated | abs | squared | sqrt | floor | ceil | trunc | round | round_half_even

pub type Binary =
  | plus
  | minus
  | times
  | divided_by
  | min
  | max
  | min_ignoring_nan
  | max_ignoring_nan

pub fn unary_result<T: Float + Ordered>(operation: Unary, x: T) -> T {
  match operation {
    :negated => -x
    :abs => x.abs()
    :squared => x * x
    :sqrt => x.sqrt()
    :floor => x.floor()
    :ceil => x.ceil()
    :trunc => x.trunc()
    :round => x.round()
    :round_half_even => x.round_half_even()
  }
}

pub fn binary_result<T: Float + Ordered>(operation: Binary, x: T, y: T) -> T {
  match operation {
    :plus => x + y
    :minus => x - y
    :times => x * y
    :divided_by => x / y
    :min => min(x, y)
    :max => max(x, y)
    :min_ignoring_nan => x.min_ignoring_nan(y)
    :max_ignoring_nan => x.max_ignoring_nan(y)
  }
}

pub fn passes<T: Float + Ordered>(comparison: Comparison, x: T, y: T) -> Bool {
  match comparison {
    :less => x < y
    :less_or_equal => x <= y
    :equal => x == y
    :not_equal => x != y
    :greater_or_equal => x >= y
    :greater => x > y
  }
}
