// The steps of a formula, and what the machine does for each.
import ../floatset { Comparison }

pub table Operation | operand_count: Int {
  plus              | 2
  minus             | 2
  times             | 2
  divided_by        | 2
  min               | 2
  max               | 2
  min_ignoring_nan  | 2
  max_ignoring_nan  | 2
  negated           | 1
  abs               | 1
  squared           | 1
  sqrt              | 1
  floor             | 1
  ceil              | 1
  trunc             | 1
  round             | 1
  round_half_even   | 1
}

// A formula is a list of these. Each names earlier ones by their positions, and the last is the
// result. So nothing has to recurse, and a step that's reused is only there once.
pub type Node =
  | input(Size)                   // The input's position.
  | constant(u64)                 // Its bits as an F64, since == doesn't tell floats apart.
  | apply(Operation, Size, Size)  // An operation with one operand names it twice.
  | choice(Choice)

pub data Choice { left: Size, comparison: Comparison, right: Size, passing: Size, failing: Size }

pub fn Choice.branch(self, passes: Bool) -> Size {
  if passes { @passing } else { @failing }
}

pub fn Node.operands(self) -> List<Size> {
  match self {
    :input(_) | :constant(_) => []
    :apply(operation, left, right) => if operation.operand_count == 1 {
      [left]
    } else {
      [left, right]
    }
    :choice(choice) => [choice.left, choice.right, choice.passing, choice.failing]
  }
}

// Marks some steps, and all those that they're built from.
pub fn leading_to(nodes: [Node], ends: [Size]) -> List<Bool> {
  var is_marked = List.filled(nodes.size, false)
  for end in ends { is_marked[end] = true }
  for at, node in reverse nodes {
    if is_marked[at] {
      for operand in node.operands() { is_marked[operand] = true }
    }
  }

  is_marked
}

pub fn constant_of<T: Float + Ordered>(bits: u64) -> T { T(F64.from_bits(bits)) }

// An operation with one operand ignores y.
pub fn applied<T: Float + Ordered>(operation: Operation, x: T, y: T) -> T {
  match operation {
    :plus => x + y
    :minus => x - y
    :times => x * y
    :divided_by => x / y
    :min => min(x, y)
    :max => max(x, y)
    :min_ignoring_nan => x.min_ignoring_nan(y)
    :max_ignoring_nan => x.max_ignoring_nan(y)
    :negated => -x
    :abs => x.abs()
    :squared => x * x
    :sqrt => x.sqrt()
    :floor => x.floor()
    :ceil => x.ceil()
    :trunc => x.trunc()
    :round => x.round()
    :round_half_even => x.round_half_even()
  }
}

pub fn compares<T: Float + Ordered>(comparison: Comparison, x: T, y: T) -> Bool {
  match comparison {
    :less => x < y
    :less_or_equal => x <= y
    :equal => x == y
    :not_equal => x != y
    :greater_or_equal => x >= y
    :greater => x > y
  }
}
