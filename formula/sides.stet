// Finds the steps that a choice's guard narrows. A walk narrows them as it enters a branch, and a
// plan has whatever is built from them bounded again there.
import ./sizes { Measure, as_measure_of, as_size }
import ./steps { Node }

// One of the two steps that a guard compares, and the steps that it narrows by way of that one.
pub data Side {
  step: Size,
  other: Size,
  measured: Measured?,  // There's one if this side is a size.
  difference: Size?,    // This side minus the other, if the formula has that step.
}

// The step that a side is the size of.
pub data Measured {
  step: Size,
  measure: Measure,
  other_measure: Measure?,  // There's one if the other side measures the same step.
  reversed: Size?,          // If the step is a - b, then b - a, if the formula has it.
}

pub fn side_of(nodes: [Node], differences: Differences, step: Size, other: Size) -> Side {
  claim result.step == step and result.other == other and result.fits(nodes)

  Side {
    step,
    other,
    measured: measured_by(nodes, differences, step, other),
    difference: differences.find(nodes, step, other),
  }
}

fn measured_by(nodes: [Node], differences: Differences, side: Size, other: Size) -> Measured? {
  claim if result is some(measured) { measured.fits(nodes, side, other) }

  (measure, step) = try as_size(nodes[side])
  other_measure = as_measure_of(nodes, other, step)
  if step >= side or (other_measure is not none and step > other) { panic("operands come first") }

  var reversed: Size? = none
  if nodes[step] is :apply(:minus, left, right) {
    if max(left, right) >= step { panic("operands come first") }
    reversed = differences.find(nodes, right, left)
  }

  Measured { step, measure, other_measure, reversed }
}

// The steps that a plan has to be told of. The sides' difference isn't among them, since it's built
// from the sides, and so is bounded again anyway, along with all that's built from it.
pub fn Side.narrowed_steps(self) -> List<Size> {
  measured = @measured else return [@step]
  reversed = measured.reversed else return [@step, measured.step]
  [@step, measured.step, reversed]
}

// Each step a - b of a formula, by its operands.
pub type Differences { steps: Map<(Size, Size), Size> }

pub fn Differences.new(nodes: [Node]) -> Differences {
  var steps = Map<(Size, Size), Size>()
  for at, node in nodes {
    if node is :apply(:minus, left, right) { steps[(left, right)] = at }
  }

  Differences { steps }
}

fn Differences.find(self, nodes: [Node], left: Size, right: Size) -> Size? {
  claim if result is some(at) { is_difference(nodes, at, left, right) }

  at = try @steps.get((left, right))
  if nodes[at] != :apply(:minus, left, right) or max(left, right) >= at {
    panic("each difference is listed by its operands, which come first")
  }

  at
}

// The claims above use these definitions.

// Whether each step is what the side says that it is.
pub spec fn Side.fits(self, nodes: [Node]) -> Bool {
  (if @measured is some(measured) { measured.fits(nodes, @step, @other) })
    and if @difference is some(at) { is_difference(nodes, at, @step, @other) }
}

pub spec fn Measured.fits(self, nodes: [Node], side: Size, other: Size) -> Bool {
  @step < side < nodes.size
    and other < nodes.size
    and as_size(nodes[side]) == (@measure, @step)
    and (if @other_measure is some(measure) {
      @step <= other and as_measure_of(nodes, other, @step) == measure
    })
    and if @reversed is some(reversed) {
      nodes[@step] is :apply(:minus, left, right)
        and is_difference(nodes, @step, left, right)
        and is_difference(nodes, reversed, right, left)
    }
}

pub spec fn is_difference(nodes: [Node], at: Int, left: Size, right: Size) -> Bool {
  nodes.get(at) == Node.apply(:minus, left, right) and left < at and right < at
}
