// Runs a formula on a point, which is a value for each input.
import ./steps { Node, applied, compares, constant_of }

// Returns the value of each step. Floats don't trap, so it's harmless to work out the steps of a
// branch that isn't taken.
pub fn run_steps<T: Float + Ordered>(nodes: [Node], point: [T]) -> List<T> {
  var values = List<T>()
  for node in nodes {
    values.push(match node {
      :input(position) => point[position]
      :constant(bits) => constant_of<T>(bits)
      :apply(operation, left, right) => applied(operation, values[left], values[right])
      :choice(choice) => {
        passes = compares(choice.comparison, values[choice.left], values[choice.right])
        values[if passes { choice.passing } else { choice.failing }]
      }
    })
  }

  values
}
