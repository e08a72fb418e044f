// Bounds a whole formula, for all the points of a part at once.
import ../floatset { FloatSet }
import ./bounds { Bound, Operands, limited }
import ./steps { Node, constant_of }

pub fn bound_formula<T: Float + Ordered>(nodes: [Node], sets: [FloatSet<T>]) -> Bound<T> {
  var bounds = List<Bound<T>>()
  for at, node in nodes {
    bounds.push(match node {
      :input(position) => Bound { values: limited(sets[position]), suspect: none }
      :constant(bits) => Bound { values: FloatSet.of([constant_of<T>(bits)]), suspect: none }
      :apply(operation, left, right) => {
        (a, b) = (bounds[left], bounds[right])
        operands = Operands { xs: a.values, ys: b.values, are_one_step: left == right }
        values = limited(operands.results(operation))
        own: Size? = if operands.may_fail(operation, values) { at } else { none }
        Bound { values, suspect: a.suspect else b.suspect else own }
      }
      :choice(choice) => Bound {
        values: limited(bounds[choice.passing].values.union(bounds[choice.failing].values)),
        suspect: node.operands().filter_map(operand => bounds[operand].suspect).first(),
      }
    })
  }

  bounds[nodes.size - 1]
}
