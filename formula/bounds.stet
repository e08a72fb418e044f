// Bounds what a step can give for all the points of a part, and whether it can fail there.
import ../floatset { FloatSet }
import ./steps { Operation }

pub data Bound<T: Float + Ordered> {
  values: FloatSet<T>,
  suspect: Size?,  // A step that may fail when this one is run. If there's none, then none can.
}

// Without a limit, the number of ranges could double with each step.
const most_ranges = 16

pub fn limited<T: Float + Ordered>(set: FloatSet<T>) -> FloatSet<T> {
  if set.members.spans.size > most_ranges { set.coarsened() } else { set }
}

pub data Operands<T: Float + Ordered> {
  xs: FloatSet<T>,
  ys: FloatSet<T>,
  are_one_step: Bool,  // Then x only ever meets itself.
}

pub fn Operands.results(self, operation: Operation) -> FloatSet<T> {
  match operation {
    :plus if @are_one_step => @xs.times(FloatSet.of([T(2.0)]))
    :minus if @are_one_step => @xs.minus(@xs).intersection(FloatSet.of([T(0.0), T.nan()]))
    :times if @are_one_step => @xs.squared()
    :divided_by if @are_one_step => @xs.divided_by(@xs).intersection(FloatSet.of([T(1.0), T.nan()]))
    :plus => @xs.plus(@ys)
    :minus => @xs.minus(@ys)
    :times => @xs.times(@ys)
    :divided_by => @xs.divided_by(@ys)
    :min => @xs.min(@ys)
    :max => @xs.max(@ys)
    :min_ignoring_nan => @xs.min_ignoring_nan(@ys)
    :max_ignoring_nan => @xs.max_ignoring_nan(@ys)
    :negated => @xs.negated()
    :abs => @xs.abs()
    :squared => @xs.squared()
    :sqrt => @xs.sqrt()
    :floor => without_fractions(@xs.floor())
    :ceil => without_fractions(@xs.ceil())
    :trunc => without_fractions(@xs.trunc())
    :round => without_fractions(@xs.round())
    :round_half_even => without_fractions(@xs.round_half_even())
  }
}

// Leaves out the numbers between 0 and 1 in size, since dividing by them would seem to overflow.
fn without_fractions<T: Float + Ordered>(rounded: FloatSet<T>) -> FloatSet<T> {
  small = rounded.split(:less, 1.0).passing.split(:greater, -1.0).passing
  rounded.without(small.split(:equal, 0.0).failing)
}

// Whether the operation may fail, given that its result is one of `values`.
pub fn Operands.may_fail(self, operation: Operation, values: FloatSet<T>) -> Bool {
  if values.has_nan() {
    numbers = FloatSet<T>.all().without(FloatSet.of([T.nan()]))
    if @within(numbers).results(operation).has_nan() { return true }
  }

  values.has_infinity()
    and @within(FloatSet<T>.finite()).results(operation).intersection(values).has_infinity()
}

fn Operands.within(self, set: FloatSet<T>) -> Operands<T> {
  Operands { xs: @xs.intersection(set), ys: @ys.intersection(set), are_one_step: @are_one_step }
}
