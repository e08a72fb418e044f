// Bounds what a step can give for all the points of a part, and whether it can fail there.
import ../core/ranks { rank_of }
import ../core/rounding { obeys_rounding, rounds_well }
import ../floatset { FloatSet }
import ./meaning { fault, step_obeys_facts }
import ./steps { Operation, applied }

// Without a limit, the number of ranges could double with each step.
const most_ranges = 16

pub fn limited<T: Float + Ordered>(set: FloatSet<T>) -> FloatSet<T> {
  claim every x: T {
    if set.has(x) { result.has(x) }
  }

  if set.members.spans.size > most_ranges { set.coarsened() } else { set }
}

pub data Operands<T: Float + Ordered> {
  xs: FloatSet<T>,
  ys: FloatSet<T>,
  are_one_step: Bool,  // Then x only ever meets itself.
}

pub spec fn Operands.has(self, x: T, y: T) -> Bool {
  @xs.has(x) and @ys.has(y) and (identical(x, y) or not @are_one_step)
}

pub fn Operands.results(self, operation: Operation) -> FloatSet<T> {
  claim every x: T, y: T {
    if @has(x, y) and step_obeys_facts(operation, x, y) { result.has(applied(operation, x, y)) }
  }

  if @are_one_step and with_itself(operation, @xs) is some(results) { return results }
  match operation {
    :plus => @xs.plus(@ys)
    :minus => @xs.minus(@ys)
    :times => @xs.times(@ys)
    :divided_by => @xs.divided_by(@ys)
    :min => @xs.min(@ys)
    :max => @xs.max(@ys)
    :min_ignoring_nan => @xs.min_ignoring_nan(@ys)
    :max_ignoring_nan => @xs.max_ignoring_nan(@ys)
    :negated => @xs.negated()
    :abs => @xs.abs()
    :squared => @xs.squared()
    :sqrt => @xs.sqrt()
    :floor => without_fractions(@xs.floor())
    :ceil => without_fractions(@xs.ceil())
    :trunc => without_fractions(@xs.trunc())
    :round => without_fractions(@xs.round())
    :round_half_even => without_fractions(@xs.round_half_even())
  }
}

// A closer bound, for the operations that have one when both operands are the same.
fn with_itself<T: Float + Ordered>(operation: Operation, xs: FloatSet<T>) -> FloatSet<T>? {
  claim if result is some(results) {
    every x: T {
      if xs.has(x) and step_obeys_facts(operation, x, x) { results.has(applied(operation, x, x)) }
    }
  }

  prove every x: T {
    rank_of(x / x) == rank_of(T(1.0)) or rank_of(x / x) == rank_of(T.nan())
  } by {
    divides_itself(x)
  }

  match operation {
    :plus => {
      signs = xs.split(:less, 0.0)
      signs.passing.plus(signs.passing).union(signs.failing.plus(signs.failing))
    }
    :minus => xs.minus(xs).intersection(FloatSet.of([T(0.0), T.nan()]))
    :times => xs.squared()
    :divided_by => xs.divided_by(xs).intersection(FloatSet.of([T(1.0), T.nan()]))
    else => none
  }
}

// Leaves out the numbers between 0 and 1 in size, since dividing by them would seem to overflow.
fn without_fractions<T: Float + Ordered>(rounded: FloatSet<T>) -> FloatSet<T> {
  claim every x: T {
    if rounded.has(x) and (x == 0.0 or not (-1.0 < x < 1.0)) { result.has(x) }
  }

  small = rounded.split(:less, 1.0).passing.split(:greater, -1.0).passing
  rounded.without(small.split(:equal, 0.0).failing)
}

// Whether the operation may fail, given that its result is one of `values`.
pub fn Operands.may_fail(self, operation: Operation, values: FloatSet<T>) -> Bool {
  claim every x: T, y: T {
    if not result
        and @has(x, y)
        and step_obeys_facts(operation, x, y)
        and values.has(applied(operation, x, y)) {
      fault(operation, x, y) is none
    }
  } by {
    faults_are_special(operation, x, y)
  }

  if values.has_nan() {
    numbers = FloatSet<T>.all().without(FloatSet.of([T.nan()]))
    if @within(numbers).results(operation).has_nan() { return true }
  }

  values.has_infinity()
    and @within(FloatSet<T>.finite()).results(operation).intersection(values).has_infinity()
}

fn Operands.within(self, set: FloatSet<T>) -> Operands<T> {
  claim every x: T, y: T {
    result.has(x, y) == (@has(x, y) and set.has(x) and set.has(y))
  }

  Operands { xs: @xs.intersection(set), ys: @ys.intersection(set), are_one_step: @are_one_step }
}

proof fn faults_are_special<T: Float + Ordered>(operation: Operation, x: T, y: T) {
  spec z = applied(operation, x, y)

  claim fault(operation, x, y) is none
    or (z.is_nan() and not x.is_nan() and not y.is_nan())
    or (not z.is_nan() and not z.is_finite() and x.is_finite() and y.is_finite())
}

proof fn divides_itself<T: Float + Ordered>(x: T) { claim x / x == 1.0 or (x / x).is_nan() }
