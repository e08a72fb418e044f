// Times the operations on single ranges and on sets with many ranges.
import floatset { FloatSet, FormulaBuilder, narrow_sum }
import /tests/helpers/terms { guarded_sum, root_of_excess }

fn time(title: Str, repeats: Int, work: fn(F64) -> FloatSet<F64>) {
  start = Clock.monotonic()
  var ranges = 0
  for i in 0..repeats { ranges = work(F64(i)).ranges().size }
  Console.print("{title}: {(Clock.monotonic() - start) / repeats} each, {ranges} ranges")
}

fn scattered(size: Size) -> FloatSet<F64> { FloatSet.of(List.filled_by(size, i => F64(i))) }

// With a doubt, the formula is safe but only single points can be cleared, so the budget is spent.
fn time_check(terms: Int, has_doubt: Bool) {
  var f = FormulaBuilder<F64>(), total = f.input("x")
  var sets: List<(Text, FloatSet<F64>)> = [("x", FloatSet.between(1.0, 2.0))]
  if has_doubt { total = root_of_excess(edit f, total) }
  for i in 1..=terms {
    total = f.plus(total, f.times(f.constant(F64(i).sqrt()), f.input("x_{i}")))
    sets.push(("x_{i}", FloatSet.of([0.0, 1.0])))
  }

  start = Clock.monotonic()
  answer = "{f.build(total).check(sets, 100_000)}"
  Console.print("checking {terms} terms: {Clock.monotonic() - start}, {answer.cut(',').0}")
}

// Each term divides by a difference of its own, under a guard on its size. This times building too.
fn time_size_guards(terms: Int) {
  start = Clock.monotonic()
  var f = FormulaBuilder<F64>()
  (total, sets) = guarded_sum(edit f, terms)
  answer = "{f.build(total).check(sets, 1)}"
  Console.print("{terms} guards on sizes: {Clock.monotonic() - start}, {answer.cut(',').0}")
}

fn main() {
  for terms in [1000, 100_000] { time_check(terms, false) }
  time_check(10, true)
  for terms in [1000, 100_000] { time_size_guards(terms) }

  (everything, near_zero) = (FloatSet<F64>.all(), FloatSet.between(-10.0, 10.0))
  time("a range plus a range", 100_000, x => near_zero.plus(near_zero.including([x])))
  time("everything times everything", 100_000, x => everything.times(everything.including([x])))
  time("narrowing everything", 10_000, x => narrow_sum(everything, everything, FloatSet.of([x])).0)

  (million, thousands) = (scattered(1_000_000), scattered(3000))
  time("a million ranges, square root", 1, _ => million.sqrt())
  time("a million ranges, split", 1, _ => million.split_against(:equal, million).passing)
  time("3,000 by 3,000 ranges, sum", 1, _ => thousands.plus(thousands))
  time("3,000 by 3,000 ranges, product", 1, _ => thousands.times(thousands))
  time("3,000 by 3,000 ranges, narrowing", 1, _ => narrow_sum(thousands, thousands, thousands).0)

  roots = thousands.sqrt()
  time("narrowing everything by 3,000 and 3,000", 1, _ => narrow_sum(everything, roots, roots).0)
}
