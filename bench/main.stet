// Times the operations on single ranges and on sets with many ranges.
import floatset { FloatSet, narrow_sum }

fn time(title: Str, repeats: Int, work: fn(F64) -> FloatSet<F64>) {
  start = Clock.monotonic()
  var ranges = 0
  for i in 0..repeats { ranges = work(F64(i)).ranges().size }
  Console.print("{title}: {(Clock.monotonic() - start) / repeats} each, {ranges} ranges")
}

fn scattered(size: Size) -> FloatSet<F64> { FloatSet.of(List.filled_by(size, i => F64(i))) }

fn main() {
  (everything, near_zero) = (FloatSet<F64>.all(), FloatSet.between(-10.0, 10.0))
  time("a range plus a range", 100_000, x => near_zero.plus(near_zero.including([x])))
  time("everything times everything", 100_000, x => everything.times(everything.including([x])))
  time("narrowing everything", 10_000, x => narrow_sum(everything, everything, FloatSet.of([x])).0)

  (million, thousands) = (scattered(1_000_000), scattered(3000))
  time("a million ranges, square root", 1, _ => million.sqrt())
  time("a million ranges, split", 1, _ => million.split_against(:equal, million).passing)
  time("3,000 by 3,000 ranges, sum", 1, _ => thousands.plus(thousands))
  time("3,000 by 3,000 ranges, product", 1, _ => thousands.times(thousands))
  time("3,000 by 3,000 ranges, narrowing", 1, _ => narrow_sum(thousands, thousands, thousands).0)

  roots = thousands.sqrt()
  time("narrowing everything by 3,000 and 3,000", 1, _ => narrow_sum(everything, roots, roots).0)
}
