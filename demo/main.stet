// Checks a few formulas for overflow and NaN, for every allowed input at once.
import floatset { FloatSet, narrow_sum }

fn report(formula: Str, results: FloatSet<F32>) {
  verdict = match (results.has_infinity(), results.has_nan()) {
    (false, false) => "always finite"
    (true, false) => "may be infinite"
    (false, true) => "may be NaN"
    (true, true) => "may be infinite or NaN"
  }

  Console.print("  {formula}: {verdict}")
  Console.print("    {results}")
}

fn check_length() {
  x = FloatSet<F32>.between(-1e20, 1e20)
  Console.print("A vector's length, where x and y are each one of {x.count()} F32s in {x}")
  report("sqrt(x*x + y*y)", x.squared().plus(x.squared()).sqrt())

  wide = x.to_f64()
  report("the same by way of F64", wide.squared().plus(wide.squared()).sqrt().to_f32())
}

fn check_slope() {
  rise = FloatSet<F32>.between(0.0, 100.0)
  time = FloatSet<F32>.between(1.0, 3600.0)
  Console.print("A slope, where the rise is in {rise} and the times are in {time}")

  run = time.minus(time)
  report("rise / (end - start)", rise.divided_by(run))
  report("the same if end - start > 0", rise.divided_by(run.split(:greater, 0.0).passing))
}

fn find_lost_deposits() {
  balance = FloatSet<F32>.of([20_000_000.0])
  (_, deposits) = narrow_sum(balance, FloatSet<F32>.between(0.01, 500.0), balance)
  Console.print("Deposits that leave an F32 balance of {balance} unchanged")
  Console.print("  {deposits}")
}

fn main() {
  check_length()
  check_slope()
  find_lost_deposits()
}
