// An unsafe answer says what each of its labels stands for.
import floatset { FloatSet, FormulaBuilder }

test "an unsafe answer defines the label that it mentions, and no other" {
  var f = FormulaBuilder<F64>()
  (x, y) = (f.input("x"), f.input("y"))
  (q, p) = (f.minus(x, y), f.plus(x, y))
  formula = f.build(f.plus(f.plus(f.sqrt(q), q), f.times(p, p)))
  expect "{formula.check([("x", FloatSet.of([0.0])), ("y", FloatSet.of([1.0]))], 100_000)}"
    == "unsafe: invalid at sqrt(#1), with operand -1, when x = 0, y = 1\n  where #1 = x - y"
}

test "an input that's named like a label isn't taken for one" {
  var f = FormulaBuilder<F64>()
  x = f.input("#1")
  formula = f.build(f.plus(f.times(f.abs(x), f.abs(x)), f.sqrt(x)))
  expect "{formula.check([("#1", FloatSet.of([-1.0]))], 1)}"
    == "unsafe: invalid at sqrt(#1), with operand -1, when #1 = -1"
}
