// An unsafe answer says what each of its labels stands for.
import floatset { FloatSet, FormulaBuilder }
import random
import ./helpers/model { built, draw_recipe, draw_value, inputs_of }

test "an unsafe answer defines the label that it mentions, and no other" {
  var f = FormulaBuilder<F64>()
  (x, y) = (f.input("x"), f.input("y"))
  (q, p) = (f.minus(x, y), f.plus(x, y))
  formula = f.build(f.plus(f.plus(f.sqrt(q), q), f.times(p, p)))
  expect "{formula.check([("x", FloatSet.of([0.0])), ("y", FloatSet.of([1.0]))], 100_000)}"
    == "unsafe: invalid at sqrt(#1), with operand -1, when x = 0, y = 1\n  where #1 = x - y"
}

test "an input that's named like a label isn't taken for one" {
  var f = FormulaBuilder<F64>()
  x = f.input("#1")
  formula = f.build(f.plus(f.times(f.abs(x), f.abs(x)), f.sqrt(x)))
  expect "{formula.check([("#1", FloatSet.of([-1.0]))], 1)}"
    == "unsafe: invalid at sqrt(#1), with operand -1, when #1 = -1"
}

fn labels_in(line: Str) -> List<Text> {
  line.split_in(ascii_set(" (),-")).filter(word => word.starts_with("#")).map(word => Text(word))
}

// The "where" lines that a reader needs for a line, going by the text alone. Each only mentions
// those above it.
fn needed_for(line: Str, definitions: [Str]) -> List<Text> {
  var mentioned = Set.of(labels_in(line)), needed = List<Text>()
  for _, definition in reverse definitions {
    labels = labels_in(definition)
    if mentioned.has(labels[0]) {
      mentioned.extend(labels)
      needed.insert(0, definition)
    }
  }

  needed
}

test "any unsafe answer has just the formula's lines that it needs, in their order" (seed: u64) {
  var rng = random.new(seed)
  for _ in 0..20 {
    lines = draw_recipe<F64>(edit rng, 10 + rng.below(20))
    formula = built(lines).0
    sets = inputs_of(lines).map(name => (copy name, FloatSet.of([draw_value<F64>(edit rng)])))
    verdict = formula.check(sets, 1)
    if verdict is not :unsafe(_) { continue }

    (answer, whole) = ("{verdict}", "{formula}")
    first = answer.lines()[0]
    expect answer == ([Text(first)] + needed_for(first, whole.lines()[1..])).join("\n")
  }
}

test "a label's own labels are defined before it" {
  var f = FormulaBuilder<F64>()
  p = f.plus(f.input("x"), f.input("y"))
  q = f.minus(p, f.times(p, p))
  formula = f.build(f.plus(f.sqrt(q), q))
  expect "{formula.check([("x", FloatSet.of([1.0])), ("y", FloatSet.of([2.0]))], 1)}"
    == "unsafe: invalid at sqrt(#2), with operand -6, when x = 1, y = 2"
      + "\n  where #1 = x + y"
      + "\n  where #2 = #1 - #1 * #1"
}
