// The answer to a check.
import ../floatset { FloatSet, float_text }
import ./builder { Step }
import ./printing { where_lines }
import ./running { Problem }
import ./steps { Operation }

// A counterexample's values can be passed to `run`, and each undecided part to `check`.
pub type Verdict<T: Float + Ordered> =
  | safe(FloatSet<T>)  // It has every possible result, and may have other numbers.
  | unsafe(Counterexample<T>)
  | undecided(List<List<(Text, FloatSet<T>)>>)  // The parts that aren't cleared yet.

pub data Counterexample<T: Float + Ordered> {
  values: List<(Text, T)>,
  problem: Problem,
  failing: FailingStep<T>?,  // There's none for :nan_result.
}

pub data FailingStep<T: Float + Ordered> {
  step: Step,
  written: Text,  // The step as it is in the printed formula.
  operation: Operation,
  operands: List<T>,
  // What the labels in `written` stand for, as in "#1 = x - y", and any labels in those.
  definitions: List<Text> = [],
}

Verdict<T> is Shown {
  fn text(self) -> Text {
    match self {
      :safe(results) => "safe, with results in {results}"
      :unsafe(counterexample) => "unsafe: {counterexample}"
      :undecided(parts) => {
        var text = "undecided, with {parts.size.with_noun("part", "parts")} not yet cleared:"
        for part in parts {
          text.add("\n  {part.map(((name, set)) => "{name} in {set}").join(", ")}")
        }

        text
      }
    }
  }
}

Counterexample<T> is Shown {
  fn text(self) -> Text {
    var text = Text(description(@problem))
    if @failing is some(step) { text.add(" at {step}") }
    if not @values.is_empty() {
      text.add(", when {@values.map(((name, x)) => "{name} = {float_text(x)}").join(", ")}")
    }

    if @failing is some(step) { text.add(where_lines(step.definitions)) }
    text
  }
}

FailingStep<T> is Shown {
  fn text(self) -> Text {
    noun = if @operands.size == 1 { "operand" } else { "operands" }
    "{@written}, with {noun} {@operands.map(x => float_text(x)).join(" and ")}"
  }
}

table description(problem: Problem) -> Str {
  :division_by_zero => "a division by zero"
  :overflow         => "an overflow"
  :invalid          => "invalid"
  :nan_result       => "a NaN result with no failing step"
}
