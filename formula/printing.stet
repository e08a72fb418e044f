// Writes a formula's steps as text. A step that's reused or long is written once, under a label
// such as #1, so that the text grows in step with the formula.
import ../floatset { Comparison, float_text }
import ./steps { Node, Operation, constant_of, leading_to }

// How loosely a phrase holds together, from the tightest.
type Level = atom | product | sum | choice

data Phrase { text: Text, level: Level }

pub type Wording {
  texts: List<Text>,             // Each step, with its operands written out or labelled.
  definitions: Map<Size, Text>,  // What each label stands for, by its step.
}

const longest_unlabelled = 60

pub fn wording<T: Float + Ordered>(names: [Text], nodes: [Node]) -> Wording {
  var uses = List.filled(nodes.size, 0)
  for node in nodes {
    for operand in node.operands() { uses[operand] += 1 }
  }

  var words = Wording { texts: [], definitions: Map() }, mentions = List<Phrase>()
  for at, node in nodes {
    phrase = phrase_for<T>(node, names, mentions)
    words.texts.push(phrase.text)
    is_long = uses[at] == 1 and phrase.text.size > longest_unlabelled
    if not node.operands().is_empty() and (uses[at] > 1 or is_long) {
      label = "#{words.definitions.size + 1}"
      words.definitions[at] = "{label} = {phrase.text}"
      mentions.push(Phrase { text: label, level: :atom })
    } else {
      mentions.push(phrase)
    }
  }

  words
}

pub fn Wording.of_step(self, at: Size) -> Text { @texts[at] }

// The definitions of the labels that a step mentions, directly or through another label.
pub fn Wording.definitions_for(self, nodes: [Node], at: Size) -> List<Text> {
  is_mentioned = leading_to(nodes, nodes[at].operands())
  @definitions.filter((step, _) => is_mentioned[step]).values()
}

pub fn Wording.of_formula(self) -> Text {
  @texts[@texts.size - 1] + where_lines(@definitions.values())
}

pub fn where_lines(definitions: [Text]) -> Text {
  definitions.map(definition => "\n  where {definition}").join("")
}

fn phrase_for<T: Float + Ordered>(node: Node, names: [Text], mentions: [Phrase]) -> Phrase {
  match node {
    :input(position) => Phrase { text: names[position], level: :atom }
    :constant(bits) => {
      text = float_text(constant_of<T>(bits))
      Phrase { text, level: if text.starts_with("-") { :product } else { :atom } }
    }
    :apply(operation, _, _) => operation_phrase(operation, node.operands().map(at => mentions[at]))
    :choice(choice) => {
      parts = node.operands().map(at => mentions[at].inside(:choice))
      text = "if {parts[0]} {sign_of(choice.comparison)} {parts[1]} then {parts[2]} else {parts[3]}"
      Phrase { text, level: :choice }
    }
  }
}

fn operation_phrase(operation: Operation, operands: [Phrase]) -> Phrase {
  match operation {
    :plus => joined(operands, " + ", :sum)
    :minus => joined(operands, " - ", :sum)
    :times => joined(operands, " * ", :product)
    :divided_by => joined(operands, " / ", :product)
    :negated => Phrase { text: "-{operands[0].inside(:product)}", level: :product }
    else => {
      arguments = operands.map(operand => operand.text).join(", ")
      Phrase { text: "{operation.name}({arguments})", level: :atom }
    }
  }
}

fn joined(operands: [Phrase], sign: Str, level: Level) -> Phrase {
  Phrase { text: operands.map(operand => operand.inside(level)).join(sign), level }
}

// Even (a + b) + c keeps its parentheses, since the grouping changes how it's rounded.
fn Phrase.inside(self, outer: Level) -> Text {
  if Int(@level) < Int(outer) { @text } else { "({@text})" }
}

table sign_of(comparison: Comparison) -> Str {
  :less             => "<"
  :less_or_equal    => "<="
  :equal            => "=="
  :not_equal        => "!="
  :greater_or_equal => ">="
  :greater          => ">"
}
