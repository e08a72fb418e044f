// Matches what a caller gives, by name, to a formula's inputs.

pub type BadInput = missing(Text) | given_twice(Text) | not_in_formula(Text) | budget_below_one

BadInput is Shown {
  fn text(self) -> Text {
    match self {
      :missing(name) => "the input {name} is missing"
      :given_twice(name) => "the input {name} is given twice"
      :not_in_formula(name) => "the input {name} is not in the formula"
      :budget_below_one => "a check needs a budget of at least 1"
    }
  }
}

// Returns what was given for each name, in the order of the names.
pub fn in_order<V: Copy + Owned>(names: [Text], given: [(Text, V)]) -> List<V> fails BadInput {
  claim if succeeds {
    result.size == names.size and every at, name in names {
      (any entry in given { entry.0 == name }) and every entry in given {
        if entry.0 == name { identical(entry.1, result[at]) }
      }
    }
  }

  known = Set.of(names)
  var positions = Map<Text, Size>()
  for at, (name, _) in given {
    invariant every done in 0..at { positions.get(given[done].0) == done }
    invariant every key, position in positions { position < at and given[position].0 == key }

    if not known.has(name) { fail :not_in_formula(name) }
    if positions.has(name) { fail :given_twice(name) }
    positions[name] = at
  }

  var items = List<V>()
  for at, name in names {
    invariant items.size == at and every done in 0..at {
      positions.get(names[done]) is some(position)
        and position < given.size
        and identical(given[position].1, items[done])
    }

    position = positions.get(name) else fail :missing(name)
    items.push(given[position].1)
  }

  items
}

pub fn named<V: Copy + Owned>(names: [Text], items: [V]) -> List<(Text, V)> {
  List.filled_by(names.size, at => (copy names[at], copy items[at]))
}
