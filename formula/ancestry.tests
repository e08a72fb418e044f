import random

test "shortcuts lead where going out one scope at a time does" (seed: u64) {
  var rng = random.new(seed), ancestry = Ancestry.new(), parents: List<Size> = [0]
  reach = 1 + rng.below(8)
  for scope in 1..200 {
    parents.push(max(0, scope - 1 - rng.below(reach)))
    ancestry.add(parents[scope])
  }

  (scopes, last) = (List<Size>.filled_by(9, _ => rng.below(200)), rng.below(200))
  var expected = Set<Size>()
  for inner in scopes {
    var scope = inner
    while scope > last { scope = parents[scope] }
    expected.add(scope)
  }

  expect ancestry.up_to(scopes, last) == expected.keys().sorted()
}

// Without shortcuts, this would take 45 billion hops.
test "the way out of a deep scope is short" {
  var ancestry = Ancestry.new()
  for parent in 0..300_000 { ancestry.add(parent) }
  for last in 0..300_000 { expect ancestry.up_to([300_000], last) == [last] }
}
