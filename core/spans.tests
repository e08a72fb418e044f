// With so few ranks, generated spans often touch and overlap.
type Near = Int where -12 <= it <= 12
type Ends = List<(Near, Near)> where it.size <= 5

fn set_of(ends: Ends) -> RankSet {
  RankSet.of(ends.map(((a, b)) => Span { low: min(a, b), high: max(a, b) }))
}

fn is_among(rank: Int, ends: Ends) -> Bool {
  ends.any(((a, b)) => a <= rank <= b or b <= rank <= a)
}

test "a set agrees with the spans that it was made from" (first: Ends, second: Ends) {
  (a, b) = (set_of(first), set_of(second))
  var count = 0
  for rank in -13..=13 {
    (is_in_a, is_in_b) = (is_among(rank, first), is_among(rank, second))
    expect a.has(rank) == is_in_a
    expect a.union(b).has(rank) == (is_in_a or is_in_b)
    expect a.intersection(b).has(rank) == (is_in_a and is_in_b)
    expect a.difference(b).has(rank) == (is_in_a and not is_in_b)
    count += Int(is_in_a)
  }

  expect a.count() == count
}

test "spans that touch are joined" {
  expect set_of([(4, 6), (1, 3), (8, 8)]).spans == [Span { low: 1, high: 6 }, Span.at(8)]
}

test "the widest set is counted without overflow" {
  everything = RankSet.of([Span { low: -rank_limit, high: rank_limit }])
  expect everything.count() == 0xfff0_0000_0000_0001
  expect everything.difference(everything).count() == 0
}

test "a gatherer's memory follows the size of the set, and not the number of spans added" {
  var found = Gatherer.new()
  for i in 0..10_000 {
    found.add_all([Span.at(2 * (i % 100))])
    expect found.spans.size <= 300
  }

  expect found.finish().count() == 100
}
