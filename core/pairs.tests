type Few = Int where 0 <= it < 6

test "matched keeps just the records that have a partner" (
  related: List<(Few, Few)>,
  sources: List<Few>,
  targets: List<Few>,
) {
  var pairs = Pairs.new()
  for (source, target) in related { pairs.add(source, target) }

  expect pairs.matched(ids(sources), ids(targets))
    == (
      ids(sources.filter(source => targets.any(target => related.has((source, target))))),
      ids(targets.filter(target => sources.any(source => related.has((source, target))))),
    )
}

fn ids(numbers: [Few]) -> Set<Id> { Set.of(numbers.map(number => Id(number))) }

test "then joins the pairs that meet" (first: List<(Few, Few)>, second: List<(Few, Few)>) {
  var left = Pairs.new(), right = Pairs.new(), expected = Set<(Id, Id)>()
  for (source, middle) in first { left.add(source, middle) }
  for (middle, target) in second { right.add(middle, target) }
  for (source, end) in first {
    for (start, target) in second {
      if end == start { expected.add((source, target)) }
    }
  }

  expect left.then(right).all == expected
}
